#!/usr/bin/env python3
"""Runs the built program, $PROGRAM, as real stations that race, wait and get killed."""
import fcntl
import os
import pty
import random
import signal
import subprocess
import termios
import time

signal.signal(signal.SIGALRM, lambda *_: exit("the test took too long"))
signal.alarm(240)
started = []


def start(words, stdout=subprocess.PIPE, stderr=subprocess.PIPE):
    command = [os.environ["PROGRAM"], "dock", *words.split()]
    started.append(subprocess.Popen(command, stdout=stdout, stderr=stderr, text=True))
    return started[-1]


def ok(words):
    process = start(words)
    out, err = process.communicate()
    assert process.returncode == 0, (words, err)
    return out


def finish(process):
    process.communicate()
    return process.returncode


def keeper(parcel):
    return ok(f"history {parcel}").split("kept by ")[1].split(",")[0]


def take_in(parcels):
    ok(f"intake --as depot --allowance 60 --into cold {parcels}")


def offer_new(parcels):
    take_in(parcels)
    return ok(f"offer --as depot --to van --cage c {parcels}").split()[1].rstrip(":")


def await_history(parcel, event):
    deadline = time.monotonic() + 20
    while event not in ok(f"history {parcel}"):
        assert time.monotonic() < deadline, f"{parcel} was never {event}"
        time.sleep(0.05)


def exactly_one_side_wins_a_race():
    for n in range(30):
        number = offer_new(f"r{n} s{n}")
        sides = [("van", "accept --as van --into cold"), ("depot", "cancel --as depot")]
        random.shuffle(sides)
        running = [(name, start(f"{words} {number}")) for name, words in sides]
        [(won, winner), (lost, _)] = sorted((finish(process), name) for name, process in running)
        assert (won, lost) == (0, 1)
        assert keeper(f"r{n}") == keeper(f"s{n}") == winner


def a_killed_acceptance_is_whole_or_absent():
    for n in range(30):
        accept = f"accept --as van --into cold {offer_new(f'k{n} l{n}')}"
        receiver = start(accept)
        time.sleep(n * 0.0002)
        receiver.kill()
        finish(receiver)
        holder = keeper(f"k{n}")
        assert keeper(f"l{n}") == holder
        assert finish(start(accept)) == {"depot": 0, "van": 1}[holder]
        assert keeper(f"k{n}") == "van"


def an_interrupted_sender_cancels_and_the_feed_shows_it():
    take_in("w1 w2")
    feed = start("watch van")
    assert feed.stdout.readline().endswith("watching van\n")
    sender = start("offer --as depot --to van --cage c --wait 2m w1 w2")
    number = sender.stdout.readline().split()[1].rstrip(":")
    ok(f"accept --as van --into cold {number} w1")
    sender.terminate()
    assert finish(sender) == 4
    for news in ["w1: offered", "w2: offered", "w1: accepted", "w2: canceled"]:
        assert news in feed.stdout.readline()
    feed.terminate()


def a_sender_cancels_while_its_terminal_is_paused():
    take_in("t1 t2")
    screen, terminal = pty.openpty()
    termios.tcflow(terminal, termios.TCOOFF)  # This is what Ctrl-S does.
    late = start("offer --as depot --to van --cage c --wait 200ms t1", stdout=terminal)
    stopped = start("offer --as depot --to van --cage c --wait 2m t2", stdout=terminal)
    await_history("t1", "canceled")
    await_history("t2", "offered")
    stopped.terminate()
    await_history("t2", "canceled")

    # With its offer settled, a sender can be ended like any other command.
    while stopped.poll() is None:
        stopped.terminate()
        time.sleep(0.05)
    assert finish(stopped) == -signal.SIGTERM

    termios.tcflow(terminal, termios.TCOON)
    assert finish(late) == 4
    shown = b""
    while b"t1: canceled" not in shown:
        shown += os.read(screen, 4096)
    assert b"t1: open" in shown


def a_sender_cancels_if_its_folder_is_moved():
    take_in("m")
    sender = start("offer --as depot --to van --cage c --wait 2m m")
    sender.stdout.readline()
    os.rename("dock", "moved")
    assert finish(sender) == 3
    os.rename("moved", "dock")
    assert "canceled" in ok("history m")


def a_stuck_lock_is_reported():
    take_in("x")
    with open("dock/journal") as journal:
        fcntl.flock(journal, fcntl.LOCK_EX)
        assert finish(start("move --as depot --into warm x")) == 3
    assert "kept by depot, cold" in ok("history x")


def a_sender_cancels_after_a_stuck_lock_while_its_terminal_is_paused():
    take_in("y")
    screen, terminal = pty.openpty()
    termios.tcflow(terminal, termios.TCOOFF)
    sender = start("offer --as depot --to van --cage c --wait 2m y", stderr=terminal)
    sender.stdout.readline()
    with open("dock/journal") as journal:
        fcntl.flock(journal, fcntl.LOCK_SH)
        sender.terminate()
        time.sleep(12)  # Its first try to cancel runs out, and it says so.
    await_history("y", "canceled")

    termios.tcflow(terminal, termios.TCOON)
    assert finish(sender) == 4
    assert b"the journal is locked" in os.read(screen, 4096)


try:
    ok("register depot --kind depot")
    ok("register van --kind van")
    exactly_one_side_wins_a_race()
    a_killed_acceptance_is_whole_or_absent()
    an_interrupted_sender_cancels_and_the_feed_shows_it()
    a_sender_cancels_while_its_terminal_is_paused()
    a_sender_cancels_if_its_folder_is_moved()
    a_stuck_lock_is_reported()
    a_sender_cancels_after_a_stuck_lock_while_its_terminal_is_paused()
finally:
    for process in started:
        process.kill()
        process.wait()

#!/usr/bin/env python3
"""Runs each command of $PROGRAM on a long journal, and times it. An argument sets its parcels."""
import json
import os
import subprocess
import sys
import time
import zlib

PARCELS = int(sys.argv[1]) if len(sys.argv) > 1 else 100_000
CAGE_SIZE = 50
RETRIES = 30_000
START = 1_577_836_800  # The beginning of 2020.
HUGE_CAGE = " ".join(f"h{n}" for n in range(50_000))


def requests():
    yield "depot", {"register": "depot"}, []
    yield "van", {"register": "van"}, []
    for number, first in enumerate(range(0, PARCELS, CAGE_SIZE), 1):
        cage = [f"p{n}" for n in range(first, first + CAGE_SIZE)]
        yield "depot", {"intake": [30, "cold"]}, cage
        yield "depot", {"move": "warm"}, cage
        yield "depot", {"offer": ["cage", "van"]}, cage
        yield "van", {"accept": [number, "cold"]}, cage


def retries():
    """A sender has offered one cage again and again, to a van that never came."""
    cage = [f"p{n}" for n in range(5)]
    yield "depot", {"register": "depot"}, []
    yield "van", {"register": "van"}, []
    yield "depot", {"intake": [30, "cold"]}, cage
    for number in range(1, RETRIES + 1):
        yield "depot", {"offer": ["cage", "van"]}, cage
        yield "depot", {"cancel": number}, cage
    yield "depot", {"offer": ["cage", "van"]}, cage


def findings(action):
    """One parcel is lost and found again and again. Each finding looks back through its history."""
    yield "depot", {"register": "depot"}, []
    yield "van", {"register": "van"}, []
    yield "depot", {"intake": [30, "cold"]}, ["p0"]
    for _ in range(RETRIES):
        yield "depot", "write_off", ["p0"]
        yield "van", {action: "cold"}, ["p0"]
        yield "van", {action: "warm"}, ["p0"]
        yield "depot", {action: "cold"}, ["p0"]


def late_scans():
    """One parcel is scanned out late again and again. Each scan looks back to its intake."""
    yield "depot", {"register": "depot"}, []
    yield "depot", {"intake": [30, "cold"]}, ["p0"]
    for _ in range(RETRIES // 3):
        yield "depot", {"move": "cold"}, ["p0"]
        yield "depot", {"scan_late": 1}, ["p0"]


def write_journal(entries, seconds_apart=0):
    checksum = 0
    os.makedirs("dock", exist_ok=True)
    with open("dock/journal", "w") as journal:
        for index, (station, action, parcels) in enumerate(entries):
            at = time.strftime("%Y-%m-%dT%H:%M:%SZ", time.gmtime(START + index * seconds_apart))
            stamp = {"at": at, "boot": "old", "uptime_micros": 0}
            request = {"station": station, "action": action, "parcels": parcels}
            record = json.dumps({"stamp": stamp, "request": request})
            checksum = zlib.crc32(record.encode(), checksum)
            journal.write(f"{record} {checksum:08x}\n")


def expect_lines(count, words, exit_code=0):
    began = time.monotonic()
    done = subprocess.run([os.environ["PROGRAM"], "dock", *words.split()], capture_output=True)
    seconds = time.monotonic() - began
    print(f"{seconds:6.2f}s  {words[:40]}")
    assert (done.returncode, done.stdout.count(b"\n")) == (exit_code, count), done.stderr[:200]
    return seconds


write_journal(requests())
offers = PARCELS // CAGE_SIZE
expect_lines(6, "history p0")
expect_lines(1, "move --as van --into warm p0")
expect_lines(PARCELS + 1, "loading van")
scanned = [f"p{n}" for n in range(min(PARCELS, 50_000))]
expect_lines(len(scanned), f"move --as van --into warm --ago 10 {' '.join(scanned)}")
expect_lines(50_000, f"intake --as depot --allowance 30 --into cold {HUGE_CAGE}")
expect_lines(100_002, f"offer --as depot --to van --cage c --wait 1s {HUGE_CAGE}", exit_code=4)
expect_lines(50_001, f"offer --as depot --to van --cage c {HUGE_CAGE}")
expect_lines(50_001, f"decline --as van --reason missing {offers + 2}")
expect_lines(50_000, f"found --as van --into cold {HUGE_CAGE}")
expect_lines(50_000, f"found --as van --into warm {HUGE_CAGE}")
expect_lines(150_001, "discrepancies")
expect_lines(50_000, f"write-off --as depot {HUGE_CAGE}")
expect_lines(1, "discrepancies")
expect_lines(50_000, f"found --as depot --into cold {HUGE_CAGE}")
expect_lines(50_001, "loading depot")
expect_lines(1, "register lab --kind inspection")
expect_lines(50_001, f"offer --as depot --to lab --cage c {HUGE_CAGE}")
expect_lines(50_001, f"cancel --as depot {offers + 3}")
expect_lines(50_001, f"offer --as depot --to lab --cage c {HUGE_CAGE}")
expect_lines(50_001, f"accept --as lab --into cold {offers + 4}")
expect_lines(50_000, f"inspect --as lab --verdict pass {HUGE_CAGE}")
expect_lines(50_001, f"offer --as lab --to van --cage c {HUGE_CAGE}")
expect_lines(50_001, f"accept --as van --into cold {offers + 5}")
expect_lines(50_000, f"deliver --as van {HUGE_CAGE}")
expect_lines(len(scanned), f"hold --as depot --reason warmed {' '.join(scanned)}")
expect_lines(len(scanned) + 1, "discrepancies")

# No command may take much longer than the replay, which is all that this one does.
write_journal(retries())
limit = 2 + 10 * expect_lines(1, "loading van")
for count, words, exit_code in [
    (6, "discrepancies", 0),
    (2 * RETRIES + 4, "history p0", 0),
    (6, "loading depot --to van", 0),
    (1, "move --as depot --into warm p0", 0),
    (1, "move --as depot --into warm --ago 10 p0", 0),
    (1, "found --as van --into warm p0", 0),
    (0, f"accept --as van --into cold {RETRIES}", 1),
    (1, f"decline --as van --reason missing {RETRIES + 1} p0", 0),
    (1, f"accept --as van --into cold {RETRIES + 1} p1", 0),
    (6, "discrepancies", 0),
    (6, f"cancel --as depot {RETRIES + 1}", 4),
    (4, "offer --as depot --to van --cage c --wait 0s p0", 4),
    (1, "deliver --as van p1", 0),
    (1, "hold --as van --reason damaged p2", 0),
]:
    assert expect_lines(count, words, exit_code) < limit, words

# These are the journal's spellings of an older finding, and of today's.
for action in ["find_in", "turn_up_in"]:
    write_journal(findings(action))
    assert expect_lines(2, "discrepancies") < limit

write_journal(late_scans(), seconds_apart=60)
assert expect_lines(1, "move --as depot --into warm --ago 600 p0") < limit
assert expect_lines(2, "discrepancies") < limit

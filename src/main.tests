// These tests run the real main on a simulated machine.
import tasks
import server/scenarios {
  CommandResult, check_all_or_nothing, check_concurrent, main_host, move_clock, power_loss,
  read_file, run_command, set_disk_fault, start_command, wait, write_file,
}
import ./scenes/golden
import ./scenes/setup { ahead, behind_lock, failure, handover, hold_lock, offer_all, ok, with_dock }

// The machine starts again under a new boot id.
fn restart(date_moves_by: Duration) {
  write_file("/proc/sys/kernel/random/boot_id", "second\n")
  move_clock(date_moves_by)
}

test "warm time goes on adding up when the date is set back" with scenarios {
  with_dock(() => {
    _ = ok("move --as depot --into warm a")
    wait(2m)
    move_clock(-1h)
    wait(1m)
    expect ok("move --as depot --into cold a", ahead("60m00s")).ends_with("cold, 7m00s left\n")
    move_clock(1h)
    expect ok("history a").contains("cold, 7m00s left\n")
  })
}

test "a record under a fast date leaves the times ahead, with a warning" with scenarios {
  with_dock(() => {
    move_clock(1h)
    _ = ok("move --as depot --into warm a")
    move_clock(-1h)
    expect handover("intake --as depot --allowance 30 --into cold P1").stderr == ahead("60m00s")
    wait(2s)
    expect handover("history P1 --at 2027-03-01T18:00:02+09:00") == CommandResult {
      exit_code: 0,
      stdout: "P1 at 2027-03-01T18:00:02+09:00: not yet taken in\n",
      stderr: ahead("60m00s"),
    }

    expect run_command("new register depot --kind depot").stderr == ""
  })
}

test "a restart with the date set back is warned of, until the next record" with scenarios {
  with_dock(() => {
    restart(date_moves_by: -1h)
    moved = handover("move --as depot --into warm a")
    expect moved.exit_code == 0 and moved.stderr.contains("the date is behind")
    wait(1m)
    expect ok("history a", ahead("60m00s")).contains("warm, 9m00s left\n")
  })
}

test "a parcel runs out after a restart with a slow date, even once the date passes the last record"
    with scenarios {
  with_dock(() => {
    _ = ok("move --as depot --into warm a")
    _ = ok(offer_all)
    minutes = each(5, 60)
    restart(date_moves_by: minutes * -1m)
    wait(11m)
    expect handover("accept --as van --into cold 1 a") == CommandResult {
      exit_code: 1,
      stderr: """
        handover: warning: the date is behind the journal's, so warm time may be short
        handover: warning: the journal's times are {minutes}m00s ahead of the date
        handover: a is beyond its allowance, and can only go to inspection

        """,
    }
  })
}

test "a feed warns of a slow date only once" with scenarios {
  with_dock(() => {
    restart(date_moves_by: -1h)
    feed = start_command("dock watch van")
    wait(5s)
    expect feed.stderr().count("the date is behind") == 1
  })
}

test "the time for which the power is off counts as warm, with no warning" with scenarios {
  with_dock(() => {
    _ = ok("move --as depot --into warm a")
    _ = ok(offer_all)
    power_loss()
    restart(date_moves_by: 11m)
    expect ok("history a").contains("kept by depot, warm, 1m00s over\n")
    expect handover("accept --as van --into cold 1 a")
      == failure(1, "a is beyond its allowance, and can only go to inspection")
  })
}

test "a restart loses no warm time while the times are ahead of the date" with scenarios {
  with_dock(() => {
    move_clock(1h)
    _ = ok("move --as depot --into cold a")
    move_clock(-1h)
    gap = ahead("60m00s")
    _ = ok("intake --as depot --allowance 30 --into warm P1", gap)
    _ = ok("offer --as depot --to van --cage c1 P1", gap)
    power_loss()
    minutes = each(70, 41)
    restart(date_moves_by: minutes * 1m - 30s)
    wait(30s)
    expect handover("accept --as van --into cold 1 P1") == CommandResult {
      exit_code: 1,
      stderr: "{gap}handover: P1 is beyond its allowance, and can only go to inspection\n",
    }

    _ = ok("move --as depot --into cold P1", gap)
    expect ok("history P1", gap).contains("kept by depot, cold, {minutes - 30}m00s over\n")
  })
}

test "each kind of failure has its exit code, and writes nothing" with scenarios {
  with_dock(() => {
    journal = read_file("dock/journal") else panic("it has been made")
    expect handover("move --as van --into warm a") == failure(1, "a is kept by another station")
    expect handover("history z") == failure(1, "there's no parcel z")
    expect handover("history a --at 9999-01-01T00:00:00Z")
      == failure(1, "that time hasn't come yet")
    expect handover("move --as depot --into warm").exit_code == 2
    expect handover("intake --as depot --allowance -1 --into cold d").exit_code == 2
    expect run_command("typo history a") == failure(3, "typo: no such file or folder")
    expect read_file("dock/journal") == journal

    write_file("dock/journal", journal.replace("lab", "lob"))
    expect handover("history a") == failure(3, "line 3 of the journal is damaged")
  })
}

test "a line with a good checksum that can't be replayed counts as a failure of the journal"
    with scenarios {
  with_dock(() => {
    write_file("dock/journal", "123456789 cbf43926\n")
    expect handover("history a") == failure(3, "line 1 of the journal can't be replayed")
  })
}

test "P1② isn't taken for P12, though its full-width spelling is" with scenarios {
  with_dock(() => {
    intake = "intake --as depot --allowance 30 --into cold"
    both = handover("{intake} P1② P12")
    expect (both.exit_code, both.stdout) == (2, "")
    expect ok("{intake} Ｐ１２ P12 ｶｺﾞ カゴ") == """
      P12: taken in by depot, cold, 30m00s left
      カゴ: taken in by depot, cold, 30m00s left

      """
    expect handover("deliver --as depot P1②").exit_code == 2
    expect ok("history P12").contains("kept by depot")
  })
}

test "every command refuses a look-alike for a station, a cage or a parcel" with scenarios {
  with_dock(() => {
    journal = read_file("dock/journal")
    for command in [
      "register NAME --kind van",
      "intake --as NAME --allowance 1 --into cold NAME",
      "move --as NAME --into warm NAME",
      "offer --as NAME --to NAME --cage NAME NAME",
      "accept --as NAME --into cold 1 NAME",
      "cancel --as NAME 1 NAME",
      "decline --as NAME --reason missing 1 NAME",
      "found --as NAME --into cold NAME",
      "hold --as NAME --reason warmed NAME",
      "deliver --as NAME NAME",
      "inspect --as NAME --verdict pass NAME",
      "write-off --as NAME NAME",
      "history NAME",
      "loading NAME --to NAME",
      "watch NAME",
    ] {
      for place, word in command.words().list() {
        if word != "NAME" { continue }
        var words = command.words().list()
        words[place] = "㈱a"
        expect handover(words.join(" ")).exit_code == 2
      }
    }

    expect read_file("dock/journal") == journal
  })
}

test "an option that's given twice is refused by name, even with the same value" with scenarios {
  with_dock(() => {
    _ = ok(offer_all)
    journal = read_file("dock/journal")
    twice = handover("intake --as depot --allowance 10 --into cold A --allowance 30 B")
    expect (twice.exit_code, twice.stdout) == (2, "") and twice.stderr.contains("--allowance")
    joiner = each(" ", "=")
    for command in [
      "register ota --kind depot",
      "intake --as depot --allowance 1 --into cold d",
      "move --as depot --into warm --ago 1 a",
      "offer --as depot --to van --cage c2 --wait 1s a",
      "accept --as van --into cold 1",
      "cancel --as depot 1",
      "decline --as van --reason missing 1",
      "found --as van --into cold a",
      "hold --as van --reason warmed a",
      "deliver --as depot a",
      "inspect --as lab --verdict pass a",
      "write-off --as depot a",
      "history a --at 2027-03-01T09:00:00Z",
      "loading depot --to van",
      "discrepancies --patience 1",
    ] {
      words = command.words().list()
      for place, option in words {
        if not option.starts_with("--") { continue }
        outcome = handover("{command} {option}{joiner}{words[place + 1]}")
        expect (outcome.exit_code, outcome.stdout) == (2, "")
        expect outcome.stderr.contains("{option} was given twice")
      }
    }

    expect read_file("dock/journal") == journal
  })
}

test "a finder has to say how it stores the parcel" with scenarios {
  with_dock(() => {
    journal = read_file("dock/journal")
    found = handover("found --as lab a")
    expect (found.exit_code, found.stdout) == (2, "") and found.stderr.contains("--into")
    expect read_file("dock/journal") == journal
  })
}

test "`hold` needs warmed or damaged as its reason, and `decline` doesn't take warmed"
    with scenarios {
  with_dock(() => {
    _ = ok(offer_all)
    words = each(
      "hold --as van a",
      "hold --as van --reason missing a",
      "decline --as van --reason warmed 1",
    )
    outcome = handover(words)
    expect outcome.exit_code == 2 and outcome.stderr.contains("--reason")
  })
}

test "lost output exits with 3, and not as a refusal, since the change was made" with scenarios {
  with_dock(() => {
    sender = start_command("dock {offer_all} --wait 5s", has_piped_output: true)
    wait(1s)
    sender.close_output()
    expect sender.wait_for_exit(5s) == 3
    expect sender.stderr().contains("output was lost, but any change was recorded")
    expect ok("history a").ends_with("canceled by depot (offer 1)\n")
  })
}

test "a disk that fails exits with 3, and not as a refusal" with scenarios {
  with_dock(() => {
    set_disk_fault(each(:full, :error))
    expect handover("move --as depot --into warm a").exit_code == 3
    set_disk_fault(:ok)
    expect ok("history a").contains("kept by depot, cold")
  })
}

test "an acceptance at the deadline gives both sides the same answer" with scenarios {
  with_dock(() => {
    (sender, receiver) = simulate(
      only: [],
      () => tasks.all(
        () => handover("{offer_all} --wait 1s"),
        () => {
          _ = tasks.sleep(1s + 5ms * each(0..8))
          handover("accept --as van --into cold 1")
        },
      ),
    )

    expected = if ok("history a").contains("kept by van") { (0, 0) } else { (4, 1) }
    expect (sender.exit_code, receiver.exit_code) == expected
  })
}

// A reader lets the command replay the journal, and holds up only its turn to write.
test "a parcel that runs out while a command waits for the lock goes nowhere" with scenarios {
  with_dock(() => {
    _ = ok("move --as depot --into warm a b")
    _ = ok("offer --as depot --to van --cage c1 a")
    wait(10m - 3s)
    (command, parcel) = each(
      ("accept --as van --into cold 1", "a"),
      ("offer --as depot --to van --cage c2", "b"),
      ("deliver --as depot", "b"),
    )

    expect behind_lock("{command} {parcel}", is_reader: each(true, false))
      == failure(1, "{parcel} is beyond its allowance, and can only go to inspection")
  })
}

test "a wait for the lock counts as warm, and the parcels that outlast it are still accepted"
    with scenarios {
  with_dock(() => {
    _ = ok("move --as depot --into warm a")
    _ = ok(offer_all)
    wait(10m - 3s)
    _ = ok("move --as depot --into warm b")
    accepted = behind_lock("accept --as van --into cold 1", is_reader: each(true, false))
    expect accepted.exit_code == 4
    expect accepted.stdout.contains("  a: open, but beyond its allowance\n  b: accepted\n")
    expect ok("history b").contains("kept by van, cold, 9m53s left")
  })
}

test "a command or a report waits ten seconds for the lock, and no longer" with scenarios {
  with_dock(() => {
    command = each("history a", "move --as depot --into warm a")
    (time, exit_code) = each((10_700ms, 0), (11_300ms, 3))
    (_, outcome) = tasks.all(
      () => hold_lock(time),
      () => {
        _ = tasks.sleep(1s)
        handover(command)
      },
    )

    expect outcome.exit_code == exit_code
  })
}

test "a feed and a waiting sender outlast a station that's stuck with the lock" with scenarios {
  with_dock(() => {
    feed = start_command("dock watch depot")
    sender = start_command("dock {offer_all} --wait 1m")
    wait(1s)
    hold_lock(15s)
    _ = ok("accept --as van --into cold 1")
    expect sender.wait_for_exit(2s) == 0
    wait(2s)
    expect feed.stderr().contains("this feed is behind")
    expect feed.stdout().ends_with("c: accepted by van (offer 1)\n")
  })
}

test "a sender whose deadline comes while the lock is stuck still cancels" with scenarios {
  with_dock(() => {
    sender = start_command("dock {offer_all} --wait 5s")
    wait(1s)
    hold_lock(45s, is_reader: each(true, false))
    expect sender.wait_for_exit(2s) == 4
    expect sender.stdout().ends_with("  a: canceled\n  b: canceled\n  c: canceled\n")
    expect handover("accept --as van --into cold 1 a")
      == failure(1, "a was already canceled by depot (offer 1)")
  })
}

test "a signal makes a sender give up canceling behind a stuck lock, and it's still the keeper"
    with scenarios {
  with_dock(() => {
    sender = start_command("dock {offer_all} --wait 5s")
    wait(1s)
    _ = tasks.all(
      () => hold_lock(45s),
      () => {
        _ = tasks.sleep(25s)
        sender.signal(each(:int, :term, :hup))
      },
    )

    expect sender.wait_for_exit(1s) == 3
    expect sender.stderr() == """
      handover: the journal is locked, so offer 1 can't be canceled yet
      handover: dock/journal: it's busy

      """
    _ = ok("cancel --as depot 1 a b c")
  })
}

test "a sender doesn't cancel another station's offer in a journal that has replaced its own"
    with scenarios {
  with_dock(() => {
    backup = read_file("dock/journal") else panic("it has been made")
    _ = ok("intake --as van --allowance 10 --into cold z")
    _ = ok("offer --as van --to lab --cage other z")
    replacement = read_file("dock/journal") else panic("it has been made")
    write_file("dock/journal", backup)

    sender = start_command("dock {offer_all} --wait 5s")
    wait(1s)
    _ = tasks.all(
      () => hold_lock(20s, is_reader: true),
      () => {
        _ = tasks.sleep(10s)
        main_host().edit_disk(disk => { disk.files["dock/journal"] = copy replacement.bytes })
      },
    )

    exit_code = sender.wait_for_exit(10s)
    expect read_file("dock/journal") == replacement
    expect exit_code == 3 and sender.stderr().ends_with("the journal was replaced or cut short\n")
  })
}

test "a feed that starts while the lock is stuck begins once it's free" with scenarios {
  with_dock(() => {
    (_, feed) = tasks.all(
      () => hold_lock(25s),
      () => {
        _ = tasks.sleep(1s)
        start_command("dock watch van")
      },
    )

    expect feed.wait_for_exit(2s) is none
    expect feed.stdout().ends_with("watching van\n")
  })
}

test "every command warns once of a gap of a minute or more, and otherwise acts the same"
    with scenarios {
  with_dock(() => {
    (gap, warning) = each((59s, ""), (60s, ahead("1m00s")), (240h + 1s, ahead("14400m01s")))
    move_clock(-gap)
    for (command, exit_code) in [
      ("register ota --kind depot", 0),
      ("intake --as depot --allowance 1 --into cold d", 0),
      ("move --as depot --into warm a", 0),
      ("move --as van --into warm a", 1),
      (offer_all, 0),
      ("accept --as van --into cold 1 a", 0),
      ("decline --as van --reason missing 1 b", 0),
      ("cancel --as depot 1", 4),
      ("offer --as depot --to van --cage c2 --wait 3s c", 4),
      ("offer --as depot --to van --cage c3 --wait 3s a", 1),
      ("found --as ota --into cold b", 0),
      ("hold --as ota --reason warmed b", 0),
      ("deliver --as van a", 0),
      ("inspect --as lab --verdict pass b", 1),
      ("write-off --as depot b", 0),
      ("history a b", 0),
      ("history z", 1),
      ("loading depot", 0),
      ("discrepancies", 0),
      ("watch nobody", 1),
    ] {
      outcome = handover(command)
      warnings = outcome.stderr.lines().filter(line => line.contains("warning"))
      expect (outcome.exit_code, warnings.map(line => "{line}\n").join("")) == (exit_code, warning)
    }
  })
}

test "a feed and a waiting sender warn when the gap first reaches a minute" with scenarios {
  with_dock(() => {
    running = ["watch van", "{offer_all} --wait 1m"].map(words => start_command("dock {words}"))
    for (change, warning) in [
      (-59s, ""),
      (-1s, ahead("1m00s")),
      (1m, ahead("1m00s")),
      (-1h, ahead("1m00s")),
    ] {
      move_clock(change)
      wait(2s)
      for process in running { expect process.stderr() == warning }
    }

    expect running[1].wait_for_exit(1m) == 4 and running[1].stderr() == ahead("1m00s")
  })
}

test "the warning of a gap goes by the date after the wait for the lock" with scenarios {
  with_dock(() => {
    (command, is_reader, at_first, change, warning) = each(
      ("history a", false, -1h, 1h, ""),
      ("history a", false, 0s, -1h, ahead("60m00s")),
      ("move --as depot --into warm a", each(true, false), 0s, -1h, ahead("60m00s")),
    )

    move_clock(at_first)
    (outcome, _) = tasks.all(
      () => behind_lock(command, is_reader),
      () => {
        _ = tasks.sleep(3s)
        move_clock(change)
      },
    )

    expect (outcome.exit_code, outcome.stderr) == (0, warning)
  })
}

// Commands that get in each other's way once a and b are on offer.
table Rival  | arguments: Str {
  accept     | "dock accept --as van --into cold 1"
  accept_one | "dock accept --as van --into cold 1 a"
  cancel     | "dock cancel --as depot 1"
  offer      | "dock offer --as depot --to lab --cage c2 c"
  intake     | "dock intake --as van --allowance 5 --into cold d"
  decline    | "dock decline --as van --reason damaged 1 a"
  write_off  | "dock write-off --as depot c"
}

fn with_open_offer(scene: fn()) {
  with_dock(() => {
    _ = ok("offer --as depot --to van --cage c1 a b")
    scene()
  })
}

// Between them, these show each parcel's keeper and open offer.
const keeper_reports: List<Text> = ["dock loading depot", "dock loading van"]

// A command about parcel a, and the mark that it leaves in that parcel's history.
data Racer { words: Text, mark: Text }

const acceptance = Racer { words: "accept --as van --into cold 1 a", mark: "kept by van" }

// Runs both at once under faults, and then cuts the power. One that succeeded must have left its
// mark. Returns the history, and whether each mark is in it.
fn race(first: Racer, second: Racer) -> (Text, Bool, Bool) {
  racers: List<Racer> = [first, second]
  codes = simulate(() => tasks.map(racers, racer => handover(racer.words).exit_code))
  power_loss()
  history = ok("history a")
  for index, racer in racers {
    if codes[index] == 0 { expect history.contains(racer.mark) }
  }

  (history, history.contains(first.mark), history.contains(second.mark))
}

test "two commands at once act as if one ran after the other" (first: Rival, second: Rival)
    with scenarios {
  set_time_limit(120s)
  with_open_offer(
    () => check_concurrent(first.arguments, second.arguments, reads: keeper_reports, busy: ["busy"])
  )
}

test "whatever fails, a command happens completely or not at all" (command: Rival) with scenarios {
  set_time_limit(120s)
  with_open_offer(() => check_all_or_nothing(command.arguments, reads: keeper_reports))
}

test "whatever fails, sender and receiver are never both told that they won" with scenarios {
  set_time_limit(120s)
  with_open_offer(() => {
    rivals: List<Rival> = [:accept, :cancel, :offer]
    codes = simulate(() => tasks.map(rivals, rival => run_command(rival.arguments).exit_code))
    was_accepted = ok("history a").contains("kept by van")
    if codes[0] == 0 { expect was_accepted }
    if codes[1] == 0 { expect not was_accepted }

    // What a report has shown has to last too, even if its writer was killed before it synced.
    power_loss()
    for parcel in ["a", "b"] {
      expect ok("history {parcel}").contains("kept by van") == was_accepted
    }
  })
}

// This finding isn't a Rival, since it starts a warm clock, and any delay then changes the reports.
test "whatever fails, a van never accepts a parcel after the finding that held it" with scenarios {
  set_time_limit(120s)
  with_open_offer(() => {
    finding = Racer { words: "found --as lab --into warm a", mark: "found at lab" }
    (history, was_found, _) = race(finding, acceptance)
    expect history.contains(", held\n") == was_found
    if history.cut_text(finding.mark).1 is some(since_finding) { expect since_finding == "\n" }
  })
}

test "whatever fails, a van never accepts a parcel after the late scan that put it over"
    with scenarios {
  set_time_limit(120s)
  with_open_offer(() => {
    wait(11m)
    scan = Racer { words: "move --as depot --into warm --ago 11 a", mark: "earlier" }
    (history, was_scanned, was_accepted) = race(scan, acceptance)
    expect not (was_scanned and was_accepted)
    expect history.contains(" over\n") == was_scanned
  })
}

test "whatever fails, a parcel is never both put on hold and delivered" with scenarios {
  set_time_limit(120s)
  with_dock(() => {
    hold = Racer { words: "hold --as van --reason damaged a", mark: "reported" }
    delivery = Racer { words: "deliver --as depot a", mark: "delivered" }
    (history, was_put_on_hold, was_delivered) = race(hold, delivery)
    expect not (was_put_on_hold and was_delivered)
    expect history.contains(", held\n") == was_put_on_hold
  })
}

test "a station can't register again as another kind" with scenarios {
  with_dock(() => {
    write_file("dock/journal", golden.four_at_the_depot)
    again = handover("register van-1 --kind inspection")
    expect (again.exit_code, again.stdout) == (1, "") and again.stderr.contains("registered")
  })
}

test "a journal in which an allowance was edited is refused as damaged" with scenarios {
  with_dock(() => {
    write_file("dock/journal", golden.four_at_the_depot.replace("[20,", "[90,"))
    expect handover("discrepancies") == failure(3, "line 5 of the journal is damaged")
  })
}

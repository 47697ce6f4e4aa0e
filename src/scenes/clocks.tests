// Wrong dates and restarts, and the warnings about them.
import tasks
import server/scenarios {
  CommandResult, move_clock, power_loss, run_command, start_command, wait, write_file,
}
import ./setup { ahead, behind_lock, failure, handover, offer_all, ok, with_dock }

// The machine starts again under a new boot id.
fn restart(date_moves_by: Duration) {
  write_file("/proc/sys/kernel/random/boot_id", "second\n")
  move_clock(date_moves_by)
}

test "warm time goes on adding up when the date is set back" with scenarios {
  with_dock(() => {
    _ = ok("move --as depot --into warm a")
    wait(2m)
    move_clock(-1h)
    wait(1m)
    expect ok("move --as depot --into cold a", ahead("60m00s")).ends_with("cold, 7m00s left\n")
    move_clock(1h)
    expect ok("history a").contains("cold, 7m00s left\n")
  })
}

test "a record under a fast date leaves the times ahead, with a warning" with scenarios {
  with_dock(() => {
    move_clock(1h)
    _ = ok("move --as depot --into warm a")
    move_clock(-1h)
    expect handover("intake --as depot --allowance 30 --into cold P1").stderr == ahead("60m00s")
    wait(2s)
    expect handover("history P1 --at 2027-03-01T18:00:02+09:00") == CommandResult {
      exit_code: 0,
      stdout: "P1 at 2027-03-01T18:00:02+09:00: not yet taken in\n",
      stderr: ahead("60m00s"),
    }

    expect run_command("new register depot --kind depot").stderr == ""
  })
}

test "every command warns once of a gap of a minute or more, and otherwise acts the same"
    with scenarios {
  with_dock(() => {
    (gap, warning) = each((59s, ""), (60s, ahead("1m00s")), (240h + 1s, ahead("14400m01s")))
    move_clock(-gap)
    for (command, exit_code) in [
      ("register ota --kind depot", 0),
      ("intake --as depot --allowance 1 --into cold d", 0),
      ("move --as depot --into warm a", 0),
      ("move --as van --into warm a", 1),
      (offer_all, 0),
      ("accept --as van --into cold 1 a", 0),
      ("decline --as van --reason missing 1 b", 0),
      ("cancel --as depot 1", 4),
      ("offer --as depot --to van --cage c2 --wait 3s c", 4),
      ("offer --as depot --to van --cage c3 --wait 3s a", 1),
      ("found --as ota --into cold b", 0),
      ("hold --as ota --reason warmed b", 0),
      ("deliver --as van a", 0),
      ("inspect --as lab --verdict pass b", 1),
      ("write-off --as depot b", 0),
      ("history a b", 0),
      ("history z", 1),
      ("loading depot", 0),
      ("discrepancies", 0),
      ("watch nobody", 1),
    ] {
      outcome = handover(command)
      warnings = outcome.stderr.lines().filter(line => line.contains("warning"))
      expect (outcome.exit_code, warnings.map(line => "{line}\n").join("")) == (exit_code, warning)
    }
  })
}

test "a feed and a waiting sender warn when the gap first reaches a minute" with scenarios {
  with_dock(() => {
    running = ["watch van", "{offer_all} --wait 1m"].map(words => start_command("dock {words}"))
    for (change, warning) in [
      (-59s, ""),
      (-1s, ahead("1m00s")),
      (1m, ahead("1m00s")),
      (-1h, ahead("1m00s")),
    ] {
      move_clock(change)
      wait(2s)
      for process in running { expect process.stderr() == warning }
    }

    expect running[1].wait_for_exit(1m) == 4 and running[1].stderr() == ahead("1m00s")
  })
}

test "the warning of a gap goes by the date after the wait for the lock" with scenarios {
  with_dock(() => {
    (command, is_reader, at_first, change, warning) = each(
      ("history a", false, -1h, 1h, ""),
      ("history a", false, 0s, -1h, ahead("60m00s")),
      ("move --as depot --into warm a", each(true, false), 0s, -1h, ahead("60m00s")),
    )

    move_clock(at_first)
    (outcome, _) = tasks.all(
      () => behind_lock(command, is_reader),
      () => {
        _ = tasks.sleep(3s)
        move_clock(change)
      },
    )

    expect (outcome.exit_code, outcome.stderr) == (0, warning)
  })
}

test "a restart with the date set back is warned of, until the next record" with scenarios {
  with_dock(() => {
    restart(date_moves_by: -1h)
    moved = handover("move --as depot --into warm a")
    expect moved.exit_code == 0 and moved.stderr.contains("the date is behind")
    wait(1m)
    expect ok("history a", ahead("60m00s")).contains("warm, 9m00s left\n")
  })
}

test "a parcel runs out after a restart with a slow date, even once the date passes the last record"
    with scenarios {
  with_dock(() => {
    _ = ok("move --as depot --into warm a")
    _ = ok(offer_all)
    minutes = each(5, 60)
    restart(date_moves_by: minutes * -1m)
    wait(11m)
    expect handover("accept --as van --into cold 1 a") == CommandResult {
      exit_code: 1,
      stderr: """
        handover: warning: the date is behind the journal's, so warm time may be short
        handover: warning: the journal's times are {minutes}m00s ahead of the date
        handover: a is beyond its allowance, and can only go to inspection

        """,
    }
  })
}

test "a feed warns of a slow date only once" with scenarios {
  with_dock(() => {
    restart(date_moves_by: -1h)
    feed = start_command("dock watch van")
    wait(5s)
    expect feed.stderr().count("the date is behind") == 1
  })
}

test "the time for which the power is off counts as warm, with no warning" with scenarios {
  with_dock(() => {
    _ = ok("move --as depot --into warm a")
    _ = ok(offer_all)
    power_loss()
    restart(date_moves_by: 11m)
    expect ok("history a").contains("kept by depot, warm, 1m00s over\n")
    expect handover("accept --as van --into cold 1 a")
      == failure(1, "a is beyond its allowance, and can only go to inspection")
  })
}

test "a restart loses no warm time while the times are ahead of the date" with scenarios {
  with_dock(() => {
    move_clock(1h)
    _ = ok("move --as depot --into cold a")
    move_clock(-1h)
    gap = ahead("60m00s")
    _ = ok("intake --as depot --allowance 30 --into warm P1", gap)
    _ = ok("offer --as depot --to van --cage c1 P1", gap)
    power_loss()
    minutes = each(70, 41)
    restart(date_moves_by: minutes * 1m - 30s)
    wait(30s)
    expect handover("accept --as van --into cold 1 P1") == CommandResult {
      exit_code: 1,
      stderr: "{gap}handover: P1 is beyond its allowance, and can only go to inspection\n",
    }

    _ = ok("move --as depot --into cold P1", gap)
    expect ok("history P1", gap).contains("kept by depot, cold, {minutes - 30}m00s over\n")
  })
}

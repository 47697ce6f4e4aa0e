// Commands that meet a station which is slow to give up the journal's lock.
import tasks
import server/scenarios { main_host, read_file, start_command, wait, write_file }
import ./setup { behind_lock, failure, handover, hold_lock, offer_all, ok, with_dock }

test "a command or a report waits ten seconds for the lock, and no longer" with scenarios {
  with_dock(() => {
    command = each("history a", "move --as depot --into warm a")
    (time, exit_code) = each((10_700ms, 0), (11_300ms, 3))
    (_, outcome) = tasks.all(
      () => hold_lock(time),
      () => {
        _ = tasks.sleep(1s)
        handover(command)
      },
    )

    expect outcome.exit_code == exit_code
  })
}

// A reader lets the command replay the journal, and holds up only its turn to write.
test "a parcel that runs out while a command waits for the lock goes nowhere" with scenarios {
  with_dock(() => {
    _ = ok("move --as depot --into warm a b")
    _ = ok("offer --as depot --to van --cage c1 a")
    wait(10m - 3s)
    (command, parcel) = each(
      ("accept --as van --into cold 1", "a"),
      ("offer --as depot --to van --cage c2", "b"),
      ("deliver --as depot", "b"),
    )

    expect behind_lock("{command} {parcel}", is_reader: each(true, false))
      == failure(1, "{parcel} is beyond its allowance, and can only go to inspection")
  })
}

test "a wait for the lock counts as warm, and the parcels that outlast it are still accepted"
    with scenarios {
  with_dock(() => {
    _ = ok("move --as depot --into warm a")
    _ = ok(offer_all)
    wait(10m - 3s)
    _ = ok("move --as depot --into warm b")
    accepted = behind_lock("accept --as van --into cold 1", is_reader: each(true, false))
    expect accepted.exit_code == 4
    expect accepted.stdout.contains("  a: open, but beyond its allowance\n  b: accepted\n")
    expect ok("history b").contains("kept by van, cold, 9m53s left")
  })
}

test "a feed and a waiting sender outlast a station that's stuck with the lock" with scenarios {
  with_dock(() => {
    feed = start_command("dock watch depot")
    sender = start_command("dock {offer_all} --wait 1m")
    wait(1s)
    hold_lock(15s)
    _ = ok("accept --as van --into cold 1")
    expect sender.wait_for_exit(2s) == 0
    wait(2s)
    expect feed.stderr().contains("this feed is behind")
    expect feed.stdout().ends_with("c: accepted by van (offer 1)\n")
  })
}

test "a feed that starts while the lock is stuck begins once it's free" with scenarios {
  with_dock(() => {
    (_, feed) = tasks.all(
      () => hold_lock(25s),
      () => {
        _ = tasks.sleep(1s)
        start_command("dock watch van")
      },
    )

    expect feed.wait_for_exit(2s) is none
    expect feed.stdout().ends_with("watching van\n")
  })
}

test "a sender whose deadline comes while the lock is stuck still cancels" with scenarios {
  with_dock(() => {
    sender = start_command("dock {offer_all} --wait 5s")
    wait(1s)
    hold_lock(45s, is_reader: each(true, false))
    expect sender.wait_for_exit(2s) == 4
    expect sender.stdout().ends_with("  a: canceled\n  b: canceled\n  c: canceled\n")
    expect handover("accept --as van --into cold 1 a")
      == failure(1, "a was already canceled by depot (offer 1)")
  })
}

test "a signal makes a sender give up canceling behind a stuck lock, and it's still the keeper"
    with scenarios {
  with_dock(() => {
    sender = start_command("dock {offer_all} --wait 5s")
    wait(1s)
    _ = tasks.all(
      () => hold_lock(45s),
      () => {
        _ = tasks.sleep(25s)
        sender.signal(each(:int, :term, :hup))
      },
    )

    expect sender.wait_for_exit(1s) == 3
    expect sender.stderr() == """
      handover: the journal is locked, so offer 1 can't be canceled yet
      handover: dock/journal: it's busy

      """
    _ = ok("cancel --as depot 1 a b c")
  })
}

test "a sender doesn't cancel another station's offer in a journal that has replaced its own"
    with scenarios {
  with_dock(() => {
    backup = read_file("dock/journal") else panic("it has been made")
    _ = ok("intake --as van --allowance 10 --into cold z")
    _ = ok("offer --as van --to lab --cage other z")
    replacement = read_file("dock/journal") else panic("it has been made")
    write_file("dock/journal", backup)

    sender = start_command("dock {offer_all} --wait 5s")
    wait(1s)
    _ = tasks.all(
      () => hold_lock(20s, is_reader: true),
      () => {
        _ = tasks.sleep(10s)
        main_host().edit_disk(disk => { disk.files["dock/journal"] = copy replacement.bytes })
      },
    )

    exit_code = sender.wait_for_exit(10s)
    expect read_file("dock/journal") == replacement
    expect exit_code == 3 and sender.stderr().ends_with("the journal was replaced or cut short\n")
  })
}

// The command line and the exit codes. The other tests of the whole program are in scenes/.
import server/scenarios { read_file, run_command, set_disk_fault, start_command, wait, write_file }
import ./scenes/golden
import ./scenes/setup { failure, handover, offer_all, ok, with_dock }

test "each kind of failure has its exit code, and writes nothing" with scenarios {
  with_dock(() => {
    journal = read_file("dock/journal") else panic("it has been made")
    expect handover("move --as van --into warm a") == failure(1, "a is kept by another station")
    expect handover("history z") == failure(1, "there's no parcel z")
    expect handover("history a --at 9999-01-01T00:00:00Z")
      == failure(1, "that time hasn't come yet")
    expect handover("move --as depot --into warm").exit_code == 2
    expect handover("intake --as depot --allowance -1 --into cold d").exit_code == 2
    expect run_command("typo history a") == failure(3, "typo: no such file or folder")
    expect read_file("dock/journal") == journal

    write_file("dock/journal", journal.replace("lab", "lob"))
    expect handover("history a") == failure(3, "line 3 of the journal is damaged")
  })
}

test "a line with a good checksum that can't be replayed counts as a failure of the journal"
    with scenarios {
  with_dock(() => {
    write_file("dock/journal", "123456789 cbf43926\n")
    expect handover("history a") == failure(3, "line 1 of the journal can't be replayed")
  })
}

test "P1② isn't taken for P12, though its full-width spelling is" with scenarios {
  with_dock(() => {
    intake = "intake --as depot --allowance 30 --into cold"
    both = handover("{intake} P1② P12")
    expect (both.exit_code, both.stdout) == (2, "")
    expect ok("{intake} Ｐ１２ P12 ｶｺﾞ カゴ") == """
      P12: taken in by depot, cold, 30m00s left
      カゴ: taken in by depot, cold, 30m00s left

      """
    expect handover("deliver --as depot P1②").exit_code == 2
    expect ok("history P12").contains("kept by depot")
  })
}

test "every command refuses a look-alike for a station, a cage or a parcel" with scenarios {
  with_dock(() => {
    journal = read_file("dock/journal")
    for command in [
      "register NAME --kind van",
      "intake --as NAME --allowance 1 --into cold NAME",
      "move --as NAME --into warm NAME",
      "offer --as NAME --to NAME --cage NAME NAME",
      "accept --as NAME --into cold 1 NAME",
      "cancel --as NAME 1 NAME",
      "decline --as NAME --reason missing 1 NAME",
      "found --as NAME --into cold NAME",
      "hold --as NAME --reason warmed NAME",
      "deliver --as NAME NAME",
      "inspect --as NAME --verdict pass NAME",
      "write-off --as NAME NAME",
      "history NAME",
      "loading NAME --to NAME",
      "watch NAME",
    ] {
      for place, word in command.words().list() {
        if word != "NAME" { continue }
        var words = command.words().list()
        words[place] = "㈱a"
        expect handover(words.join(" ")).exit_code == 2
      }
    }

    expect read_file("dock/journal") == journal
  })
}

test "an option that's given twice is refused by name, even with the same value" with scenarios {
  with_dock(() => {
    _ = ok(offer_all)
    journal = read_file("dock/journal")
    twice = handover("intake --as depot --allowance 10 --into cold A --allowance 30 B")
    expect (twice.exit_code, twice.stdout) == (2, "") and twice.stderr.contains("--allowance")
    joiner = each(" ", "=")
    for command in [
      "register ota --kind depot",
      "intake --as depot --allowance 1 --into cold d",
      "move --as depot --into warm --ago 1 a",
      "offer --as depot --to van --cage c2 --wait 1s a",
      "accept --as van --into cold 1",
      "cancel --as depot 1",
      "decline --as van --reason missing 1",
      "found --as van --into cold a",
      "hold --as van --reason warmed a",
      "deliver --as depot a",
      "inspect --as lab --verdict pass a",
      "write-off --as depot a",
      "history a --at 2027-03-01T09:00:00Z",
      "loading depot --to van",
      "discrepancies --patience 1",
    ] {
      words = command.words().list()
      for place, option in words {
        if not option.starts_with("--") { continue }
        outcome = handover("{command} {option}{joiner}{words[place + 1]}")
        expect (outcome.exit_code, outcome.stdout) == (2, "")
        expect outcome.stderr.contains("{option} was given twice")
      }
    }

    expect read_file("dock/journal") == journal
  })
}

test "a finder has to say how it stores the parcel" with scenarios {
  with_dock(() => {
    journal = read_file("dock/journal")
    found = handover("found --as lab a")
    expect (found.exit_code, found.stdout) == (2, "") and found.stderr.contains("--into")
    expect read_file("dock/journal") == journal
  })
}

test "`hold` needs warmed or damaged as its reason, and `decline` doesn't take warmed"
    with scenarios {
  with_dock(() => {
    _ = ok(offer_all)
    words = each(
      "hold --as van a",
      "hold --as van --reason missing a",
      "decline --as van --reason warmed 1",
    )
    outcome = handover(words)
    expect outcome.exit_code == 2 and outcome.stderr.contains("--reason")
  })
}

test "lost output exits with 3, and not as a refusal, since the change was made" with scenarios {
  with_dock(() => {
    sender = start_command("dock {offer_all} --wait 5s", has_piped_output: true)
    wait(1s)
    sender.close_output()
    expect sender.wait_for_exit(5s) == 3
    expect sender.stderr().contains("output was lost, but any change was recorded")
    expect ok("history a").ends_with("canceled by depot (offer 1)\n")
  })
}

test "a disk that fails exits with 3, and not as a refusal" with scenarios {
  with_dock(() => {
    set_disk_fault(each(:full, :error))
    expect handover("move --as depot --into warm a").exit_code == 3
    set_disk_fault(:ok)
    expect ok("history a").contains("kept by depot, cold")
  })
}

test "a station can't register again as another kind" with scenarios {
  with_dock(() => {
    write_file("dock/journal", golden.four_at_the_depot)
    again = handover("register van-1 --kind inspection")
    expect (again.exit_code, again.stdout) == (1, "") and again.stderr.contains("registered")
  })
}

test "a journal in which an allowance was edited is refused as damaged" with scenarios {
  with_dock(() => {
    write_file("dock/journal", golden.four_at_the_depot.replace("[20,", "[90,"))
    expect handover("discrepancies") == failure(3, "line 5 of the journal is damaged")
  })
}

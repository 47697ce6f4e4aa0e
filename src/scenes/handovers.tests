// Offers, the answers to them, and deliveries.
import server/scenarios { CommandResult, read_file, start_command, wait, write_file }
import ./golden
import ./setup { answer, failure, handover, offer_all, ok, with_dock }

test "a whole cage is handed over, and its warm time goes with it" with scenarios {
  with_dock(() => {
    _ = ok("move --as depot --into warm a")
    expect ok(offer_all).starts_with("offer 1: cage c1 from depot to van\n  a: open\n")
    wait(2m)
    expect ok("history a").contains("kept by depot")
    _ = ok("accept --as van --into warm 1")
    wait(3m)
    expect ok("history a").contains("kept by van, warm, 5m00s left")
    expect ok("history b").contains("kept by van, warm, 7m00s left")
  })
}

test "an offer lists its cage, and the loading order for its receiver has just those parcels"
    with scenarios {
  with_dock(() => {
    write_file("dock/journal", golden.four_at_the_depot)
    expect answer("offer --as shinagawa --to van-1 --cage C7 P1 P2 P3")
      == (0, "offer 1: cage C7 from shinagawa to van-1\n  P1: open\n  P2: open\n  P3: open\n")
    expect answer("loading shinagawa --to van-1")
      == (
        0,
        """
          ORDER  PARCEL    WARM TIME  STORAGE  OFFERED TO
          1      P3      18m00s left  cold     van-1 (offer 1)
          2      P2      20m00s left  cold     van-1 (offer 1)
          3      P1      30m00s left  cold     van-1 (offer 1)

          """,
      )
  })
}

test "a sender and a receiver are each told which answer the other gave first" with scenarios {
  with_dock(() => {
    _ = ok(offer_all)
    _ = ok("cancel --as depot 1 b")
    expect handover("accept --as van --into cold 1 a b")
      == failure(1, "b was already canceled by depot (offer 1)")
    _ = ok("accept --as van --into cold 1 a")
    expect handover("cancel --as depot 1 a")
      == failure(1, "a was already accepted by van (offer 1)")

    stdout = "offer 1: cage c1 from depot to van\n  a: accepted\n  b: canceled\n  c: canceled\n"
    expect handover("cancel --as depot 1") == CommandResult { exit_code: 4, stdout }
    late = handover("accept --as van --into cold 1")
    expect late.exit_code == 1 and late.stderr.lines().size == 3
    expect handover("cancel --as depot 2") == failure(1, "there's no offer 2")
  })
}

test "canceling the rest of a partly accepted offer exits with 4, as does a wait with no answer"
    with scenarios {
  with_dock(() => {
    write_file("dock/journal", golden.partly_accepted)
    cage = "cage C7 from shinagawa to van-1"
    expect answer("cancel --as shinagawa 1")
      == (4, "offer 1: {cage}\n  P1: accepted\n  P2: canceled\n  P3: canceled\n")
    expect answer("offer --as shinagawa --to van-1 --cage C7 --wait 0s P2")
      == (4, "offer 2: {cage}\n  P2: open\noffer 2: {cage}\n  P2: canceled\n")
  })
}

test "declining the rest of a partly accepted offer exits with 0" with scenarios {
  with_dock(() => {
    write_file("dock/journal", golden.partly_accepted)
    expect answer("decline --as van-1 --reason unwanted 1")
      == (
        0,
        """
          offer 1: cage C7 from shinagawa to van-1
            P1: accepted
            P2: declined as unwanted
            P3: declined as unwanted

          """,
      )
  })
}

test "only the receiver accepts or declines a whole offer, and only the sender cancels it"
    with scenarios {
  with_dock(() => {
    _ = ok(offer_all)
    journal = read_file("dock/journal")
    command = each(
      "accept --into cold --as {each("depot", "lab")}",
      "decline --reason missing --as {each("depot", "lab")}",
      "cancel --as {each("van", "lab")}",
    )

    expect handover("{command} 1").exit_code == 1
    expect read_file("dock/journal") == journal
  })
}

test "a whole cage can be canceled, and a late answer doesn't take it when it's offered again"
    with scenarios {
  with_dock(() => {
    _ = ok(offer_all)
    expect handover("cancel --as van 1").exit_code == 1
    expect ok("cancel --as depot 1").ends_with("  a: canceled\n  b: canceled\n  c: canceled\n")
    expect handover("offer --as van --to lab --cage c1 a").exit_code == 1
    expect ok(offer_all).starts_with("offer 2: ")
    expect handover("accept --as van --into cold 1").exit_code == 1
    expect ok("loading van") == "nothing to load\n"
  })
}

test "a parcel that runs out while it's on offer stays behind, and goes to inspection"
    with scenarios {
  with_dock(() => {
    _ = ok("move --as depot --into warm b")
    _ = ok(offer_all)
    wait(11m)
    accepted = handover("accept --as van --into cold 1")
    expect accepted.exit_code == 4
    expect accepted.stdout.ends_with(
      "  a: accepted\n  b: open, but beyond its allowance\n  c: accepted\n"
    )
    expect handover("accept --as van --into cold 1") == CommandResult {
      exit_code: 1,
      stderr: """
        handover: a was already accepted by van (offer 1)
        handover: b is beyond its allowance, and can only go to inspection
        handover: c was already accepted by van (offer 1)

        """,
    }

    _ = ok("cancel --as depot 1 b")
    _ = ok("offer --as depot --to lab --cage c2 b")
    _ = ok("accept --as lab --into cold 2")
    expect ok("history b").contains("kept by lab, cold, 1m00s over")
  })
}

test "ending a whole offer frees a parcel that has run out, along with the rest" with scenarios {
  with_dock(() => {
    _ = ok("move --as depot --into warm b")
    if each(true, false) {
      expect start_command("dock {offer_all} --wait 11m").wait_for_exit(12m) == 4
    } else {
      _ = ok(offer_all)
      wait(11m)
      _ = ok(each("cancel --as depot 1", "decline --as van --reason unwanted 1"))
    }

    _ = ok("offer --as depot --to lab --cage c2 a b c")
  })
}

test "a delivery stops the clock and ends the record, unless it's too late" with scenarios {
  with_dock(() => {
    _ = ok(offer_all)
    expect handover("deliver --as depot a") == failure(1, "a is already offered to van (offer 1)")
    expect handover("deliver --as van a") == failure(1, "a is kept by another station")
    _ = ok("accept --as van --into warm 1")
    wait(4m)
    _ = ok("deliver --as van a b")
    wait(1h)
    expect ok("history a").contains(": delivered by van, warm, 6m00s left\n")
    expect handover("move --as van --into cold a") == failure(1, "a has already been delivered")
    expect handover("found --as lab --into cold a") == failure(1, "a has already been delivered")
    expect handover("deliver --as van c")
      == failure(1, "c is beyond its allowance, and can only go to inspection")
    expect ok("loading van").lines()[1..] == ["inspect  c       54m00s over  warm     -"]
  })
}

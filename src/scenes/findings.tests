// Parcels that are declined, go missing and are found.
import server/scenarios { wait, write_file }
import ./golden
import ./setup { answer, failure, handover, offer_all, ok, with_dock }

test "a parcel that's declined, or found elsewhere, stays with its keeper" with scenarios {
  with_dock(() => {
    _ = ok(offer_all)
    expect handover("decline --as lab --reason damaged 1 a") == failure(1, "a is offered to van")
    _ = ok("accept --as van --into cold 1 a")
    _ = ok("decline --as van --reason damaged 1 b")
    expect ok("decline --as van --reason missing 1")
      .ends_with("  a: accepted\n  b: declined as damaged\n  c: declined as missing\n")
    expect ok("found --as lab --into cold c") == "c: found at lab, cold, 10m00s left\n"
    expect ok("history c").contains("kept by depot")
    expect ok("discrepancies")
      .ends_with("2027-03-01T18:00:00+09:00  c       depot   found at lab\n")
    expect handover("found --as van --into warm a")
      == failure(1, "a is already kept by this station")
  })
}

test "a keeper's own finding settles a complaint, and holds the parcel if it has got warm"
    with scenarios {
  with_dock(() => {
    _ = ok(offer_all)
    _ = ok("decline --as van --reason missing 1 a b")
    expect handover("found --as depot --into cold a c")
      == failure(1, "c is already kept by this station")
    expect ok("found --as depot --into cold a b")
      .starts_with("a: found at depot, cold, 10m00s left\n")
    expect ok("discrepancies") == "no discrepancies\n"
    expect handover("found --as depot --into cold a")
      == failure(1, "a is already kept by this station")

    // Its own finding last set the storage, but that only excuses other stations.
    _ = ok("offer --as depot --to van --cage c2 a")
    _ = ok("decline --as van --reason unwanted 2")
    expect ok("found --as depot --into warm a") == "a: found at depot, warm, 10m00s left, held\n"
    expect ok("discrepancies").lines()[1..]
      == ["2027-03-01T18:00:00+09:00  a       depot   held, and not at inspection"]
  })
}

test "a cold parcel that's found on an open dock runs out there" with scenarios {
  with_dock(() => {
    _ = ok("intake --as depot --allowance 30 --into cold P1")
    _ = ok("offer --as depot --to van --cage c1 P1")
    wait(5m)
    expect ok("found --as lab --into warm P1") == "P1: found at lab, warm, 30m00s left, held\n"
    wait(1h)
    expect handover("accept --as van --into cold 1")
      == failure(1, "P1 is beyond its allowance, and can only go to inspection")
    expect ok("history P1").contains("kept by depot, warm, 30m00s over, held\n")
    expect ok("loading depot --to van").lines()[1..]
      == ["inspect  P1      30m00s over  warm     van (offer 1)"]
    expect ok("discrepancies")
      .ends_with("18:35:00+09:00  P1      depot   beyond its allowance, and not at inspection\n")
  })
}

test "a warm parcel that's found in a fridge stops warming, and gets no time back" with scenarios {
  with_dock(() => {
    _ = ok("intake --as lab --allowance 30 --into warm P2")
    (lost_for, left, row) = each(
      (5m, "25m00s left", "1      P2      25m00s left  cold     -"),
      (33m, "3m00s over", "inspect  P2      3m00s over  cold     -"),
    )

    wait(lost_for)
    expect ok("found --as van --into cold P2") == "P2: found at van, cold, {left}\n"
    wait(1h)
    expect ok("loading lab").lines()[1..] == [row]
  })
}

test "a finder that's just moving a parcel doesn't hold it" with scenarios {
  with_dock(() => {
    (between, hold) = each(
      (offer_all, ""),
      ("move --as depot --into warm a", ""),
      ("move --as depot --into cold a", ", held"),
      ("found --as van --into cold a", ", held"),
    )

    _ = ok("found --as lab --into cold a")
    _ = ok(between)
    expect ok("found --as lab --into warm a") == "a: found at lab, warm, 10m00s left{hold}\n"
  })
}

test "a parcel that went missing cold is held if it's first found warm, even after a move"
    with scenarios {
  with_dock(() => {
    write_file("dock/journal", golden.missing_then_moved)
    expect answer("found --as shinagawa --into warm P1 P2 P3")
      == (
        0,
        """
          P1: found at shinagawa, warm, 28m00s left, held
          P2: found at shinagawa, warm, 58m00s left
          P3: found at shinagawa, warm, 28m00s left

          """,
      )
    expect answer("deliver --as shinagawa P1") == (1, "")
  })
}

test "a parcel that went missing cold is held when it's found warm, and not by any move before that"
    with scenarios {
  with_dock(() => {
    _ = ok("found --as lab --into cold a")
    _ = ok(offer_all)
    _ = ok("decline --as van --reason missing 1")
    wait(5m)
    moves: List<Text> = each([], ["warm"], ["warm --ago 5"], ["warm", "cold", "warm"])
    for options in moves {
      expect not ok("move --as depot --into {options} a").contains("held")
    }

    expect ok("found --as {each("depot", "van", "lab")} --into warm a").ends_with(", held\n")
  })
}

// `watch`, whose output is a feed.
import server/scenarios { start_command, wait, write_file }
import ./setup { news, ok, with_dock }

test "a station's feed has its open offers, its own news, and each warning once" with scenarios {
  with_dock(() => {
    _ = ok("offer --as depot --to van --cage c1 a b")
    feed = start_command("dock watch van")
    wait(1m)
    _ = ok("move --as depot --into warm c")
    _ = ok("cancel --as depot 1 b")
    _ = ok("accept --as van --into warm 1 a")
    wait(12m, jumps: 720)  // By default the clock would jump several seconds at a time.
    expect feed.stdout() == """
      2027-03-01T18:00:00+09:00  a: offered to van by depot (offer 1)
      2027-03-01T18:00:00+09:00  b: offered to van by depot (offer 1)
      2027-03-01T18:00:00+09:00  watching van
      2027-03-01T18:01:00+09:00  b: canceled by depot (offer 1)
      2027-03-01T18:01:00+09:00  a: accepted by van (offer 1)
      2027-03-01T18:06:00+09:00  a: WARNING, warm with 5m00s left
      2027-03-01T18:11:01+09:00  a: BEYOND ITS ALLOWANCE, inspection only

      """

    write_file("dock/journal", "")
    expect feed.wait_for_exit(2s) == 3
  })
}

test "a restarted feed has only its own current offers, and warns of parcels that it had already"
    with scenarios {
  with_dock(() => {
    _ = ok("intake --as van --allowance 4 --into warm d")
    _ = ok("offer --as depot --to lab --cage c1 a b")
    _ = ok("cancel --as depot 1 a")
    _ = ok("offer --as depot --to van --cage c2 a")
    feed = start_command("dock watch van")
    wait(2s)
    expect news(feed) == """
      a: offered to van by depot (offer 2)
      watching van
      d: WARNING, warm with 4m00s left
      """
  })
}

test "a feed doesn't warn twice, or of a parcel that's cold or has been handed over"
    with scenarios {
  with_dock(() => {
    _ = ok("intake --as van --allowance 1 --into cold chilled")
    _ = ok("intake --as van --allowance 1 --into warm d")
    feed = start_command("dock watch van")
    wait(2s)
    _ = ok("offer --as van --to depot --cage c1 d")
    wait(2s)
    _ = ok("accept --as depot --into warm 1")
    wait(2m)
    expect news(feed) == """
      watching van
      d: WARNING, warm with 1m00s left
      d: offered to depot by van (offer 1)
      d: accepted by depot (offer 1)
      """
  })
}

test "a feed warns again when a parcel that was chilled is taken out again" with scenarios {
  with_dock(() => {
    _ = ok("intake --as van --allowance 4 --into warm d")
    feed = start_command("dock watch van")
    for storage in ["cold", "warm"] {
      wait(2s)
      _ = ok("move --as van --into {storage} d")
    }

    wait(2s)
    expect news(feed).count("WARNING") == 2
  })
}

test "the keeper's feed goes by each finding, until the keeper moves the parcel" with scenarios {
  with_dock(() => {
    feed = start_command("dock watch depot")
    for (command, time) in [
      ("found --as lab --into warm a b", 6m),
      ("found --as lab --into cold a b", 10m),
      ("found --as van --into warm a b", 1m),
      ("move --as depot --into cold b", 4m),
    ] {
      _ = ok(command)
      wait(time, jumps: 600)
    }

    expect news(feed) == """
      watching depot
      a: found at lab
      b: found at lab
      a: HELD, inspection only
      b: HELD, inspection only
      a: WARNING, warm with 5m00s left
      b: WARNING, warm with 5m00s left
      a: found at lab
      b: found at lab
      a: found at van
      b: found at van
      a: WARNING, warm with 4m00s left
      b: WARNING, warm with 4m00s left
      b: moved into cold storage by depot
      a: BEYOND ITS ALLOWANCE, inspection only
      """
  })
}

test "a feed tells of a hold once, at its start, as the hold begins or as the parcel arrives"
    with scenarios {
  with_dock(() => {
    _ = ok("found --as van --into warm a")
    (depot, lab) = (start_command("dock watch depot"), start_command("dock watch lab"))
    for command in [
      "offer --as depot --to lab --cage c1 a b",
      "decline --as lab --reason damaged 1",
      "offer --as depot --to lab --cage c2 b",
      "accept --as lab --into cold 2",
    ] {
      wait(2s)
      _ = ok(command)
    }

    wait(2s)
    expect news(depot) == """
      watching depot
      a: HELD, inspection only
      a: offered to lab by depot (offer 1)
      b: offered to lab by depot (offer 1)
      a: declined by lab as damaged (offer 1)
      b: declined by lab as damaged (offer 1)
      b: HELD, inspection only
      b: offered to lab by depot (offer 2)
      b: accepted by lab (offer 2)
      """
    expect news(lab).ends_with("b: accepted by lab (offer 2)\nb: HELD, inspection only")
    expect news(lab).count("HELD") == 1
  })
}

test "a feed tells of a new hold after a pass" with scenarios {
  with_dock(() => {
    _ = ok("intake --as lab --allowance 10 --into cold d")
    feed = start_command("dock watch lab")
    wait(1s)
    for _ in 0..2 {
      _ = ok("found --as van --into warm d")
      _ = ok("inspect --as lab --verdict pass d")
      _ = ok("move --as lab --into cold d")
    }

    wait(2s)
    expect news(feed).count("d: found at van\nd: HELD, inspection only\nd: passed by lab") == 2
  })
}

// What `history`, `loading` and `discrepancies` print, and their options.
import server/scenarios { wait }
import ./setup { offer_all, ok, with_dock }

test "a history shows each move, and can stop at a past time" with scenarios {
  with_dock(() => {
    wait(1m)
    expect ok("move --as depot --into warm a ａ")
      == "a: moved out of cold storage by depot, warm, 10m00s left\n"
    wait(150s)
    _ = ok("move --as depot --into cold a")
    wait(1h)
    expect ok("history a") == """
      a at 2027-03-01T19:03:30+09:00: kept by depot, cold, 7m30s left
      FROM                       KEEPER  STORAGE  WARM SO FAR  EVENT
      2027-03-01T18:00:00+09:00  depot   cold           0m00s  taken in by depot
      2027-03-01T18:01:00+09:00  depot   warm           0m00s  moved out of cold storage by depot
      2027-03-01T18:03:30+09:00  depot   cold           2m30s  moved into cold storage by depot

      """
    expect ok("history a --at 2027-03-01T18:02:00+09:00")
      .contains(": kept by depot, warm, 9m00s left\n")
    expect ok("history a --at 2027-03-01T08:59:59Z")
      == "a at 2027-03-01T17:59:59+09:00: not yet taken in\n"
  })
}

test "a history names the keeper at each step, whoever took that step" with scenarios {
  with_dock(() => {
    _ = ok(offer_all)
    _ = ok("decline --as van --reason missing 1 a")
    _ = ok("found --as lab --into cold a")
    wait(1m)
    _ = ok("accept --as van --into cold 1 b")
    printed = ok("history a b")
    steps = printed.lines().filter(line => line.starts_with("2027"))
    expect steps.filter_map(line => line.words().get(1)).join(" ")
      == "depot depot depot depot depot depot van"
    expect ok("history b --at 2027-03-01T18:00:59+09:00").contains("kept by depot")
    expect ok("history b --at 2027-03-01T18:01:00+09:00").contains("kept by van")
  })
}

test "`loading` follows --to, and `discrepancies` follows --patience" with scenarios {
  with_dock(() => {
    _ = ok("offer --as depot --to van --cage c1 b")
    expect ok("loading depot --to lab") == "nothing to load\n"
    expect ok("loading depot --to van").lines()[1..]
      == ["1      b       10m00s left  cold     van (offer 1)"]
    wait(14m)
    expect ok("discrepancies") == "no discrepancies\n"
    expect ok("discrepancies --patience 14").ends_with("no answer from van to offer 1\n")
    wait(1m)
    expect ok("discrepancies").ends_with("no answer from van to offer 1\n")
  })
}

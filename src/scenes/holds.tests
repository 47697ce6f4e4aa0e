// Holds, verdicts and write-offs.
import server/scenarios { start_command, wait, write_file }
import ./golden
import ./setup { answer, failure, handover, news, offer_all, ok, with_dock }

type Post = depot | van | lab

table Deed    | words: Str {
  chill       | "move --into cold"
  take_out    | "move --into warm"
  scan_late   | "move --into warm --ago 1"
  offer_depot | "offer --to depot --cage c"
  offer_van   | "offer --to van --cage c"
  offer_lab   | "offer --to lab --cage c"
  accept      | "accept --into cold OFFER"
  cancel      | "cancel OFFER"
  decline     | "decline --reason missing OFFER"
  find        | "found --into cold"
  write_off   | "write-off"
  pass        | "inspect --verdict pass"
  deliver     | "deliver"
}

// Each station tries it on parcel a, until one is allowed to. Returns that station.
fn Deed.attempt(self, edit offers: Int) -> Post? {
  wait(1m)
  words = @words.replace("OFFER", "{offers}")
  actor = try Post.all.first_where(post => handover("{words} --as {post.name} a").exit_code == 0)
  if self is :offer_depot | :offer_van | :offer_lab { offers += 1 }
  actor
}

test "a parcel that's declined as damaged goes only to inspection" with scenarios {
  with_dock(() => {
    _ = ok(offer_all)
    wait(1m)
    _ = ok("decline --as van --reason damaged {each("1", "1 a")}")
    held = failure(1, "a is held, and can only go to inspection")
    expect handover("deliver --as depot a") == held
    expect handover("offer --as depot --to van --cage c2 a") == held
    expect ok("offer --as depot --to lab --cage c2 a").ends_with("  a: open\n")
    expect ok("accept --as lab --into cold 2 a")
      == "a: accepted by lab (offer 2), cold, 10m00s left, held\n"
    expect handover("deliver --as lab a") == held
    expect handover("offer --as lab --to depot --cage c3 a") == held
    expect ok("history a --at 2027-03-01T18:00:59+09:00").contains("depot, cold, 10m00s left\n")
    expect ok("history a --at 2027-03-01T18:01:00+09:00").contains("cold, 10m00s left, held\n")
  })
}

test "a held parcel that runs out is refused for its allowance" with scenarios {
  with_dock(() => {
    _ = ok(offer_all)
    _ = ok("found --as lab --into warm a")
    expect handover("accept --as van --into cold 1 a b")
      == failure(1, "a is held, and can only go to inspection")
    wait(11m)
    expect handover("accept --as van --into cold 1 a b")
      == failure(1, "a is beyond its allowance, and can only go to inspection")
    expect handover("accept --as van --into cold 1").stdout
      .contains("  a: open, but beyond its allowance\n")
    expect ok("history a").contains(": kept by depot, warm, 1m00s over, held\n")
  })
}

test "any station can hold a parcel as warmed or damaged after its offer has closed"
    with scenarios {
  with_dock(() => {
    write_file("dock/journal", golden.handed_over)
    expect answer("hold --as shinagawa --reason warmed P2")
      == (0, "P2: reported warmed by shinagawa, cold, 30m00s left, held\n")
    expect answer("hold --as van-1 --reason damaged P1 P3")
      == (
        0,
        """
          P1: reported damaged by van-1, cold, 30m00s left, held
          P3: reported damaged by van-1, cold, 30m00s left, held

          """,
      )
    for (command, complaint) in [
      ("hold --as van-1 --reason damaged P5 P4", "P4 has already been delivered\n"),
      ("deliver --as van-1 P2", "P2 is held, and can only go to inspection\n"),
    ] {
      outcome = handover(command)
      expect (outcome.exit_code, outcome.stdout) == (1, "") and outcome.stderr.ends_with(complaint)
    }

    expect answer("loading van-1").1 == """
      ORDER    PARCEL    WARM TIME  STORAGE  OFFERED TO
      1        P5      30m00s left  cold     -
      inspect  P1      30m00s left  cold     -
      inspect  P2      30m00s left  cold     -

      """
  })
}

test "`hold` shows in histories and feeds, and changes nothing but the hold" with scenarios {
  with_dock(() => {
    _ = ok("offer --as depot --to van --cage c1 a")
    feeds = ["depot", "van", "lab"].map(station => start_command("dock watch {station}"))
    wait(1m)
    _ = ok("hold --as lab --reason warmed a")
    wait(1m)
    expect ok("hold --as van --reason damaged a a")
      == "a: reported damaged by van, cold, 10m00s left, held\n"
    expect ok("history a").ends_with("""
      2027-03-01T18:01:00+09:00  depot   cold           0m00s  reported warmed by lab
      2027-03-01T18:02:00+09:00  depot   cold           0m00s  reported damaged by van

      """)
    expect ok("discrepancies").lines()[1..]
      == ["2027-03-01T18:01:00+09:00  a       depot   held, and not at inspection"]
    expect ok("loading depot --to van").lines()[1..]
      == ["inspect  a       10m00s left  cold     van (offer 1)"]

    wait(2s)
    expect news(feeds[0]).ends_with("""
      a: reported warmed by lab
      a: HELD, inspection only
      a: reported damaged by van
      """)
    expect news(feeds[1]).ends_with("a: reported warmed by lab\na: reported damaged by van")
    expect news(feeds[2]) == "watching lab"
    expect ok("move --as depot --into warm --ago 2 a").ends_with("warm, 8m00s left, held\n")
  })
}

test "wherever a parcel has got to, any station's `hold` sends it to inspection until it's passed" (
  before: List<Deed>,
  holder: Post,
  is_damaged: Bool,
  after: List<Deed>,
) with scenarios {
  set_time_limit(120s)
  with_dock(() => {
    var offers = 0
    for deed in before {
      if deed is not :deliver { _ = deed.attempt(edit offers) }
    }

    if ok("history a").contains(": written off") { _ = ok("found --as van --into cold a") }
    _ = ok("hold --as {holder.name} --reason {if is_damaged { "damaged" } else { "warmed" }} a")
    for deed in after {
      actor = deed.attempt(edit offers) else continue
      expect deed is not :deliver | :offer_depot | :offer_van
      if deed is :accept | :pass { expect actor is :lab }
      if deed is :pass { return }
    }

    expect ok("history a").contains(", held\n")
  })
}

test "a pass ends a hold, but a parcel beyond its allowance can only be discarded" with scenarios {
  with_dock(() => {
    write_file("dock/journal", golden.at_inspection)
    expect answer("decline --as van-1 --reason damaged 2 P1")
      == (0, "P1: declined by van-1 as damaged (offer 2), cold, 22m00s left, held\n")
    both = handover("inspect --as lab --verdict pass P1 P2")
    expect (both.exit_code, both.stdout) == (1, "")
    expect both.stderr.ends_with("P2 is beyond its allowance, and can only go to inspection\n")
    expect answer("deliver --as lab P1") == (1, "")
    expect answer("inspect --as lab --verdict pass P1")
      == (0, "P1: passed by lab, cold, 22m00s left\n")
    expect answer("inspect --as lab --verdict discard P2")
      == (0, "P2: discarded by lab, cold, 3m00s over\n")
    expect answer("deliver --as lab P1") == (0, "P1: delivered by lab, cold, 22m00s left\n")
  })
}

test "a verdict needs an inspection station that keeps the parcel, and no offer" with scenarios {
  with_dock(() => {
    inspect = "inspect --verdict {each("pass", "discard")} --as"
    _ = ok("intake --as lab --allowance 10 --into cold d")
    _ = ok("offer --as lab --to van --cage c1 d")
    expect handover("{inspect} depot a")
      == failure(1, "a can only get a verdict from an inspection station")
    expect handover("{inspect} lab a") == failure(1, "a is kept by another station")
    expect handover("{inspect} lab d") == failure(1, "d is already offered to van (offer 1)")
  })
}

test "a discard ends a hold, stops the clock and ends the record" with scenarios {
  with_dock(() => {
    _ = ok("intake --as lab --allowance 10 --into cold d")
    _ = ok("found --as van --into warm d")
    feed = start_command("dock watch lab")
    wait(4m)
    expect ok("inspect --as lab --verdict discard d") == "d: discarded by lab, warm, 6m00s left\n"
    wait(1h)
    expect ok("history d").contains(": discarded by lab, warm, 6m00s left\n")
    expect ok("history d --at 2027-03-01T18:01:00+09:00")
      .contains(": kept by lab, warm, 9m00s left, held\n")
    for command in [
      "found --as van --into cold d",
      "hold --as van --reason damaged d",
      "inspect --as lab --verdict pass d",
      "deliver --as lab d",
    ] {
      expect handover(command) == failure(1, "d has already been discarded")
    }

    expect ok("loading lab") == "nothing to load\n" and ok("discrepancies") == "no discrepancies\n"
    expect news(feed) == "watching lab\nd: HELD, inspection only\nd: discarded by lab"
  })
}

test "a written-off parcel is held when it's found, even cold and by its keeper" with scenarios {
  with_dock(() => {
    write_file("dock/journal", golden.at_inspection)
    expect answer("write-off --as shinagawa P3")
      == (0, "P3: written off by shinagawa, cold, 30m00s left\n")
    expect answer("found --as shinagawa --into cold P3")
      == (0, "P3: found at shinagawa, cold, 30m00s left, held\n")
  })
}

test "only the keeper writes off a parcel that's on no offer, and only a finding can follow"
    with scenarios {
  with_dock(() => {
    _ = ok("offer --as depot --to van --cage c1 b")
    expect handover("write-off --as lab a") == failure(1, "a is kept by another station")
    expect handover("write-off --as depot a b")
      == failure(1, "b is already offered to van (offer 1)")
    _ = ok("write-off --as depot a")
    for command in [
      "move --into warm",
      "offer --to lab --cage c2",
      "hold --reason warmed",
      "deliver",
      "write-off",
    ] {
      expect handover("{command} --as depot a")
        == failure(1, "a has been written off, and can only be reported found")
    }
  })
}

test "a written-off parcel leaves the reports, while its warm clock and its hold go on"
    with scenarios {
  with_dock(() => {
    _ = ok("found --as van --into warm a")
    early_feed = start_command("dock watch depot")
    wait(1m)
    expect ok("write-off --as depot a") == "a: written off by depot, warm, 9m00s left, held\n"
    late_feed = start_command("dock watch depot")
    wait(19m)
    expect ok("history a").contains(": written off by depot, warm, 10m00s over, held\n")
    expect not ok("loading depot").contains(" a ") and ok("discrepancies") == "no discrepancies\n"

    expect ok("found --as lab --into cold a") == "a: found at lab, cold, 10m00s over, held\n"
    expect ok("discrepancies") == """
      SINCE                      PARCEL  KEEPER  DISCREPANCY
      2027-03-01T18:00:00+09:00  a       depot   held, and not at inspection
      2027-03-01T18:10:00+09:00  a       depot   beyond its allowance, and not at inspection
      2027-03-01T18:20:00+09:00  a       depot   found at lab

      """
    wait(2s)
    expect news(early_feed) == """
      watching depot
      a: HELD, inspection only
      a: written off by depot
      a: found at lab
      a: BEYOND ITS ALLOWANCE, inspection only
      """
    expect news(late_feed) == """
      watching depot
      a: found at lab
      a: HELD, inspection only
      a: BEYOND ITS ALLOWANCE, inspection only
      """
  })
}

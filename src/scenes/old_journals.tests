// An earlier version's records keep their meaning, and today's keep their spellings.
import server/scenarios { read_file, write_file }
import ./golden
import ./setup { answer, handover, offer_all, ok, with_dock }

test "each spelling of a decline or a finding starts just the holds that its version had"
    with scenarios {
  with_dock(() => {
    write_file("dock/journal", golden.every_era)
    expect answer("loading shinagawa")
      == (
        0,
        """
          ORDER    PARCEL    WARM TIME  STORAGE  OFFERED TO
          1        P7      23m00s left  warm     -
          2        P2      25m00s left  warm     -
          3        P1      30m00s left  cold     -
          4        P4      30m00s left  cold     -
          inspect  P3      25m00s left  warm     -
          inspect  P5      30m00s left  cold     -
          inspect  P6      23m00s left  warm     -

          """,
      )
  })
}

test "a decline and a finding are written in the spellings that earlier builds read"
    with scenarios {
  with_dock(() => {
    _ = ok(offer_all)
    _ = ok("decline --as van --reason missing 1 a")
    _ = ok("found --as lab --into warm a")
    journal = read_file("dock/journal") else panic("it has been made")
    expect journal.contains(`"action":{"decline_as":[1,"missing"]}`)
    expect journal.contains(`"action":{"turn_up_in":"warm"}`)
  })
}

test "a finding in an older journal changes no storage" with scenarios {
  with_dock(() => {
    write_file("dock/journal", golden.old_findings)
    loading = handover("loading shinagawa")
    expect loading.exit_code == 0 and loading.stderr.count("ahead of the date") == 1
    expect loading.stdout == """
      ORDER  PARCEL    WARM TIME  STORAGE  OFFERED TO
      1      P2      10m00s left  warm     -
      2      P1      30m00s left  cold     -

      """
  })
}

test "an older finding is a complaint that the keeper can settle, but it set no storage"
    with scenarios {
  with_dock(() => {
    write_file("dock/journal", golden.old_findings)
    expect answer("found --as ota --into warm P1")
      == (0, "P1: found at ota, warm, 30m00s left, held\n")
    expect answer("found --as shinagawa --into cold P2")
      == (0, "P2: found at shinagawa, cold, 10m00s left\n")
  })
}

test "a cold parcel that's found warm is held, but not one that an older journal calls damaged"
    with scenarios {
  with_dock(() => {
    write_file("dock/journal", golden.old_decline)
    expect answer("found --as ota --into warm P1")
      == (0, "P1: found at ota, warm, 30m00s left, held\n")
    expect answer("accept --as van-1 --into cold 2")
      == (4, "offer 2: cage C7 from shinagawa to van-1\n  P1: open, but held\n  P2: accepted\n")
  })
}

test "an earlier version's warm finding doesn't hold a parcel for having gone missing cold"
    with scenarios {
  with_dock(() => {
    write_file("dock/journal", golden.moved_then_found)
    expect answer("deliver --as shinagawa P1")
      == (0, "P1: delivered by shinagawa, warm, 28m00s left\n")
  })
}

// `move --ago`, for parcels that left cold storage before they were scanned.
import server/scenarios { read_file, start_command, wait, write_file }
import ./golden
import ./setup { answer, handover, ok, with_dock }

test "a late scan adds its minutes to the warm time that each parcel had" with scenarios {
  with_dock(() => {
    write_file("dock/journal", golden.chilled_again)
    expect answer("move --as shinagawa --into warm --ago 10 P1 P2")
      == (
        0,
        """
          P1: moved out of cold storage by shinagawa 10m00s earlier, warm, 20m00s left
          P2: moved out of cold storage by shinagawa 10m00s earlier, warm, 15m00s left

          """,
      )
  })
}

test "a late scan is recorded even if it puts a parcel beyond its allowance" with scenarios {
  with_dock(() => {
    write_file("dock/journal", golden.short_allowances)
    expect answer("move --as shinagawa --into warm --ago 20 P1 P2")
      == (
        0,
        """
          P1: moved out of cold storage by shinagawa 20m00s earlier, warm, 0m00s left
          P2: moved out of cold storage by shinagawa 20m00s earlier, warm, 2m00s over

          """,
      )
    late = handover("deliver --as shinagawa P2")
    expect (late.exit_code, late.stdout) == (1, "") and late.stderr.contains("allowance")
  })
}

test "a late scan reaches back to the acceptance, for all of its parcels or none" with scenarios {
  with_dock(() => {
    write_file("dock/journal", golden.just_accepted)
    for (options, exit_code, complaint) in [
      ("--into warm --ago 6 P1 P2", 1, "handover: P1 wasn't kept by this station then\n"),
      ("--into warm --ago {Int.max_value()} P2", 1, "P2 wasn't kept by this station then\n"),
      ("--into cold --ago 5 P1", 2, "--ago"),
      ("--into warm --ago 0 P1", 2, "--ago"),
      ("--into warm --ago -1 P1", 2, "--ago"),
      ("--into warm --ago 1.5 P1", 2, "--ago"),
      ("--into warm --ago 5m P1", 2, "--ago"),
    ] {
      outcome = handover("move --as van-1 {options}")
      expect (outcome.exit_code, outcome.stdout) == (exit_code, "")
      expect outcome.stderr.contains(complaint)
    }

    expect read_file("dock/journal")?.bytes == golden.just_accepted
    expect answer("move --as van-1 --into warm --ago 5 P1 P2")
      == (
        0,
        """
          P1: moved out of cold storage by van-1 5m00s earlier, warm, 25m00s left
          P2: moved out of cold storage by van-1 5m00s earlier, warm, 25m00s left

          """,
      )
  })
}

test "a late scan leaves a hold, a complaint and an open offer as they are" with scenarios {
  with_dock(() => {
    write_file("dock/journal", golden.held_on_offer)
    listed = answer("discrepancies")
    expect answer("move --as shinagawa --into warm --ago 3 P1 P2")
      == (
        0,
        """
          P1: moved out of cold storage by shinagawa 3m00s earlier, warm, 27m00s left, held
          P2: moved out of cold storage by shinagawa 3m00s earlier, warm, 27m00s left

          """,
      )
    expect answer("discrepancies") == listed
    expect answer("accept --as van-1 --into cold 1 P2")
      == (0, "P2: accepted by van-1 (offer 1), cold, 27m00s left\n")
  })
}

test "a late scan shows at its own time, and leaves the history before it alone" with scenarios {
  with_dock(() => {
    wait(8m)
    _ = ok("offer --as depot --to van --cage c1 a")
    feed = start_command("dock watch depot")
    wait(2m)
    past = "history a --at 2027-03-01T18:09:59+09:00"
    before = ok(past)
    _ = ok("move --as depot --into warm --ago 4 a")
    wait(90s, jumps: 90)
    expect ok(past) == before
    expect ok("history a") == """
      a at 2027-03-01T18:11:30+09:00: kept by depot, warm, 4m30s left
      FROM                       KEEPER  STORAGE  WARM SO FAR  EVENT
      2027-03-01T18:00:00+09:00  depot   cold           0m00s  taken in by depot
      2027-03-01T18:08:00+09:00  depot   cold           0m00s  offered to van by depot (offer 1)
      2027-03-01T18:10:00+09:00  depot   warm           4m00s  moved out of cold storage by depot 4m00s earlier

      """
    expect feed.stdout().ends_with("""
      2027-03-01T18:10:00+09:00  a: moved out of cold storage by depot 4m00s earlier
      2027-03-01T18:11:00+09:00  a: WARNING, warm with 5m00s left

      """)
  })
}

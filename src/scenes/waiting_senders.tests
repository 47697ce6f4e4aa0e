// `offer --wait`.
import server/scenarios { start_command, wait }
import ./setup { failure, handover, offer_all, ok, with_dock }

test "a waiting sender is woken by the acceptance" with scenarios {
  with_dock(() => {
    sender = start_command("dock {offer_all} --wait 1m")
    wait(2300ms)
    _ = ok("accept --as van --into cold 1")
    expect sender.wait_for_exit(200ms) == 0
    expect sender.stdout().ends_with("  a: accepted\n  b: accepted\n  c: accepted\n")
  })
}

test "a sender that runs out of time, or is interrupted, cancels the rest" with scenarios {
  with_dock(() => {
    sender = start_command("dock {offer_all} --wait 1m")
    wait(1s)
    _ = ok("accept --as van --into cold 1 b")
    expect sender.wait_for_exit(50s) is none
    if each(true, false) { wait(9s) } else { sender.signal(each(:int, :term, :hup)) }
    expect sender.wait_for_exit(500ms) == 4
    expect sender.stdout().ends_with("  a: canceled\n  b: accepted\n  c: canceled\n")
  })
}

test "each of two waiting senders cancels only its own offer" with scenarios {
  with_dock(() => {
    first = start_command("dock offer --as depot --to van --cage c1 a --wait 10s")
    wait(1s)
    second = start_command("dock offer --as depot --to van --cage c1 b --wait 1m")
    expect first.wait_for_exit(10s) == 4
    expect first.stdout().ends_with("  a: canceled\n")
    _ = ok("accept --as van --into cold 2")
    expect second.wait_for_exit(1s) == 0
  })
}

test "a sender stops waiting once nothing can be accepted" with scenarios {
  with_dock(() => {
    _ = ok("intake --as depot --allowance 1 --into warm d")
    sender = start_command("dock offer --as depot --to van --cage c1 d --wait 1h")
    expect sender.wait_for_exit(60s) is none
    expect sender.wait_for_exit(3s) == 4
  })
}

test "a sender stops waiting for a held parcel, unless it's offered to inspection" with scenarios {
  with_dock(() => {
    to_van = start_command("dock offer --as depot --to van --cage c1 a --wait 1h")
    wait(1s)
    to_lab = start_command("dock offer --as depot --to lab --cage c2 b --wait 1h")
    wait(1s)
    _ = ok("found --as van --into warm a b")
    expect to_van.wait_for_exit(1s) == 4 and to_van.stdout().ends_with("  a: canceled\n")
    expect to_lab.wait_for_exit(5s) is none
    _ = ok("accept --as lab --into cold 2")
    expect to_lab.wait_for_exit(1s) == 0
  })
}

test "a sender waits for inspection to take a parcel that's beyond its allowance" with scenarios {
  with_dock(() => {
    _ = ok("move --as depot --into warm a")
    wait(11m)
    sender = start_command("dock offer --as depot --to lab --cage c1 a --wait 1m")
    expect sender.wait_for_exit(30s) is none
    _ = ok("accept --as lab --into cold 1")
    expect sender.wait_for_exit(1s) == 0
    expect sender.stdout().lines().filter(line => line.starts_with(" ")).join(",")
      == "  a: open,  a: accepted"
  })
}

test "a sender that can't print its offer still waits for the answer, and cancels the rest"
    with scenarios {
  with_dock(() => {
    sender = start_command("dock {offer_all} --wait 5s", has_piped_output: true)
    sender.close_output()
    wait(2s)
    _ = ok("accept --as van --into cold 1 a")
    expect sender.wait_for_exit(5s) == 3
    expect sender.stdout() == ""
    expect handover("accept --as van --into cold 1 b")
      == failure(1, "b was already canceled by depot (offer 1)")
  })
}

test "a sender that's killed is still the keeper, and its offer stands" with scenarios {
  with_dock(() => {
    sender = start_command("dock {offer_all} --wait 1m")
    wait(1s)
    sender.signal(:kill)
    wait(5m)
    expect ok("history a").contains("kept by depot")
    _ = ok("accept --as van --into cold 1")
  })
}

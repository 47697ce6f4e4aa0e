// Commands that run at once, while processes, the disk and the power fail.
import tasks
import server/scenarios { check_all_or_nothing, check_concurrent, power_loss, run_command, wait }
import ./setup { handover, offer_all, ok, with_dock }

// Commands that get in each other's way once a and b are on offer.
table Rival  | arguments: Str {
  accept     | "dock accept --as van --into cold 1"
  accept_one | "dock accept --as van --into cold 1 a"
  cancel     | "dock cancel --as depot 1"
  offer      | "dock offer --as depot --to lab --cage c2 c"
  intake     | "dock intake --as van --allowance 5 --into cold d"
  decline    | "dock decline --as van --reason damaged 1 a"
  write_off  | "dock write-off --as depot c"
}

fn with_open_offer(scene: fn()) {
  with_dock(() => {
    _ = ok("offer --as depot --to van --cage c1 a b")
    scene()
  })
}

// Between them, these show each parcel's keeper and open offer.
const keeper_reports: List<Text> = ["dock loading depot", "dock loading van"]

// A command about parcel a, and the mark that it leaves in that parcel's history.
data Racer { words: Text, mark: Text }

const acceptance = Racer { words: "accept --as van --into cold 1 a", mark: "kept by van" }

// Runs both at once under faults, and then cuts the power. One that succeeded must have left its
// mark. Returns the history, and whether each mark is in it.
fn race(first: Racer, second: Racer) -> (Text, Bool, Bool) {
  racers: List<Racer> = [first, second]
  codes = simulate(() => tasks.map(racers, racer => handover(racer.words).exit_code))
  power_loss()
  history = ok("history a")
  for index, racer in racers {
    if codes[index] == 0 { expect history.contains(racer.mark) }
  }

  (history, history.contains(first.mark), history.contains(second.mark))
}

test "an acceptance at the deadline gives both sides the same answer" with scenarios {
  with_dock(() => {
    (sender, receiver) = simulate(
      only: [],
      () => tasks.all(
        () => handover("{offer_all} --wait 1s"),
        () => {
          _ = tasks.sleep(1s + 5ms * each(0..8))
          handover("accept --as van --into cold 1")
        },
      ),
    )

    expected = if ok("history a").contains("kept by van") { (0, 0) } else { (4, 1) }
    expect (sender.exit_code, receiver.exit_code) == expected
  })
}

test "two commands at once act as if one ran after the other" (first: Rival, second: Rival)
    with scenarios {
  set_time_limit(120s)
  with_open_offer(
    () => check_concurrent(first.arguments, second.arguments, reads: keeper_reports, busy: ["busy"])
  )
}

test "whatever fails, a command happens completely or not at all" (command: Rival) with scenarios {
  set_time_limit(120s)
  with_open_offer(() => check_all_or_nothing(command.arguments, reads: keeper_reports))
}

test "whatever fails, sender and receiver are never both told that they won" with scenarios {
  set_time_limit(120s)
  with_open_offer(() => {
    rivals: List<Rival> = [:accept, :cancel, :offer]
    codes = simulate(() => tasks.map(rivals, rival => run_command(rival.arguments).exit_code))
    was_accepted = ok("history a").contains("kept by van")
    if codes[0] == 0 { expect was_accepted }
    if codes[1] == 0 { expect not was_accepted }

    // What a report has shown has to last too, even if its writer was killed before it synced.
    power_loss()
    for parcel in ["a", "b"] {
      expect ok("history {parcel}").contains("kept by van") == was_accepted
    }
  })
}

// This finding isn't a Rival, since it starts a warm clock, and any delay then changes the reports.
test "whatever fails, a van never accepts a parcel after the finding that held it" with scenarios {
  set_time_limit(120s)
  with_open_offer(() => {
    finding = Racer { words: "found --as lab --into warm a", mark: "found at lab" }
    (history, was_found, _) = race(finding, acceptance)
    expect history.contains(", held\n") == was_found
    if history.cut_text(finding.mark).1 is some(since_finding) { expect since_finding == "\n" }
  })
}

test "whatever fails, a van never accepts a parcel after the late scan that put it over"
    with scenarios {
  set_time_limit(120s)
  with_open_offer(() => {
    wait(11m)
    scan = Racer { words: "move --as depot --into warm --ago 11 a", mark: "earlier" }
    (history, was_scanned, was_accepted) = race(scan, acceptance)
    expect not (was_scanned and was_accepted)
    expect history.contains(" over\n") == was_scanned
  })
}

test "whatever fails, a parcel is never both put on hold and delivered" with scenarios {
  set_time_limit(120s)
  with_dock(() => {
    hold = Racer { words: "hold --as van --reason damaged a", mark: "reported" }
    delivery = Racer { words: "deliver --as depot a", mark: "delivered" }
    (history, was_put_on_hold, was_delivered) = race(hold, delivery)
    expect not (was_put_on_hold and was_delivered)
    expect history.contains(", held\n") == was_put_on_hold
  })
}

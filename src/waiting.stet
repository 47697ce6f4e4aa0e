// A sender that stays with its offer, and cancels whatever hasn't been answered when it leaves.
import io
import sockets { SignalQueue }
import tasks
import unix
import ./bells { Bell }
import ./docks { Dock }
import ./journals { Locked }
import ./ledgers { Rejection, Request }
import ./offers { Acceptance }
import ./output
import ./parcels { OfferNumber }

pub fn offer_and_wait(folder: Path, request: Request, limit: Duration) -> Acceptance {
  output.in_background((say, warn) => {
    // Signals are queued from before the offer is made, so that none of these can leave it open.
    sockets.receive_signals(
      [:int, :term, :hup],
      signals => see_offer_through(folder, request, limit, signals, say, warn),
    )
  })
}

fn see_offer_through(
  folder: Path,
  request: Request,
  limit: Duration,
  signals: SignalQueue,
  say: fn(take Text),
  warn: fn(take Text),
) -> Acceptance {
  // Once the offer is made, no failure keeps the sender from trying to cancel what's left of it.
  claim not Dock.submit returned _ or cancel_rest called

  // It prints only by `say` and `warn`, which don't wait for the reader.
  claim never uses output.print except [say, warn]
  claim never uses unix.Stderr except [say, warn]

  var bell = Bell.new(folder), dock = Dock.open(folder)
  _ = dock.submit(_ => request, warn)
  number = dock.ledger().latest_offer()
  {
    say(offers.report(dock.ledger(), number))
    wait_for_answers(edit dock, edit bell, signals, number, limit, warn)
  } catch failure {
    keep_trying_to_cancel(edit dock, signals, number, warn)
    fail failure
  }

  keep_trying_to_cancel(edit dock, signals, number, warn)
  say(offers.report(dock.ledger(), number))
  offers.acceptance(dock.ledger(), number)
}

fn wait_for_answers(
  edit dock: Dock,
  edit bell: Bell,
  signals: SignalQueue,
  number: OfferNumber,
  limit: Duration,
  warn: fn(take Text),
) {
  deadline = Clock.monotonic() + limit
  while Clock.monotonic() < deadline {
    (failure, signal) =
      tasks.race(() => failure_of_wait(edit bell), () => signals.next(deadline - Clock.monotonic()))
    if signal is not none { return }
    if failure is some(error) { fail error }

    now = dock.catch_up(warn: warn) catch Locked(_) { continue }
    if not offers.can_be_accepted(dock.ledger(), number, now) { return }
  }
}

// A side of a race isn't allowed to fail.
fn failure_of_wait(edit bell: Bell) -> io.Error? {
  bell.wait() catch error { return error }
  none
}

// Giving up on a stuck lock leaves the offer open, so it takes a signal.
fn keep_trying_to_cancel(
  edit dock: Dock,
  signals: SignalQueue,
  number: OfferNumber,
  warn: fn(take Text),
) {
  loop {
    cancel_rest(edit dock, number, warn) catch Locked(locked) {
      if signals.next(wait: 0s) is not none { fail locked }
      warn("handover: the journal is locked, so offer {number} can't be canceled yet")
      continue
    }

    return
  }
}

fn cancel_rest(edit dock: Dock, number: OfferNumber, warn: fn(take Text)) {
  _ = dock.submit(
    ledger => Request {
      station: ledger.cage(number).sender.name,
      action: :cancel(number),
      parcels: offers.to_close(ledger, number),
    },
    warn,
  ) catch Rejection(:refused(_)) {}  // Every parcel has had its answer, so there's nothing to cancel.
}

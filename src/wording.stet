// The words that reports and messages share.
import zone { Zone }
import ./ledgers { Rejection }
import ./parcels { Refusal, Step, Time }

pub fn time(at: Time, local: Zone) -> Text {
  local.format("%Y-%m-%dT%H:%M:%S%:z", Moment.from_seconds(at))
}

pub fn duration(seconds: Size) -> Text { "{seconds / 60}m{(seconds % 60).zero_pad(2)}s" }

pub fn time_left(seconds: Int) -> Text {
  if seconds < 0 { "{duration(-seconds)} over" } else { "{duration(seconds)} left" }
}

pub fn event(step: Step) -> Text {
  station = step.station.name
  match step.event {
    :taken_in => "taken in by {station}"
    :moved(:cold) => "moved into cold storage by {station}"
    :moved(:warm) => "moved out of cold storage by {station}"
    :scanned_late(minutes) =>
      "moved out of cold storage by {station} {duration(minutes * 60)} earlier"
    :offered(offer) => "offered to {offer.receiver.name} by {station} (offer {offer.number})"
    :accepted(number, _) => "accepted by {station} (offer {number})"
    :canceled(number) => "canceled by {station} (offer {number})"
    :declined(number, reason, _) => "declined by {station} as {reason.name} (offer {number})"
    :found(_, _) => "found at {station}"
    :put_on_hold(harm) => "reported {harm.name} by {station}"
    :delivered => "delivered by {station}"
    :passed => "passed by {station}"
    :discarded => "discarded by {station}"
    :written_off => "written off by {station}"
  }
}

// Returns one line for each thing that's wrong.
pub fn rejection(rejected: Rejection) -> List<Text> {
  match rejected {
    :already_registered(name) => ["{name} is already registered"]
    :unknown_station(name) => ["there's no station {name}"]
    :unknown_parcel(name) => ["there's no parcel {name}"]
    :unknown_offer(number) => ["there's no offer {number}"]
    :refused(refusals) => refusals.map(((name, reason)) => "{name} {refusal(reason)}")
  }
}

fn refusal(reason: Refusal) -> Text {
  match reason {
    :already_taken_in => "has already been taken in"
    :already_delivered => "has already been delivered"
    :already_discarded => "has already been discarded"
    :already_written_off => "has been written off, and can only be reported found"
    :not_the_keeper => "is kept by another station"
    :not_kept_then => "wasn't kept by this station then"
    :not_inspection => "can only get a verdict from an inspection station"
    :offered_to_itself => "can't be offered by a station to itself"
    :found_by_keeper => "is already kept by this station"
    :already_offered(offer) => "is already offered to {offer.receiver.name} (offer {offer.number})"
    :not_on_offer(number) => "isn't part of offer {number}"
    :already_answered(step) => "was already {event(step)}"
    :not_the_receiver(offer) => "is offered to {offer.receiver.name}"
    :beyond_allowance => "is beyond its allowance, and can only go to inspection"
    :held => "is held, and can only go to inspection"
  }
}

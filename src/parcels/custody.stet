// Who keeps a parcel, and what has become of its offers.
part of parcels

pub fn Parcel.is_at(self, station: Station) -> Bool {
  claim result
    == (@latest().keeper == station
      and @latest().event is not :written_off
      and every step in @steps { step.event is not :delivered | :discarded })

  @latest().keeper == station and not (@is_delivered() or @is_discarded() or @is_written_off())
}

pub fn Parcel.is_delivered(self) -> Bool { @latest().event is :delivered }

pub fn Parcel.is_discarded(self) -> Bool { @latest().event is :discarded }

pub fn Parcel.is_written_off(self) -> Bool { @latest().event is :written_off }

pub fn Parcel.is_on_offer(self, number: OfferNumber) -> Bool {
  @latest().open_offer?.number == number
}

// The step that ended the parcel's part in an offer, if it has ended.
pub fn Parcel.answer_to(self, number: OfferNumber) -> read Step? {
  claim if result is some(step) { @steps.has(step) and step.event.answered_offer() == number }

  // There's only one, so the sender and the receiver are told the same, whenever they ask.
  claim every step in @steps {
    if step.event is :accepted(n, _) | :canceled(n) | :declined(n, _, _) and n == number {
      result == step and not @is_on_offer(number)
    }
  }

  @steps.first_where(step => step.event.answered_offer() == number)
}

pub fn Event.answered_offer(self) -> OfferNumber? {
  match self {
    :accepted(number, _) | :canceled(number) | :declined(number, _, _) => number
    :taken_in
      | :moved(_)
      | :scanned_late(_)
      | :offered(_)
      | :found(_, _)
      | :put_on_hold(_)
      | :delivered
      | :passed
      | :discarded
      | :written_off => none
  }
}

fn Step.keeper_after(self, station: Station, event: Event) -> Station {
  if event is :accepted(_, _) { station } else { @keeper }
}

fn Step.open_offer_after(self, event: Event) -> Offer? {
  if event is :offered(offer) { return offer }
  if event.answered_offer() is none { @open_offer } else { none }
}

// The claims go by the spec functions below. Keep them independent of the code that they check.

spec fn changes_keeper_only_by_acceptance(before: Step, after: Step) -> Bool {
  :accepted(number, _) = after.event else return after.keeper == before.keeper
  offer = before.open_offer else return false
  offer.number == number and offer.receiver == after.station and after.keeper == after.station
}

spec fn is_by_the_right_station(before: Step, after: Step) -> Bool {
  match after.event {
    :moved(_) | :scanned_late(_) | :offered(_) | :canceled(_) | :delivered | :written_off =>
      after.station == before.keeper
    :accepted(_, _) | :declined(_, _, _) => before.open_offer?.receiver == after.station
    :found(_, :before_holds) => after.station != before.keeper
    :found(_, _) | :put_on_hold(_) => true
    :passed | :discarded => after.station == before.keeper
      and after.station.kind is :inspection
      and before.open_offer is none
    :taken_in => false
  }
}

spec fn is_ended_only_by_keeper(before: Step, after: Step) -> Bool {
  if before.event is :delivered | :discarded { return false }
  after.event is not :delivered | :discarded | :written_off
    or (after.station == before.keeper and before.open_offer is none)
}

// Only the keeper opens an offer, and its first answer ends it.
spec fn is_offered_only_by_keeper(before: Step, after: Step) -> Bool {
  match after.event {
    :offered(offer) =>
      after.station == before.keeper and before.open_offer is none and after.open_offer == offer
    :accepted(number, _) | :canceled(number) | :declined(number, _, _) =>
      before.open_offer?.number == number and after.open_offer is none
    :taken_in
      | :moved(_)
      | :scanned_late(_)
      | :found(_, _)
      | :put_on_hold(_)
      | :delivered
      | :passed
      | :discarded
      | :written_off => after.open_offer == before.open_offer
  }
}

spec fn stays_answered(earlier: Step, later: Step) -> Bool {
  number = earlier.event.answered_offer() else return true
  later.open_offer?.number != number and later.event.answered_offer() != number
}

spec fn is_open_or_answered(made: Offer?, steps: [Step]) -> Bool {
  offer = made else return true
  steps.last()?.open_offer == offer
    or any step in steps { step.event.answered_offer() == offer.number }
}

pub spec fn Parcel.reuses_no_number(self, event: Event) -> Bool {
  :offered(offer) = event else return true
  every step in @steps { step.open_offer?.number != offer.number }
}

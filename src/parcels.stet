// One parcel's custody: who keeps it, and how long it has been warm.
import ./stations { Station }

part parcels/complaints, parcels/holds, parcels/warm_time, parcels/warm_time_proofs

// A time in whole seconds since 1970, with the range of a Moment.
pub type Time = Int where -576_460_752_304 <= it <= 576_460_752_303

pub type Minutes = u32
pub type MinutesAgo = Int where it >= 1
pub type Storage = cold | warm

// A number is never used again, so a late answer to one offer can't be taken for the next.
pub type OfferNumber = Int

pub data Offer { number: OfferNumber, receiver: Station }

pub type Reason = missing | damaged | unwanted
pub type Harm = warmed | damaged
pub type Verdict = pass | discard

// Whose rules a decline or a finding goes by, since it starts only the holds that the version which
// recorded it had. Today's commands record `current`, and only older journals hold the others.
pub type Era =
  | current
  | before_missing_holds  // Having gone missing wasn't yet a cause for a hold.
  | before_holds

pub type Event =
  | taken_in
  | moved(Storage)
  | scanned_late(MinutesAgo)  // It left cold storage that long before, and has been out since.
  | offered(Offer)
  | accepted(OfferNumber, Storage)
  | canceled(OfferNumber)
  | declined(OfferNumber, Reason, Era)
  | found(Storage?, Era)  // The earliest findings, from before holds, didn't give the storage.
  | reported(Harm)
  | delivered
  | passed
  | discarded
  | written_off

// What a station did, and how the parcel stood from then until the next step.
pub data Step {
  at: Time,
  station: Station,
  event: Event,
  keeper: Station,
  storage: Storage,
  is_held: Bool = false,
  warm_seconds: Size,
  open_offer: Offer? = none,
}

pub type Refusal =
  | already_taken_in
  | already_delivered
  | already_discarded
  | already_written_off
  | not_the_keeper
  | not_kept_then
  | not_inspection
  | offered_to_itself
  | found_by_keeper
  | already_offered(Offer)
  | not_on_offer(OfferNumber)
  | already_answered(Step)
  | not_the_receiver(Offer)
  | beyond_allowance
  | held

pub type Parcel { pub readonly allowance: Minutes, pub readonly steps: List<Step> }
  claim @steps.size > 0 and @steps[0].event is :taken_in and @steps[0].warm_seconds == 0
  claim every i in 1..@steps.size { carries_warm_time(@steps[i - 1], @steps[i]) }
  claim every j in 0..@steps.size {
    every i in 0..j { @steps[i].at <= @steps[j].at }
  }
  claim every i in 1..@steps.size { replaces_its_minutes(@steps[..i], @steps[i]) }
  claim @steps[0].open_offer is none and @steps[0].keeper == @steps[0].station
  claim every i in 1..@steps.size { changes_keeper_only_by_acceptance(@steps[i - 1], @steps[i]) }
  claim every i in 1..@steps.size { is_offered_only_by_keeper(@steps[i - 1], @steps[i]) }
  claim every i in 1..@steps.size { respects_allowance(@steps[i - 1], @steps[i], @allowance) }
  claim every i in 1..@steps.size { is_ended_only_by_keeper(@steps[i - 1], @steps[i]) }
  claim every i in 1..@steps.size { is_by_the_right_station(@steps[i - 1], @steps[i]) }
  claim every i in 1..@steps.size { is_stored_as_last_reported(@steps[i - 1], @steps[i]) }
  claim every i in 1..@steps.size { stays_written_off_until_found(@steps[i - 1], @steps[i]) }
  claim not @steps[0].is_held
  claim every step in @steps { step.event is not :reported(_) or step.is_held }
  claim every i in 1..@steps.size { respects_hold(@steps[i - 1], @steps[i]) }
  // An offer has one answer at most, so it's never both accepted and canceled.
  claim every j in 0..@steps.size {
    every i in 0..j { stays_answered(@steps[i], @steps[j]) }
  }
  claim every step in @steps { is_open_or_answered(step.open_offer, @steps) }

spec fn changes_keeper_only_by_acceptance(before: Step, after: Step) -> Bool {
  :accepted(number, _) = after.event else return after.keeper == before.keeper
  offer = before.open_offer else return false
  offer.number == number and offer.receiver == after.station and after.keeper == after.station
}

// Only the keeper opens an offer, and its first answer ends it.
spec fn is_offered_only_by_keeper(before: Step, after: Step) -> Bool {
  match after.event {
    :offered(offer) =>
      after.station == before.keeper and before.open_offer is none and after.open_offer == offer
    :accepted(number, _) | :canceled(number) | :declined(number, _, _) =>
      before.open_offer?.number == number and after.open_offer is none
    :taken_in
      | :moved(_)
      | :scanned_late(_)
      | :found(_, _)
      | :reported(_)
      | :delivered
      | :passed
      | :discarded
      | :written_off => after.open_offer == before.open_offer
  }
}

spec fn stays_answered(earlier: Step, later: Step) -> Bool {
  number = earlier.event.answered_offer() else return true
  later.open_offer?.number != number and later.event.answered_offer() != number
}

spec fn is_open_or_answered(made: Offer?, steps: [Step]) -> Bool {
  offer = made else return true
  steps.last()?.open_offer == offer
    or any step in steps { step.event.answered_offer() == offer.number }
}

spec fn is_ended_only_by_keeper(before: Step, after: Step) -> Bool {
  if before.event is :delivered | :discarded { return false }
  after.event is not :delivered | :discarded | :written_off
    or (after.station == before.keeper and before.open_offer is none)
}

spec fn is_by_the_right_station(before: Step, after: Step) -> Bool {
  match after.event {
    :moved(_) | :scanned_late(_) | :offered(_) | :canceled(_) | :delivered | :written_off =>
      after.station == before.keeper
    :accepted(_, _) | :declined(_, _, _) => before.open_offer?.receiver == after.station
    :found(_, :before_holds) => after.station != before.keeper
    :found(_, _) | :reported(_) => true
    :passed | :discarded => after.station == before.keeper
      and after.station.kind is :inspection
      and before.open_offer is none
    :taken_in => false
  }
}

// Nobody took the parcel in or accepted it after this second.
spec fn has_stayed_since(steps: [Step], second: Int) -> Bool {
  every step in steps {
    step.event is not :taken_in | :accepted(_, _) or step.at <= second
  }
}

pub fn Parcel.new(allowance: Minutes, keeper: Station, storage: Storage, at: Time) -> Parcel {
  claim result.allowance == allowance and result.steps.size == 1
  claim result.latest().keeper == keeper and result.latest().storage == storage
  claim result.latest().station == keeper and result.latest().at == at

  intake = Step { at, station: keeper, event: :taken_in, keeper, storage, warm_seconds: 0 }
  Parcel { allowance, steps: [intake] }
}

pub fn Parcel.latest(self) -> read Step { @steps[@steps.size - 1] }

// The record as it stood at a past time, which is none before the intake.
pub fn Parcel.as_of(self, time: Time) -> Parcel? {
  claim if result is some(earlier) { @continues(earlier) and earlier.latest().at <= time }
  claim if @steps.get(result?.steps.size else 0) is some(next) { next.at > time }

  count = @steps.find_where(step => step.at > time) else @steps.size
  if count == 0 {
    none
  } else {
    Parcel { allowance: @allowance, steps: copy @steps[..count] }
  }
}

pub fn Parcel.is_delivered(self) -> Bool { @latest().event is :delivered }

pub fn Parcel.is_discarded(self) -> Bool { @latest().event is :discarded }

pub fn Parcel.is_written_off(self) -> Bool { @latest().event is :written_off }

pub fn Parcel.is_at(self, station: Station) -> Bool {
  claim result
    == (@latest().keeper == station
      and @latest().event is not :written_off
      and every step in @steps { step.event is not :delivered | :discarded })

  @latest().keeper == station and not (@is_delivered() or @is_discarded() or @is_written_off())
}

pub fn Parcel.may_go_to(self, receiver: Station, now: Time) -> Bool {
  require @latest().at <= now

  @unless_fit_for(receiver, now) is none
}

// Returns why the station may not record this event, if it may not.
pub fn Parcel.refusal(self, station: Station, event: Event, now: Time) -> Refusal? {
  require @latest().at <= now

  // A receiver can always accept a parcel that's sound, and inspection any parcel.
  spec is_sound = @seconds_left(now) >= 0 and not @latest().is_held
  claim if event is :accepted(number, _) and @latest().open_offer is some(offer) {
    (result is none)
      == (offer.number == number
        and offer.receiver == station
        and (is_sound or station.kind is :inspection))
  }

  // Its keeper can always offer a free parcel to inspection, and an unsound one to nobody else.
  spec is_free_to_go = @is_at(station) and @latest().open_offer is none
  claim if event is :offered(offer) {
    (result is none)
      == (is_free_to_go
        and offer.receiver != station
        and (is_sound or offer.receiver.kind is :inspection))
  }

  // Either side can always end an offer, so no parcel is stuck on one.
  claim if event is :canceled(number) {
    (result is none) == (@latest().open_offer?.number == number and @latest().keeper == station)
  }

  claim if event is :declined(number, _, _) {
    (result is none) == (@latest().open_offer == Offer { number, receiver: station })
  }

  claim if event is :moved(_) { (result is none) == @is_at(station) }
  claim if event is :scanned_late(minutes) {
    (result is none) == (@is_at(station) and has_stayed_since(@steps, now - minutes * 60))
  }

  spec is_gone = @is_delivered() or @is_discarded()
  claim if event is :found(_, :before_holds) {
    (result is none) == not (is_gone or @is_written_off() or @is_at(station))
  }

  claim if event is :found(_, :current | :before_missing_holds) {
    (result is none)
      == if @is_at(station) {
        any i in 0..@steps.size { is_unsettled(@steps, i) }
      } else {
        not is_gone
      }
  }

  // Any station can report harm, whoever keeps the parcel and whether or not it's on offer.
  claim if event is :reported(_) { (result is none) == not (is_gone or @is_written_off()) }

  claim if event is :delivered { (result is none) == (is_free_to_go and is_sound) }
  claim if event is :written_off { (result is none) == is_free_to_go }

  // Inspection can end any hold on a free parcel that it keeps, by one verdict or the other.
  spec may_judge = is_free_to_go and station.kind is :inspection
  claim if event is :passed { (result is none) == (may_judge and @seconds_left(now) >= 0) }
  claim if event is :discarded { (result is none) == may_judge }

  if @is_delivered() { return :already_delivered }
  if @is_discarded() { return :already_discarded }
  if @is_written_off() and event is not :found(_, _) { return :already_written_off }

  latest = @latest()
  match event {
    :taken_in => :already_taken_in
    :moved(_) => latest.unless_kept_by(station)
    :scanned_late(minutes) => latest.unless_kept_by(station) else @unless_kept_for(minutes, now)
    :offered(offer) if offer.receiver == station => :offered_to_itself
    :offered(offer) => latest.unless_kept_by(station)
      else latest.unless_free()
      else @unless_fit_for(offer.receiver, now)

    // The parcel is checked again, since it may have run out or been held while it was on offer.
    :accepted(number, _) =>
      @unless_open(number) else latest.unless_offered_to(station) else @unless_fit_for(station, now)
    :canceled(number) => @unless_open(number) else latest.unless_kept_by(station)
    :declined(number, _, _) => @unless_open(number) else latest.unless_offered_to(station)
    :found(_, :current | :before_missing_holds) => @unless_findable_by(station)
    :found(_, :before_holds) => @unless_findable_before_holds_by(station)
    :reported(_) => none
    :delivered => @unless_sound(now) else latest.unless_kept_by(station) else latest.unless_free()
    :passed => latest.unless_judged_by(station) else @unless_within_allowance(now)
    :discarded => latest.unless_judged_by(station)
    :written_off => latest.unless_kept_by(station) else latest.unless_free()
  }
}

// The step that ended the parcel's part in an offer, if it has ended.
pub fn Parcel.answer_to(self, number: OfferNumber) -> read Step? {
  claim if result is some(step) { @steps.has(step) and step.event.answered_offer() == number }

  // There's only one, so the sender and the receiver are told the same, whenever they ask.
  claim every step in @steps {
    if step.event is :accepted(n, _) | :canceled(n) | :declined(n, _, _) and n == number {
      result == step and not @is_on_offer(number)
    }
  }

  @steps.first_where(step => step.event.answered_offer() == number)
}

pub fn Event.answered_offer(self) -> OfferNumber? {
  match self {
    :accepted(number, _) | :canceled(number) | :declined(number, _, _) => number
    :taken_in
      | :moved(_)
      | :scanned_late(_)
      | :offered(_)
      | :found(_, _)
      | :reported(_)
      | :delivered
      | :passed
      | :discarded
      | :written_off => none
  }
}

pub fn Parcel.is_on_offer(self, number: OfferNumber) -> Bool {
  @latest().open_offer?.number == number
}

fn Parcel.unless_open(self, number: OfferNumber) -> Refusal? {
  if @is_on_offer(number) { return none }
  if @answer_to(number) is some(step) { :already_answered(step) } else { :not_on_offer(number) }
}

fn Step.unless_kept_by(self, station: Station) -> Refusal? {
  if @keeper == station { none } else { :not_the_keeper }
}

fn Parcel.unless_kept_for(self, minutes: MinutesAgo, now: Time) -> Refusal? {
  arrival = @steps.last_where(step => step.event is :taken_in | :accepted(_, _))
    else panic("it was taken in")
  if minutes <= (now - arrival.at) / 60 { none } else { :not_kept_then }
}

// A keeper can find its own parcel only to end a write-off or to settle a complaint.
fn Parcel.unless_findable_by(self, finder: Station) -> Refusal? {
  if @latest().keeper != finder or @is_written_off() { return none }
  if @complaints().is_empty() { :found_by_keeper } else { none }
}

// A finding from before holds could neither end a write-off nor settle a complaint.
fn Parcel.unless_findable_before_holds_by(self, finder: Station) -> Refusal? {
  if @is_written_off() { return :already_written_off }
  if @latest().keeper == finder { :found_by_keeper } else { none }
}

fn Step.unless_free(self) -> Refusal? { :already_offered(try @open_offer) }

fn Step.unless_judged_by(self, station: Station) -> Refusal? {
  if station.kind is not :inspection { return :not_inspection }
  @unless_kept_by(station) else @unless_free()
}

fn Step.unless_offered_to(self, station: Station) -> Refusal? {
  offer = try @open_offer
  if offer.receiver == station { none } else { :not_the_receiver(offer) }
}

fn Parcel.unless_fit_for(self, receiver: Station, now: Time) -> Refusal? {
  require @latest().at <= now

  if receiver.kind is :inspection { none } else { @unless_sound(now) }
}

fn Parcel.unless_sound(self, now: Time) -> Refusal? {
  require @latest().at <= now

  @unless_within_allowance(now) else if @is_held() { :held } else { none }
}

fn Parcel.unless_within_allowance(self, now: Time) -> Refusal? {
  require @latest().at <= now

  if @is_beyond_allowance(now) { :beyond_allowance } else { none }
}

pub fn Parcel.record(edit self, station: Station, event: Event, now: Time) {
  require @latest().at <= now
  proved require @refusal(station, event, now) is none
  proved require @reuses_no_number(event)

  claim @continues(old self) and @steps.size == old @steps.size + 1
  claim @latest().at == now and @latest().station == station and @latest().event == event
  claim @latest().storage == match event {
    :moved(storage) | :accepted(_, storage) | :found(some(storage), _) => storage
    :scanned_late(_) => :warm
    else => (old self).latest().storage
  }

  claim if event is not :passed | :discarded {
    @latest().is_held == ((old self).latest().is_held or calls_for_hold(old @steps, station, event))
  }

  // No event gives back any warm time, then or later.
  claim every later: Time {
    if later >= now { @seconds_left(later) <= (old self).seconds_left(now) }
  }

  // An ordinary move would leave it the time that it has now, less every second from here on.
  claim every later: Time {
    if event is :scanned_late(_) and later >= now {
      @seconds_left(later) <= (old self).seconds_left(now) - (later - now)
    }
  }

  claim every later: Time {
    if event is :moved(:warm) and later >= now {
      @seconds_left(later) == (old self).seconds_left(now) - (later - now)
    }
  }

  var next = @latest().followed_by(station, event, now)
  if @has_cause_for_hold(station, event) { next.is_held = true }

  // The scan's minutes take the place of what was recorded for them, so none is counted twice.
  if event is :scanned_late(minutes) {
    next.warm_seconds = @warm_seconds_before(next.counts_from()) + minutes * 60
    proof no_second_counts_twice(@steps, first_second(next), now)
  }

  @steps.push(next)
}

pub spec fn Parcel.reuses_no_number(self, event: Event) -> Bool {
  :offered(offer) = event else return true
  every step in @steps { step.open_offer?.number != offer.number }
}

// Nothing in the earlier parcel's record has been changed or lost.
pub spec fn Parcel.continues(self, earlier: Parcel) -> Bool {
  @allowance == earlier.allowance and earlier.steps.is_prefix_of(@steps)
}

fn Step.followed_by(self, station: Station, event: Event, now: Time) -> Step {
  require @at <= now

  var next = Step { ..self, at: now, station, event, warm_seconds: @warm_seconds_at(now) }
  match event {
    :taken_in | :found(none, _) | :reported(_) | :delivered | :written_off => {}
    :moved(storage) | :found(some(storage), _) => next.storage = storage
    :scanned_late(_) => next.storage = :warm
    :offered(offer) => next.open_offer = offer
    :accepted(_, storage) => next = Step { ..next, keeper: station, storage, open_offer: none }
    :canceled(_) | :declined(_, _, _) => next.open_offer = none
    :passed | :discarded => next.is_held = false
  }

  next
}

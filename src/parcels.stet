// One parcel's history, and the one way to add a step to it. Each part has the rules for one topic,
// and then the spec functions that state them for the claims.
import ./stations { Station }

part parcels/complaints
part parcels/custody
part parcels/holds
part parcels/refusals
part parcels/warm_time
part parcels/warm_time_proofs

// A time in whole seconds since 1970, with the range of a Moment.
pub type Time = Int where -576_460_752_304 <= it <= 576_460_752_303

pub type Minutes = u32
pub type MinutesAgo = Int where it >= 1
pub type Storage = cold | warm

// A number is never used again, so a late answer to one offer can't be taken for the next.
pub type OfferNumber = Int

pub data Offer { number: OfferNumber, receiver: Station }

pub type Reason = missing | damaged | unwanted
pub type Harm = warmed | damaged
pub type Verdict = pass | discard

// The storage that a finder gave. The earliest findings, from before holds, gave none. This isn't a
// `Storage?`, since that would make every step 8 bytes larger.
pub type FoundIn = cold | warm | unstated

pub fn FoundIn.new(storage: Storage) -> FoundIn {
  if storage is :cold { :cold } else { :warm }
}

// Whose rules a decline or a finding goes by, since it starts only the holds that the version which
// recorded it had. Today's commands record `current`, and only older journals hold the others.
pub type Era =
  | current
  | before_missing_holds  // Having gone missing wasn't yet a cause for a hold.
  | before_holds

pub type Event =
  | taken_in
  | moved(Storage)
  | scanned_late(MinutesAgo)  // It left cold storage that long before, and has been out since.
  | offered(Offer)
  | accepted(OfferNumber, Storage)
  | canceled(OfferNumber)
  | declined(OfferNumber, Reason, Era)
  | found(FoundIn, Era)
  | put_on_hold(Harm)  // A station said that it was warmed or damaged.
  | delivered
  | passed
  | discarded
  | written_off

// What a station did, and how the parcel stood from then until the next step.
pub data Step {
  at: Time,
  station: Station,
  event: Event,
  keeper: Station,
  storage: Storage,
  is_held: Bool = false,
  warm_seconds: Size,
  open_offer: Offer? = none,
}

pub type Parcel { pub readonly allowance: Minutes, pub readonly steps: List<Step> }
  claim @steps.size > 0 and @steps[0].event is :taken_in and @steps[0].warm_seconds == 0
  claim every j in 0..@steps.size {
    every i in 0..j { @steps[i].at <= @steps[j].at }
  }

  // These are about custody.
  claim @steps[0].open_offer is none and @steps[0].keeper == @steps[0].station
  claim every i in 1..@steps.size { changes_keeper_only_by_acceptance(@steps[i - 1], @steps[i]) }
  claim every i in 1..@steps.size { is_by_the_right_station(@steps[i - 1], @steps[i]) }
  claim every i in 1..@steps.size { is_ended_only_by_keeper(@steps[i - 1], @steps[i]) }
  claim every i in 1..@steps.size { is_offered_only_by_keeper(@steps[i - 1], @steps[i]) }

  // An offer has one answer at most, so it's never both accepted and canceled.
  claim every j in 0..@steps.size {
    every i in 0..j { stays_answered(@steps[i], @steps[j]) }
  }
  claim every step in @steps { is_open_or_answered(step.open_offer, @steps) }

  // These are about warm time.
  claim every i in 1..@steps.size { is_stored_as_last_stated(@steps[i - 1], @steps[i]) }
  claim every i in 1..@steps.size { carries_warm_time(@steps[i - 1], @steps[i]) }
  claim every i in 1..@steps.size { replaces_its_minutes(@steps[..i], @steps[i]) }
  claim every i in 1..@steps.size { respects_allowance(@steps[i - 1], @steps[i], @allowance) }

  // These are about holds.
  claim not @steps[0].is_held
  claim every step in @steps { step.event is not :put_on_hold(_) or step.is_held }
  claim every i in 1..@steps.size { respects_hold(@steps[i - 1], @steps[i]) }
  claim every i in 1..@steps.size { stays_written_off_until_found(@steps[i - 1], @steps[i]) }

pub fn Parcel.new(allowance: Minutes, keeper: Station, storage: Storage, at: Time) -> Parcel {
  claim result.allowance == allowance and result.steps.size == 1
  claim result.latest().keeper == keeper and result.latest().storage == storage
  claim result.latest().station == keeper and result.latest().at == at

  intake = Step { at, station: keeper, event: :taken_in, keeper, storage, warm_seconds: 0 }
  Parcel { allowance, steps: [intake] }
}

pub fn Parcel.latest(self) -> read Step { @steps[@steps.size - 1] }

// The record as it stood at a past time, which is none before the intake.
pub fn Parcel.as_of(self, time: Time) -> Parcel? {
  claim if result is some(earlier) { @continues(earlier) and earlier.latest().at <= time }
  claim if @steps.get(result?.steps.size else 0) is some(next) { next.at > time }

  count = @steps.find_where(step => step.at > time) else @steps.size
  if count == 0 {
    none
  } else {
    Parcel { allowance: @allowance, steps: copy @steps[..count] }
  }
}

pub fn Parcel.record(edit self, station: Station, event: Event, now: Time) {
  require @latest().at <= now
  proved require @refusal(station, event, now) is none
  proved require @reuses_no_number(event)

  claim @continues(old self) and @steps.size == old @steps.size + 1
  claim @latest().at == now and @latest().station == station and @latest().event == event
  claim @latest().storage == match event {
    :moved(storage) | :accepted(_, storage) => storage
    :found(:cold, _) => :cold
    :found(:warm, _) | :scanned_late(_) => :warm
    else => (old self).latest().storage
  }

  claim if event is not :passed | :discarded {
    @latest().is_held == ((old self).latest().is_held or calls_for_hold(old @steps, station, event))
  }

  // No event gives back any warm time, then or later.
  claim every later: Time {
    if later >= now { @seconds_left(later) <= (old self).seconds_left(now) }
  }

  // An ordinary move would leave it the time that it has now, less every second from here on.
  claim every later: Time {
    if event is :scanned_late(_) and later >= now {
      @seconds_left(later) <= (old self).seconds_left(now) - (later - now)
    }
  }

  claim every later: Time {
    if event is :moved(:warm) and later >= now {
      @seconds_left(later) == (old self).seconds_left(now) - (later - now)
    }
  }

  if event is :scanned_late(minutes) {
    proof no_second_counts_twice(@steps, now - minutes * 60, now)
  }

  @steps.push(@next_step(station, event, now))
}

fn Parcel.next_step(self, station: Station, event: Event, now: Time) -> Step {
  require @latest().at <= now

  latest = @latest()
  Step {
    at: now,
    station,
    event,
    keeper: latest.keeper_after(station, event),
    storage: latest.storage_after(event),
    is_held: @is_held_after(station, event),
    warm_seconds: @warm_seconds_after(event, now),
    open_offer: latest.open_offer_after(event),
  }
}

// Nothing in the earlier parcel's record has been changed or lost.
pub spec fn Parcel.continues(self, earlier: Parcel) -> Bool {
  @allowance == earlier.allowance and earlier.steps.is_prefix_of(@steps)
}

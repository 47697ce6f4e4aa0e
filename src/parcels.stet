// One parcel's custody: who keeps it, and how long it has been warm.
import ./stations { Station }

// A time in whole seconds since 1970, with the range of a Moment.
pub type Time = Int where -576_460_752_304 <= it <= 576_460_752_303

pub type Minutes = u32
pub type Storage = cold | warm

pub type Event = taken_in | moved(Storage)

// What a station did, and how the parcel stood from then until the next step.
pub data Step {
  at: Time,
  station: Station,
  event: Event,
  keeper: Station,
  storage: Storage,
  warm_seconds: Size,
}

pub type Refusal = already_taken_in | not_the_keeper

pub type Parcel { pub readonly allowance: Minutes, pub readonly steps: List<Step> }
  claim @steps.size > 0 and @steps[0].warm_seconds == 0
  claim every i in 1..@steps.size { carries_warm_time(@steps[i - 1], @steps[i]) }

spec fn carries_warm_time(before: Step, after: Step) -> Bool {
  warm_between = if before.storage is :warm { after.at - before.at } else { 0 }
  before.at <= after.at and after.warm_seconds == before.warm_seconds + warm_between
}

// Whether the parcel was out of cold storage during one second, going by the last step before it.
spec fn was_warm(steps: [Step], second: Int) -> Bool {
  step = steps.last() else return false
  if step.at <= second { step.storage is :warm } else { was_warm(steps[..steps.size - 1], second) }
}

// Looks at each second since the intake once, and counts the warm ones.
spec fn count_warm_seconds(steps: [Step], until: Int) -> Int {
  require steps.size > 0

  range_list(steps[0].at, until).count(second => was_warm(steps, second))
}

pub fn Parcel.new(allowance: Minutes, keeper: Station, storage: Storage, at: Time) -> Parcel {
  claim result.allowance == allowance and result.steps.size == 1
  claim result.latest().keeper == keeper and result.latest().storage == storage
  claim result.latest().at == at

  intake = Step { at, station: keeper, event: :taken_in, keeper, storage, warm_seconds: 0 }
  Parcel { allowance, steps: [intake] }
}

pub fn Parcel.latest(self) -> read Step { @steps[@steps.size - 1] }

pub fn Step.is_warming(self) -> Bool { @storage is :warm }

// The parcel's warm time at `now`, if no other step comes first.
pub fn Step.warm_seconds_at(self, now: Time) -> Size {
  require @at <= now

  if @is_warming() { @warm_seconds + (now - @at) } else { @warm_seconds }
}

// What's left of the allowance, which is negative once the parcel is beyond it.
pub fn Parcel.seconds_left(self, now: Time) -> Int {
  require @latest().at <= now

  // Each second out of cold storage is counted exactly once, whoever kept the parcel.
  claim result == @allowance * 60 - count_warm_seconds(@steps, now)

  proof running_total_is_the_count(@steps, now)
  Int(@allowance) * 60 - @latest().warm_seconds_at(now)
}

// Returns why the station may not record this event, if it may not.
pub fn Parcel.refusal(self, station: Station, event: Event) -> Refusal? {
  match event {
    :taken_in => :already_taken_in
    :moved(_) => if station != @latest().keeper { :not_the_keeper } else { none }
  }
}

pub fn Parcel.record(edit self, station: Station, event: Event, now: Time) {
  require @latest().at <= now
  proved require @refusal(station, event) is none

  @steps.push(@latest().followed_by(station, event, now))
}

fn Step.followed_by(self, station: Station, event: Event, now: Time) -> Step {
  require @at <= now

  var next = Step { ..self, at: now, station, event, warm_seconds: @warm_seconds_at(now) }
  match event {
    :taken_in => {}
    :moved(storage) => next.storage = storage
  }

  next
}

proof fn running_total_is_the_count(steps: [Step], until: Int) {
  require steps.size > 0 and steps[0].warm_seconds == 0 and steps[steps.size - 1].at <= until
  require every i in 1..steps.size { carries_warm_time(steps[i - 1], steps[i]) }

  spec step = steps[steps.size - 1]
  claim steps[0].at <= step.at
  claim count_warm_seconds(steps, until)
    == step.warm_seconds + if step.is_warming() { until - step.at } else { 0 }

  earlier = steps[..steps.size - 1]
  before = range_list(steps[0].at, step.at)
  since = range_list(step.at, until)
  if earlier.size > 0 {
    running_total_is_the_count(earlier, step.at)
    count_same(before, second => was_warm(steps, second), second => was_warm(earlier, second))
  }

  prove every second in since { was_warm(steps, second) == step.is_warming() }
  prove range_list(steps[0].at, until) == before + since
  count_join(before, since, second => was_warm(steps, second))
}

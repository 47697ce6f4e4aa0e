// How long a parcel has been out of cold storage. Each step keeps a running total, which is proved
// to equal a count of the warm seconds one by one.
part of parcels

// What's left of the allowance, which is negative once the parcel is beyond it.
pub fn Parcel.seconds_left(self, now: Time) -> Int {
  require @latest().at <= now

  // Each second out of cold storage is counted exactly once, whoever kept the parcel.
  claim result == @allowance * 60 - count_warm_seconds(@steps, now)

  proof running_total_is_the_count(@steps, now)
  Int(@allowance) * 60 - @latest().warm_seconds_at(now)
}

pub fn Parcel.is_beyond_allowance(self, now: Time) -> Bool {
  require @latest().at <= now

  @seconds_left(now) < 0
}

pub fn Step.is_warming(self) -> Bool { @storage is :warm and @event is not :delivered | :discarded }

// The parcel's warm time at `time`, if no other step comes first.
pub fn Step.warm_seconds_at(self, time: Time) -> Size {
  require @counts_from() <= time

  if @is_warming() { @warm_seconds + (time - @at) } else { @warm_seconds }
}

// The first second whose storage the step gives.
fn Step.counts_from(self) -> Time {
  if @event is :scanned_late(minutes) { @at - minutes * 60 } else { @at }
}

fn Step.storage_after(self, event: Event) -> Storage {
  match event {
    :moved(storage) | :accepted(_, storage) => storage
    :found(:cold, _) => :cold
    :found(:warm, _) | :scanned_late(_) => :warm
    :taken_in
      | :offered(_)
      | :canceled(_)
      | :declined(_, _, _)
      | :found(:unstated, _)
      | :put_on_hold(_)
      | :delivered
      | :passed
      | :discarded
      | :written_off => @storage
  }
}

fn Parcel.warm_seconds_after(self, event: Event, now: Time) -> Size {
  require @latest().at <= now

  :scanned_late(minutes) = event else return @latest().warm_seconds_at(now)

  // The scan's minutes take the place of what was recorded for them, so none is counted twice.
  @warm_seconds_before(now - minutes * 60) + minutes * 60
}

// The warm time up to a past second, including what late scans have since said of it.
fn Parcel.warm_seconds_before(self, time: Time) -> Size {
  require @steps[0].at <= time

  claim result == count_warm_seconds(@steps, time)

  last =
    @steps.find_last_where(step => step.counts_from() <= time) else panic("it had been taken in")
  proof later_steps_change_nothing(@steps, last + 1, time)
  proof running_total_is_the_count(@steps[..last + 1], time)
  @steps[last].warm_seconds_at(time)
}

// The claims go by the spec functions below. Keep them independent of the code that they check.

spec fn respects_allowance(before: Step, after: Step, allowance: Minutes) -> Bool {
  if after.warm_seconds <= allowance * 60 { return true }
  if after.event is :delivered | :passed { return false }
  if after.event is :offered(offer) and offer.receiver.kind is not :inspection { return false }
  after.keeper == before.keeper or after.keeper.kind is :inspection
}

// Whoever has the parcel in hand says how it's stored, and nothing else starts or stops its clock.
spec fn is_stored_as_last_stated(before: Step, after: Step) -> Bool {
  match after.event {
    :moved(storage) | :accepted(_, storage) =>
      after.storage == storage and after.station == after.keeper
    :scanned_late(_) => after.storage is :warm and after.station == after.keeper
    :found(:cold, _) => after.storage is :cold
    :found(:warm, _) => after.storage is :warm
    else => after.storage == before.storage
  }
}

spec fn carries_warm_time(before: Step, after: Step) -> Bool {
  warm_between = if before.storage is :warm { after.at - before.at } else { 0 }
  before.at <= after.at
    and (after.event is :scanned_late(_)
      or after.warm_seconds == before.warm_seconds + warm_between)
}

spec fn replaces_its_minutes(earlier: [Step], step: Step) -> Bool {
  :scanned_late(minutes) = step.event else return true
  since = first_second(step)
  earlier.first() is some(intake)
    and intake.at <= since
    and step.warm_seconds == count_warm_seconds(earlier, since) + minutes * 60
}

spec fn first_second(step: Step) -> Int {
  if step.event is :scanned_late(minutes) { step.at - minutes * 60 } else { step.at }
}

// Looks at each second since the intake once, and counts the warm ones.
spec fn count_warm_seconds(steps: [Step], until: Int) -> Int {
  require steps.size > 0

  range_list(steps[0].at, until).count(second => was_warm(steps, second))
}

// Whether the parcel was out of cold storage during one second, going by the last step that covers
// it.
spec fn was_warm(steps: [Step], second: Int) -> Bool {
  step = steps.last() else return false
  if first_second(step) <= second {
    step.storage is :warm and step.event is not :delivered | :discarded
  } else {
    was_warm(steps[..steps.size - 1], second)
  }
}

// When a parcel is held for inspection, and what a hold keeps it from.
part of parcels

pub fn Parcel.is_held(self) -> Bool { @latest().is_held }

fn Parcel.is_held_after(self, station: Station, event: Event) -> Bool {
  event is not :passed | :discarded and (@is_held() or @has_cause_for_hold(station, event))
}

// Whether this event would start a hold. `record`'s claim checks that against `calls_for_hold`.
fn Parcel.has_cause_for_hold(self, station: Station, event: Event) -> Bool {
  if event is :declined(_, _, :before_holds) | :found(_, :before_holds) { return false }
  if event is :declined(_, :damaged, _) | :put_on_hold(_) { return true }
  if event is :found(:warm, :current) and @went_missing_cold() { return true }
  :found(found_in, _) = event else return false
  is_newly_warm = found_in is :warm and @latest().storage is :cold
  @is_written_off() or (is_newly_warm and not @is_with_finder(station))
}

// A move doesn't say where it was meanwhile, so only a finding or a settlement ends this.
fn Parcel.went_missing_cold(self) -> Bool {
  claim result == is_missing_from_cold(@steps)

  seen =
    @steps.find_last_where(step => step.event is :found(_, _) or step.settles_complaints()) else 0
  @steps[seen..].any(step => step.event is :declined(_, :missing, _) and step.storage is :cold)
}

// A station that isn't the keeper can only move a parcel by finding it again.
fn Parcel.is_with_finder(self, station: Station) -> Bool {
  stored = @steps.last_where(step => step.event.sets_storage()) else panic("an intake sets it")
  station != @latest().keeper and stored.station == station and stored.event is :found(_, _)
}

fn Event.sets_storage(self) -> Bool {
  self is :taken_in | :moved(_) | :scanned_late(_) | :accepted(_, _) | :found(:cold | :warm, _)
}

// The claims go by the spec functions below. Keep them independent of the code that they check.

// The causes that `has_cause_for_hold` has to find. Nothing that an older version recorded has
// since become one.
spec fn calls_for_hold(earlier: [Step], station: Station, event: Event) -> Bool {
  before = earlier.last() else return false
  match event {
    :declined(_, _, :before_holds) | :found(_, :before_holds) => false
    :declined(_, :damaged, _) | :put_on_hold(_) => true
    :found(_, _) if before.event is :written_off => true
    :found(:warm, :current) if is_missing_from_cold(earlier) => true
    :found(:warm, _) if before.storage is :cold =>
      station == before.keeper or not is_stored_by_finding_of(earlier, station)
    else => false
  }
}

// It was cold when it was declined as missing, that's unsettled, and nobody has found it since.
spec fn is_missing_from_cold(steps: [Step]) -> Bool {
  any i in 0..steps.size {
    steps[i].event is :declined(_, :missing, _)
      and steps[i].storage is :cold
      and is_unsettled(steps, i)
      and every later in i + 1..steps.size { steps[later].event is not :found(_, _) }
  }
}

spec fn is_stored_by_finding_of(steps: [Step], station: Station) -> Bool {
  any i in 0..steps.size {
    steps[i].event is :found(:cold | :warm, _)
      and steps[i].station == station
      and every later in i + 1..steps.size {
        steps[later].event is not :moved(_)
          | :scanned_late(_)
          | :accepted(_, _)
          | :found(:cold | :warm, _)
      }
  }
}

spec fn respects_hold(before: Step, after: Step) -> Bool {
  if after.event is :passed | :discarded { return not after.is_held }
  not before.is_held or (after.is_held and not puts_in_service(after))
}

spec fn puts_in_service(step: Step) -> Bool {
  match step.event {
    :delivered => true
    :offered(offer) => offer.receiver.kind is not :inspection
    :accepted(_, _) => step.keeper.kind is not :inspection
    else => false
  }
}

spec fn stays_written_off_until_found(before: Step, after: Step) -> Bool {
  before.event is not :written_off
    or (after.event is :found(_, :current | :before_missing_holds) and after.is_held)
}

// However many steps come between, nothing but a pass lets a held parcel back into service.
pub proof fn held_parcel_needs_a_pass(parcel: Parcel, held: Int, later: Int) {
  require 0 <= held < later < parcel.steps.size and parcel.steps[held].is_held
  require every i in held + 1..=later { not is_pass_by_keeping_inspector(parcel.steps[i]) }

  claim not puts_in_service(parcel.steps[later])
  claim parcel.steps[later].is_held or parcel.steps[later].event is :discarded

  if held + 1 < later { held_parcel_needs_a_pass(parcel, held, later - 1) }
}

spec fn is_pass_by_keeping_inspector(step: Step) -> Bool {
  step.event is :passed and step.station == step.keeper and step.station.kind is :inspection
}

// A complaint is a decline, or a finding by a station that isn't the keeper.
part of parcels

// The times that it was declined or found elsewhere, since the last step that settled those.
pub fn Parcel.complaints(self) -> List<Step> {
  claim every i, step in @steps {
    if is_unsettled(@steps, i) { result.has(step) }
  }

  claim every step in result {
    any i in 0..@steps.size { @steps[i] == step and is_unsettled(@steps, i) }
  }

  settled = @steps.find_last_where(step => step.settles_complaints()) else 0
  @steps[settled..].filter(step => step.is_complaint())
}

fn Step.is_complaint(self) -> Bool {
  if @event is :found(_, _) { return @station != @keeper }
  @event is :declined(_, _, _)
}

fn Step.settles_complaints(self) -> Bool {
  if @event is :found(_, _) { return @station == @keeper }
  @event is :accepted(_, _) | :passed | :discarded | :written_off
}

// The claims go by the spec functions below. Keep them independent of the code that they check.

spec fn is_unsettled(steps: [Step], index: Int) -> Bool {
  step = steps.get(index) else return false
  is_found_elsewhere = step.event is :found(_, _) and step.station != step.keeper
  (step.event is :declined(_, _, _) or is_found_elsewhere)
    and every later in index + 1..steps.size { not is_settlement(steps[later]) }
}

spec fn is_settlement(step: Step) -> Bool {
  step.event is :accepted(_, _) | :passed | :discarded | :written_off
    or (step.event is :found(_, _) and step.station == step.keeper)
}

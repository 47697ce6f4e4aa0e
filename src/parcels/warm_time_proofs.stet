// The lemmas behind the claims about warm time.
part of parcels

proof fn running_total_is_the_count(steps: [Step], until: Int) {
  require steps.size > 0 and steps[0].event is :taken_in and steps[0].warm_seconds == 0
  require every i in 1..steps.size { steps[i - 1].event is not :delivered | :discarded }
  require every i in 1..steps.size { carries_warm_time(steps[i - 1], steps[i]) }
  require every i in 1..steps.size { is_stored_as_last_stated(steps[i - 1], steps[i]) }
  require every i in 1..steps.size { replaces_its_minutes(steps[..i], steps[i]) }
  require first_second(steps[steps.size - 1]) <= until

  spec step = steps[steps.size - 1]
  claim steps[0].at <= first_second(step)
  claim count_warm_seconds(steps, until)
    == step.warm_seconds + if step.is_warming() { until - step.at } else { 0 }

  earlier = steps[..steps.size - 1]
  before = range_list(steps[0].at, first_second(step))
  since = range_list(first_second(step), until)
  if earlier.size > 0 {
    running_total_is_the_count(earlier, step.at)
    count_same(before, second => was_warm(steps, second), second => was_warm(earlier, second))
  }

  prove every second in since { was_warm(steps, second) == step.is_warming() }
  prove range_list(steps[0].at, until) == before + since
}

proof fn later_steps_change_nothing(steps: [Step], count: Int, until: Int) {
  require 0 < count <= steps.size
  require every i in count..steps.size { until < first_second(steps[i]) }

  claim count_warm_seconds(steps, until) == count_warm_seconds(steps[..count], until)

  if count < steps.size {
    earlier = steps[..steps.size - 1]
    later_steps_change_nothing(earlier, count, until)
  }
}

proof fn no_second_counts_twice(steps: [Step], since: Int, until: Int) {
  require steps.size > 0 and steps[0].at <= since <= until

  claim count_warm_seconds(steps, until) <= count_warm_seconds(steps, since) + (until - since)
}

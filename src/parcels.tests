import ./helpers { station }

fn depot() -> Station { station("depot", :depot) }
fn van() -> Station { station("van", :van) }

// A parcel with ten minutes' allowance, which the depot left on the dock at time 0.
fn on_the_dock() -> Parcel { Parcel.new(10, depot(), :warm, 0) }

fn Parcel.attempt(edit self, actor: Station, event: Event, now: Time) -> Refusal? {
  refusal = @refusal(actor, event)
  if refusal is none { @record(actor, event, now) }
  refusal
}

test "only the time out of cold storage counts" {
  var parcel = on_the_dock()
  expect parcel.attempt(depot(), :moved(:cold), 100) is none
  expect parcel.seconds_left(5000) == 500
  expect parcel.attempt(depot(), :moved(:warm), 5000) is none
  expect parcel.seconds_left(5501) == -1
}

test "recording the same move twice counts nothing twice" {
  var parcel = on_the_dock()
  for now in [0, 60, 60] { expect parcel.attempt(depot(), :moved(:warm), now) is none }
  expect parcel.seconds_left(100) == 500
}

test "only the keeper moves a parcel" {
  var parcel = on_the_dock()
  expect parcel.attempt(van(), :moved(:cold), 1) == :not_the_keeper
}

test "the longest stay and the largest allowance fit" {
  parcel = Parcel.new(0xffff_ffff, depot(), :warm, -576_460_752_304)
  expect parcel.seconds_left(576_460_752_303) == -895_223_466_907
}

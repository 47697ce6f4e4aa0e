import ./helpers { station }

fn depot() -> Station { station("depot", :depot) }
fn van() -> Station { station("van", :van) }
fn lab() -> Station { station("lab", :inspection) }

// A parcel with ten minutes' allowance, which the depot left on the dock at time 0.
fn on_the_dock() -> Parcel { Parcel.new(10, depot(), :warm, 0) }

fn Parcel.attempt(edit self, actor: Station, event: Event, now: Time) -> Refusal? {
  refusal = @refusal(actor, event, now)
  if refusal is none { @record(actor, event, now) }
  refusal
}

test "only the time out of cold storage counts" {
  var parcel = on_the_dock()
  expect parcel.attempt(depot(), :moved(:cold), 100) is none
  expect parcel.seconds_left(5000) == 500
  expect parcel.attempt(depot(), :moved(:warm), 5000) is none
  expect parcel.seconds_left(5501) == -1
}

test "recording the same move twice counts nothing twice" {
  var parcel = on_the_dock()
  for now in [0, 60, 60] { expect parcel.attempt(depot(), :moved(:warm), now) is none }
  expect parcel.seconds_left(100) == 500
}

test "only the keeper moves a parcel" {
  var parcel = on_the_dock()
  expect parcel.attempt(van(), :moved(:cold), 1) == :not_the_keeper
}

test "a late scan adds only the seconds that weren't counted already" {
  var parcel = on_the_dock()
  expect parcel.attempt(depot(), :moved(:cold), 100) is none
  for (minutes, now, warm_seconds) in [
    (1, 400, 160),  // It was cold for all of this minute.
    (1, 400, 160),  // The same scan comes again.
    (2, 400, 220),
    (1, 430, 250),  // A shorter one takes nothing back.
    (6, 430, 430),  // This reaches into the first warm spell.
  ] {
    expect parcel.attempt(depot(), :scanned_late(minutes), now) is none
    expect parcel.seconds_left(now) == 600 - warm_seconds
  }
}

test "a late scan makes its minutes warm, whoever had said that they were cold" {
  era = each(Era.all)
  var parcel = Parcel.new(10, depot(), :cold, 0)
  expect parcel.attempt(depot(), :scanned_late(2), 180) is none
  expect parcel.attempt(lab(), :found(:cold, era), 200) is none
  expect parcel.attempt(depot(), :moved(:cold), 240) is none
  expect parcel.attempt(depot(), :scanned_late(3), 300) is none
  expect parcel.seconds_left(300) == 360 and not parcel.is_held()
}

test "the longest stay and the largest allowance fit" {
  parcel = Parcel.new(0xffff_ffff, depot(), :warm, -576_460_752_304)
  expect parcel.seconds_left(576_460_752_303) == -895_223_466_907
}

fn offer(number: OfferNumber, receiver: Station) -> Event { :offered(Offer { number, receiver }) }

fn offered_to_van() -> Parcel {
  var parcel = on_the_dock()
  expect parcel.attempt(depot(), offer(1, van()), 0) is none
  parcel
}

test "the sender keeps a parcel until it's accepted, and its warm time goes with it" {
  var parcel = offered_to_van()
  expect parcel.latest().keeper == depot()
  expect parcel.attempt(van(), :accepted(1, :warm), 100) is none
  expect parcel.latest().keeper == van() and parcel.seconds_left(150) == 450
}

test "only the keeper scans late, and no further back than its last acceptance" {
  var parcel = offered_to_van()
  expect parcel.attempt(van(), :scanned_late(1), 100) == :not_the_keeper
  expect parcel.attempt(van(), :accepted(1, :cold), 100) is none
  expect parcel.attempt(van(), offer(2, depot()), 200) is none
  expect parcel.attempt(depot(), :accepted(2, :cold), 300) is none
  expect parcel.attempt(depot(), :scanned_late(1), 359) == :not_kept_then
  expect parcel.attempt(depot(), :scanned_late(6), 360) == :not_kept_then
  expect parcel.attempt(depot(), :scanned_late(1), 360) is none
}

test "of an acceptance and a cancellation, the first wins" {
  var accepted = offered_to_van(), canceled = offered_to_van()
  expect accepted.attempt(van(), :accepted(1, :cold), 5) is none
  expect accepted.attempt(depot(), :canceled(1), 5) is some(:already_answered(_))
  expect canceled.attempt(depot(), :canceled(1), 5) is none
  expect canceled.attempt(van(), :accepted(1, :cold), 5) is some(:already_answered(_))
}

test "a late answer to a canceled offer doesn't accept the next one" {
  var parcel = offered_to_van()
  expect parcel.attempt(depot(), :canceled(1), 1) is none
  expect parcel.attempt(depot(), offer(2, van()), 2) is none
  expect parcel.attempt(van(), :accepted(1, :cold), 3) is some(:already_answered(_))
}

test "each side of an offer can only play its own part" {
  var parcel = offered_to_van()
  expect parcel.attempt(each(depot(), lab()), :accepted(1, :cold), 1) is some(:not_the_receiver(_))
  expect parcel.attempt(each(depot(), lab()), :declined(1, :missing, :current), 1)
    is some(:not_the_receiver(_))
  expect parcel.attempt(van(), :canceled(1), 1) == :not_the_keeper
  expect parcel.attempt(van(), :moved(:cold), 1) == :not_the_keeper
  expect parcel.attempt(van(), offer(2, lab()), 1) == :not_the_keeper
  expect parcel.attempt(depot(), offer(2, lab()), 1) is some(:already_offered(_))
  expect on_the_dock().refusal(depot(), offer(1, depot()), 1) == :offered_to_itself
}

test "a parcel may use all of its allowance, but not a second more" {
  expect offered_to_van().refusal(van(), :accepted(1, :cold), 600) is none
  expect offered_to_van().refusal(van(), :accepted(1, :cold), 601) == :beyond_allowance
}

test "a parcel beyond its allowance goes to inspection, and no further" {
  var parcel = on_the_dock()
  expect parcel.attempt(depot(), offer(1, van()), 601) == :beyond_allowance
  expect parcel.attempt(depot(), offer(1, lab()), 601) is none
  expect parcel.attempt(lab(), :accepted(1, :cold), 602) is none
  expect parcel.attempt(lab(), offer(2, depot()), 603) == :beyond_allowance
}

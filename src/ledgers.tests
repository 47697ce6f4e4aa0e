import ./helpers { name, offer_to, request, small_dock }

fn Ledger.keepers(self) -> Text {
  @parcels.map((_, parcel) => "{parcel.latest().keeper.name}").join(" ")
}

test "a receiver takes part of a cage, and the sender cancels the rest" {
  var ledger = small_dock()
  ledger.apply(request("depot", offer_to("van"), "a b c"))
  ledger.apply(request("van", :accept(1, :cold), "a c"))
  ledger.apply(request("depot", :cancel(1), "b"))
  expect ledger.keepers() == "van depot van"
}

test "one parcel that can't go stops the whole request" {
  var ledger = small_dock()
  ledger.apply(request("depot", offer_to("van"), "a b"))
  expect ledger.apply(request("van", :accept(1, :cold), "a c")) fails :refused([
    (_, :not_on_offer(1)),
  ])
  expect ledger.keepers() == "depot depot depot"
}

test "a second intake can't take a parcel from its keeper" {
  var ledger = small_dock()
  expect ledger.apply(request("van", :intake(99, :cold), "d a")) fails :refused([
    (_, :already_taken_in),
  ])
  expect ledger.keepers() == "depot depot depot"
}

test "a van can't register again as inspection" {
  var ledger = small_dock()
  expect ledger.apply(request("van", :register(:inspection))) fails :already_registered(_)
}

test "unknown names and numbers are rejected" {
  var ledger = small_dock()
  expect ledger.apply(request("ghost", :move(:cold), "a")) fails :unknown_station(_)
  expect ledger.apply(request("depot", offer_to("ghost"), "a")) fails :unknown_station(_)
  expect ledger.apply(request("depot", :move(:cold), "a z")) fails :unknown_parcel(_)
  expect ledger.cage(each(Int.min_value(), 0, 1)) fails :unknown_offer(_)
}

test "a time that comes round again isn't counted again" {
  var ledger = small_dock()
  for time in [100, 40, 100] {
    ledger.advance_to(time)
    ledger.apply(request("depot", :move(:warm), "a"))
  }

  expect ledger.parcel(name("a")).seconds_left(ledger.now) == 500
}

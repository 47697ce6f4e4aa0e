import ./helpers { name, offer_to, request, small_dock }

fn busy_dock() -> Ledger {
  var ledger = small_dock()
  ledger.apply(request("depot", :intake(1, :warm), "late"))
  ledger.apply(request("depot", :intake(2, :warm), "刺身"))
  ledger.advance_to(60)
  ledger.apply(request("depot", :move(:cold), "a"))
  ledger.advance_to(120)
  ledger.apply(request("depot", :move(:cold), "b"))
  ledger.apply(request("depot", offer_to("van"), "a c"))
  ledger
}

test "the least time left comes first, and a tie goes to the warm parcel" {
  ledger = busy_dock()
  expect report(ledger, ledger.station(name("depot")), none) == """
    ORDER    PARCEL   WARM TIME  STORAGE  OFFERED TO
    1        刺身    0m00s left  warm     -
    2        c       8m00s left  warm     van (offer 1)
    3        b       8m00s left  cold     -
    4        a       9m00s left  cold     van (offer 1)
    inspect  late    1m00s over  warm     -

    """
}

test "the order can be for one receiver, and has only the keeper's parcels" {
  ledger = busy_dock()
  (depot, van) = (ledger.station(name("depot")), ledger.station(name("van")))
  expect report(ledger, depot, van) == """
    ORDER  PARCEL   WARM TIME  STORAGE  OFFERED TO
    1      c       8m00s left  warm     van (offer 1)
    2      a       9m00s left  cold     van (offer 1)

    """
  expect report(ledger, van, none) == "nothing to load\n"
}

test "the last tie goes to the earlier intake, whatever the names or the order of acceptance" {
  var ledger = small_dock()
  ledger.apply(request("depot", :intake(10, :cold), "m"))
  ledger.apply(request("depot", :intake(10, :cold), "z k"))
  ledger.apply(request("depot", offer_to("van"), "z k m"))
  ledger.apply(request("van", :accept(1, :cold), "k z m"))
  expect plan(ledger, ledger.station(name("van")), none).order.map(item => "{item.name}")
    == ["m", "z", "k"]
}

test "held parcels are set aside among those beyond their allowance, in order of intake" {
  var ledger = busy_dock()
  ledger.apply(request("depot", :intake(5, :cold), "d"))
  ledger.apply(request("van", :find(:warm), "d a"))
  expect report(ledger, ledger.station(name("depot")), none) == """
    ORDER    PARCEL   WARM TIME  STORAGE  OFFERED TO
    1        刺身    0m00s left  warm     -
    2        c       8m00s left  warm     van (offer 1)
    3        b       8m00s left  cold     -
    inspect  a       9m00s left  warm     van (offer 1)
    inspect  late    1m00s over  warm     -
    inspect  d       5m00s left  warm     -

    """
}

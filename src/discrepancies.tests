import ./helpers { offer_to, request, small_dock }
import ./ledgers { Action }
import ./parcels { Reason, Storage }

fn listing(ledger: Ledger) -> Text { report(ledger, 5, Zone.new_utc()) }

// A complaint is listed and settled in the same way, whichever version recorded it.
fn todays_or_old_decline(number: OfferNumber, reason: Reason) -> Action {
  each(Action.decline_as(number, reason), Action.old_decline_before_holds(number, reason))
}

fn todays_or_old_finding(storage: Storage) -> Action {
  each(Action.find(storage), Action.old_find_before_holds(storage))
}

test "an offer becomes a discrepancy once it has waited too long" {
  var ledger = small_dock()
  ledger.apply(request("depot", offer_to("van"), "a"))
  ledger.advance_to(299)
  expect listing(ledger) == "no discrepancies\n"
  ledger.advance_to(300)
  expect listing(ledger).ends_with("a       depot   no answer from van to offer 1\n")
}

test "discrepancies are listed oldest first, until an acceptance settles them" {
  var ledger = small_dock()
  ledger.apply(request("depot", :move(:cold), "b c"))
  ledger.apply(request("depot", offer_to("van"), "a b c"))
  ledger.advance_to(60)
  ledger.apply(request("van", :accept(1, :cold), "a"))
  ledger.apply(request("van", todays_or_old_decline(1, :missing), "b"))
  ledger.advance_to(120)
  ledger.apply(request("lab", todays_or_old_finding(:cold), "b"))
  ledger.apply(request("van", :move(:warm), "a"))
  ledger.advance_to(900)
  ledger.apply(request("van", :move(:cold), "a"))
  expect listing(ledger) == """
    SINCE                      PARCEL  KEEPER  DISCREPANCY
    1970-01-01T00:00:00+00:00  c       depot   left behind when van accepted part of offer 1
    1970-01-01T00:01:00+00:00  b       depot   declined by van as missing (offer 1)
    1970-01-01T00:02:00+00:00  b       depot   found at lab
    1970-01-01T00:11:00+00:00  a       van     beyond its allowance, and not at inspection

    """

  ledger.apply(request("van", :accept(1, :cold), "c"))
  ledger.apply(request("van", offer_to("lab"), "a"))
  ledger.apply(request("lab", :accept(2, :cold), "a"))
  ledger.apply(request("depot", offer_to("lab"), "b"))
  ledger.apply(request("lab", :accept(3, :cold), "b"))
  expect listing(ledger) == "no discrepancies\n"
}

test "each handover settles the complaints before it, and none after it" {
  // Today's finding would hold a cold parcel that it found warm, which an old one doesn't.
  finding = each(Action.find(:cold), Action.old_find_before_holds(:warm))
  var ledger = small_dock()
  for index, (sender, receiver) in [("depot", "van"), ("van", "depot"), ("depot", "van")] {
    ledger.apply(request("lab", finding, "a"))
    ledger.apply(request(sender, offer_to(receiver), "a"))
    expect find_all(ledger, 5).map(item => "{item.keeper}: {item.problem}")
      == ["{sender}: found at lab"]
    ledger.apply(request(receiver, :accept(index + 1, :cold), "a"))
    expect listing(ledger) == "no discrepancies\n"
  }
}

test "no offer, cancellation, move or delivery settles a complaint" {
  var ledger = small_dock()
  ledger.apply(request("lab", todays_or_old_finding(:warm), "a"))
  for action in [offer_to("van"), :cancel(1), :move(:cold), :deliver] {
    ledger.apply(request("depot", action, "a"))
    expect find_all(ledger, 5).map(item => item.problem) == ["found at lab"]
  }
}

test "a parcel that's chilled with no time left runs out when it's next taken out" {
  var ledger = small_dock()
  ledger.advance_to(600)
  ledger.apply(request("depot", :move(:cold), "a b c"))
  ledger.advance_to(900)
  ledger.apply(request("depot", :move(:warm), "a"))
  expect listing(ledger) == "no discrepancies\n"
  ledger.advance_to(901)
  expect find_all(ledger, 5).map(item => item.since) == [900]
}

test "a parcel that a late scan puts over is listed from the scan, unless it had run out before" {
  var ledger = small_dock()
  ledger.apply(request("depot", :move(:cold), "a b c"))
  ledger.advance_to(100)
  ledger.apply(request("depot", :move(:warm), "a"))
  ledger.advance_to(800)
  ledger.apply(request("depot", :move(:warm), "b"))
  ledger.advance_to(900)
  ledger.apply(request("depot", :scan_late(15), "a b c"))
  ledger.advance_to(2000)
  expect find_all(ledger, 5).map(item => "{item.parcel} {item.since}")
    == ["a 700", "b 900", "c 900"]
}

test "a hold is listed from its first cause, last in its second, until inspection has the parcel" {
  var ledger = small_dock()
  ledger.advance_to(60)
  ledger.apply(request("depot", offer_to("van"), "a"))
  ledger.apply(request("van", :decline_as(1, :damaged), "a"))
  ledger.apply(request("depot", :move(:cold), "a"))
  ledger.apply(request("depot", offer_to("lab"), "a"))
  ledger.advance_to(360)
  ledger.apply(request("van", :find(:warm), "a"))
  expect listing(ledger) == """
    SINCE                      PARCEL  KEEPER  DISCREPANCY
    1970-01-01T00:01:00+00:00  a       depot   declined by van as damaged (offer 1)
    1970-01-01T00:01:00+00:00  a       depot   no answer from lab to offer 2
    1970-01-01T00:01:00+00:00  a       depot   held, and not at inspection
    1970-01-01T00:06:00+00:00  a       depot   found at van

    """

  ledger.apply(request("lab", :accept(2, :cold), "a"))
  expect listing(ledger) == "no discrepancies\n"
}

test "a pass settles complaints, and a later hold has its own beginning" {
  var ledger = small_dock()
  ledger.apply(request("lab", :intake(10, :cold), "d"))
  ledger.apply(request("van", :find(:warm), "d"))
  ledger.apply(request("lab", :inspect(:pass), "d"))
  expect listing(ledger) == "no discrepancies\n"
  ledger.apply(request("lab", offer_to("depot"), "d"))
  ledger.apply(request("depot", :accept(1, :cold), "d"))
  ledger.advance_to(60)
  ledger.apply(request("van", :find(:warm), "d"))
  expect find_all(ledger, 5).map(item => "{item.since}: {item.problem}")
    == ["60: found at van", "60: held, and not at inspection"]
}

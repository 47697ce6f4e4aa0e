// What needs someone's attention now. What has been settled is still in the parcels' histories.
import unicode
import zone { Zone }
import ./ledgers { Cage, Ledger }
import ./names { Name }
import ./offers { Acceptance }
import ./parcels { Minutes, OfferNumber, Parcel, Time }
import ./wording

data Discrepancy { since: Time, parcel: Name, keeper: Name, problem: Text }

// An offer that has had no answer for `patience` counts as one.
pub fn report(ledger: Ledger, patience: Minutes, local: Zone) -> Text {
  found = find_all(ledger, patience)
  if found.is_empty() { return "no discrepancies\n" }

  var rows: List<List<Text>> = [["SINCE", "PARCEL", "KEEPER", "DISCREPANCY"]]
  for item in found {
    rows.push([wording.time(item.since, local), "{item.parcel}", "{item.keeper}", item.problem])
  }

  unicode.format_table(rows, [])
}

fn find_all(ledger: Ledger, patience: Minutes) -> List<Discrepancy> {
  // Each of these searches a cage's histories, so it's only worked out for open offers, and once.
  var acceptances = Map<OfferNumber, Acceptance>()
  var found = List<Discrepancy>()
  for name, parcel in ledger.parcels {
    if parcel.is_discarded() or parcel.is_written_off() { continue }
    keeper = parcel.latest().keeper
    var problems = parcel.complaints().map(step => (step.at, wording.event(step)))
    if keeper.kind is not :inspection and parcel.is_beyond_allowance(ledger.now) {
      problems.push((ran_out_at(parcel), "beyond its allowance, and not at inspection"))
    }

    if parcel.latest().open_offer is some(offer) {
      cage = ledger.cage(offer.number)
      acceptance =
        acceptances.get_or_insert_by(offer.number, () => offers.acceptance(ledger, offer.number))
      if delay(cage, acceptance, ledger.now, patience) is some(problem) {
        problems.push((cage.offered_at, problem))
      }
    }

    if keeper.kind is not :inspection and parcel.is_held() {
      problems.push((held_since(parcel), "held, and not at inspection"))
    }

    for (since, problem) in take problems {
      found.push(Discrepancy { since, parcel: name, keeper: keeper.name, problem })
    }
  }

  found.sort_by(item => item.since)
  found
}

// When a parcel that's beyond its allowance used the last of it, or a late scan said that it had.
fn ran_out_at(parcel: Parcel) -> Time {
  allowed = Int(parcel.allowance) * 60
  last_within = parcel.steps.find_last_where(each => each.warm_seconds <= allowed)
    else panic("an intake has no warm time")
  step = parcel.steps[last_within]
  if parcel.steps.get(last_within + 1) is some(next) and step.warm_seconds_at(next.at) <= allowed {
    return next.at
  }

  step.at + (allowed - step.warm_seconds)
}

// When a held parcel's present hold began.
fn held_since(parcel: Parcel) -> Time {
  before = parcel.steps.find_last_where(step => not step.is_held) else panic("an intake isn't held")
  parcel.steps[before + 1].at
}

fn delay(cage: Cage, acceptance: Acceptance, now: Time, patience: Minutes) -> Text? {
  offer = cage.offer
  if acceptance is :part {
    return "left behind when {offer.receiver.name} accepted part of offer {offer.number}"
  }

  if now - cage.offered_at < Int(patience) * 60 { return none }
  "no answer from {offer.receiver.name} to offer {offer.number}"
}

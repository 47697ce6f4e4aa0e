// The order in which to load a station's parcels.
import unicode
import ./ledgers { Ledger }
import ./names { Name }
import ./parcels { Parcel, Time }
import ./stations { Station }
import ./wording

pub data Waiting { name: Name, seconds_left: Int, is_cold: Bool }

// `for_inspection` has the parcels that are beyond their allowance.
pub data Plan { order: List<Waiting>, for_inspection: List<Waiting> }

// Covers all that the station keeps, or just what it's offering to `receiver`.
fn is_covered(parcel: Parcel, keeper: Station, receiver: Station?) -> Bool {
  parcel.is_at(keeper) and (receiver is none or parcel.latest().open_offer?.receiver == receiver)
}

fn Waiting.of(name: Name, parcel: Parcel, now: Time) -> Waiting {
  require parcel.latest().at <= now

  Waiting {
    name,
    seconds_left: parcel.seconds_left(now),
    is_cold: parcel.latest().storage is :cold,
  }
}

pub fn plan(waiting: [Waiting]) -> Plan {
  // Every parcel is listed, and it's in the loading order only if it's within its allowance.
  claim is_permutation(result.order, waiting.filter(parcel => parcel.seconds_left >= 0))
  claim result.for_inspection == waiting.filter(parcel => parcel.seconds_left < 0)

  // No parcel waits behind one that has more time left.
  claim every j in 0..result.order.size {
    every i in 0..j { result.order[i].seconds_left <= result.order[j].seconds_left }
  }

  // Of two parcels with the same time left, the warm one is about to have less.
  var order = waiting.filter(parcel => parcel.seconds_left >= 0)
  order.sort_by(parcel => (parcel.seconds_left, parcel.is_cold))
  Plan { order, for_inspection: waiting.filter(parcel => parcel.seconds_left < 0) }
}

pub fn report(ledger: Ledger, keeper: Station, receiver: Station?) -> Text {
  var waiting = List<Waiting>()
  for name, parcel in ledger.parcels {
    if is_covered(parcel, keeper, receiver) { waiting.push(Waiting.of(name, parcel, ledger.now)) }
  }

  if waiting.is_empty() { return "nothing to load\n" }
  Plan { order, for_inspection } = plan(waiting)
  var rows: List<List<Text>> = [["ORDER", "PARCEL", "WARM TIME", "STORAGE", "OFFERED TO"]]
  for index, parcel in order { rows.push(row(ledger, "{index + 1}", parcel)) }
  for parcel in for_inspection { rows.push(row(ledger, "inspect", parcel)) }
  unicode.format_table(rows, [:left, :left, :right])
}

fn row(ledger: Ledger, place: Str, parcel: Waiting) -> List<Text> {
  latest = ledger.parcels[parcel.name].latest()
  offered_to = if latest.open_offer is some(offer) {
    "{offer.receiver.name} (offer {offer.number})"
  } else {
    "-"
  }

  [place, "{parcel.name}", wording.time_left(parcel.seconds_left), latest.storage.name, offered_to]
}

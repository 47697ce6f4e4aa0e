// The order in which to load a station's parcels.
import unicode
import ./ledgers { Ledger }
import ./names { Name }
import ./parcels { Parcel }
import ./stations { Station }
import ./wording

// One parcel in a plan. `arrival` is the number of parcels that were taken in before it.
pub data Item { name: Name, seconds_left: Int, is_cold: Bool, is_held: Bool, arrival: Size }

fn Item.needs_inspection(self) -> Bool { @seconds_left < 0 or @is_held }

// `for_inspection` has the parcels that are held or beyond their allowance.
pub data Plan { order: List<Item>, for_inspection: List<Item> }

// Covers all that the station keeps, or just what it's offering to `receiver`.
pub fn plan(ledger: Ledger, keeper: Station, receiver: Station?) -> Plan {
  // None of those parcels is left out.
  claim every name, parcel in ledger.parcels {
    if is_to_be_listed(parcel, keeper, receiver) {
      result.order.any(item => item.name == name)
        or result.for_inspection.any(item => item.name == name)
    }
  }

  // No other is listed, and each has the time left that the ledger gives it.
  claim every item in result.order {
    is_true_of(item, ledger, keeper, receiver) and item.seconds_left >= 0 and not item.is_held
  }

  claim every item in result.for_inspection {
    is_true_of(item, ledger, keeper, receiver) and (item.seconds_left < 0 or item.is_held)
  }

  // Both orders are strict, so no parcel is listed twice.
  claim every j in 0..result.order.size {
    every i in 0..j { goes_before(result.order[i], result.order[j]) }
  }

  claim every j in 0..result.for_inspection.size {
    every i in 0..j {
      result.for_inspection[i].arrival < result.for_inspection[j].arrival
    }
  }

  arrange(gather(ledger, keeper, receiver))
}

spec fn is_to_be_listed(parcel: Parcel, keeper: Station, receiver: Station?) -> Bool {
  step = parcel.latest()
  if receiver is some(station) and step.open_offer?.receiver != station { return false }
  step.keeper == keeper and step.event is not :delivered | :discarded | :written_off
}

spec fn is_true_of(item: Item, ledger: Ledger, keeper: Station, receiver: Station?) -> Bool {
  parcel = ledger.parcels.get(item.name) else return false
  is_to_be_listed(parcel, keeper, receiver)
    and item.seconds_left == parcel.seconds_left(ledger.now)
    and item.is_cold == (parcel.latest().storage is :cold)
    and item.is_held == parcel.latest().is_held
    and ledger.parcels.keys().get(item.arrival) == item.name
}

spec fn goes_before(first: Item, second: Item) -> Bool {
  if first.seconds_left != second.seconds_left { return first.seconds_left < second.seconds_left }
  if first.is_cold != second.is_cold { second.is_cold } else { first.arrival < second.arrival }
}

fn is_covered(parcel: Parcel, keeper: Station, receiver: Station?) -> Bool {
  parcel.is_at(keeper) and (receiver is none or parcel.latest().open_offer?.receiver == receiver)
}

fn gather(ledger: Ledger, keeper: Station, receiver: Station?) -> List<Item> {
  var items = List<Item>(), arrival: Size = 0
  for name, parcel in ledger.parcels {
    invariant arrival == ledger.parcels.size - _rest.size()
    invariant every item in items {
      is_true_of(item, ledger, keeper, receiver) and item.arrival < arrival
    }

    invariant every j in 0..items.size {
      every i in 0..j { items[i].arrival < items[j].arrival }
    }

    invariant every other, seen in ledger.parcels {
      if not _rest.has(other) and is_to_be_listed(seen, keeper, receiver) {
        items.any(item => item.name == other)
      }
    }

    if is_covered(parcel, keeper, receiver) {
      items.push(Item {
        name,
        seconds_left: parcel.seconds_left(ledger.now),
        is_cold: parcel.latest().storage is :cold,
        is_held: parcel.is_held(),
        arrival,
      })
    }

    arrival += 1
  }

  items
}

fn arrange(items: [Item]) -> Plan {
  // Every parcel is listed, and it's in the loading order only if it needs no inspection.
  claim is_permutation(result.order, items.filter(parcel => not parcel.needs_inspection()))
  claim result.for_inspection == items.filter(parcel => parcel.needs_inspection())

  // Of two parcels with the same time left, the warm one is about to have less.
  var order = items.filter(parcel => not parcel.needs_inspection())
  order.sort_by(parcel => (parcel.seconds_left, parcel.is_cold, parcel.arrival))
  Plan { order, for_inspection: items.filter(parcel => parcel.needs_inspection()) }
}

pub fn report(ledger: Ledger, keeper: Station, receiver: Station?) -> Text {
  Plan { order, for_inspection } = plan(ledger, keeper, receiver)
  if order.is_empty() and for_inspection.is_empty() { return "nothing to load\n" }

  var rows: List<List<Text>> = [["ORDER", "PARCEL", "WARM TIME", "STORAGE", "OFFERED TO"]]
  for index, parcel in order { rows.push(row(ledger, "{index + 1}", parcel)) }
  for parcel in for_inspection { rows.push(row(ledger, "inspect", parcel)) }
  unicode.format_table(rows, [:left, :left, :right])
}

fn row(ledger: Ledger, place: Str, parcel: Item) -> List<Text> {
  latest = ledger.parcels[parcel.name].latest()
  offered_to = if latest.open_offer is some(offer) {
    "{offer.receiver.name} (offer {offer.number})"
  } else {
    "-"
  }

  [place, "{parcel.name}", wording.time_left(parcel.seconds_left), latest.storage.name, offered_to]
}

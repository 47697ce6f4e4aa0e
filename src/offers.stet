// What has become of a cage that was offered.
import ./ledgers { Cage, Ledger }
import ./names { Name }
import ./parcels { OfferNumber, Parcel, Time }

pub type Acceptance = nothing | part | whole

pub fn acceptance(ledger: Ledger, number: OfferNumber) -> Acceptance {
  claim succeeds == (1 <= number <= ledger.cages.size)
  claim if succeeds and ledger.cages.get(number - 1) is some(cage) {
    match result {
      :nothing => every name in cage.parcels { not was_accepted(ledger, name, number) }
      :whole => every name in cage.parcels { was_accepted(ledger, name, number) }
      :part => (any name in cage.parcels { was_accepted(ledger, name, number) })
        and any name in cage.parcels { not was_accepted(ledger, name, number) }
    }
  }

  offered = ledger.cage(number).parcels
  accepted =
    offered.count(name => ledger.parcels[name].answer_to(number)?.event is some(:accepted(_, _)))
  if accepted == 0 { :nothing } else if accepted < offered.size { :part } else { :whole }
}

spec fn was_accepted(ledger: Ledger, name: Name, number: OfferNumber) -> Bool {
  parcel = ledger.parcels.get(name) else return false
  parcel.answer_to(number)?.event is some(:accepted(_, _))
}

// Whether the receiver could still accept any of the offer.
pub fn can_be_accepted(ledger: Ledger, number: OfferNumber, now: Time) -> Bool {
  cage = ledger.cage(number)
  cage.parcels.any(name => is_acceptable(ledger.parcel(name), cage, now))
}

fn is_acceptable(parcel: Parcel, cage: Cage, now: Time) -> Bool {
  parcel.is_on_offer(cage.offer.number) and parcel.may_go_to(cage.offer.receiver, now)
}

// The parcels that are meant by accepting an offer without naming any.
pub fn to_accept(ledger: Ledger, number: OfferNumber) -> Set<Name> {
  // If the receiver may accept any parcel, these are just the ones that it may.
  claim if succeeds {
    every name: Name {
      if may_accept(ledger, name, number) {
        result.has(name) and every other in result { may_accept(ledger, other, number) }
      }
    }
  }

  cage = ledger.cage(number)
  fitting = cage.parcels.filter(name => is_acceptable(ledger.parcels[name], cage, ledger.now))
  prove every name: Name { fitting.has(name) == may_accept(ledger, name, number) } by {
    open_parcel_is_in_its_cage(ledger, name, number)
  }

  or_whole_cage(fitting, cage)
}

spec fn may_accept(ledger: Ledger, name: Name, number: OfferNumber) -> Bool {
  parcel = ledger.parcels.get(name) else return false
  offer = parcel.latest().open_offer else return false
  is_sound = parcel.seconds_left(ledger.now) >= 0 and not parcel.latest().is_held
  offer.number == number and (is_sound or offer.receiver.kind is :inspection)
}

// The parcels that are meant by ending an offer without naming any.
pub fn to_close(ledger: Ledger, number: OfferNumber) -> Set<Name> {
  // If any parcel is still on the offer, these are just the ones that are.
  claim if succeeds {
    every name: Name {
      if is_open(ledger, name, number) {
        result.has(name) and every other in result { is_open(ledger, other, number) }
      }
    }
  }

  cage = ledger.cage(number)
  fitting = cage.parcels.filter(name => ledger.parcels[name].is_on_offer(number))
  prove every name: Name { fitting.has(name) == is_open(ledger, name, number) } by {
    open_parcel_is_in_its_cage(ledger, name, number)
  }

  or_whole_cage(fitting, cage)
}

spec fn is_open(ledger: Ledger, name: Name, number: OfferNumber) -> Bool {
  ledger.parcels.get(name) is some(parcel) and parcel.latest().open_offer?.number == number
}

// If no parcel fits, this returns them all, so that the request is refused with each one's reason.
fn or_whole_cage(fitting: [Name], cage: Cage) -> Set<Name> {
  if fitting.is_empty() { Set.of(cage.parcels) } else { Set.of(fitting) }
}

pub fn report(ledger: Ledger, number: OfferNumber) -> Text {
  cage = ledger.cage(number)
  var lines =
    "offer {number}: cage {cage.label} from {cage.sender.name} to {cage.offer.receiver.name}\n"
  for name in cage.parcels {
    lines.add("  {name}: {status(ledger, cage, ledger.parcel(name))}\n")
  }

  lines
}

fn status(ledger: Ledger, cage: Cage, parcel: Parcel) -> Text {
  match parcel.answer_to(cage.offer.number)?.event {
    some(:accepted(_, _)) => "accepted"
    some(:canceled(_)) => "canceled"
    some(:declined(_, reason, _)) => "declined as {reason.name}"
    some(_) => panic("no other event answers an offer")
    none if parcel.may_go_to(cage.offer.receiver, ledger.now) => "open"
    none if parcel.is_beyond_allowance(ledger.now) => "open, but beyond its allowance"
    none => "open, but held"
  }
}

proof fn open_parcel_is_in_its_cage(ledger: Ledger, name: Name, number: OfferNumber) {
  claim if is_open(ledger, name, number) {
    ledger.cages.get(number - 1) is some(cage)
      and cage.parcels.has(name)
      and ledger.parcels[name].latest().open_offer == cage.offer
  }
}

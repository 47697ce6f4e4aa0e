// What has become of a cage that was offered.
import ./ledgers { Cage, Ledger }
import ./names { Name }
import ./parcels { OfferNumber, Parcel, Time }

pub type Acceptance = nothing | part | whole

pub fn acceptance(ledger: Ledger, number: OfferNumber) -> Acceptance {
  offered = ledger.cage(number).parcels
  accepted =
    offered.count(name => ledger.parcel(name).answer_to(number)?.event is some(:accepted(_, _)))
  if accepted == 0 { :nothing } else if accepted < offered.size { :part } else { :whole }
}

// Whether the receiver could still accept any of the offer.
pub fn can_be_accepted(ledger: Ledger, number: OfferNumber, now: Time) -> Bool {
  cage = ledger.cage(number)
  cage.parcels.any(name => is_acceptable(ledger.parcel(name), cage, now))
}

fn is_acceptable(parcel: Parcel, cage: Cage, now: Time) -> Bool {
  parcel.is_on_offer(cage.offer.number) and parcel.may_go_to(cage.offer.receiver, now)
}

// The parcels that are meant by accepting an offer without naming any.
pub fn to_accept(ledger: Ledger, number: OfferNumber) -> Set<Name> {
  cage = ledger.cage(number)
  select(ledger, number, parcel => is_acceptable(parcel, cage, ledger.now))
}

// The parcels that are meant by ending an offer without naming any.
pub fn to_close(ledger: Ledger, number: OfferNumber) -> Set<Name> {
  select(ledger, number, parcel => parcel.is_on_offer(number))
}

// If no parcel fits, this returns them all, so that the request is refused with each one's reason.
fn select(ledger: Ledger, number: OfferNumber, fits: fn(Parcel) -> Bool) -> Set<Name> {
  offered = ledger.cage(number).parcels
  fitting = offered.filter(name => fits(ledger.parcel(name)))
  if fitting.is_empty() { Set.of(offered) } else { Set.of(fitting) }
}

pub fn report(ledger: Ledger, number: OfferNumber) -> Text {
  cage = ledger.cage(number)
  var lines =
    "offer {number}: cage {cage.label} from {cage.sender.name} to {cage.offer.receiver.name}\n"
  for name in cage.parcels {
    lines.add("  {name}: {status(ledger, cage, ledger.parcel(name))}\n")
  }

  lines
}

fn status(ledger: Ledger, cage: Cage, parcel: Parcel) -> Text {
  match parcel.answer_to(cage.offer.number)?.event {
    some(:accepted(_, _)) => "accepted"
    some(:canceled(_)) => "canceled"
    some(:declined(_, reason)) => "declined as {reason.name}"
    some(_) => panic("no other event answers an offer")
    none if parcel.may_go_to(cage.offer.receiver, ledger.now) => "open"
    none => "open, but beyond its allowance"
  }
}

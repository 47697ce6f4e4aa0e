// Everything that the stations know, and the one way to change it.
import ./names { Name }
import ./parcels {
  Event, Minutes, Offer, OfferNumber, Parcel, Reason, Refusal, Step, Storage, Time,
}
import ./stations { Kind, Registration, Station }

pub type Action =
  | register(Kind)
  | intake(allowance: Minutes, storage: Storage)
  | move(Storage)
  | offer(cage: Name, receiver: Name)
  | accept(OfferNumber, Storage)
  | cancel(OfferNumber)
  | decline(OfferNumber, Reason)
  | report_found
  | deliver

// What a station asks for. It happens to all of the parcels, or to none.
pub data Request { station: Name, action: Action, parcels: Set<Name> = Set() }

// The parcels that were offered together. Each one's own steps say what became of it.
pub data Cage { label: Name, sender: Station, offer: Offer, offered_at: Time, parcels: List<Name> }

pub type Rejection =
  | already_registered(Name)
  | unknown_station(Name)
  | unknown_parcel(Name)
  | unknown_offer(OfferNumber)
  | refused(List<(Name, Refusal)>)

pub type Ledger {
  pub readonly now: Time,
  pub readonly stations: Map<Name, Station> = Map(),
  pub readonly parcels: Map<Name, Parcel> = Map(),
  pub readonly cages: List<Cage> = [],
}
  claim every _, parcel in @parcels { parcel.latest().at <= @now }
  claim every name, station in @stations { station.name == name }
  // No parcel drops out of the record, and no history or allowance is rewritten.
  claim every method { keeps_every_history(old @parcels, @parcels) }
  // A station's kind never changes, and every step goes by the kind that was registered.
  claim every method {
    every name, station in old @stations { @stations.get(name) == station }
  }
  claim every _, parcel in @parcels {
    every step in parcel.steps { names_registered_stations(step, @stations) }
  }

pub fn Ledger.new() -> Ledger { Ledger { now: 0 } }

// Time never runs backward here, or the same minute could be counted again.
pub fn Ledger.advance_to(edit self, time: Time) { @now = max(@now, time) }

pub fn Ledger.station(self, name: Name) -> Station {
  @stations.get(name) else fail Rejection.unknown_station(name)
}

pub fn Ledger.parcel(self, name: Name) -> read Parcel {
  @parcels.get(name) else fail Rejection.unknown_parcel(name)
}

pub fn Ledger.latest_offer(self) -> OfferNumber { @cages.size }

pub fn Ledger.cage(self, number: OfferNumber) -> read Cage {
  if not 1 <= number <= @cages.size { fail Rejection.unknown_offer(number) }
  @cages[number - 1]
}

pub fn Ledger.apply(edit self, request: Request) {
  // A request that's rejected changes nothing.
  claim if fails { identical(self, old self) }

  // Each parcel that's named ends with the step that was asked for, and no other parcel changes.
  claim if succeeds and request.action is not :register(_) {
    every name in request.parcels {
      @parcels.get(name) is some(parcel) and carries_out(parcel, request, @now)
    }
  }

  claim every name: Name {
    request.parcels.has(name) or @parcels.get(name) == (old @parcels).get(name)
  }

  // A free name can always be registered, and the station has the kind that it asked for.
  claim if request.action is :register(kind) {
    succeeds == not (old @stations).has(request.station)
      and if succeeds { @stations.get(request.station)?.kind == kind }
  }

  event: Event = match request.action {
    :register(kind) => return @register(request.station, kind)
    :intake(allowance, storage) => return @take_in(request, allowance, storage)
    :offer(cage, receiver) => return @offer(request, cage, receiver)
    :move(storage) => :moved(storage)
    :accept(number, storage) => :accepted(number, storage)
    :cancel(number) => :canceled(number)
    :decline(number, reason) => :declined(number, reason)
    :report_found => :found
    :deliver => :delivered
  }

  @record(@station(request.station), event, request.parcels)
}

spec fn keeps_every_history(before: Map<Name, Parcel>, after: Map<Name, Parcel>) -> Bool {
  every name, earlier in before {
    after.get(name) is some(parcel) and parcel.continues(earlier)
  }
}

spec fn is_registered(station: Station, registered: Map<Name, Station>) -> Bool {
  registered.get(station.name) == station
}

spec fn names_registered_stations(step: Step, registered: Map<Name, Station>) -> Bool {
  if step.open_offer is some(offer) and not is_registered(offer.receiver, registered) {
    return false
  }

  is_registered(step.station, registered) and is_registered(step.keeper, registered)
}

spec fn carries_out(parcel: Parcel, request: Request, now: Time) -> Bool {
  step = parcel.latest()
  if step.at != now or step.station.name != request.station { return false }
  match request.action {
    :register(_) => false
    :intake(allowance, storage) =>
      parcel.steps.size == 1 and parcel.allowance == allowance and step.storage == storage
    :move(storage) => step.event == :moved(storage)
    :offer(_, receiver) => step.event is :offered(offer) and offer.receiver.name == receiver
    :accept(number, storage) => step.event == :accepted(number, storage)
    :cancel(number) => step.event == :canceled(number)
    :decline(number, reason) => step.event == :declined(number, reason)
    :report_found => step.event == :found
    :deliver => step.event == :delivered
  }
}

fn Ledger.register(edit self, name: Name, kind: Kind) {
  if @stations.has(name) { fail Rejection.already_registered(name) }
  @stations[name] = Frozen.of(Registration { name, kind })
}

fn Ledger.take_in(edit self, request: Request, allowance: Minutes, storage: Storage) {
  keeper = @station(request.station)
  known = request.parcels.keys().filter(name => @parcels.has(name))
  if not known.is_empty() {
    fail Rejection.refused(known.map(name => (name, Refusal.already_taken_in)))
  }

  for name in request.parcels {
    @parcels[name] = Parcel.new(allowance, keeper, storage, @now)
  }
}

fn Ledger.offer(edit self, request: Request, label: Name, receiver: Name) {
  sender = @station(request.station)
  offer = Offer { number: @latest_offer() + 1, receiver: @station(receiver) }
  @record(sender, :offered(offer), request.parcels)
  @cages.push(Cage { label, sender, offer, offered_at: @now, parcels: request.parcels.keys() })
}

fn Ledger.check(self, station: Station, event: Event, chosen: Set<Name>) {
  claim succeeds == every name in chosen {
    @parcels.get(name) is some(parcel) and parcel.refusal(station, event, @now) is none
  }

  var refusals = List<(Name, Refusal)>()
  for name in chosen {
    if @parcel(name).refusal(station, event, @now) is some(refusal) {
      refusals.push((name, refusal))
    }
  }

  if not refusals.is_empty() { fail Rejection.refused(refusals) }
}

fn Ledger.record(edit self, station: Station, event: Event, chosen: Set<Name>) {
  proved require is_registered(station, @stations)
  proved require if event is :offered(offer) { is_registered(offer.receiver, @stations) }

  claim if fails { identical(self, old self) }
  claim keeps_every_history(old @parcels, @parcels)
  claim every name: Name {
    chosen.has(name) or @parcels.get(name) == (old @parcels).get(name)
  }

  claim if succeeds {
    every name in chosen { ends_with(@parcels.get(name), station, event, @now) }
  }

  @check(station, event, chosen)
  for name in chosen {
    invariant keeps_every_history(old @parcels, @parcels)
    invariant every other: Name {
      if chosen.has(other) and not _rest.has(other) {
        ends_with(@parcels.get(other), station, event, @now)
      } else {
        @parcels.get(other) == (old @parcels).get(other)
      }
    }

    @parcels[name].record(station, event, @now)
  }
}

spec fn ends_with(parcel: Parcel?, station: Station, event: Event, now: Time) -> Bool {
  step = parcel?.latest() else return false
  step.station == station and step.event == event and step.at == now
}

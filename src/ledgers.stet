// Everything that the stations know, and the one way to change it.
import json { Json }
import ./names { Name }
import ./parcels {
  Event, FoundIn, Harm, Minutes, MinutesAgo, Offer, OfferNumber, Parcel, Reason, Refusal, Step,
  Storage, Time, Verdict,
}
import ./stations { Kind, Registration, Station }

pub type Action =
  | register(Kind)
  | intake(allowance: Minutes, storage: Storage)
  | move(Storage)
  | scan_late(MinutesAgo)
  | offer(cage: Name, receiver: Name)
  | accept(OfferNumber, Storage)
  | cancel(OfferNumber)
  | decline_as(OfferNumber, Reason)
  | find(Storage)
  | hold(Harm)
  | deliver
  | inspect(Verdict)
  | write_off
  // No command records the rest, which only older journals hold.
  | old_decline_before_holds(OfferNumber, Reason)
  | old_find_before_missing_holds(Storage)
  | old_find_before_holds(Storage)
  | old_find_without_storage

// The journal's spellings can't change. An action took a new one whenever it gained a cause for a
// hold, so that the records which were already written would keep their meaning.
pub Action is Json {
  find as "turn_up_in"
  old_decline_before_holds as "decline"
  old_find_before_missing_holds as "find_in"
  old_find_before_holds as "report_found_in"
  old_find_without_storage as "report_found"
}

// What a station asks for. It happens to all of the parcels, or to none.
pub data Request { station: Name, action: Action, parcels: Set<Name> = Set() }

// The parcels that were offered together. Each one's own steps say what became of it.
pub data Cage { label: Name, sender: Station, offer: Offer, offered_at: Time, parcels: List<Name> }

pub type Rejection =
  | already_registered(Name)
  | unknown_station(Name)
  | unknown_parcel(Name)
  | unknown_offer(OfferNumber)
  | refused(List<(Name, Refusal)>)

pub type Ledger {
  pub readonly now: Time,
  pub readonly stations: Map<Name, Station> = Map(),
  pub readonly parcels: Map<Name, Parcel> = Map(),
  pub readonly cages: List<Cage> = [],
}
  claim every _, parcel in @parcels { parcel.latest().at <= @now }
  claim every name, station in @stations { station.name == name }
  // No parcel drops out of the record, and no history or allowance is rewritten.
  claim every method { keeps_every_history(old @parcels, @parcels) }
  // A station's kind never changes, and every step goes by the kind that was registered.
  claim every method {
    every name, station in old @stations { @stations.get(name) == station }
  }
  claim every _, parcel in @parcels {
    every step in parcel.steps { names_registered_stations(step, @stations) }
  }

  // Offers are numbered in order and never removed, so no number is used again.
  claim every index, cage in @cages { cage.offer.number == index + 1 }
  claim every method { (old @cages).is_prefix_of(@cages) }

  // A cage and its parcels agree about their offer.
  claim every name, parcel in @parcels {
    every step in parcel.steps { agrees_with_its_cage(name, step, @cages) }
  }

  claim every cage in @cages {
    every name in cage.parcels { was_offered_in(@parcels.get(name), cage) }
  }

pub fn Ledger.new() -> Ledger { Ledger { now: 0 } }

// Time never runs backward here, or the same minute could be counted again.
pub fn Ledger.advance_to(edit self, time: Time) {
  claim @now == if time > old @now { time } else { old @now }

  @now = max(@now, time)
}

pub fn Ledger.station(self, name: Name) -> Station {
  @stations.get(name) else fail Rejection.unknown_station(name)
}

pub fn Ledger.parcel(self, name: Name) -> read Parcel {
  @parcels.get(name) else fail Rejection.unknown_parcel(name)
}

pub fn Ledger.latest_offer(self) -> OfferNumber { @cages.size }

pub fn Ledger.cage(self, number: OfferNumber) -> read Cage {
  if not 1 <= number <= @cages.size { fail Rejection.unknown_offer(number) }
  @cages[number - 1]
}

pub fn Ledger.apply(edit self, request: Request) {
  // A request that's rejected changes nothing.
  claim if fails { identical(self, old self) }

  // Each parcel that's named ends with the step that was asked for, and no other parcel changes.
  claim if succeeds and request.action is not :register(_) {
    every name in request.parcels {
      @parcels.get(name) is some(parcel) and carries_out(parcel, request, @now)
    }
  }

  claim every name: Name {
    request.parcels.has(name) or @parcels.get(name) == (old @parcels).get(name)
  }

  // An offer adds one cage, with just the parcels that it names, and nothing else adds any.
  claim if succeeds and request.action is :offer(_, _) {
    @cages.size == old @cages.size + 1 and @cages.last()?.parcels == request.parcels.keys()
  } else {
    @cages == old @cages
  }

  // A free name can always be registered, and the station has the kind that it asked for.
  claim if request.action is :register(kind) {
    succeeds == not (old @stations).has(request.station)
      and if succeeds { @stations.get(request.station)?.kind == kind }
  }

  // No other request is rejected without a reason either.
  claim if request.action is :intake(_, _) {
    succeeds
      == (@stations.has(request.station)
        and every name in request.parcels { not (old @parcels).has(name) })
  }

  claim if @stations.get(request.station) is some(actor)
      and event_for(request.action, old self) is some(asked) {
    succeeds == every name in request.parcels {
      (old @parcels).get(name) is some(parcel) and parcel.refusal(actor, asked, old @now) is none
    }
  }

  // Parcels stay in the order of their intake, by which the loading order breaks its last tie.
  claim @parcels.keys()
    == if succeeds and request.action is :intake(_, _) {
      (old @parcels).keys() + request.parcels.keys()
    } else {
      (old @parcels).keys()
    }

  claim @now == old @now

  event: Event = match request.action {
    :register(kind) => return @register(request.station, kind)
    :intake(allowance, storage) => return @take_in(request, allowance, storage)
    :offer(cage, receiver) => return @offer(request, cage, receiver)
    :move(storage) => :moved(storage)
    :scan_late(minutes) => :scanned_late(minutes)
    :accept(number, storage) => :accepted(number, storage)
    :cancel(number) => :canceled(number)
    :decline_as(number, reason) => :declined(number, reason, :current)
    :find(storage) => :found(FoundIn(storage), :current)
    :hold(harm) => :put_on_hold(harm)
    :deliver => :delivered
    :inspect(:pass) => :passed
    :inspect(:discard) => :discarded
    :write_off => :written_off
    :old_find_before_missing_holds(storage) => :found(FoundIn(storage), :before_missing_holds)
    :old_decline_before_holds(number, reason) => :declined(number, reason, :before_holds)
    :old_find_before_holds(storage) => :found(FoundIn(storage), :before_holds)
    :old_find_without_storage => :found(:unstated, :before_holds)
  }

  station = @station(request.station)
  @check(station, event, request.parcels)
  add_steps(edit @parcels, station, event, request.parcels, @now)

  // Without this step, the proof takes a much longer search.
  prove every parcel: Parcel {
    step = parcel.latest()
    if step.at == @now and step.station == station and step.event == event {
      carries_out(parcel, request, @now)
    }
  }
}

spec fn keeps_every_history(before: Map<Name, Parcel>, after: Map<Name, Parcel>) -> Bool {
  every name, earlier in before {
    after.get(name) is some(parcel) and parcel.continues(earlier)
  }
}

spec fn is_registered(station: Station, registered: Map<Name, Station>) -> Bool {
  registered.get(station.name) == station
}

spec fn names_registered_stations(step: Step, registered: Map<Name, Station>) -> Bool {
  if step.open_offer is some(offer) and not is_registered(offer.receiver, registered) {
    return false
  }

  is_registered(step.station, registered) and is_registered(step.keeper, registered)
}

spec fn agrees_with_its_cage(name: Name, step: Step, cages: [Cage]) -> Bool {
  offer = step.open_offer else return true
  cage = cages.get(offer.number - 1) else return false
  cage.offer == offer and cage.sender == step.keeper and cage.parcels.has(name)
}

spec fn was_offered_in(parcel: Parcel?, cage: Cage) -> Bool {
  steps = parcel?.steps else return false
  any step in steps { step.open_offer == cage.offer and step.at == cage.offered_at }
}

spec fn event_for(action: Action, ledger: Ledger) -> Event? {
  match action {
    :register(_) | :intake(_, _) => none
    :move(storage) => :moved(storage)
    :scan_late(minutes) => :scanned_late(minutes)
    :offer(_, receiver) =>
      :offered(Offer { number: ledger.cages.size + 1, receiver: try ledger.stations.get(receiver) })
    :accept(number, storage) => :accepted(number, storage)
    :cancel(number) => :canceled(number)
    :decline_as(number, reason) => :declined(number, reason, :current)
    :find(storage) => :found(as_stated(storage), :current)
    :hold(harm) => :put_on_hold(harm)
    :deliver => :delivered
    :inspect(:pass) => :passed
    :inspect(:discard) => :discarded
    :write_off => :written_off
    :old_find_before_missing_holds(storage) => :found(as_stated(storage), :before_missing_holds)
    :old_decline_before_holds(number, reason) => :declined(number, reason, :before_holds)
    :old_find_before_holds(storage) => :found(as_stated(storage), :before_holds)
    :old_find_without_storage => :found(:unstated, :before_holds)
  }
}

spec fn carries_out(parcel: Parcel, request: Request, now: Time) -> Bool {
  step = parcel.latest()
  if step.at != now or step.station.name != request.station { return false }
  match request.action {
    :register(_) => false
    :intake(allowance, storage) =>
      parcel.steps.size == 1 and parcel.allowance == allowance and step.storage == storage
    :move(storage) => step.event == :moved(storage)
    :scan_late(minutes) => step.event == :scanned_late(minutes)
    :offer(_, receiver) => step.event is :offered(offer) and offer.receiver.name == receiver
    :accept(number, storage) => step.event == :accepted(number, storage)
    :cancel(number) => step.event == :canceled(number)
    :decline_as(number, reason) => step.event == :declined(number, reason, :current)
    :find(storage) => step.event == :found(as_stated(storage), :current)
    :hold(harm) => step.event == :put_on_hold(harm)
    :deliver => step.event == :delivered
    :inspect(:pass) => step.event == :passed
    :inspect(:discard) => step.event == :discarded
    :write_off => step.event == :written_off
    :old_find_before_missing_holds(storage) =>
      step.event == :found(as_stated(storage), :before_missing_holds)
    :old_decline_before_holds(number, reason) =>
      step.event == :declined(number, reason, :before_holds)
    :old_find_before_holds(storage) => step.event == :found(as_stated(storage), :before_holds)
    :old_find_without_storage => step.event == :found(:unstated, :before_holds)
  }
}

spec fn as_stated(storage: Storage) -> FoundIn {
  match storage {
    :cold => :cold
    :warm => :warm
  }
}

fn Ledger.register(edit self, name: Name, kind: Kind) {
  if @stations.has(name) { fail Rejection.already_registered(name) }
  @stations[name] = Frozen.of(Registration { name, kind })
}

fn Ledger.take_in(edit self, request: Request, allowance: Minutes, storage: Storage) {
  claim if succeeds {
    @parcels.keys() == (old @parcels).keys() + request.parcels.keys()
  }

  keeper = @station(request.station)
  arriving = request.parcels.keys()
  known = arriving.filter(name => @parcels.has(name))
  if not known.is_empty() {
    fail Rejection.refused(known.map(name => (name, Refusal.already_taken_in)))
  }

  for index, name in arriving {
    invariant @parcels.keys() == (old @parcels).keys() + arriving[..index]

    @parcels[name] = Parcel.new(allowance, keeper, storage, @now)
  }
}

fn Ledger.offer(edit self, request: Request, label: Name, receiver: Name) {
  claim if succeeds and request.action == :offer(label, receiver) {
    every name in request.parcels {
      @parcels.get(name) is some(parcel) and carries_out(parcel, request, @now)
    }
  }

  claim every name: Name {
    request.parcels.has(name) or @parcels.get(name) == (old @parcels).get(name)
  }

  sender = @station(request.station)
  offer = Offer { number: @latest_offer() + 1, receiver: @station(receiver) }
  @check(sender, :offered(offer), request.parcels)
  add_steps(edit @parcels, sender, :offered(offer), request.parcels, @now)
  prove every cage in @cages {
    every name in cage.parcels { was_offered_in(@parcels.get(name), cage) }
  }

  @cages.push(Cage { label, sender, offer, offered_at: @now, parcels: request.parcels.keys() })
  prove every name in request.parcels { @cages[@cages.size - 1].parcels.has(name) }
}

fn Ledger.check(self, station: Station, event: Event, chosen: Set<Name>) {
  claim succeeds == every name in chosen {
    @parcels.get(name) is some(parcel) and parcel.refusal(station, event, @now) is none
  }

  var refusals = List<(Name, Refusal)>()
  for name in chosen {
    if @parcel(name).refusal(station, event, @now) is some(refusal) {
      refusals.push((name, refusal))
    }
  }

  if not refusals.is_empty() { fail Rejection.refused(refusals) }
}

// This isn't a method, because an offer's steps and its cage only agree once both have been added.
fn add_steps(
  edit all: Map<Name, Parcel>,
  station: Station,
  event: Event,
  chosen: Set<Name>,
  now: Time,
) {
  proved require every name in chosen {
    all.get(name) is some(parcel)
      and parcel.latest().at <= now
      and parcel.refusal(station, event, now) is none
      and parcel.reuses_no_number(event)
  }

  claim all.keys() == (old all).keys()
  claim every name: Name {
    if chosen.has(name) {
      adds_step((old all).get(name), all.get(name), station, event, now)
    } else {
      all.get(name) == (old all).get(name)
    }
  }

  for name in chosen {
    invariant all.keys() == (old all).keys()
    invariant every other: Name {
      if chosen.has(other) and not _rest.has(other) {
        adds_step((old all).get(other), all.get(other), station, event, now)
      } else {
        all.get(other) == (old all).get(other)
      }
    }

    all[name].record(station, event, now)
  }
}

spec fn adds_step(
  before: Parcel?,
  after: Parcel?,
  station: Station,
  event: Event,
  now: Time,
) -> Bool {
  earlier = before else return false
  parcel = after else return false
  step = parcel.latest()
  parcel.continues(earlier)
    and parcel.steps.size == earlier.steps.size + 1
    and step.station == station
    and step.event == event
    and step.at == now
}

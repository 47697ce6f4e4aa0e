// What each command does.
import system
import zone
import ./arguments {
  Accept, Cancel, Command, Decline, Deliver, Discrepancies, Found, History, Hold, Inspect, Intake,
  Loading, Move, Offer, Register, WriteOff,
}
import ./discrepancies
import ./docks { Dock }
import ./histories
import ./journals
import ./ledgers { Action, Ledger, Request }
import ./loading
import ./names { Name }
import ./offers
import ./output { print }
import ./parcels { OfferNumber, Reason, Storage }
import ./waiting
import ./watching

// `partial` means that a command about a whole cage didn't get its way with every parcel.
pub type Outcome = complete | partial

pub fn run(folder: Path, command: Command) -> Outcome {
  // A command stays with one journal. In another, its offer's number could be someone else's.
  claim journals.Journal.open.calls.size <= 1

  match command {
    :register(options) => register(folder, options)
    :intake(Intake { station, allowance, storage, parcels }) =>
      change_parcels(folder, station, :intake(allowance, storage), parcels)
    :move(Move { station, ago: some(minutes), parcels, .. }) =>
      change_parcels(folder, station, :scan_late(minutes), parcels)
    :move(Move { station, storage, parcels, .. }) =>
      change_parcels(folder, station, :move(storage), parcels)
    :offer(options) => return offer(folder, options)
    :accept(Accept { station, storage, number, parcels }) =>
      return answer_offer(folder, station, number, :accept(storage), parcels)
    :cancel(Cancel { station, number, parcels }) =>
      return answer_offer(folder, station, number, :cancel, parcels)
    :decline(Decline { station, reason, number, parcels }) =>
      return answer_offer(folder, station, number, :decline(reason), parcels)
    :found(Found { station, storage, parcels }) =>
      change_parcels(folder, station, :find(storage), parcels)
    :hold(Hold { station, harm, parcels }) => change_parcels(folder, station, :hold(harm), parcels)
    :deliver(Deliver { station, parcels }) => change_parcels(folder, station, :deliver, parcels)
    :inspect(Inspect { station, verdict, parcels }) =>
      change_parcels(folder, station, :inspect(verdict), parcels)
    :write_off(WriteOff { station, parcels }) =>
      change_parcels(folder, station, :write_off, parcels)
    :history(options) => print_histories(folder, options)
    :loading(options) => print_loading_order(folder, options)
    :discrepancies(options) => print_discrepancies(folder, options)
    :watch(station) => watching.watch(folder, station, zone.local(system.time_zone()))
  }

  :complete
}

fn register(folder: Path, options: Register) {
  journals.create(folder)
  var dock = Dock.open(folder)
  _ = dock.submit(_ => Request { station: options.name, action: :register(options.kind) })
  print("{options.name}: registered as {options.kind.name}\n")
}

// Records the action, and prints a line for each parcel.
fn change_parcels(folder: Path, station: Name, action: Action, parcels: [Name]) {
  var dock = Dock.open(folder)
  request = dock.submit(_ => Request { station, action, parcels: Set.of(parcels) })
  print(histories.latest_steps(dock.ledger(), request.parcels.keys()))
}

fn offer(folder: Path, options: Offer) -> Outcome {
  Offer { station, receiver, cage, wait, parcels } = options
  request = Request { station, action: :offer(cage, receiver), parcels: Set.of(parcels) }
  if wait is some(limit) {
    acceptance = waiting.offer_and_wait(folder, request, limit)
    return if acceptance is :whole { :complete } else { :partial }
  }

  var dock = Dock.open(folder)
  _ = dock.submit(_ => request)
  print(offers.report(dock.ledger(), dock.ledger().latest_offer()))
  :complete
}

type Answer = accept(Storage) | cancel | decline(Reason)

// With no parcels named, the answer covers the rest of the offer, and the whole cage is printed.
fn answer_offer(
  folder: Path,
  station: Name,
  number: OfferNumber,
  answer: Answer,
  parcels: [Name],
) -> Outcome {
  action = answer.action(number)
  if not parcels.is_empty() {
    change_parcels(folder, station, action, parcels)
    return :complete
  }

  var dock = Dock.open(folder)
  _ = dock.submit(ledger => Request { station, action, parcels: answer.rest_of(ledger, number) })
  print(offers.report(dock.ledger(), number))
  if answer.got_its_way(dock.ledger(), number) { :complete } else { :partial }
}

fn Answer.action(self, number: OfferNumber) -> Action {
  match self {
    :accept(storage) => :accept(number, storage)
    :cancel => :cancel(number)
    :decline(reason) => :decline_as(number, reason)
  }
}

fn Answer.rest_of(self, ledger: Ledger, number: OfferNumber) -> Set<Name> {
  match self {
    :accept(_) => offers.to_accept(ledger, number)
    :cancel | :decline(_) => offers.to_close(ledger, number)
  }
}

fn Answer.got_its_way(self, ledger: Ledger, number: OfferNumber) -> Bool {
  match self {
    :accept(_) => offers.acceptance(ledger, number) is :whole
    :cancel => offers.acceptance(ledger, number) is :nothing
    :decline(_) => true  // A receiver may well take some parcels, and decline the rest.
  }
}

fn print_histories(folder: Path, options: History) {
  local = zone.local(system.time_zone())
  ledger = docks.snapshot(folder)
  until = options.at?.seconds() else ledger.now
  print(options.parcels.map(name => histories.report(ledger, name, until, local)).join("\n"))
}

fn print_loading_order(folder: Path, options: Loading) {
  ledger = docks.snapshot(folder)
  receiver = options.receiver.map(name => ledger.station(name))
  print(loading.report(ledger, ledger.station(options.keeper), receiver))
}

fn print_discrepancies(folder: Path, options: Discrepancies) {
  local = zone.local(system.time_zone())
  print(discrepancies.report(docks.snapshot(folder), options.patience, local))
}

// What each command does.
import system
import zone
import ./arguments {
  Accept, Cancel, Command, Decline, Discrepancies, Found, History, Inspect, Intake, Loading, Move,
  Offer, Register,
}
import ./discrepancies
import ./docks { Dock }
import ./histories
import ./journals
import ./ledgers { Action, Request }
import ./loading
import ./names { Name }
import ./offers
import ./output { print }
import ./waiting
import ./watching

// `partial` means that a command about a whole cage didn't get its way with every parcel.
pub type Outcome = complete | partial

pub fn run(folder: Path, command: Command) -> Outcome {
  // A command stays with one journal. In another, its offer's number could be someone else's.
  claim journals.Journal.open.calls.size <= 1

  match command {
    :register(options) => register(folder, options)
    :intake(options) => take_in(folder, options)
    :move(options) => move(folder, options)
    :offer(options) => return offer(folder, options)
    :accept(options) => return accept(folder, options)
    :cancel(options) => return cancel(folder, options)
    :decline(options) => decline(folder, options)
    :found(options) => report_found(folder, options)
    :hold(options) => record(folder, options.station, :hold(options.harm), options.parcels)
    :deliver(options) => record(folder, options.station, :deliver, options.parcels)
    :inspect(options) => inspect(folder, options)
    :write_off(options) => record(folder, options.station, :write_off, options.parcels)
    :history(options) => print_histories(folder, options)
    :loading(options) => print_loading_order(folder, options)
    :discrepancies(options) => print_discrepancies(folder, options)
    :watch(station) => watching.watch(folder, station, zone.local(system.time_zone()))
  }

  :complete
}

fn register(folder: Path, options: Register) {
  journals.create(folder)
  var dock = Dock.open(folder)
  _ = dock.submit(_ => Request { station: options.name, action: :register(options.kind) })
  print("{options.name}: registered as {options.kind.name}\n")
}

fn take_in(folder: Path, options: Intake) {
  record(folder, options.station, :intake(options.allowance, options.storage), options.parcels)
}

fn move(folder: Path, options: Move) {
  Move { station, storage, ago, parcels } = options
  action: Action = if ago is some(minutes) { :scan_late(minutes) } else { :move(storage) }
  record(folder, station, action, parcels)
}

fn report_found(folder: Path, options: Found) {
  record(folder, options.station, :find(options.storage), options.parcels)
}

fn inspect(folder: Path, options: Inspect) {
  record(folder, options.station, :inspect(options.verdict), options.parcels)
}

fn record(folder: Path, station: Name, action: Action, parcels: [Name]) {
  var dock = Dock.open(folder)
  request = dock.submit(_ => Request { station, action, parcels: Set.of(parcels) })
  print(histories.latest_steps(dock.ledger(), request.parcels.keys()))
}

fn offer(folder: Path, options: Offer) -> Outcome {
  Offer { station, receiver, cage, wait, parcels } = options
  request = Request { station, action: :offer(cage, receiver), parcels: Set.of(parcels) }
  if wait is some(limit) {
    acceptance = waiting.offer_and_wait(folder, request, limit)
    return if acceptance is :whole { :complete } else { :partial }
  }

  var dock = Dock.open(folder)
  _ = dock.submit(_ => request)
  print(offers.report(dock.ledger(), dock.ledger().latest_offer()))
  :complete
}

fn accept(folder: Path, options: Accept) -> Outcome {
  Accept { station, storage, number, parcels } = options
  action = Action.accept(number, storage)
  if not parcels.is_empty() {
    record(folder, station, action, parcels)
    return :complete
  }

  var dock = Dock.open(folder)
  _ = dock.submit(ledger => Request { station, action, parcels: offers.to_accept(ledger, number) })
  print(offers.report(dock.ledger(), number))
  if offers.acceptance(dock.ledger(), number) is :whole { :complete } else { :partial }
}

fn cancel(folder: Path, options: Cancel) -> Outcome {
  Cancel { station, number, parcels } = options
  action = Action.cancel(number)
  if not parcels.is_empty() {
    record(folder, station, action, parcels)
    return :complete
  }

  var dock = Dock.open(folder)
  _ = dock.submit(ledger => Request { station, action, parcels: offers.to_close(ledger, number) })
  print(offers.report(dock.ledger(), number))
  if offers.acceptance(dock.ledger(), number) is :nothing { :complete } else { :partial }
}

fn decline(folder: Path, options: Decline) {
  Decline { station, reason, number, parcels } = options
  action = Action.decline_as(number, reason)
  if not parcels.is_empty() { return record(folder, station, action, parcels) }

  var dock = Dock.open(folder)
  _ = dock.submit(ledger => Request { station, action, parcels: offers.to_close(ledger, number) })
  print(offers.report(dock.ledger(), number))
}

fn print_histories(folder: Path, options: History) {
  local = zone.local(system.time_zone())
  ledger = docks.snapshot(folder)
  until = options.at?.seconds() else ledger.now
  print(options.parcels.map(name => histories.report(ledger, name, until, local)).join("\n"))
}

fn print_loading_order(folder: Path, options: Loading) {
  ledger = docks.snapshot(folder)
  receiver = options.receiver.map(name => ledger.station(name))
  print(loading.report(ledger, ledger.station(options.keeper), receiver))
}

fn print_discrepancies(folder: Path, options: Discrepancies) {
  local = zone.local(system.time_zone())
  print(discrepancies.report(docks.snapshot(folder), options.patience, local))
}

// What each command does.
import system
import zone
import ./arguments { Command, History, Intake, Move, Register }
import ./docks { Dock }
import ./histories
import ./journals
import ./ledgers { Action, Request }
import ./names { Name }
import ./output { print }

pub fn run(folder: Path, command: Command) {
  match command {
    :register(options) => register(folder, options)
    :intake(options) => take_in(folder, options)
    :move(options) => move(folder, options)
    :history(options) => print_histories(folder, options)
  }
}

fn register(folder: Path, options: Register) {
  journals.create(folder)
  var dock = Dock.open(folder)
  _ = dock.submit(_ => Request { station: options.name, action: :register(options.kind) })
  print("{options.name}: registered as {options.kind.name}\n")
}

fn take_in(folder: Path, options: Intake) {
  record(folder, options.station, :intake(options.allowance, options.storage), options.parcels)
}

fn move(folder: Path, options: Move) {
  record(folder, options.station, :move(options.storage), options.parcels)
}

fn record(folder: Path, station: Name, action: Action, parcels: [Name]) {
  var dock = Dock.open(folder)
  request = dock.submit(_ => Request { station, action, parcels: Set.of(parcels) })
  print(histories.latest_steps(dock.ledger(), request.parcels.keys()))
}

fn print_histories(folder: Path, options: History) {
  local = zone.local(system.time_zone())
  ledger = docks.snapshot(folder)
  until = options.at?.seconds() else ledger.now
  print(options.parcels.map(name => histories.report(ledger, name, until, local)).join("\n"))
}

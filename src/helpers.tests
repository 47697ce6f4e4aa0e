import ./ledgers { Action, Ledger, Request }
import ./names { Name }
import ./stations { Kind, Registration, Station }

pub fn name(text: Str) -> Name { Name.read(text) else panic("a test's names are valid") }

pub fn station(text: Str, kind: Kind) -> Station {
  Frozen.of(Registration { name: name(text), kind })
}

// The parcels' names are separated by spaces.
pub fn request(actor: Str, action: Action, parcels: Str = "") -> Request {
  Request { station: name(actor), action, parcels: Set.of(parcels.words().map(name)) }
}

// A depot, a van and a lab. The depot has left a, b and c on the dock, with ten minutes each.
pub fn small_dock() -> Ledger {
  var ledger = Ledger.new()
  ledger.apply(request("depot", :register(:depot)))
  ledger.apply(request("van", :register(:van)))
  ledger.apply(request("lab", :register(:inspection)))
  ledger.apply(request("depot", :intake(10, :warm), "a b c"))
  ledger
}

pub fn offer_to(receiver: Str) -> Action { :offer(name("cage"), name(receiver)) }

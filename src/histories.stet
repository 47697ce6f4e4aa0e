// Custody histories.
import unicode
import zone { Zone }
import ./ledgers { Ledger }
import ./names { Name }
import ./parcels { Parcel, Time }
import ./wording

pub data FutureTime {}

// The parcel's steps up to `until`, below a line that says how it stood then.
pub fn report(ledger: Ledger, name: Name, until: Time, local: Zone) -> Text {
  if until > ledger.now { fail FutureTime {} }
  title = "{name} at {wording.time(until, local)}"
  parcel = ledger.parcel(name).as_of(until) else return "{title}: not yet taken in\n"

  var rows: List<List<Text>> = [["FROM", "KEEPER", "STORAGE", "WARM SO FAR", "EVENT"]]
  for step in parcel.steps {
    rows.push([
      wording.time(step.at, local),
      "{step.keeper.name}",
      step.storage.name,
      wording.duration(step.warm_seconds),
      wording.event(step),
    ])
  }

  verb = match parcel.latest().event {
    :delivered => "delivered"
    :discarded => "discarded"
    :written_off => "written off"
    else => "kept"
  }

  "{title}: {verb} by {parcel.latest().keeper.name}, {condition(parcel, until)}\n"
    + unicode.format_table(rows, [:left, :left, :left, :right])
}

// A line for each parcel, with what last happened to it.
pub fn latest_steps(ledger: Ledger, chosen: [Name]) -> Text {
  var lines = ""
  for name in chosen {
    parcel = ledger.parcel(name)
    lines.add("{name}: {wording.event(parcel.latest())}, {condition(parcel, ledger.now)}\n")
  }

  lines
}

fn condition(parcel: Parcel, now: Time) -> Text {
  hold = if parcel.is_held() { ", held" } else { "" }
  "{parcel.latest().storage.name}, {wording.time_left(parcel.seconds_left(now))}{hold}"
}

// A station's live feed: its offers and handovers, and warnings about its parcels.
import io
import zone { Zone }
import ./bells { Bell }
import ./docks { Dock }
import ./journals { Locked }
import ./ledgers { Ledger }
import ./names { Name }
import ./output { print }
import ./parcels { Parcel, Step, Time }
import ./stations { Station }
import ./wording

const warning_seconds = 5 * 60

type Urgency = calm | running_out | beyond_allowance

fn urgency(parcel: Parcel, now: Time) -> Urgency {
  if parcel.is_beyond_allowance(now) { return :beyond_allowance }
  is_short = parcel.seconds_left(now) <= warning_seconds
  if is_short and parcel.latest().is_warming() { :running_out } else { :calm }
}

type Feed {
  station: Station,
  local: Zone,
  kept: Map<Name, Urgency> = Map(),  // The station's parcels, with what it was last told of each.
  told_held: Set<Name> = Set(),      // Those whose present hold it has been told of.
  unprinted: Text = "",
}

fn Feed.say(edit self, at: Time, message: Str) {
  @unprinted.add("{wording.time(at, @local)}  {message}\n")
}

fn Feed.is_party_to(self, step: Step) -> Bool {
  step.keeper == @station or step.open_offer?.receiver == @station
}

// Lists the open offers to and from the station, which is what it needs to know after a restart.
fn Feed.begin(edit self, ledger: Ledger) {
  for name, parcel in ledger.parcels {
    @track(name, parcel)
    if parcel.latest().open_offer is none or not @is_party_to(parcel.latest()) { continue }
    step = parcel.steps.last_where(earlier => earlier.event is :offered(_))
      else panic("an open offer was made")
    @say(step.at, "{name}: {wording.event(step)}")
  }
}

fn Feed.note_step(edit self, name: Name, parcel: Parcel) {
  @track(name, parcel)
  if parcel.steps.last_items(2).any(step => @is_party_to(step)) {
    @say(parcel.latest().at, "{name}: {wording.event(parcel.latest())}")
  }
}

fn Feed.track(edit self, name: Name, parcel: Parcel) {
  if not parcel.is_at(@station) {
    _ = @kept.swap_remove(name)
  } else if not @kept.has(name) {
    @kept[name] = :calm
  }
}

// This follows each record, since a hold can begin and end between two looks at the journal.
fn Feed.note_hold(edit self, name: Name, parcel: Parcel, at: Time) {
  if not parcel.is_held() or parcel.latest().keeper != @station {
    _ = @told_held.swap_remove(name)
  } else if not parcel.is_written_off() and not @told_held.has(name) {
    @told_held.add(name)
    @say(at, "{name}: HELD, inspection only")
  }
}

fn Feed.warn(edit self, ledger: Ledger, now: Time) {
  for name in @kept.keys() {
    parcel = ledger.parcels[name]
    current = urgency(parcel, now)
    if @kept.put(name, current) == current { continue }
    match current {
      :calm => {}
      :running_out =>
        @say(now, "{name}: WARNING, warm with {wording.time_left(parcel.seconds_left(now))}")
      :beyond_allowance => @say(now, "{name}: BEYOND ITS ALLOWANCE, inspection only")
    }
  }
}

fn warn_of_stuck_lock() {
  io.print_error("handover: the journal is locked by another process, so this feed is behind")
}

fn first_catch_up(edit dock: Dock) -> Time {
  loop {
    return dock.catch_up() catch Locked(_) {
      warn_of_stuck_lock()
      continue
    }
  }
}

// Runs until it's stopped. It writes nothing to the folder, so any signal may end it.
pub fn watch(folder: Path, station: Name, local: Zone) {
  var bell = Bell.new(folder), dock = Dock.open(folder)
  var now = first_catch_up(edit dock)
  var feed = Feed { station: dock.ledger().station(station), local }
  feed.begin(dock.ledger())
  feed.say(now, "watching {station}")
  for name, parcel in dock.ledger().parcels { feed.note_hold(name, parcel, now) }

  loop {
    feed.warn(dock.ledger(), now)
    print(replace(edit feed.unprinted, ""))
    bell.wait()
    now = dock.catch_up((ledger, request) => {
      for name in request.parcels { feed.note_step(name, ledger.parcels[name]) }
      for name in request.parcels { feed.note_hold(name, ledger.parcels[name], ledger.now) }
    }) catch Locked(_) {
      warn_of_stuck_lock()
      continue
    }
  }
}

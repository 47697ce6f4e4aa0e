// A process's view of the shared folder: the ledger that the journal's entries add up to.
import json { Json }
import ./journals { Journal }
import ./ledgers { Ledger, Rejection, Request }
import ./output
import ./parcels { Time }
import ./stamps { Reading, Stamp }
import ./wording

const gap_warning_seconds = 60

data Entry { stamp: Stamp, request: Request }

Entry is Json { is_saved = true }

// A line has the right checksum, but this program couldn't have written it.
pub data BadEntry { line: Int }

// The ledger's time is that of the latest entry, so that every process replays the next one alike.
type Replay { ledger: Ledger, latest: Stamp? = none }

fn Replay.apply(edit self, entry: Entry) {
  claim if succeeds { Ledger.apply(request: entry.request) returned _ }
  claim before Ledger.apply(ledger, _) { ledger.now >= entry.stamp.at.seconds() }

  @ledger.advance_to(entry.stamp.at.seconds())
  @ledger.apply(entry.request)
  @latest = entry.stamp
}

fn Replay.read(edit self, record: [u8], line: Int) -> Request {
  entry = json.decode_saved<Entry>(record) catch _ { fail BadEntry { line } }
  if entry.stamp.at.seconds() < @ledger.now { fail BadEntry { line } }
  @apply(entry) catch _ { fail BadEntry { line } }
  entry.request
}

pub type Dock {
  journal: Journal,
  replay: Replay,
  has_warned_of_restart: Bool = false,
  has_warned_of_gap: Bool = false,
}

// Nothing is read until the first `catch_up` or `submit`.
pub fn Dock.open(folder: Path) -> Dock {
  Dock { journal: Journal.open(folder), replay: Replay { ledger: Ledger.new() } }
}

pub fn Dock.ledger(self) -> read Ledger { @replay.ledger }

// Applies the new entries, and calls `observe` after each. Returns a time at which the ledger was
// up to date.
pub fn Dock.catch_up(
  edit self,
  observe: fn(Ledger, Request) = ignore,
  warn: fn(take Text) = output.warn,
) -> Time {
  // A later reading could fall after an entry that this process hasn't seen.
  claim before Journal.read_new { Reading.now returned _ }
  claim if succeeds {
    Reading.now.calls[0].result is some(first)
      and result == first.stamp_after(@replay.latest).at.seconds()
  }

  reading = Reading.now()
  @journal.read_new((record, line) => {
    request = @replay.read(record, line)
    observe(@replay.ledger, request)
  })

  if reading.has_lost_track_of(@replay.latest) and not @has_warned_of_restart {
    warn("handover: warning: the date is behind the journal's, so warm time may be short")
    @has_warned_of_restart = true
  }

  // The first reading may be older than the latest entry, which would look like a gap.
  @warn_of_gap(Reading.now(), warn)
  reading.stamp_after(@replay.latest).at.seconds()
}

fn Dock.warn_of_gap(edit self, reading: Reading, warn: fn(take Text)) {
  gap = reading.seconds_behind(@replay.latest)
  if gap < gap_warning_seconds or @has_warned_of_gap { return }
  warn("handover: warning: the journal's times are {wording.duration(gap)} ahead of the date")
  @has_warned_of_gap = true
}

pub fn ignore(_ledger: Ledger, _request: Request) {}

// Records the request that `decide` makes. No other process can write between the ledger that it
// sees and that record. After any failure but Locked, don't catch up or submit again, since the
// ledger may be ahead of the journal. After a Rejection, only its time is.
pub fn Dock.submit(
  edit self,
  decide: pure fn(Ledger) -> Request fails Rejection,
  warn: fn(take Text) = output.warn,
) -> Request {
  // Nothing is written unless the rules have allowed it.
  claim before Journal.append(_, _, record) {
    last Replay.apply(_, entry) returned _ and record == json.encode(entry).bytes
  }

  // The request is judged by a clock that was read after the wait for the lock, in which a parcel
  // may have run out.
  claim before Journal.append {
    Journal.take_turn returned _ and after Journal.take_turn returned _ { Reading.now returned _ }
  }

  claim before Journal.append {
    last Reading.now returned reading
      and last Replay.apply(_, entry) returned _
      and entry.stamp.at >= reading.date
  }

  claim if succeeds { Journal.append returned _ }

  _ = @catch_up(warn: warn)  // The long replay comes before the turn, so that it holds nobody up.
  var turn = @journal.take_turn((record, line) => { _ = @replay.read(record, line) })
  reading = Reading.now()
  stamp = reading.stamp_after(@replay.latest)
  @replay.ledger.advance_to(stamp.at.seconds())

  entry = Entry { stamp, request: decide(@replay.ledger) }
  @replay.apply(entry)
  @journal.append(edit turn, json.encode(entry))

  _ = take turn  // A warning may wait for its reader, so the lock is released first.
  @warn_of_gap(reading, warn)
  entry.request
}

// Returns the ledger as it stands now, for a report.
pub fn snapshot(folder: Path) -> Ledger {
  var dock = Dock.open(folder)
  now = dock.catch_up()
  dock.replay.ledger.advance_to(now)
  dock.replay.ledger
}

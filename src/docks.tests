import clock { FakeClock }
import io
import sim
import system { FakeDisk }
import tasks
import unix { FakeProcess, Process }
import ./helpers { name, request }

fn booted_disk() -> FakeDisk {
  var disk = FakeDisk.new()
  disk.files["/proc/sys/kernel/random/boot_id"] = copy "first\n".bytes
  disk.files["/etc/machine-id"] = copy "ours\n".bytes
  disk
}

with Clock = FakeClock.new()
with Fs, Disk, FileInfo, FileControl = booted_disk(), Process = FakeProcess.new()

fn with_depot() -> Dock {
  journals.create("dock")
  var dock = Dock.open("dock")
  _ = dock.submit(_ => request("depot", :register(:depot)))
  dock
}

test "a request is judged by what other processes have recorded since" {
  var first = with_depot(), second = Dock.open("dock")
  _ = second.submit(_ => request("depot", :intake(10, :cold), "a"))
  expect first.submit(_ => request("depot", :intake(99, :cold), "a")) fails ledgers.Rejection(_)
  expect snapshot("dock").parcel(name("a")).allowance == 10
}

test "an entry reads back as it was, to the microsecond" (stamp: Stamp) {
  entry = Entry { stamp, request: request("depot", :offer(name("カゴ\"7"), name("van")), "a b") }
  expect json.decode_saved<Entry>(json.encode(entry)) == entry
}

// `==` ignores a Set's order, which the loading order's last tie depends on.
test "a replay takes parcels in, in the order in which they were named" {
  var dock = with_depot()
  _ = dock.submit(_ => request("depot", :intake(10, :cold), "m z k"))
  expect snapshot("dock").parcels.keys() == [name("m"), name("z"), name("k")]
}

test "a line that's unreadable, out of order or against the rules stops the replay" {
  var dock = with_depot()
  stamp = Reading.now().stamp_after(none)
  record = each(
    "nonsense",
    json.encode(Entry { stamp, request: request("depot", :move(:cold), "a") }),
    json.encode(Entry {
      stamp: Stamp { ..stamp, at: stamp.at - 1m },
      request: request("van", :register(:van)),
    }),
  )

  var turn = dock.journal.take_turn((_, _) => {})
  dock.journal.append(edit turn, record)
  _ = take turn
  expect snapshot("dock") fails BadEntry { line: 2 }
}

test "a parcel goes on warming while the machine sleeps, even if the date doesn't show it" {
  var dock = with_depot()
  _ = dock.submit(_ => request("depot", :intake(10, :warm), "a"))
  Process.time_asleep = 11m
  ledger = snapshot("dock")
  expect ledger.parcel(name("a")).seconds_left(ledger.now) == -60
}

type Seconds = Int where 0 <= it <= 4000

type Happening =
  | pass(Seconds)
  | record
  | set_date_back(Seconds)
  | set_date_right
  | restart(off_for: Seconds)

fn boot(id: Str, uptime: Duration) {
  Fs.files["/proc/sys/kernel/random/boot_id"] = copy id.bytes
  Process.time_asleep += uptime - Reading.now().uptime_micros * 1us
}

test "a folder that's moved to a machine that has long been up goes by the date" {
  var dock = with_depot()
  _ = dock.submit(_ => request("depot", :intake(10, :warm), "a"))
  _ = tasks.sleep(1m)
  boot("other", 2400h)
  io.save("/etc/machine-id", each("theirs\n", ""))
  if each(true, false) { io.remove("/etc/machine-id") }
  ledger = snapshot("dock")
  expect ledger.parcel(name("a")).seconds_left(ledger.now) == 540
}

test "a machine whose id is blank or unreadable is unknown" {
  if each(true, false) {
    Fs.denied.push("/etc/machine-id")
  } else {
    io.save("/etc/machine-id", "\n")
  }

  expect Reading.now().machine is none
}

test "a slow date loses no warm time that a clock can vouch for, and only a restart makes any up" (
  story: List<Happening>,
) {
  sim.set_max_delay(0ms)  // The model counts whole seconds, so the fake disk must take no time.
  var dock = with_depot()
  _ = dock.submit(_ => request("depot", :intake(0, :warm), "a"))

  // A restart leaves no trace of the time since the latest record, unless the date is right.
  var real = 0, recorded = 0, since_record = 0, slow_by = 0

  // A date that's put right between a record and the first one after a restart looks like time off.
  var made_up = 0, slow_at_record = 0, has_restarted = false
  for index, happening in story {
    match happening {
      :pass(seconds) => {
        _ = tasks.sleep(seconds * 1s)
        (real, since_record) = (real + seconds, since_record + seconds)
      }
      :record => {
        _ = dock.submit(_ => request("depot", :move(:warm), "a"))
        (recorded, since_record) = (max(recorded + since_record, real - slow_by), 0)
        if has_restarted { made_up += max(slow_at_record - slow_by, 0) }
        (slow_at_record, has_restarted) = (slow_by, false)
      }
      :set_date_back(seconds) => {
        Clock.ms -= seconds * 1000
        slow_by += seconds
      }
      :set_date_right => {
        Clock.ms += slow_by * 1000
        slow_by = 0
      }
      :restart(off_for) => {
        _ = tasks.sleep(off_for * 1s)
        boot("boot {index}", 0s)
        (real, since_record, has_restarted) = (real + off_for, 0, true)
      }
    }

    ledger = snapshot("dock")
    counted = -ledger.parcel(name("a")).seconds_left(ledger.now)
    put_right_by = if has_restarted { max(slow_at_record - slow_by, 0) } else { 0 }
    expect max(recorded + since_record, real - slow_by) <= counted <= real + made_up + put_right_by
  }
}

type Shift = Int where -4000 <= it <= 4000

// Each spell may begin with a restart, and may end with a record.
data Spell { off_for: Seconds?, up_for: Seconds, is_recorded: Bool }

test "warm time is exact while the date is left alone, however wrong it has been" (
  shifts: List<Shift>,
  spells: List<Spell>,
  has_id: Bool,
) {
  sim.set_max_delay(0ms)
  if not has_id { io.remove("/etc/machine-id") }
  var dock = with_depot()
  for index, seconds in shifts {
    Clock.ms += seconds * 1000
    _ = dock.submit(_ => request("van{index}", :register(:van)))
  }

  _ = dock.submit(_ => request("depot", :intake(0, :warm), "a"))
  var real = 0
  for index, spell in spells {
    if spell.off_for is some(seconds) {
      _ = tasks.sleep(seconds * 1s)
      boot("boot {index}", 0s)
      real += seconds
    }

    _ = tasks.sleep(spell.up_for * 1s)
    real += spell.up_for
    if spell.is_recorded { _ = dock.submit(_ => request("depot", :move(:warm), "a")) }
    ledger = snapshot("dock")
    expect ledger.parcel(name("a")).seconds_left(ledger.now) == -real
  }
}

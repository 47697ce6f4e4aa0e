// The time that the journal goes by. It follows the date, except that setting the date back neither
// turns it back nor stops it, since parcels go on warming meanwhile.
import crc
import io
import unix

// One reading of the machine's clocks. `machine` tells a restart from a folder that was moved.
pub data Stamp {
  at: Moment,
  boot: Text,
  uptime_micros: Size,
  machine: u32? = none,
  date: Moment? = none,  // What `at` was before `following` moved it. Older journals don't say.
}

pub fn Stamp.read() -> Stamp {
  boot = io.read_text("/proc/sys/kernel/random/boot_id")
  machine = read_machine()
  Stamp {
    at: Clock.now(),
    boot: boot.trim(),
    uptime_micros: unix.Process.read_clock(:since_boot) / 1000,
    machine,
  }
}

// The id is meant to stay on its machine, so the journal gets a checksum. A container may have
// none.
fn read_machine() -> u32? {
  id = io.read("/etc/machine-id") catch io.Error { reason: :missing | :denied, .. } { return none }
  if id.trim().is_empty() { none } else { crc.crc32(0, id.trim()) }
}

// Moves this reading forward, if that's needed for it to follow the previous one.
pub fn Stamp.following(self, previous: Stamp?) -> Stamp {
  claim result.at >= @at
  claim if previous is some(earlier) { result.at >= earlier.at }

  // Within one boot no time is lost, and none is made up.
  claim if previous is some(earlier) and earlier.boot == @boot {
    by_uptime = earlier.at + (@uptime_micros - earlier.uptime_micros) * 1us
    result.at >= by_uptime
      and (result.at == by_uptime or result.at == @at or result.at == earlier.at)
  }

  // A restart came after the previous reading, so all of the new uptime has passed since, and as
  // much as the date has moved. Another machine's uptime and date say nothing.
  claim if previous is some(earlier) and earlier.boot != @boot {
    is_restart = @machine is not none and @machine == earlier.machine
    earliest = if is_restart { earlier.at + @uptime_micros * 1us } else { earlier.at }
    by_date = if @machine == earlier.machine and earlier.date is some(date) {
      earlier.at + (@at - date)
    } else {
      @at
    }

    result.at >= earliest
      and result.at >= by_date
      and (result.at == earliest or result.at == by_date or result.at == @at)
  }

  claim if previous is none { result.at == @at }
  claim result == Stamp { ..self, at: result.at, date: @at }

  earlier = previous else return Stamp { ..self, date: @at }
  Stamp { ..self, at: max(@at, max(@date_after(earlier), @earliest_after(earlier))), date: @at }
}

// How far this reading's date is behind the journal's time. It's rounded, since the two clocks
// aren't read at the same instant, and an hour would often come out as 59m59s.
pub fn Stamp.seconds_behind(self, previous: Stamp?) -> Size {
  (@following(previous).at - @at + 500ms).seconds()
}

// After a restart only the date can say how long the machine was off, so it mustn't be behind.
pub fn Stamp.has_lost_track_of(self, previous: Stamp?) -> Bool {
  earlier = previous else return false
  @boot != earlier.boot and @date_after(earlier) < @earliest_after(earlier)
}

// This reading's date, in the journal's time. After a restart, that's as far ahead as it was
// before.
fn Stamp.date_after(self, earlier: Stamp) -> Moment {
  date = earlier.date else return @at
  if @boot != earlier.boot and @machine == earlier.machine {
    earlier.at + (@at - date)
  } else {
    @at
  }
}

// The earliest that this reading can have been taken, whatever its date says.
fn Stamp.earliest_after(self, earlier: Stamp) -> Moment {
  micros_since = if @boot == earlier.boot {
    max(@uptime_micros - earlier.uptime_micros, 0)
  } else if @machine is not none and @machine == earlier.machine {
    @uptime_micros
  } else {
    0
  }

  earlier.at + micros_since * 1us
}

// However far ahead the journal was, it goes on across a restart by just the time that passed, if
// the date was left alone. A date that's left alone moves by at least the new uptime.
pub proof fn restart_counts_the_time_that_passed(previous: Stamp?, last: Stamp, next: Stamp) {
  require next.boot != last.boot and next.machine == last.machine
  require next.at - last.at >= next.uptime_micros * 1us

  spec recorded = last.following(previous)
  claim next.following(recorded).at == recorded.at + (next.at - last.at)
  claim not next.has_lost_track_of(recorded)
}

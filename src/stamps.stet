// The time that the journal goes by. It follows the date, except that setting the date back neither
// turns it back nor stops it, since parcels go on warming meanwhile.
import crc
import io
import unix

// What the machine's clocks say. `machine` tells a restart from a folder that was moved.
pub data Reading { date: Moment, boot: Text, uptime_micros: Size, machine: u32? = none }

// When a record was made, as the journal has it: the folder's time, and the reading behind that.
pub data Stamp {
  at: Moment,
  boot: Text,
  uptime_micros: Size,
  machine: u32? = none,
  date: Moment? = none,  // Only an earlier version's record has none.
}

pub fn Reading.now() -> Reading {
  boot = io.read_text("/proc/sys/kernel/random/boot_id")
  machine = read_machine()
  Reading {
    date: Clock.now(),
    boot: boot.trim(),
    uptime_micros: unix.Process.read_clock(:since_boot) / 1000,
    machine,
  }
}

// The id is meant to stay on its machine, so the journal gets a checksum. A container may have
// none.
fn read_machine() -> u32? {
  id = io.read("/etc/machine-id") catch io.Error { reason: :missing | :denied, .. } { return none }
  if id.trim().is_empty() { none } else { crc.crc32(0, id.trim()) }
}

// The stamp of a record that's made at this reading, after the previous one.
pub fn Reading.stamp_after(self, previous: Stamp?) -> Stamp {
  claim result.at >= @date
  claim if previous is some(earlier) { result.at >= earlier.at }

  // Within one boot no time is lost, and none is made up.
  claim if previous is some(earlier) and earlier.boot == @boot {
    by_uptime = earlier.at + (@uptime_micros - earlier.uptime_micros) * 1us
    result.at >= by_uptime
      and (result.at == by_uptime or result.at == @date or result.at == earlier.at)
  }

  // A restart came after the previous reading, so all of the new uptime has passed since, and as
  // much as the date has moved. Another machine's uptime and date say nothing.
  claim if previous is some(earlier) and earlier.boot != @boot {
    is_restart = @machine is not none and @machine == earlier.machine
    earliest = if is_restart { earlier.at + @uptime_micros * 1us } else { earlier.at }
    by_date = if @machine == earlier.machine and earlier.date is some(date) {
      earlier.at + (@date - date)
    } else {
      @date
    }

    result.at >= earliest
      and result.at >= by_date
      and (result.at == earliest or result.at == by_date or result.at == @date)
  }

  claim if previous is none { result.at == @date }
  claim result.date == @date and result.machine == @machine
  claim result.boot == @boot and result.uptime_micros == @uptime_micros

  at = if previous is some(earlier) {
    Estimate { by_date, by_uptime } = @estimate_after(earlier)
    max(@date, max(by_date, by_uptime))
  } else {
    @date
  }

  Stamp { at, boot: @boot, uptime_micros: @uptime_micros, machine: @machine, date: @date }
}

// How far this reading's date is behind the journal's time. It's rounded, since the two clocks
// aren't read at the same instant, and an hour would often come out as 59m59s.
pub fn Reading.seconds_behind(self, previous: Stamp?) -> Size {
  (@stamp_after(previous).at - @date + 500ms).seconds()
}

// After a restart only the date can say how long the machine was off, so it mustn't be behind.
pub fn Reading.has_lost_track_of(self, previous: Stamp?) -> Bool {
  earlier = previous else return false
  Estimate { by_date, by_uptime } = @estimate_after(earlier)
  @change_since(earlier) is not :same_boot and by_date < by_uptime
}

// What has become of the machine since a record was made.
type Change =
  | same_boot
  | restart
  | restart_or_other_machine  // Neither side has an id, so the two look alike.
  | other_machine

fn Reading.change_since(self, earlier: Stamp) -> Change {
  if @boot == earlier.boot { return :same_boot }
  if @machine != earlier.machine { return :other_machine }
  if @machine is none { :restart_or_other_machine } else { :restart }
}

// The folder's time by each clock. `by_uptime` is the earliest it can be, whatever the date says.
data Estimate { by_date: Moment, by_uptime: Moment }

fn Reading.estimate_after(self, earlier: Stamp) -> Estimate {
  date_with_gap = if earlier.date is some(date) { earlier.at + (@date - date) } else { @date }
  (by_date, micros_since) = match @change_since(earlier) {
    :same_boot => (@date, max(@uptime_micros - earlier.uptime_micros, 0))
    :restart => (date_with_gap, @uptime_micros)

    // If it was a restart, dropping the gap would lose warm time. If it's another machine, its
    // uptime could be months, and counting that would spoil every warm parcel.
    :restart_or_other_machine => (date_with_gap, 0)
    :other_machine => (@date, 0)
  }

  Estimate { by_date, by_uptime: earlier.at + micros_since * 1us }
}

// However far ahead the journal was, it goes on across a restart by just the time that passed, if
// the date was left alone. A date that's left alone moves by at least the new uptime.
pub proof fn restart_counts_the_time_that_passed(previous: Stamp?, last: Reading, next: Reading) {
  require next.boot != last.boot and next.machine == last.machine
  require next.date - last.date >= next.uptime_micros * 1us

  spec recorded = last.stamp_after(previous)
  claim next.stamp_after(recorded).at == recorded.at + (next.date - last.date)
  claim not next.has_lost_track_of(recorded)
}

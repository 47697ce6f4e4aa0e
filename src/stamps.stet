// The time that the journal goes by. It follows the date, except that setting the date back neither
// turns it back nor stops it, since parcels go on warming meanwhile.
import io
import unix

// One reading of the machine's clocks. Two uptimes can be compared only if they're of one boot.
pub data Stamp { at: Moment, boot: Text, uptime_micros: Size }

pub fn Stamp.read() -> Stamp {
  boot = io.read_text("/proc/sys/kernel/random/boot_id")
  Stamp {
    at: Clock.now(),
    boot: boot.trim(),
    uptime_micros: unix.Process.read_clock(:since_boot) / 1000,
  }
}

// Moves this reading forward, if that's needed for it to follow the previous one.
pub fn Stamp.following(self, previous: Stamp?) -> Stamp {
  claim result.at >= @at
  claim if previous is some(earlier) { result.at >= earlier.at }

  // Within one boot no time is lost, and none is made up.
  claim if previous is some(earlier) and earlier.boot == @boot {
    by_uptime = earlier.at + (@uptime_micros - earlier.uptime_micros) * 1us
    result.at >= by_uptime
      and (result.at == by_uptime or result.at == @at or result.at == earlier.at)
  }

  claim result.boot == @boot and result.uptime_micros == @uptime_micros

  earlier = previous else return self
  micros_since = if @boot == earlier.boot {
    max(@uptime_micros - earlier.uptime_micros, 0)
  } else {
    0
  }

  Stamp { ..self, at: max(@at, earlier.at + micros_since * 1us) }
}

// After a restart only the date can say how much time has passed, so it mustn't be behind.
pub fn Stamp.has_lost_track_of(self, previous: Stamp?) -> Bool {
  previous is some(earlier) and @boot != earlier.boot and @at < earlier.at
}

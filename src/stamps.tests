fn stamp(seconds: Int, boot: Str, uptime: Duration) -> Stamp {
  Stamp { at: Moment.from_seconds(seconds), boot, uptime_micros: uptime.micros() }
}

test "a date that has moved forward is believed" {
  reading = stamp(each(1060, 9_000_000_000), "a", 70s)
  expect reading.following(stamp(1000, "a", 10s)) == reading
  expect reading.following(none) == reading
}

test "time goes on passing when the date is set back" {
  expect stamp(500, "a", 70s).following(stamp(1000, "a", 10s)) == stamp(1060, "a", 70s)
}

test "after a restart, the new uptime has passed" {
  earlier = Stamp { ..stamp(1000, "a", 10s), machine: 7 }
  reading = Stamp { ..stamp(each(500, 1069), "b", 70s), machine: 7 }
  expect reading.following(earlier).at.seconds() == 1070 and reading.has_lost_track_of(earlier)
}

test "another boot's uptime says nothing if the machine is unknown" {
  expect stamp(500, "b", each(1s, 70s)).following(stamp(1000, "a", 10s)).at.seconds() == 1000
}

test "a reading that was taken just before the latest record isn't earlier than it" {
  expect stamp(999, "a", 9s).following(stamp(1000, "a", 10s)).at.seconds() == 1000
}

test "a date that's an hour slow is 3600 seconds behind, whichever clock was read first" {
  reading = stamp(1060, "a", 70s + each(-3us, 0us, 3us))
  expect reading.seconds_behind(stamp(4600, "a", 10s)) == 3600
  expect reading.seconds_behind(stamp(500, "a", 10s)) == 0 and reading.seconds_behind(none) == 0
}

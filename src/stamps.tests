fn stamp(seconds: Int, boot: Str, uptime: Duration) -> Stamp {
  Stamp { at: Moment.from_seconds(seconds), boot, uptime_micros: uptime.micros() }
}

test "a date that has moved forward is believed" {
  reading = stamp(each(1060, 9_000_000_000), "a", 70s)
  expect reading.following(each(stamp(1000, "a", 10s), none))
    == Stamp { ..reading, date: reading.at }
}

test "time goes on passing when the date is set back" {
  expect stamp(500, "a", 70s).following(stamp(1000, "a", 10s))
    == Stamp { ..stamp(1060, "a", 70s), date: Moment.from_seconds(500) }
}

test "after a restart, the new uptime has passed" {
  earlier = Stamp { ..stamp(1000, "a", 10s), machine: 7 }
  reading = Stamp { ..stamp(each(500, 1069), "b", 70s), machine: 7 }
  expect reading.following(earlier).at.seconds() == 1070 and reading.has_lost_track_of(earlier)
}

// A record that was made at 1000 by the date, when the journal was an hour ahead.
fn an_hour_ahead() -> Stamp {
  Stamp { ..stamp(4600, "a", 10s), machine: 7, date: Moment.from_seconds(1000) }
}

test "a restart moves on as far as the date, and warns only if that's less than the uptime" {
  (date, time, is_warned_of) =
    each((500, 4670, true), (1069, 4670, true), (1070, 4670, false), (5200, 8800, false))
  reading = Stamp { ..stamp(date, "b", 70s), machine: 7 }
  expect reading.following(an_hour_ahead()).at.seconds() == time
  expect reading.has_lost_track_of(an_hour_ahead()) == is_warned_of
}

test "the gap isn't carried over from an earlier version's record, or from another machine" {
  (earlier, earliest) = each(
    (Stamp { ..an_hour_ahead(), date: none }, 4670),
    (Stamp { ..an_hour_ahead(), machine: each(8, none) }, 4600),
  )

  date = each(1070, 5200)
  reading = Stamp { ..stamp(date, "b", 70s), machine: 7 }
  expect reading.following(earlier).at.seconds() == max(date, earliest)
  expect reading.has_lost_track_of(earlier) == (date == 1070)
}

test "another boot's uptime says nothing if the machine is unknown" {
  expect stamp(500, "b", each(1s, 70s)).following(stamp(1000, "a", 10s)).at.seconds() == 1000
}

test "a reading that was taken just before the latest record isn't earlier than it" {
  expect stamp(999, "a", 9s).following(stamp(1000, "a", 10s)).at.seconds() == 1000
}

test "a date that's an hour slow is 3600 seconds behind, whichever clock was read first" {
  reading = stamp(1060, "a", 70s + each(-3us, 0us, 3us))
  expect reading.seconds_behind(stamp(4600, "a", 10s)) == 3600
  expect reading.seconds_behind(stamp(500, "a", 10s)) == 0 and reading.seconds_behind(none) == 0
}

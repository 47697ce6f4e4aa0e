fn reading(date: Int, boot: Str, uptime: Duration, machine: u32? = none) -> Reading {
  Reading { date: Moment.from_seconds(date), boot, uptime_micros: uptime.micros(), machine }
}

// An earlier version's stamp, which doesn't give its date.
fn old_stamp(at: Int, boot: Str, uptime: Duration, machine: u32? = none) -> Stamp {
  Stamp { at: Moment.from_seconds(at), boot, uptime_micros: uptime.micros(), machine }
}

test "a date that has moved forward is believed" {
  date = each(1060, 9_000_000_000)
  expect reading(date, "a", 70s).stamp_after(each(old_stamp(1000, "a", 10s), none))
    == Stamp { ..old_stamp(date, "a", 70s), date: Moment.from_seconds(date) }
}

test "time goes on passing when the date is set back" {
  expect reading(500, "a", 70s).stamp_after(old_stamp(1000, "a", 10s))
    == Stamp { ..old_stamp(1060, "a", 70s), date: Moment.from_seconds(500) }
}

test "after a restart, the new uptime has passed" {
  earlier = old_stamp(1000, "a", 10s, machine: 7)
  now = reading(each(500, 1069), "b", 70s, machine: 7)
  expect now.stamp_after(earlier).at.seconds() == 1070 and now.has_lost_track_of(earlier)
}

// A record that was made at 1000 by the date, when the journal was an hour ahead.
fn an_hour_ahead() -> Stamp {
  Stamp { ..old_stamp(4600, "a", 10s, machine: 7), date: Moment.from_seconds(1000) }
}

test "a restart moves on as far as the date, and warns only if that's less than the uptime" {
  (date, time, is_warned_of) =
    each((500, 4670, true), (1069, 4670, true), (1070, 4670, false), (5200, 8800, false))
  now = reading(date, "b", 70s, machine: 7)
  expect now.stamp_after(an_hour_ahead()).at.seconds() == time
  expect now.has_lost_track_of(an_hour_ahead()) == is_warned_of
}

test "the gap isn't carried over from an earlier version's record, or from another machine" {
  (earlier, earliest) = each(
    (Stamp { ..an_hour_ahead(), date: none }, 4670),
    (Stamp { ..an_hour_ahead(), machine: each(8, none) }, 4600),
  )

  date = each(1070, 5200)
  now = reading(date, "b", 70s, machine: 7)
  expect now.stamp_after(earlier).at.seconds() == max(date, earliest)
  expect now.has_lost_track_of(earlier) == (date == 1070)
}

test "another boot's uptime says nothing if the machine is unknown" {
  expect reading(500, "b", each(1s, 70s)).stamp_after(old_stamp(1000, "a", 10s)).at.seconds()
    == 1000
}

test "if neither side has a machine id, a new boot keeps the gap, and its uptime isn't counted" {
  earlier = Stamp { ..an_hour_ahead(), machine: none }
  now = reading(1010, "b", 70s)
  expect now.stamp_after(earlier).at.seconds() == 4610 and not now.has_lost_track_of(earlier)
}

test "a reading that was taken just before the latest record isn't earlier than it" {
  expect reading(999, "a", 9s).stamp_after(old_stamp(1000, "a", 10s)).at.seconds() == 1000
}

test "a date that's an hour slow is 3600 seconds behind, whichever clock was read first" {
  now = reading(1060, "a", 70s + each(-3us, 0us, 3us))
  expect now.seconds_behind(old_stamp(4600, "a", 10s)) == 3600
  expect now.seconds_behind(old_stamp(500, "a", 10s)) == 0 and now.seconds_behind(none) == 0
}

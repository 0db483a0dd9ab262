// The hours that the log is kept in. They're hours of UTC, so that none is skipped or repeated when
// the clocks change.

// A count of hours since the start of 1970.
pub type Hour = Int

// A number of minutes past an hour.
pub type Minutes = Int where 0 <= it <= 60

pub fn containing(moment: Moment) -> Hour {
  claim 0 <= moment.micros() - result * 1h.micros() < 1h.micros()

  moment.seconds().floor_div(3600)
}

// The first hour that begins at `moment` or later.
pub fn first_from(moment: Moment) -> Hour { moment.micros().ceil_div(3_600_000_000) }

// How far into its hour a moment is, rounded up.
pub fn minutes_past(moment: Moment) -> Minutes {
  moment.micros().floor_mod(3_600_000_000).ceil_div(60_000_000)
}

pub fn start(hour: Hour) -> Moment {
  claim result.micros() == hour * 1h.micros()

  Moment.from_seconds(hour * 3600)
}

expect containing(start(5)) == 5 and containing(start(5) - 1us) == 4
expect first_from(start(5)) == 5 and first_from(start(5) + 1us) == 6
expect [0s, 1us, 30m, 1h - 1us].map(time => minutes_past(start(5) + time)) == [0, 1, 30, 60]

// A rehearsal is a window's time of the week in one of the weeks that were watched. It shows what
// would have been left to copy if the move had been then.
import time
import zone { LocalTime, Zone }
import ./hours { Hour, Minutes }
import ./windows { Window }

// A moment at which the final copy would have begun.
pub data Opening {
  hour: Hour,     // the hour that it's in
  past: Minutes,  // how far into that hour
  by: Hour,       // that hour, or the next if it isn't on the hour
} where hour <= by, (past == 0) == (hour == by)

spec fn Opening.is_at(self, moment: Moment) -> Bool {
  0 <= moment.micros() - @hour * 1h.micros() < 1h.micros()
    and 0 <= @hour * 1h.micros() + @past * 1m.micros() - moment.micros() < 1m.micros()
    and 0 <= @by * 1h.micros() - moment.micros() < 1h.micros()
}

fn opening_at(moment: Moment) -> Opening {
  claim result.is_at(moment)

  Opening {
    hour: hours.containing(moment),
    past: hours.minutes_past(moment),
    by: hours.first_from(moment),
  }
}

// The log is kept by the hour, so the times are rounded outward to whole hours.
pub data Rehearsal {
  start: Moment,
  last_copy: Hour,  // the hour in which the copy before the final one begins
  opens: Opening,
  opens_again: Opening,  // the same, unless the clocks went back and repeated the lead's end
  closed_by: Hour,
} where last_copy <= opens.hour <= opens_again.hour, opens.by <= opens_again.by <= closed_by

// Whether it opens at its start, and its hours hold all of a window of this length with this lead.
pub spec fn Rehearsal.spans(self, length: Duration, lead: Duration) -> Bool {
  @opens.is_at(@start)
    and @last_copy * 1h.micros() <= (@start - lead).micros()
    and (@start + length).micros() <= @closed_by * 1h.micros()
}

// A rehearsal's exact moments. Its lead begins at `from`, and its window closes at `to`.
data Moments { from: Moment, opens: Moment, opens_again: Moment, to: Moment }
  where from <= opens <= opens_again <= to

// The times on the clock that a window and its lead cover.
data ClockTimes { earliest: LocalTime, last_of_lead: LocalTime, latest: LocalTime }

fn clock_times(window: Window, lead: Duration, local: Zone) -> ClockTimes {
  // If the clocks go back, the earliest or the latest time may be on either side of the change.
  var from = window.start - lead
  var moments: List<Moment> = [from, window.end() - 1us]
  while local.next_change(from) is some(change) and change < window.end() {
    moments.extend([change - 1us, change])
    from = change
  }

  shown = moments.map(moment => local.to_local(moment)).sorted_by(wall => (wall.date, wall.time))
  ClockTimes {
    earliest: shown[0],
    last_of_lead: local.to_local(window.start - 1us),
    latest: shown[shown.size - 1],
  }
}

// When the clock first reached a time, and when it was past it for good.
data Passing { reached: Moment, passed: Moment }

// A LocalTime stands for a millisecond. Returns none if the week is outside the calendar.
fn passing(wall: LocalTime, weeks_later: Int, local: Zone) -> Passing? {
  match local.to_moment(try wall.plus(168h * weeks_later)) {
    :unique(moment) => Passing { reached: moment, passed: moment + 1ms }
    :ambiguous(first, second) => Passing { reached: first, passed: second + 1ms }
    :skipped(before, _) =>
      local.next_change(before).map(change => Passing { reached: change, passed: change })
  }
}

// Stretches a rehearsal over the times on the clock that the `real` lead and window cover. That
// adds nothing unless the clocks change during the one or the other.
fn Moments.stretched_over(self, real: ClockTimes, weeks_later: Int, local: Zone) -> Moments {
  claim result.from <= @from and result.opens == @opens and @to <= result.to

  var moments = self
  if passing(real.earliest, weeks_later, local) is some(earliest) {
    moments.from = min(moments.from, earliest.reached)
  }

  if passing(real.latest, weeks_later, local) is some(latest) {
    moments.to = max(moments.to, latest.passed)
  }

  // If the clocks went back and repeated the end of the lead, the window could open either time.
  if passing(real.last_of_lead, weeks_later, local) is some(last_of_lead) {
    moments.to = max(moments.to, last_of_lead.passed)
    moments.opens_again = max(moments.opens_again, last_of_lead.passed)
  }

  moments
}

fn Moments.in_hours(self) -> Rehearsal {
  // Each end is rounded outward by less than an hour.
  claim 0 <= @from.micros() - result.last_copy * 1h.micros() < 1h.micros()
  claim 0 <= result.closed_by * 1h.micros() - @to.micros() < 1h.micros()
  claim result.start == @opens
    and result.opens.is_at(@opens)
    and result.opens_again.is_at(@opens_again)

  Rehearsal {
    start: @opens,
    last_copy: hours.containing(@from),
    opens: opening_at(@opens),
    opens_again: opening_at(@opens_again),
    closed_by: hours.first_from(@to),
  }
}

// Returns the window's rehearsals that reach into the `logged` hours, oldest first. They're at the
// same time on the clock, since an office keeps to the clock when it changes for the summer. Each
// has every time on the clock that the real lead and window cover, and is no shorter than they are.
//
// If a lead or a window is longer than a week, those that only repeat a part of another's logged
// hours may be left out.
pub fn of(window: Window, lead: Duration, logged: [Hour], local: Zone) -> List<Rehearsal> {
  require lead >= 0s
  claim every week in result { week.spans(window.length, lead) }

  first = logged.first() else return []
  last = logged[logged.size - 1]
  wall = local.to_local(window.start)
  real = clock_times(window, lead, local)
  var found = List<Rehearsal>()
  for week in weeks_to(first, wall.date, local) - 1..=weeks_to(last, wall.date, local) + 1 {
    date = wall.date.plus_days(7 * week) else continue
    opens = match local.to_moment(LocalTime { date, time: wall.time }) {
      :unique(moment) | :ambiguous(moment, _) | :skipped(_, moment) => moment
    }

    by_length = Moments { from: opens - lead, opens, opens_again: opens, to: opens + window.length }
    rehearsal = by_length.stretched_over(real, week, local).in_hours()
    if rehearsal.last_copy <= last and first < rehearsal.closed_by { found.push(rehearsal) }
  }

  found
}

// The whole weeks from `date` to `hour`, which are negative if the hour is earlier.
fn weeks_to(hour: Hour, date: time.Date, local: Zone) -> Int {
  time.days_between(date, local.to_local(hours.start(hour)).date).floor_div(7)
}

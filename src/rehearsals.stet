// A rehearsal is a window's time of the week in one of the weeks that were watched. It shows what
// would have been left to copy if the move had been then.
import time
import zone { LocalTime, Zone }
import ./hours { Hour, Minutes }
import ./windows { Window }

// The log is kept by the hour, so the times are rounded outward to whole hours.
pub data Rehearsal {
  start: Moment,
  last_copy: Hour,  // the hour in which the copy before the final one begins
  opens: Hour,      // the hour in which the window begins
  past: Minutes,    // how far into that hour
  open_by: Hour,    // that hour, or the next if it doesn't begin on the hour
  closed_by: Hour,
} where last_copy <= opens <= open_by <= closed_by, (past == 0) == (opens == open_by)

// Whether its hours are those of a window of this length with this lead, each end being rounded
// outward by less than an hour.
pub spec fn Rehearsal.spans(self, length: Duration, lead: Duration) -> Bool {
  hour = 1h.micros()
  0 <= (@start - lead).micros() - @last_copy * hour < hour
    and 0 <= @start.micros() - @opens * hour < hour
    and 0 <= @opens * hour + @past * 1m.micros() - @start.micros() < 1m.micros()
    and 0 <= @open_by * hour - @start.micros() < hour
    and 0 <= @closed_by * hour - (@start + length).micros() < hour
}

fn rehearsal_at(start: Moment, length: Duration, lead: Duration) -> Rehearsal {
  require length > 0s, lead >= 0s
  claim result.start == start and result.spans(length, lead)

  Rehearsal {
    start,
    last_copy: hours.containing(start - lead),
    opens: hours.containing(start),
    past: hours.minutes_past(start),
    open_by: hours.first_from(start),
    closed_by: hours.first_from(start + length),
  }
}

// Returns the window's rehearsals that reach into the `logged` hours, oldest first. They're at the
// same time on the clock, since an office keeps to the clock when it changes for the summer.
//
// If a lead or a window is longer than a week, those that only repeat a part of another's logged
// hours may be left out.
pub fn of(window: Window, lead: Duration, logged: [Hour], local: Zone) -> List<Rehearsal> {
  require lead >= 0s
  claim every week in result { week.spans(window.length, lead) }

  first = logged.first() else return []
  last = logged[logged.size - 1]
  wall = local.to_local(window.start)
  var found = List<Rehearsal>()
  for week in weeks_to(first, wall.date, local) - 1..=weeks_to(last, wall.date, local) + 1 {
    date = wall.date.plus_days(7 * week) else continue
    start = match local.to_moment(LocalTime { date, time: wall.time }) {
      :unique(moment) | :ambiguous(moment, _) | :skipped(_, moment) => moment
    }

    rehearsal = rehearsal_at(start, window.length, lead)
    if rehearsal.last_copy <= last and first < rehearsal.closed_by { found.push(rehearsal) }
  }

  found
}

// The whole weeks from `date` to `hour`, which are negative if the hour is earlier.
fn weeks_to(hour: Hour, date: time.Date, local: Zone) -> Int {
  time.days_between(date, local.to_local(hours.start(hour)).date).floor_div(7)
}

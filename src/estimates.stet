// How long a team's final copy should take in a window, going by the window's rehearsals.
import ./coverage { Missed }
import ./history { Team }
import ./hours { Hour }
import ./leftover { Work }
import ./rehearsals { Opening, Rehearsal }

// A time in microseconds. Unlike a Duration, it's exact for any amount of copying.
pub type Micros = i128 where it >= 0

pub data Copier { bytes_per_second: Int, per_file: Duration = 0s }
  where bytes_per_second > 0, per_file >= 0s

// Whether there's time to copy `work` in `time`.
pub spec fn Copier.can_copy(self, work: Work, time: Int) -> Bool {
  (time - work.files * @per_file.micros()) * @bytes_per_second >= work.bytes * 1_000_000
}

pub fn Copier.time_for(self, work: Work) -> Micros {
  claim @can_copy(work, result) and not @can_copy(work, result - 1)

  speed = i128(@bytes_per_second)
  (work.bytes * 1_000_000 + speed - 1) / speed + i128(work.files) * @per_file.micros()
}

fn Copier.slower_of(self, first: Work, second: Work) -> Work {
  if @time_for(second) > @time_for(first) { second } else { first }
}

// What one rehearsal showed.
pub data Week {
  start: Moment,
  is_whole: Bool,  // whether all of its hours were seen
  left: Work,      // for the final copy
  time: Micros,
  interrupted: Size,  // the files that were saved during the window, when work would have stopped
}

pub type Estimate =
  | known(weeks: List<Week>, worst: Week)
  | events_lost(Hour, Missed)
  | too_few_weeks(whole: Size)

pub spec fn has_loss(team: Team, rehearsal: Rehearsal) -> Bool {
  any hour in rehearsal.last_copy..rehearsal.closed_by { team.status(hour) is :missed(_) }
}

pub spec fn was_seen(team: Team, rehearsal: Rehearsal) -> Bool {
  every hour in rehearsal.last_copy..rehearsal.closed_by { team.status(hour) is :seen }
}

// Whether the log says enough about these hours for the window to be recommended.
pub spec fn is_well_known(team: Team, weeks: [Rehearsal], min_weeks: Int) -> Bool {
  (every week in weeks { not has_loss(team, week) })
    and weeks.count(week => was_seen(team, week)) >= min_weeks
}

fn first_loss(team: Team, rehearsal: Rehearsal) -> (Hour, Missed)? {
  claim (result is not none) == has_loss(team, rehearsal)

  for hour in rehearsal.last_copy..rehearsal.closed_by {
    if team.status(hour) is :missed(why) { return (hour, why) }
  }

  none
}

fn is_whole(team: Team, rehearsal: Rehearsal) -> Bool {
  claim result == was_seen(team, rehearsal)

  for hour in rehearsal.last_copy..rehearsal.closed_by {
    if team.status(hour) is not :seen { return false }
  }

  true
}

// Whether there's time for what the team had left to copy at an opening, and by the end of its
// hour.
spec fn Copier.covers_opening(
  self,
  time: Int,
  team: Team,
  last_copy: Hour,
  opening: Opening,
) -> Bool {
  time >= @time_for(team.work_in(last_copy, opening.by))
    and time >= @time_for(team.work_in(last_copy, opening.hour, opening.past))
}

// Whether there's time for what the team had left to copy, whichever time the window opened.
spec fn Copier.covers(self, time: Int, team: Team, rehearsal: Rehearsal) -> Bool {
  every opening in [rehearsal.opens, rehearsal.opens_again] {
    @covers_opening(time, team, rehearsal.last_copy, opening)
  }
}

fn left_at(team: Team, last_copy: Hour, opening: Opening, copier: Copier) -> Work {
  require last_copy <= opening.hour
  claim copier.covers_opening(copier.time_for(result), team, last_copy, opening)

  var left = team.work_in(last_copy, opening.by)

  // If the window opens partway through an hour, what that hour removed may still have been there.
  if not team.changes_in(opening.hour, opening.by).is_empty() {
    left = copier.slower_of(left, team.work_in(last_copy, opening.hour))
    left = copier.slower_of(left, team.work_in(last_copy, opening.hour, opening.past))
  }

  left
}

fn rehearse(team: Team, rehearsal: Rehearsal, copier: Copier) -> Week {
  claim result.is_whole == was_seen(team, rehearsal)
  claim result.time == copier.time_for(result.left)
  claim copier.covers(result.time, team, rehearsal)

  var left = left_at(team, rehearsal.last_copy, rehearsal.opens, copier)
  if rehearsal.opens_again != rehearsal.opens {
    left = copier.slower_of(left, left_at(team, rehearsal.last_copy, rehearsal.opens_again, copier))
  }

  Week {
    start: rehearsal.start,
    is_whole: is_whole(team, rehearsal),
    left,
    time: copier.time_for(left),
    interrupted: team.work_in(rehearsal.opens.hour, rehearsal.closed_by).files,
  }
}

// A week with a gap can't show that a window is quiet, but it can still be the worst.
pub fn estimate(team: Team, weeks: [Rehearsal], copier: Copier, min_weeks: Int) -> Estimate {
  require min_weeks >= 1
  claim (result is :known(_, _)) == is_well_known(team, weeks, min_weeks)
  claim if result is :known(_, worst) {
    every week in weeks { copier.covers(worst.time, team, week) }
  }

  var shown = List<Week>()
  for week in weeks {
    if first_loss(team, week) is some((hour, why)) { return :events_lost(hour, why) }
    shown.push(rehearse(team, week, copier))
  }

  whole = shown.count(week => week.is_whole)
  if whole < min_weeks { return :too_few_weeks(whole) }
  worst = shown.max_by(week => week.time) else panic("there's at least one week")
  :known(shown, worst)
}

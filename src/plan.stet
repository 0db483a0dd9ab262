// Puts the estimates, the groups and the schedule together.
import zone { Zone }
import ./agreed { Agreed }
import ./estimates { Copier, Estimate, Micros }
import ./history { History }
import ./rehearsals { Rehearsal }
import ./schedule { Cost, Job, Schedule }
import ./search
import ./trades { Trade }
import ./windows { Window }

pub data Terms {
  copier: Copier,
  lead: Duration,  // from the start of the earlier copy to the start of the window
  min_weeks: Int,
  trade_days: Int,
  agreed: Agreed = Agreed {},
} where lead >= 0s, min_weeks >= 1

// What's known about one window.
pub data Outlook {
  window: Window,
  weeks: List<Rehearsal>,
  estimates: List<Estimate>,  // for each team
}

// Each group is the schedule's job of the same position.
pub data Plan {
  outlooks: List<Outlook>,
  trades: List<Trade>,
  groups: List<List<Size>>,
  schedule: Schedule,
  is_best: Bool,  // false if the search gave up before it had tried everything
}

fn outlook_for(window: Window, seen: History, terms: Terms, local: Zone) -> Outlook {
  claim result.window == window and result.estimates.size == seen.teams.size
  claim result.weeks == rehearsals.of(window, terms.lead, seen.hours, local)
  claim every week in result.weeks { week.spans(window.length, terms.lead) }
  claim every team in 0..seen.teams.size {
    (result.estimates[team] is :known(_, _))
      == estimates.is_well_known(seen.teams[team], result.weeks, terms.min_weeks)
  }

  claim every at, team in seen.teams {
    result.estimates[at] == estimates.estimate(team, result.weeks, terms.copier, terms.min_weeks)
  }

  weeks = rehearsals.of(window, terms.lead, seen.hours, local)
  var found = List<Estimate>()
  for team in seen.teams {
    found.push(estimates.estimate(team, weeks, terms.copier, terms.min_weeks))
  }

  Outlook { window, weeks, estimates: found }
}

spec fn Outlook.is_known_for(self, group: [Size]) -> Bool {
  every team in group { @estimates.get(team) is some(:known(_, _)) }
}

spec fn Outlook.time_for(self, group: [Size]) -> Int {
  group.sum(team => if @estimates.get(team) is some(:known(_, worst)) { worst.time } else { 0 })
}

// The teams share one copier, so their times add up. Returns none if any of them is unknown.
pub fn Outlook.cost_of(self, group: [Size]) -> Cost? {
  claim (result is not none) == @is_known_for(group)
  claim if result is some(cost) { cost.time == @time_for(group) }

  var total = Cost { time: 0 }
  for team in group {
    :known(weeks, worst) = @estimates[team] else return none
    total.time += worst.time
    total.interrupted += weeks.map(week => week.interrupted).max() else panic("it has weeks")
  }

  total
}

fn job_for(group: [Size], outlooks: [Outlook], agreement: Agreed, local: Zone) -> Job {
  claim result.team_count == group.size
  claim (result.kept_count > 0) == agreement.keeps_any(group)
  claim every window in 0..outlooks.size {
    (result.cost_in(window) is not none)
        == (outlooks[window].is_known_for(group)
          and agreement.allows(group, outlooks[window].window, local))
      and if result.cost_in(window) is some(cost) { cost.time == outlooks[window].time_for(group) }
  }

  var costs = List<Cost?>()
  for outlook in outlooks {
    is_allowed = agreement.line_against(group, outlook.window, local) is none
    costs.push(if is_allowed { outlook.cost_of(group) } else { none })
  }

  Job { team_count: group.size, costs, kept_count: group.count(team => agreement.is_kept(team)) }
}

pub fn make(seen: History, allowed: [Window], terms: Terms, local: Zone) -> Plan {
  // Each window is judged by its own weeks, over all of the lead and all of its length.
  claim result.outlooks.size == allowed.size
  claim every at, outlook in result.outlooks {
    outlook.window == allowed[at]
      and outlook.weeks == rehearsals.of(allowed[at], terms.lead, seen.hours, local)
      and every week in outlook.weeks { week.spans(allowed[at].length, terms.lead) }
  }

  // No window is given more estimated copying than it can hold.
  claim every window in 0..allowed.size {
    schedule.load(result.schedule.bookings, window) <= allowed[window].length.micros()
  }

  claim every booking in result.schedule.bookings {
    booking.time == result.outlooks[booking.window].time_for(result.groups[booking.job])
      and booking.team_count == result.groups[booking.job].size
      and booking.is_kept == terms.agreed.keeps_any(result.groups[booking.job])
  }

  claim every outlook in result.outlooks {
    every at, team in seen.teams {
      outlook.estimates[at]
        == estimates.estimate(team, outlook.weeks, terms.copier, terms.min_weeks)
    }
  }

  // No team is booked into a window on the strength of unknown hours.
  claim every booking in result.schedule.bookings {
    every team in result.groups[booking.job] {
      estimates.is_well_known(
        seen.teams[team],
        result.outlooks[booking.window].weeks,
        terms.min_weeks,
      )
    }
  }

  // Each team that's yet to move is in one group, which has its regular partners that are too.
  claim every team in 0..seen.teams.size {
    result.groups.count(group => group.has(team))
      == if terms.agreed.moved.has(team) { 0 } else { 1 }
  }

  claim identical(result.trades, trades.in_history(seen, local))
  claim every group in result.groups {
    every trade in result.trades {
      if trade.days.size >= terms.trade_days
          and not terms.agreed.moved.has(trade.first)
          and not terms.agreed.moved.has(trade.second) {
        group.has(trade.first) == group.has(trade.second)
      }
    }
  }

  // No team is booked against an agreed line.
  claim every booking in result.schedule.bookings {
    terms.agreed.allows(result.groups[booking.job], allowed[booking.window], local)
  }

  claim every window in 0..allowed.size {
    if terms.agreed.limit is some(most) {
      schedule.teams_in(result.schedule.bookings, window) <= most
    }
  }

  // No group is left out while a window that's known for it, and that the lines allow, has room.
  claim every job, group in result.groups {
    every window, outlook in result.outlooks {
      if outlook.is_known_for(group)
          and terms.agreed.allows(group, allowed[window], local)
          and not result.schedule.is_booked(job) {
        schedule.crowd_out(
          result.schedule.bookings,
          window,
          allowed[window].length.micros(),
          terms.agreed.limit,
          outlook.time_for(group),
          group.size,
        )
      }
    }
  }

  // Nor is one left out if it could have the place of a group with no keep, and that could use
  // another window. One or the other would be crowded out.
  claim every job, group in result.groups {
    every rival in result.schedule.bookings {
      every window, outlook in result.outlooks {
        if not result.schedule.is_booked(job)
            and result.outlooks[rival.window].is_known_for(group)
            and terms.agreed.allows(group, allowed[rival.window], local)
            and not rival.is_kept
            and window != rival.window
            and outlook.is_known_for(result.groups[rival.job])
            and terms.agreed.allows(result.groups[rival.job], allowed[window], local) {
          schedule.crowd_out(
            result.schedule.bookings,
            rival.window,
            allowed[rival.window].length.micros(),
            terms.agreed.limit,
            result.outlooks[rival.window].time_for(group) - rival.time,
            group.size - rival.team_count,
          )
            or schedule.crowd_out(
              result.schedule.bookings,
              window,
              allowed[window].length.micros(),
              terms.agreed.limit,
              outlook.time_for(result.groups[rival.job]),
              rival.team_count,
            )
        }
      }
    }
  }

  // If a kept group is left out, it wouldn't fit even if every group with no keep were too.
  claim every job, group in result.groups {
    every window, outlook in result.outlooks {
      if terms.agreed.keeps_any(group)
          and outlook.is_known_for(group)
          and terms.agreed.allows(group, allowed[window], local)
          and not result.schedule.is_booked(job) {
        schedule.crowd_out(
          schedule.kept_of(result.schedule.bookings),
          window,
          allowed[window].length.micros(),
          terms.agreed.limit,
          outlook.time_for(group),
          group.size,
        )
      }
    }
  }

  // It's only called the best if the search said so.
  claim last search.propose returned found and result.is_best == found.is_best

  outlooks = allowed.map(window => outlook_for(window, seen, terms, local))
  traded = trades.in_history(seen, local)
  groups = trades.groups(seen.teams.size, traded, terms.trade_days, terms.agreed.moved)
  jobs = groups.map(group => job_for(group, outlooks, terms.agreed, local))
  capacities = allowed.map(window => Micros(window.length.micros()))
  proposal = search.propose(jobs, capacities, limit: terms.agreed.limit)
  Plan {
    outlooks,
    trades: traded,
    groups,
    schedule: schedule.book(jobs, capacities, proposal.slots, terms.agreed.limit),
    is_best: proposal.is_best,
  }
}

// The groups that move in a window, in the order that they're reported.
pub fn Plan.groups_in(self, window: Int) -> List<List<Size>> {
  booked = @schedule.bookings.filter(booking => booking.window == window)
  booked.sorted_by(booking => booking.job).map(booking => @groups[booking.job])
}

pub fn Plan.moves_everyone(self) -> Bool { @schedule.bookings.size == @groups.size }

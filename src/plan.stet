// Puts the estimates, the groups and the schedule together.
part plan_rules

import zone { Zone }
import ./agreed { Agreed }
import ./estimates { Copier, Estimate, Micros }
import ./history { History }
import ./rehearsals { Rehearsal }
import ./schedule { Booking, Cost, Job, Schedule }
import ./search
import ./trades { Trade }
import ./windows { Window }

pub data Terms {
  copier: Copier,
  lead: Duration,  // from the start of the earlier copy to the start of the window
  min_weeks: Int,
  trade_days: Int,
  agreed: Agreed = Agreed {},
} where lead >= 0s, min_weeks >= 1

// What's known about one window.
pub data Outlook {
  window: Window,
  weeks: List<Rehearsal>,
  estimates: List<Estimate>,  // for each team
}

// Each group is the schedule's job of the same position.
pub data Plan {
  outlooks: List<Outlook>,
  trades: List<Trade>,
  groups: List<List<Size>>,
  schedule: Schedule,
  is_best: Bool,  // false if the search gave up before it had tried everything
}

fn outlook_for(window: Window, seen: History, terms: Terms, local: Zone) -> Outlook {
  claim result.window == window and result.estimates.size == seen.teams.size
  claim result.weeks == rehearsals.of(window, terms.lead, seen.hours, local)
  claim every week in result.weeks { week.spans(window.length, terms.lead) }
  claim every team in 0..seen.teams.size {
    (result.estimates[team] is :known(_, _))
      == estimates.is_well_known(seen.teams[team], result.weeks, terms.min_weeks)
  }

  claim every at, team in seen.teams {
    result.estimates[at] == estimates.estimate(team, result.weeks, terms.copier, terms.min_weeks)
  }

  weeks = rehearsals.of(window, terms.lead, seen.hours, local)
  var found = List<Estimate>()
  for team in seen.teams {
    found.push(estimates.estimate(team, weeks, terms.copier, terms.min_weeks))
  }

  Outlook { window, weeks, estimates: found }
}

spec fn Outlook.is_known_for(self, group: [Size]) -> Bool {
  every team in group { @estimates.get(team) is some(:known(_, _)) }
}

spec fn Outlook.time_for(self, group: [Size]) -> Int {
  group.sum(team => if @estimates.get(team) is some(:known(_, worst)) { worst.time } else { 0 })
}

// The teams share one copier, so their times add up. Returns none if any of them is unknown.
pub fn Outlook.cost_of(self, group: [Size]) -> Cost? {
  claim (result is not none) == @is_known_for(group)
  claim if result is some(cost) { cost.time == @time_for(group) }

  var total = Cost { time: 0 }
  for team in group {
    :known(weeks, worst) = @estimates[team] else return none
    total.time += worst.time
    total.interrupted += weeks.map(week => week.interrupted).max() else panic("it has weeks")
  }

  total
}

fn job_for(group: [Size], outlooks: [Outlook], agreement: Agreed, local: Zone) -> Job {
  claim result.team_count == group.size
  claim (result.kept_count > 0) == agreement.keeps_any(group)
  claim every window in 0..outlooks.size {
    (result.cost_in(window) is not none)
        == (outlooks[window].is_known_for(group)
          and agreement.allows(group, outlooks[window].window, local))
      and if result.cost_in(window) is some(cost) { cost.time == outlooks[window].time_for(group) }
  }

  var costs = List<Cost?>()
  for outlook in outlooks {
    is_allowed = agreement.line_against(group, outlook.window, local) is none
    costs.push(if is_allowed { outlook.cost_of(group) } else { none })
  }

  Job { team_count: group.size, costs, kept_count: group.count(team => agreement.is_kept(team)) }
}

pub fn make(seen: History, allowed: [Window], terms: Terms, local: Zone) -> Plan {
  // Each window is judged by its own weeks, over all of the lead and all of its length.
  claim result.outlooks.size == allowed.size
  claim every at, outlook in result.outlooks {
    outlook.window == allowed[at]
      and outlook.weeks == rehearsals.of(allowed[at], terms.lead, seen.hours, local)
      and every week in outlook.weeks { week.spans(allowed[at].length, terms.lead) }
  }

  // The estimates and the trades are those of this history, on these terms.
  claim every outlook in result.outlooks {
    every at, team in seen.teams {
      outlook.estimates[at]
        == estimates.estimate(team, outlook.weeks, terms.copier, terms.min_weeks)
    }
  }

  claim identical(result.trades, trades.in_history(seen, local))

  // What's booked. plan_rules.stet spells out these rules and the next.
  claim result.overfills_no_window()
  claim result.books_groups_in_full(terms.agreed)
  claim result.books_only_known_windows(seen, terms.min_weeks)
  claim result.groups_each_team_once(seen, terms.agreed)
  claim result.keeps_partners_together(terms)
  claim result.follows_keeps_and_avoids(terms.agreed, local)
  claim result.keeps_to_limit(terms.agreed)

  // What may be left out.
  claim result.misses_no_room(terms.agreed, local)
  claim result.misses_no_shift(terms.agreed, local)
  claim result.puts_kept_groups_first(terms.agreed, local)

  // It's only called the best if the search said so.
  claim last search.propose returned found and result.is_best == found.is_best

  outlooks = allowed.map(window => outlook_for(window, seen, terms, local))
  traded = trades.in_history(seen, local)
  groups = trades.groups(seen.teams.size, traded, terms.trade_days, terms.agreed.moved)
  jobs = groups.map(group => job_for(group, outlooks, terms.agreed, local))
  capacities = allowed.map(window => Micros(window.length.micros()))
  proposal = search.propose(jobs, capacities, limit: terms.agreed.limit)
  Plan {
    outlooks,
    trades: traded,
    groups,
    schedule: schedule.book(jobs, capacities, proposal.slots, terms.agreed.limit),
    is_best: proposal.is_best,
  }
}

// The groups that move in a window, in the order that they're reported.
pub fn Plan.groups_in(self, window: Int) -> List<List<Size>> {
  booked = @schedule.bookings.filter(booking => booking.window == window)
  booked.sorted_by(booking => booking.job).map(booking => @groups[booking.job])
}

pub fn Plan.moves_everyone(self) -> Bool { @schedule.bookings.size == @groups.size }

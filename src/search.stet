// Looks for the best way to fit jobs into windows. That's as hard as bin packing, so it searches by
// branch and bound, and settles for the best that it has found when its steps run out.
import ./estimates { Micros }
import ./schedule { Job, Limit, Slot }

// About a second's work.
pub const usual_steps = 20_000_000

// What's wrong with a schedule, most important first.
data Penalty {
  kept_left_out: Int = 0,
  teams_left_out: Int = 0,
  interrupted: Int = 0,
  time: i128 = 0,
}

Penalty is Ordered

fn Penalty.plus(self, other: Penalty) -> Penalty {
  Penalty {
    kept_left_out: @kept_left_out + other.kept_left_out,
    teams_left_out: @teams_left_out + other.teams_left_out,
    interrupted: @interrupted + other.interrupted,
    time: @time + other.time,
  }
}

// With no window, it's the choice to leave the job out.
data Choice { window: Size?, penalty: Penalty }

// A job's choices, best first. The last is to leave it out.
data Decision { job: Size, team_count: Size, choices: List<Choice> }

fn decision_for(job: Size, details: Job, capacities: [Micros], seats: Int) -> Decision {
  var choices = List<Choice>()
  for window, capacity in capacities {
    if details.cost_in(window) is some(cost)
        and cost.time <= capacity
        and details.team_count <= seats {
      penalty = Penalty { interrupted: cost.interrupted, time: cost.time }
      choices.push(Choice { window, penalty })
    }
  }

  choices.sort_by(choice => choice.penalty)
  left_out = Penalty { kept_left_out: details.kept_count, teams_left_out: details.team_count }
  choices.push(Choice { window: none, penalty: left_out })
  Decision { job, team_count: details.team_count, choices }
}

type Search {
  room: List<Micros>,
  seats: List<Int>,  // how many more teams each window may have
  steps_left: Int = 0,
  chosen: List<Slot> = [],
  best: List<Slot> = [],
  best_penalty: Penalty? = none,
}

// `least[i]` is the smallest penalty that the decisions from i on could add, given endless room.
fn Search.explore(edit self, decisions: [Decision], least: [Penalty], so_far: Penalty) {
  decision = decisions.first() else {
    (@best, @best_penalty) = (@chosen, so_far)
    return
  }

  for choice in decision.choices {
    @steps_left -= 1
    penalty = so_far.plus(choice.penalty)
    if @best_penalty is some(best) and (@steps_left < 0 or penalty.plus(least[1]) >= best) {
      return
    }

    if choice.window is some(window) {
      if choice.penalty.time > @room[window] or decision.team_count > @seats[window] { continue }
      @room[window] -= choice.penalty.time
      @seats[window] -= decision.team_count
      @chosen.push(Slot { job: decision.job, window })
      @explore(decisions[1..], least[1..], penalty)
      _ = @chosen.pop()
      @room[window] += choice.penalty.time
      @seats[window] += decision.team_count
    } else {
      @explore(decisions[1..], least[1..], penalty)
    }
  }
}

// Returns whether it tried everything that could be better.
fn Search.run(edit self, decisions: [Decision], steps: Int) -> Bool {
  var least = List.filled(decisions.size + 1, Penalty {})
  for at, decision in reverse decisions {
    least[at] = least[at + 1].plus(decision.choices[0].penalty)
  }

  @steps_left = steps
  @explore(decisions, least, Penalty {})
  @steps_left >= 0
}

data Packing { time: Micros = 0, jobs: List<Size> = [] }

// The kept jobs that put the most kept teams in a window. They can use no other window, so unlike
// the whole problem, this one can be solved exactly.
fn most_kept(jobs: [Job], window: Int, capacity: Micros, seats: Int) -> List<Size> {
  // The quickest packing for each number of kept teams, and of all teams.
  var quickest: Map<(Int, Int), Packing> = Map.of_pairs([((0, 0), Packing {})])
  for job, details in jobs {
    if details.kept_count == 0 { continue }
    cost = details.cost_in(window) else continue
    var better = List<((Int, Int), Packing)>()
    for (kept, teams), packing in quickest {
      counts = (kept + details.kept_count, teams + details.team_count)
      time = packing.time + cost.time
      if time > capacity or counts.1 > seats { continue }
      if quickest.get(counts) is some(rival) and rival.time <= time { continue }
      better.push((counts, Packing { time, jobs: packing.jobs + [job] }))
    }

    for (counts, packing) in take better { quickest[counts] = packing }
  }

  quickest[quickest.keys().max() else panic("the empty packing is there")].jobs
}

pub data Proposal { slots: List<Slot>, is_best: Bool }

// Moves as many kept teams as it can, even if its steps run out. After that it moves the most
// teams, and then interrupts the least work, and then copies the least.
pub fn propose(
  jobs: [Job],
  capacities: [Micros],
  steps: Int = usual_steps,
  limit: Limit? = none,
) -> Proposal {
  seats: Int = limit else jobs.sum(job => job.team_count)
  var decisions = List.filled_by(jobs.size, job => decision_for(job, jobs[job], capacities, seats))
  var search = Search { room: capacities, seats: List.filled(capacities.size, seats) }

  // The search starts from the best choice of kept jobs, and decides the other kept ones next.
  var turns: List<Int> = jobs.map(job => if job.kept_count > 0 { 1 } else { 2 })
  for window, capacity in capacities {
    for job in most_kept(jobs, window, capacity, seats) { turns[job] = 0 }
  }

  // Placing the awkward jobs first packs best, if there's room for all. Under a limit, a large
  // group is awkward.
  decisions.sort_by(decision => {
    bulk = if limit is none { 0 } else { decision.team_count }
    (turns[decision.job], -bulk, decision.choices.size, -decision.choices[0].penalty.time)
  })

  if search.run(decisions, steps / 2) { return Proposal { slots: search.best, is_best: true } }

  // If there isn't, placing the quick ones first moves the most teams.
  decisions.sort_by(decision => (turns[decision.job], decision.choices[0].penalty.time))
  is_best = search.run(decisions, steps / 2)
  Proposal { slots: search.best, is_best }
}

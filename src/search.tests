import ./schedule { Cost }

fn anywhere(time: Micros, windows: Size) -> Job {
  Job { team_count: 1, costs: List.filled_by(windows, _ => some(Cost { time })) }
}

test "it finds a packing that first-come would miss" {
  jobs = [5, 4, 4, 3, 2, 2].map(time => anywhere(Micros(time), 2))
  proposal = propose(jobs, [10, 10])
  expect proposal.slots.size == 6 and proposal.is_best
}

test "a quiet window beats a quick one, and the earlier one wins a tie" {
  quiet = Cost { time: 9 }
  job = Job { team_count: 1, costs: [Cost { time: 1, interrupted: 1 }, quiet, quiet] }
  expect propose([job], [10, 10, 10]).slots == [Slot { job: 0, window: 1 }]
}

test "with too few steps it says so, and still moves the quick jobs" {
  jobs = List.filled_by(60, i => anywhere(if i < 20 { 10 } else { 1 }, 4))
  proposal = propose(jobs, [10, 10, 10, 10], steps: 2000)
  expect proposal.slots.size == 40 and not proposal.is_best
}

test "with too few steps, single teams don't scatter over the seats that a group needs" {
  group = Job { ..anywhere(1, 10), team_count: 3 }
  singles = List.filled_by(27, i => Job {
    team_count: 1,
    costs: List.filled_by(10, window => some(Cost { time: if window == i % 10 { 2 } else { 3 } })),
  })

  expect propose(singles + [group], List.filled(10, 99), steps: 2000, limit: 3).slots.size == 28
}

test "with no steps to spare, it still places the most kept teams" {
  // Neither the slowest first nor the quickest first would take the two pairs.
  kept: List<Job> = [(9, 1), (1, 1), (5, 2), (5, 2)].map(((time, teams)) => {
    Job { ..anywhere(Micros(time), 1), team_count: Size(teams), kept_count: Size(teams) }
  })

  proposal = propose(kept + List.filled(30, anywhere(1, 1)), [10], steps: 0)
  expect proposal.slots.map(slot => slot.job) == [2, 3]
}

type Small = Int where 0 <= it <= 9
type SmallWindow = Int where 0 <= it <= 2
data SmallKeep { window: SmallWindow, is_for_all: Bool }
data SmallJob { is_pair: Bool, costs: [(Small, Small)?; 3], keep: SmallKeep? }
type SmallLimit = Int where 1 <= it <= 4
type SmallJobs = List<SmallJob> where it.size <= 5

fn SmallJob.kept_count(self) -> Size {
  keep = @keep else return 0
  if @is_pair and keep.is_for_all { 2 } else { 1 }
}

fn SmallJob.cost_in(self, window: Int) -> (Small, Small)? {
  if @keep is some(keep) and keep.window != window { none } else { @costs[window] }
}

// Scores a window for each job, where 3 means none. Returns none if that's not allowed.
fn score(
  jobs: [SmallJob],
  capacities: [Small],
  limit: SmallLimit?,
  windows: [Int],
) -> (Int, Int, Int, Int)? {
  var used = [0, 0, 0], teams = [0, 0, 0], kept_out = 0, left_out = 0, interrupted = 0
  for at, job in jobs {
    if windows[at] == 3 {
      kept_out += job.kept_count()
      left_out += if job.is_pair { 2 } else { 1 }
      continue
    }

    (time, files) = try job.cost_in(windows[at])
    used[windows[at]] += time
    interrupted += files
    if used[windows[at]] > capacities[windows[at]] { return none }
    teams[windows[at]] += if job.is_pair { 2 } else { 1 }
    if limit is some(most) and teams[windows[at]] > most { return none }
  }

  (kept_out, left_out, interrupted, used.sum())
}

test "it's as good as trying every schedule" (
  small: SmallJobs,
  capacities: [Small; 3],
  limit: SmallLimit?,
  few: u8?,
) {
  jobs = small.map(job => Job {
    team_count: if job.is_pair { 2 } else { 1 },
    costs: List.filled_by(3, window => job.cost_in(window)
      .map(((time, interrupted)) => Cost { time, interrupted })),
    kept_count: job.kept_count(),
  })

  steps = if few is some(count) { Int(count) } else { usual_steps }
  proposal = propose(jobs, capacities.map(time => Micros(time)), steps, limit)
  var windows = List.filled(small.size, 3)
  for slot in proposal.slots { windows[slot.job] = slot.window }

  found = score(small, capacities, limit, windows) else panic("the proposal isn't allowed")

  // With only a few steps it may give up, but then it has to say so, and place the most kept teams.
  expect few is not none or proposal.is_best
  for code in 0..4.pow(small.size) {
    other = List.filled_by(small.size, at => code / 4.pow(at) % 4)
    if score(small, capacities, limit, other) is some(rival) {
      expect if proposal.is_best { found <= rival } else { found.0 <= rival.0 }
    }
  }
}

// Books jobs into windows. It follows a proposal where it can, but doesn't trust it, so the rules
// here hold whatever proposes. Jobs and windows are named by their positions.
import ./estimates { Micros }

pub data Cost { time: Micros, interrupted: Size = 0 }

// Some teams that move together, and their cost in each window that may be recommended for them.
pub data Job {
  team_count: Size,
  costs: List<Cost?>,
  kept_count: Size = 0,  // of its teams that have a keep, which leaves it one window at most
}

pub fn Job.cost_in(self, window: Int) -> Cost? { try @costs.get(window) }

// The most teams that one window may have.
pub type Limit = Int where it >= 1

pub data Slot { job: Size, window: Size }

pub data Booking { job: Size, window: Size, time: Micros, team_count: Size, is_kept: Bool }

pub spec fn load(bookings: [Booking], window: Int) -> Int {
  bookings.sum(booking => if booking.window == window { booking.time } else { 0 })
}

pub spec fn teams_in(bookings: [Booking], window: Int) -> Int {
  bookings.sum(booking => if booking.window == window { booking.team_count } else { 0 })
}

// Whether these bookings leave a window too little time, or too few places, for some more teams.
pub spec fn crowd_out(
  bookings: [Booking],
  window: Int,
  capacity: Int,
  limit: Limit?,
  time: Int,
  team_count: Int,
) -> Bool {
  load(bookings, window) + time > capacity
    or (limit is some(most) and teams_in(bookings, window) + team_count > most)
}

pub spec fn kept_of(bookings: [Booking]) -> [Booking] {
  bookings.filter(booking => booking.is_kept)
}

pub type Schedule {
  pub readonly capacities: List<Micros>,
  pub readonly limit: Limit?,
  pub readonly bookings: List<Booking> = [],
  pub readonly room: List<Micros>,
  team_counts: List<Int>,  // in each window
}
  claim @room.size == @capacities.size and @team_counts.size == @capacities.size
  claim every window in 0..@room.size { @team_counts[window] == teams_in(@bookings, window) }
  claim every window in 0..@room.size {
    @room[window] == @capacities[window] - load(@bookings, window)
  }
  // No window is given more than it can hold, and no job is booked twice.
  claim every window in 0..@room.size { load(@bookings, window) <= @capacities[window] }
  claim every window in 0..@room.size {
    if @limit is some(most) { teams_in(@bookings, window) <= most }
  }
  claim every i in 0..@bookings.size {
    every j in 0..i { @bookings[i].job != @bookings[j].job }
  }

pub fn Schedule.is_booked(self, job: Int) -> Bool { @bookings.any(booking => booking.job == job) }

fn Schedule.has_room(self, job: Job, window: Int) -> Bool {
  job.cost_in(window) is some(cost)
    and @room.get(window) is some(left)
    and cost.time <= left
    and (if @limit is some(most) { @team_counts[window] + job.team_count <= most } else { true })
}

// Whether a booking is for a window that the job may use, and for all the time it needs there.
pub spec fn is_honest(booking: Booking, jobs: [Job], window_count: Int) -> Bool {
  booking.job < jobs.size
    and booking.window < window_count
    and jobs[booking.job].cost_in(booking.window) is some(cost)
    and booking.time == cost.time
    and booking.team_count == jobs[booking.job].team_count
    and booking.is_kept == (jobs[booking.job].kept_count > 0)
}

fn Schedule.try_to_book(edit self, jobs: [Job], slot: Slot, only_kept: Bool) {
  job = jobs.get(slot.job) else return
  if only_kept and job.kept_count == 0 { return }
  if not @has_room(job, slot.window) or @is_booked(slot.job) { return }

  time = (job.cost_in(slot.window) else panic("it has room there")).time
  @room[slot.window] -= time
  @team_counts[slot.window] += job.team_count
  @bookings.push(Booking {
    job: slot.job,
    window: slot.window,
    time,
    team_count: job.team_count,
    is_kept: job.kept_count > 0,
  })
}

// Whether every kept job is either booked or has no room.
spec fn Schedule.has_settled_kept(self, jobs: [Job]) -> Bool {
  every job in 0..jobs.size {
    every window in 0..@capacities.size {
      jobs[job].kept_count == 0 or @is_booked(job) or not @has_room(jobs[job], window)
    }
  }
}

// Books the proposal, and then whatever else fits.
fn Schedule.fill(edit self, jobs: [Job], proposal: [Slot], only_kept: Bool) {
  claim @capacities == old @capacities and @limit == old @limit
  claim every job in 0..jobs.size {
    if (old self).is_booked(job) { @is_booked(job) }
  }

  claim every booking in @bookings {
    (old @bookings).has(booking)
      or (is_honest(booking, jobs, @capacities.size) and (booking.is_kept or not only_kept))
  }

  claim every job in 0..jobs.size {
    every window in 0..@capacities.size {
      (only_kept and jobs[job].kept_count == 0)
        or @is_booked(job)
        or not @has_room(jobs[job], window)
    }
  }

  claim if (old self).has_settled_kept(jobs) { kept_of(@bookings) == kept_of(old @bookings) }

  for slot in proposal {
    invariant if (old self).has_settled_kept(jobs) {
      @has_settled_kept(jobs) and kept_of(@bookings) == kept_of(old @bookings)
    }

    @try_to_book(jobs, slot, only_kept)
  }

  for job in 0..jobs.size {
    invariant if (old self).has_settled_kept(jobs) {
      @has_settled_kept(jobs) and kept_of(@bookings) == kept_of(old @bookings)
    }

    for window in 0..@capacities.size {
      invariant if (old self).has_settled_kept(jobs) {
        @has_settled_kept(jobs) and kept_of(@bookings) == kept_of(old @bookings)
      }

      @try_to_book(jobs, Slot { job, window }, only_kept)
    }
  }
}

// Whether a job would have room in a booking's window, if that booking went elsewhere.
fn Schedule.has_room_without(self, job: Job, booking: Booking) -> Bool {
  job.cost_in(booking.window) is some(cost)
    and @room.get(booking.window) is some(left)
    and cost.time - booking.time <= left
    and (if @limit is some(most) {
      @team_counts[booking.window] - booking.team_count + job.team_count <= most
    } else {
      true
    })
}

// Whether a booking could go to that window, and so let a job in. A kept one has no other window.
spec fn Schedule.lets_in(self, job: Job, booking: Booking, window: Int, jobs: [Job]) -> Bool {
  not booking.is_kept
    and window != booking.window
    and @has_room_without(job, booking)
    and jobs.get(booking.job) is some(other)
    and @has_room(other, window)
}

spec fn Schedule.is_shut_to(self, job: Job, jobs: [Job]) -> Bool {
  every booking in @bookings {
    every window in 0..@capacities.size { not @lets_in(job, booking, window, jobs) }
  }
}

// A booking, by its position, and another window for it.
data Shift { booking: Size, window: Size }

// The files and the time that it adds to move a booking's job, and put a newcomer in its place.
fn added_cost(newcomer: Job, moved: Job, from: Int, to: Int) -> (Int, i128) {
  (some(entering), some(before), some(after)) = (
    newcomer.cost_in(from),
    moved.cost_in(from),
    moved.cost_in(to),
  ) else {
    panic("they may use those windows")
  }

  (
    entering.interrupted + after.interrupted - before.interrupted,
    entering.time + after.time - before.time,
  )
}

// The way to let a job in that interrupts the least work, and then copies the least.
fn Schedule.best_shift(self, job: Job, jobs: [Job]) -> Shift? {
  claim (result is none) == @is_shut_to(job, jobs)
  claim if result is some(shift) {
    @bookings.get(shift.booking) is some(booking) and @lets_in(job, booking, shift.window, jobs)
  }

  var best: (Shift, (Int, i128))? = none
  for at, booking in @bookings {
    if booking.is_kept or not @has_room_without(job, booking) { continue }
    for window in 0..@capacities.size {
      if window == booking.window or not @has_room(jobs[booking.job], window) { continue }
      cost = added_cost(job, jobs[booking.job], booking.window, window)
      if best is none or (best is some((_, least)) and cost < least) {
        best = (Shift { booking: at, window }, cost)
      }
    }
  }

  best?.0
}

spec fn Schedule.is_honest(self, jobs: [Job]) -> Bool {
  every booking in @bookings { is_honest(booking, jobs, @capacities.size) }
}

// Whether no job has lost its booking since then, and the kept ones have given up no room.
spec fn Schedule.builds_on(self, earlier: Schedule, jobs: [Job]) -> Bool {
  @capacities == earlier.capacities
    and @limit == earlier.limit
    and (every job in 0..jobs.size { @is_booked(job) or not earlier.is_booked(job) })
    and every window in 0..@capacities.size {
      load(kept_of(@bookings), window) >= load(kept_of(earlier.bookings), window)
        and teams_in(kept_of(@bookings), window) >= teams_in(kept_of(earlier.bookings), window)
    }
}

// Whether a job has no room as things are, and would have none after any one move.
spec fn Schedule.turns_away(self, job: Job, jobs: [Job]) -> Bool {
  @is_shut_to(job, jobs) and every window in 0..@capacities.size { not @has_room(job, window) }
}

fn Schedule.unbook(edit self, at: Size) -> Booking {
  require at < @bookings.size, @bookings[at].window < @room.size
  claim if not result.is_kept { kept_of(@bookings) == kept_of(old @bookings) }

  prove @bookings == @bookings[..at] + [@bookings[at]] + @bookings[at + 1..]
  booking = @bookings.remove(at)
  @room[booking.window] += booking.time
  @team_counts[booking.window] -= booking.team_count
  booking
}

// Books a job that's left out, by moving another if need be. Returns false if there's no way.
fn Schedule.let_in(edit self, jobs: [Job], job: Size) -> Bool {
  proved require job < jobs.size and not @is_booked(job) and @is_honest(jobs)
  claim @is_honest(jobs) and @builds_on(old self, jobs)
  claim if result {
    @is_booked(job)
  } else {
    identical(self, old self) and @turns_away(jobs[job], jobs)
  }

  for window in 0..@capacities.size {
    if not @has_room(jobs[job], window) { continue }
    @try_to_book(jobs, Slot { job, window }, only_kept: false)
    return true
  }

  shift = @best_shift(jobs[job], jobs) else return false
  moved = @unbook(shift.booking)
  @try_to_book(jobs, Slot { job: moved.job, window: shift.window }, only_kept: false)
  prove kept_of(@bookings) == kept_of(old @bookings)
  @try_to_book(jobs, Slot { job, window: moved.window }, only_kept: false)
  true
}

// A move can leave room for a job that was turned away earlier, so this goes round until nobody
// gets in. The largest jobs ask first, to move the most teams.
fn Schedule.make_room(edit self, jobs: [Job]) {
  proved require @is_honest(jobs)
  claim @is_honest(jobs) and @builds_on(old self, jobs)
  claim every job in 0..jobs.size { @is_booked(job) or @turns_away(jobs[job], jobs) }

  largest_first = List.filled_by(jobs.size, job => job).sorted_by(job => -jobs[job].team_count)
  loop {
    invariant @is_honest(jobs) and @builds_on(old self, jobs)

    var has_changed = false
    for done, job in largest_first {
      invariant @is_honest(jobs) and @builds_on(old self, jobs)
      invariant has_changed or every asked in largest_first[..done] {
        @is_booked(asked) or @turns_away(jobs[asked], jobs)
      }

      if not @is_booked(job) and @let_in(jobs, job) { has_changed = true }
    }

    if not has_changed { return }
  }
}

pub fn book(jobs: [Job], capacities: [Micros], proposal: [Slot], limit: Limit? = none) -> Schedule {
  claim result.capacities == capacities and result.limit == limit
  claim every booking in result.bookings { is_honest(booking, jobs, capacities.size) }

  // A job is only left out if none of its windows has room.
  claim every job in 0..jobs.size {
    every window in 0..capacities.size {
      result.is_booked(job) or not result.has_room(jobs[job], window)
    }
  }

  // Nor is it if moving one other job would make room.
  claim every job in 0..jobs.size { result.is_booked(job) or result.is_shut_to(jobs[job], jobs) }

  // A kept job only loses its place to other kept jobs.
  claim every job in 0..jobs.size {
    every window in 0..capacities.size {
      if jobs[job].kept_count > 0
          and not result.is_booked(job)
          and jobs[job].cost_in(window) is some(cost) {
        crowd_out(
          kept_of(result.bookings),
          window,
          capacities[window],
          limit,
          cost.time,
          jobs[job].team_count,
        )
      }
    }
  }

  var schedule = Schedule {
    capacities,
    limit,
    room: capacities,
    team_counts: List.filled(capacities.size, 0),
  }

  schedule.fill(jobs, proposal, only_kept: true)
  schedule.fill(jobs, proposal, only_kept: false)
  schedule.make_room(jobs)
  schedule
}

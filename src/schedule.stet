// Books jobs into windows. It follows a proposal where it can, but doesn't trust it, so the rules
// here hold whatever proposes. Jobs and windows are named by their positions.
import ./estimates { Micros }

pub data Cost { time: Micros, interrupted: Size = 0 }

// Some teams that move together, and their cost in each window that may be recommended for them.
pub data Job {
  team_count: Size,
  costs: List<Cost?>,
  kept_count: Size = 0,  // of its teams that have a keep, which leaves it one window at most
}

pub fn Job.cost_in(self, window: Int) -> Cost? { try @costs.get(window) }

// The most teams that one window may have.
pub type Limit = Int where it >= 1

pub data Slot { job: Size, window: Size }

pub data Booking { job: Size, window: Size, time: Micros, team_count: Size, is_kept: Bool }

pub spec fn load(bookings: [Booking], window: Int) -> Int {
  bookings.sum(booking => if booking.window == window { booking.time } else { 0 })
}

pub spec fn teams_in(bookings: [Booking], window: Int) -> Int {
  bookings.sum(booking => if booking.window == window { booking.team_count } else { 0 })
}

// Whether these bookings leave a window too little time, or too few places, for some more teams.
pub spec fn crowd_out(
  bookings: [Booking],
  window: Int,
  capacity: Int,
  limit: Limit?,
  time: Int,
  team_count: Int,
) -> Bool {
  load(bookings, window) + time > capacity
    or (limit is some(most) and teams_in(bookings, window) + team_count > most)
}

pub spec fn kept_of(bookings: [Booking]) -> [Booking] {
  bookings.filter(booking => booking.is_kept)
}

pub type Schedule {
  pub readonly capacities: List<Micros>,
  pub readonly limit: Limit?,
  pub readonly bookings: List<Booking> = [],
  pub readonly room: List<Micros>,
  team_counts: List<Int>,  // in each window
}
  claim @room.size == @capacities.size and @team_counts.size == @capacities.size
  claim every window in 0..@room.size { @team_counts[window] == teams_in(@bookings, window) }
  claim every window in 0..@room.size {
    @room[window] == @capacities[window] - load(@bookings, window)
  }
  // No window is given more than it can hold, and no job is booked twice.
  claim every window in 0..@room.size { load(@bookings, window) <= @capacities[window] }
  claim every window in 0..@room.size {
    if @limit is some(most) { teams_in(@bookings, window) <= most }
  }
  claim every i in 0..@bookings.size {
    every j in 0..i { @bookings[i].job != @bookings[j].job }
  }

pub fn Schedule.is_booked(self, job: Int) -> Bool { @bookings.any(booking => booking.job == job) }

fn Schedule.has_room(self, job: Job, window: Int) -> Bool {
  job.cost_in(window) is some(cost)
    and @room.get(window) is some(left)
    and cost.time <= left
    and (if @limit is some(most) { @team_counts[window] + job.team_count <= most } else { true })
}

// Whether a booking is for a window that the job may use, and for all the time it needs there.
pub spec fn is_honest(booking: Booking, jobs: [Job], window_count: Int) -> Bool {
  booking.job < jobs.size
    and booking.window < window_count
    and jobs[booking.job].cost_in(booking.window) is some(cost)
    and booking.time == cost.time
    and booking.team_count == jobs[booking.job].team_count
    and booking.is_kept == (jobs[booking.job].kept_count > 0)
}

fn Schedule.try_to_book(edit self, jobs: [Job], slot: Slot, only_kept: Bool) {
  job = jobs.get(slot.job) else return
  if only_kept and job.kept_count == 0 { return }
  if not @has_room(job, slot.window) or @is_booked(slot.job) { return }

  time = (job.cost_in(slot.window) else panic("it has room there")).time
  @room[slot.window] -= time
  @team_counts[slot.window] += job.team_count
  @bookings.push(Booking {
    job: slot.job,
    window: slot.window,
    time,
    team_count: job.team_count,
    is_kept: job.kept_count > 0,
  })
}

// Whether every kept job is either booked or has no room.
spec fn Schedule.has_settled_kept(self, jobs: [Job]) -> Bool {
  every job in 0..jobs.size {
    every window in 0..@capacities.size {
      jobs[job].kept_count == 0 or @is_booked(job) or not @has_room(jobs[job], window)
    }
  }
}

// Books the proposal, and then whatever else fits.
fn Schedule.fill(edit self, jobs: [Job], proposal: [Slot], only_kept: Bool) {
  claim @capacities == old @capacities and @limit == old @limit
  claim every job in 0..jobs.size {
    if (old self).is_booked(job) { @is_booked(job) }
  }

  claim every booking in @bookings {
    (old @bookings).has(booking)
      or (is_honest(booking, jobs, @capacities.size) and (booking.is_kept or not only_kept))
  }

  claim every job in 0..jobs.size {
    every window in 0..@capacities.size {
      (only_kept and jobs[job].kept_count == 0)
        or @is_booked(job)
        or not @has_room(jobs[job], window)
    }
  }

  claim if (old self).has_settled_kept(jobs) { kept_of(@bookings) == kept_of(old @bookings) }

  for slot in proposal {
    invariant if (old self).has_settled_kept(jobs) {
      @has_settled_kept(jobs) and kept_of(@bookings) == kept_of(old @bookings)
    }

    @try_to_book(jobs, slot, only_kept)
  }

  for job in 0..jobs.size {
    invariant if (old self).has_settled_kept(jobs) {
      @has_settled_kept(jobs) and kept_of(@bookings) == kept_of(old @bookings)
    }

    for window in 0..@capacities.size {
      invariant if (old self).has_settled_kept(jobs) {
        @has_settled_kept(jobs) and kept_of(@bookings) == kept_of(old @bookings)
      }

      @try_to_book(jobs, Slot { job, window }, only_kept)
    }
  }
}

// Whether a job would have room in a booking's window, if that booking went elsewhere.
fn Schedule.has_room_without(self, job: Job, booking: Booking) -> Bool {
  job.cost_in(booking.window) is some(cost)
    and @room.get(booking.window) is some(left)
    and cost.time - booking.time <= left
    and (if @limit is some(most) {
      @team_counts[booking.window] - booking.team_count + job.team_count <= most
    } else {
      true
    })
}

// Whether moving no one booking to another window would let a job in. A kept one has no other.
spec fn Schedule.is_shut_to(self, job: Job, jobs: [Job]) -> Bool {
  every booking in @bookings {
    every window in 0..@capacities.size {
      booking.is_kept
        or window == booking.window
        or not @has_room_without(job, booking)
        or not (jobs.get(booking.job) is some(other) and @has_room(other, window))
    }
  }
}

pub fn book(jobs: [Job], capacities: [Micros], proposal: [Slot], limit: Limit? = none) -> Schedule {
  claim result.capacities == capacities and result.limit == limit
  claim every booking in result.bookings { is_honest(booking, jobs, capacities.size) }

  // A job is only left out if none of its windows has room.
  claim every job in 0..jobs.size {
    every window in 0..capacities.size {
      result.is_booked(job) or not result.has_room(jobs[job], window)
    }
  }

  // Nor is it if moving one other job would make room.
  claim every job in 0..jobs.size { result.is_booked(job) or result.is_shut_to(jobs[job], jobs) }

  // A kept job only loses its place to other kept jobs.
  claim every job in 0..jobs.size {
    every window in 0..capacities.size {
      if jobs[job].kept_count > 0
          and not result.is_booked(job)
          and jobs[job].cost_in(window) is some(cost) {
        crowd_out(
          kept_of(result.bookings),
          window,
          capacities[window],
          limit,
          cost.time,
          jobs[job].team_count,
        )
      }
    }
  }

  var schedule = Schedule {
    capacities,
    limit,
    room: capacities,
    team_counts: List.filled(capacities.size, 0),
  }

  schedule.fill(jobs, proposal, only_kept: true)
  schedule.fill(jobs, proposal, only_kept: false)
  schedule
}

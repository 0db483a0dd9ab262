// Books jobs into windows. It follows a proposal where it can, but doesn't trust it, so the rules
// here hold whatever proposes. Jobs and windows are named by their positions.
import ./estimates { Micros }

pub data Cost { time: Micros, interrupted: Size = 0 }

// Some teams that move together, and their cost in each window that may be recommended for them.
pub data Job {
  team_count: Size,
  costs: List<Cost?>,
  kept_count: Size = 0,  // of its teams that have a keep, which leaves it one window at most
}

pub fn Job.cost_in(self, window: Int) -> Cost? { try @costs.get(window) }

// The most teams that one window may have.
pub type Limit = Int where it >= 1

pub data Slot { job: Size, window: Size }

pub data Booking { job: Size, window: Size, time: Micros, team_count: Size, is_kept: Bool }

pub spec fn load(bookings: [Booking], window: Int) -> Int {
  bookings.sum(booking => if booking.window == window { booking.time } else { 0 })
}

pub spec fn teams_in(bookings: [Booking], window: Int) -> Int {
  bookings.sum(booking => if booking.window == window { booking.team_count } else { 0 })
}

// Whether these bookings leave a window too little time, or too few places, for some more teams.
pub spec fn crowd_out(
  bookings: [Booking],
  window: Int,
  capacity: Int,
  limit: Limit?,
  time: Int,
  team_count: Int,
) -> Bool {
  load(bookings, window) + time > capacity
    or (limit is some(most) and teams_in(bookings, window) + team_count > most)
}

pub spec fn kept_of(bookings: [Booking]) -> [Booking] {
  bookings.filter(booking => booking.is_kept)
}

pub type Schedule {
  pub readonly capacities: List<Micros>,
  pub readonly limit: Limit?,
  pub readonly bookings: List<Booking> = [],
  pub readonly room: List<Micros>,
  team_counts: List<Int>,  // in each window
}
  claim @room.size == @capacities.size and @team_counts.size == @capacities.size
  claim every window in 0..@room.size { @team_counts[window] == teams_in(@bookings, window) }
  claim every window in 0..@room.size {
    @room[window] == @capacities[window] - load(@bookings, window)
  }
  // No window is given more than it can hold, and no job is booked twice.
  claim every window in 0..@room.size { load(@bookings, window) <= @capacities[window] }
  claim every window in 0..@room.size {
    if @limit is some(most) { teams_in(@bookings, window) <= most }
  }
  claim every i in 0..@bookings.size {
    every j in 0..i { @bookings[i].job != @bookings[j].job }
  }

pub fn Schedule.is_booked(self, job: Int) -> Bool { @bookings.any(booking => booking.job == job) }

// Whether a job may use a window, and would fit there once that much time and that many teams had
// been taken out of it.
fn Schedule.has_room(
  self,
  job: Job,
  window: Int,
  freed_time: Micros = 0,
  freed_teams: Size = 0,
) -> Bool {
  job.cost_in(window) is some(cost)
    and @room.get(window) is some(left)
    and cost.time - freed_time <= left
    and (if @limit is some(most) {
      @team_counts[window] - freed_teams + job.team_count <= most
    } else {
      true
    })
}

spec fn Schedule.has_no_room(self, job: Job) -> Bool {
  every window in 0..@capacities.size { not @has_room(job, window) }
}

// Whether a booking is for a window that the job may use, and for all the time it needs there.
pub spec fn is_honest(booking: Booking, jobs: [Job], window_count: Int) -> Bool {
  booking.job < jobs.size
    and booking.window < window_count
    and jobs[booking.job].cost_in(booking.window) is some(cost)
    and booking.time == cost.time
    and booking.team_count == jobs[booking.job].team_count
    and booking.is_kept == (jobs[booking.job].kept_count > 0)
}

spec fn Schedule.is_honest(self, jobs: [Job]) -> Bool {
  every booking in @bookings { is_honest(booking, jobs, @capacities.size) }
}

// Whether no job has lost its booking since then, and the kept ones have given up no room.
spec fn Schedule.builds_on(self, earlier: Schedule, jobs: [Job]) -> Bool {
  @capacities == earlier.capacities
    and @limit == earlier.limit
    and (every job in 0..jobs.size { @is_booked(job) or not earlier.is_booked(job) })
    and every window in 0..@capacities.size {
      load(kept_of(@bookings), window) >= load(kept_of(earlier.bookings), window)
        and teams_in(kept_of(@bookings), window) >= teams_in(kept_of(earlier.bookings), window)
    }
}

fn Schedule.try_to_book(edit self, jobs: [Job], slot: Slot) {
  job = jobs.get(slot.job) else return
  if not @has_room(job, slot.window) or @is_booked(slot.job) { return }

  time = (job.cost_in(slot.window) else panic("it has room there")).time
  @room[slot.window] -= time
  @team_counts[slot.window] += job.team_count
  @bookings.push(Booking {
    job: slot.job,
    window: slot.window,
    time,
    team_count: job.team_count,
    is_kept: job.kept_count > 0,
  })
}

// Books a job in the first window that has room, unless it's booked. Returns false if none has.
fn Schedule.book_first_fit(edit self, jobs: [Job], job: Size) -> Bool {
  proved require job < jobs.size
  claim @builds_on(old self, jobs)
  claim identical(self, old self)
    or (@bookings.last() is some(added)
      and @bookings == old @bookings + [added]
      and added.job == job
      and is_honest(added, jobs, @capacities.size))
  claim every other in 0..jobs.size {
    if (old self).has_no_room(jobs[other]) { @has_no_room(jobs[other]) }
  }

  claim if result { @is_booked(job) } else { identical(self, old self) and @has_no_room(jobs[job]) }

  for window in 0..@capacities.size {
    if not @has_room(jobs[job], window) { continue }
    @try_to_book(jobs, Slot { job, window })
    return true
  }

  false
}

// Books the `waiting` jobs where the proposal puts them, and then wherever else they fit.
fn Schedule.fill(edit self, jobs: [Job], waiting: Set<Size>, proposal: [Slot]) {
  proved require every job in waiting { job < jobs.size }
  claim @builds_on(old self, jobs)
  claim every booking in @bookings {
    (old @bookings).has(booking)
      or (is_honest(booking, jobs, @capacities.size) and waiting.has(booking.job))
  }

  claim every job in waiting { @is_booked(job) or @has_no_room(jobs[job]) }
  claim if (every job in waiting { jobs[job].kept_count == 0 }) {
    kept_of(@bookings) == kept_of(old @bookings)
  }

  for slot in proposal {
    invariant @builds_on(old self, jobs)

    if waiting.has(slot.job) { @try_to_book(jobs, slot) }
  }

  for done, job in waiting.keys() {
    invariant @builds_on(old self, jobs)
    invariant every tried in waiting.keys()[..done] {
      @is_booked(tried) or @has_no_room(jobs[tried])
    }

    _ = @book_first_fit(jobs, job)
  }
}

// A shift sends a booking to another window, so that a job that's left out can have its place. The
// booking is named by its position.
data Shift { booking: Size, window: Size }

// A kept booking has no other window.
fn Schedule.could_replace(self, job: Job, booking: Booking) -> Bool {
  not booking.is_kept and @has_room(job, booking.window, booking.time, booking.team_count)
}

spec fn Schedule.can_shift(self, job: Job, booking: Booking, window: Int, jobs: [Job]) -> Bool {
  @could_replace(job, booking)
    and window != booking.window
    and jobs.get(booking.job) is some(other)
    and @has_room(other, window)
}

spec fn Schedule.has_no_shift(self, job: Job, jobs: [Job]) -> Bool {
  every booking in @bookings {
    every window in 0..@capacities.size { not @can_shift(job, booking, window, jobs) }
  }
}

// The files and the time that it adds to move a booking's job, and put a newcomer in its place.
fn added_cost(newcomer: Job, moved: Job, from: Int, to: Int) -> (Int, i128) {
  (some(entering), some(before), some(after)) = (
    newcomer.cost_in(from),
    moved.cost_in(from),
    moved.cost_in(to),
  ) else {
    panic("they may use those windows")
  }

  (
    entering.interrupted + after.interrupted - before.interrupted,
    entering.time + after.time - before.time,
  )
}

// The shift that interrupts the least work, and then copies the least.
fn Schedule.best_shift(self, job: Job, jobs: [Job]) -> Shift? {
  claim (result is none) == @has_no_shift(job, jobs)
  claim if result is some(shift) {
    @bookings.get(shift.booking) is some(booking) and @can_shift(job, booking, shift.window, jobs)
  }

  var best: (Shift, (Int, i128))? = none
  for at, booking in @bookings {
    if not @could_replace(job, booking) { continue }
    for window in 0..@capacities.size {
      if window == booking.window or not @has_room(jobs[booking.job], window) { continue }
      cost = added_cost(job, jobs[booking.job], booking.window, window)
      if best is none or (best is some((_, least)) and cost < least) {
        best = (Shift { booking: at, window }, cost)
      }
    }
  }

  best?.0
}

fn Schedule.unbook(edit self, at: Size) -> Booking {
  require at < @bookings.size, @bookings[at].window < @room.size
  claim if not result.is_kept { kept_of(@bookings) == kept_of(old @bookings) }

  prove @bookings == @bookings[..at] + [@bookings[at]] + @bookings[at + 1..]
  booking = @bookings.remove(at)
  @room[booking.window] += booking.time
  @team_counts[booking.window] -= booking.team_count
  booking
}

// Books a job that has no room, by the best shift. Returns false if there's none.
fn Schedule.book_by_shift(edit self, jobs: [Job], job: Size) -> Bool {
  proved require job < jobs.size and not @is_booked(job) and @is_honest(jobs)
  claim @is_honest(jobs) and @builds_on(old self, jobs)
  claim if result {
    @is_booked(job)
  } else {
    identical(self, old self) and @has_no_shift(jobs[job], jobs)
  }

  shift = @best_shift(jobs[job], jobs) else return false
  moved = @unbook(shift.booking)
  @try_to_book(jobs, Slot { job: moved.job, window: shift.window })
  prove kept_of(@bookings) == kept_of(old @bookings)
  @try_to_book(jobs, Slot { job, window: moved.window })
  true
}

// Whether a job is booked, or else has no room as things are and would have none after any shift.
spec fn Schedule.is_settled(self, job: Int, jobs: [Job]) -> Bool {
  @is_booked(job)
    or (jobs.get(job) is some(left_out)
      and @has_no_room(left_out)
      and @has_no_shift(left_out, jobs))
}

// A shift can leave room for a job that had none earlier, so this goes round until nobody gets in.
// The largest jobs ask first, to move the most teams.
fn Schedule.make_room(edit self, jobs: [Job]) {
  proved require @is_honest(jobs)
  claim @is_honest(jobs) and @builds_on(old self, jobs)
  claim every job in 0..jobs.size { @is_settled(job, jobs) }

  largest_first = List.filled_by(jobs.size, job => job).sorted_by(job => -jobs[job].team_count)
  loop {
    invariant @is_honest(jobs) and @builds_on(old self, jobs)

    var has_changed = false
    for done, job in largest_first {
      invariant @is_honest(jobs) and @builds_on(old self, jobs)
      invariant has_changed or every asked in largest_first[..done] { @is_settled(asked, jobs) }

      if @is_booked(job) { continue }
      if @book_first_fit(jobs, job) or @book_by_shift(jobs, job) { has_changed = true }
    }

    if not has_changed { return }
  }
}

pub fn book(jobs: [Job], capacities: [Micros], proposal: [Slot], limit: Limit? = none) -> Schedule {
  claim result.capacities == capacities and result.limit == limit
  claim every booking in result.bookings { is_honest(booking, jobs, capacities.size) }

  // A job is only left out if none of its windows has room.
  claim every job in 0..jobs.size { result.is_booked(job) or result.has_no_room(jobs[job]) }

  // Nor is it if moving one other job would make room.
  claim every job in 0..jobs.size {
    result.is_booked(job) or result.has_no_shift(jobs[job], jobs)
  }

  // A kept job only loses its place to other kept jobs.
  claim every job in 0..jobs.size {
    every window in 0..capacities.size {
      if jobs[job].kept_count > 0
          and not result.is_booked(job)
          and jobs[job].cost_in(window) is some(cost) {
        crowd_out(
          kept_of(result.bookings),
          window,
          capacities[window],
          limit,
          cost.time,
          jobs[job].team_count,
        )
      }
    }
  }

  var schedule = Schedule {
    capacities,
    limit,
    room: capacities,
    team_counts: List.filled(capacities.size, 0),
  }

  positions = List.filled_by(jobs.size, job => Size(job))
  kept = Set.of(positions.filter(job => jobs[job].kept_count > 0))
  others = Set.of(positions.filter(job => jobs[job].kept_count == 0))

  // The kept jobs have the first pick of the room.
  schedule.fill(jobs, kept, proposal)
  prove kept_of(schedule.bookings) == schedule.bookings
  schedule.fill(jobs, others, proposal)
  schedule.make_room(jobs)
  schedule
}

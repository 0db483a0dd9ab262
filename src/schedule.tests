fn job_taking(times: [Micros?]) -> Job {
  Job { team_count: 1, costs: times.map(time => time.map(known => Cost { time: known })) }
}

fn slots(schedule: Schedule) -> List<(Int, Int)> {
  schedule.bookings.map(booking => (Int(booking.job), Int(booking.window)))
}

test "a sound proposal is followed, even to the last microsecond" {
  jobs = [job_taking([4, 4]), job_taking([6, 6])]
  schedule = book(jobs, [10, 10], [Slot { job: 1, window: 1 }, Slot { job: 0, window: 1 }])
  expect slots(schedule) == [(1, 1), (0, 1)] and schedule.room == [10, 0]
}

test "a proposal can't overfill a window, use an unknown one, or book a job twice" {
  jobs = [job_taking([5, 5]), job_taking([6, 6]), job_taking([none, 5])]
  proposal = [(0, 0), (0, 1), (1, 0), (2, 0), (7, 0), (1, 7)].map(((job, window)) => {
    Slot { job: Size(job), window: Size(window) }
  })

  expect slots(book(jobs, [10, 10], proposal)) == [(0, 0), (1, 1)]
}

test "a proposal can't go over the limit, which counts each of a job's teams" {
  jobs = [Job { ..job_taking([0, 0]), team_count: 2 }, job_taking([0, 0]), job_taking([0, 0])]
  proposal = List.filled_by(3, job => Slot { job, window: 0 })
  expect slots(book(jobs, [10, 10], proposal, limit: 3)) == [(0, 0), (1, 0), (2, 1)]
  expect slots(book(jobs, [10, 10], proposal, limit: 1)) == [(1, 0), (2, 1)]
}

test "a proposal can't give a kept job's time or seat to another" {
  jobs = [job_taking([6]), Job { ..job_taking([6]), kept_count: 1 }]
  proposal = [Slot { job: 0, window: 0 }]
  expect slots(book(jobs, [10], proposal)) == [(1, 0)]
  expect slots(book(jobs, [99], proposal, limit: 1)) == [(1, 0)]
}

test "of the moves that would let a job in, it makes the quietest, and then the quickest" {
  noisy = Cost { time: 1, interrupted: 1 }
  jobs = [
    Job { team_count: 1, costs: [Cost { time: 5 }, noisy, Cost { time: 9 }, Cost { time: 8 }] },
    job_taking([5, 9]),
    job_taking([5]),
  ]
  expect slots(book(jobs, [10, 10, 10, 10], [])).sorted() == [(0, 3), (1, 0), (2, 0)]
}

test "the room that a move leaves goes to the largest job, and then to any that fits" {
  jobs = [
    job_taking([9, 9]),
    job_taking([6]),
    job_taking([3]),
    Job { ..job_taking([6]), team_count: 2 },
  ]
  expect slots(book(jobs, [10, 10], [])).sorted() == [(0, 1), (2, 0), (3, 0)]
}

test "a job that was turned away gets in once a later move has made a way" {
  jobs = [job_taking([10, 5]), job_taking([none, 10, 10]), job_taking([10]), job_taking([none, 5])]
  expect slots(book(jobs, [10, 10, 10], [])).sorted() == [(0, 1), (1, 2), (2, 0), (3, 1)]
}

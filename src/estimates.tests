import zone { Zone }
import ./samples { Sample, at, hour_at, text_of, zone_of }
import ./windows { Window }

const copier = Copier { bytes_per_second: 1000 }

// It covers the Saturdays of 6, 13 and 20 February.
fn three_weeks() -> Sample { samples.idle(["hr"], "2027-02-01 00:00", "2027-02-22 00:00") }

// The estimate for two hours on a Saturday, with a copy 24 hours before.
fn saturday(log: Sample, time: Str = "22:00") -> Estimate {
  seen = log.history()
  window = Window { start: at("2027-03-06 {time}"), length: 2h }
  estimate(seen.teams[0], rehearsals.of(window, 24h, seen.hours, Zone.new_utc()), copier, 2)
}

fn worst_week(log: Sample, time: Str = "22:00") -> Week {
  :known(_, worst) = saturday(log, time) else panic("there's no estimate")
  worst
}

test "copying time is rounded up, and each file may cost more" {
  expect Copier { bytes_per_second: 3 }.time_for(Work { files: 1, bytes: 1 }) == 333_334
  expect Copier { ..copier, per_file: 1ms }.time_for(Work { files: 5, bytes: 1000 }) == 1_005_000
}

test "a file that's saved in many hours counts once, and only between the copies" {
  var log = three_weeks()
  log.change("2027-02-12 21:59", "hr/copied already", 1_000_000)
  for hour in 0..22 {
    log.change("2027-02-13 {hour.zero_pad(2)}:30", "hr/rota", 5000 - hour)
  }

  log.change("2027-02-13 22:00", "hr/rota", 1_000_000)
  expect worst_week(log) == Week {
    start: at("2027-02-13 22:00"),
    is_whole: true,
    left: Work { files: 1, bytes: 4979 },
    time: 4_979_000,
    interrupted: 1,
  }
}

test "the worst week decides, even if it has a gap" {
  var log = three_weeks()
  log.change("2027-02-06 10:00", "hr/a", 10)
  log.change("2027-02-13 10:00", "hr/a", 30)
  log.change("2027-02-20 10:00", "hr/a", 20)
  if each(false, true) { log.forget("2027-02-13 11:00") }
  expect worst_week(log).left.bytes == 30
}

test "one lost hour rules a window out, if it's in the window or since the earlier copy" {
  var log = three_weeks()
  log.overflow("2027-02-12 21:00")
  log.overflow("2027-02-14 00:00")
  expect saturday(log) is :known(_, _)

  lost = each("2027-02-12 22:00", "2027-02-13 23:00")
  log.overflow(lost)
  expect saturday(log) == :events_lost(hour_at(lost), :everyones(:overflow))
}

test "weeks with gaps aren't evidence of quiet" {
  var log = three_weeks()
  log.forget("2027-02-06 10:00")
  log.forget("2027-02-13 23:00")
  expect saturday(log) == :too_few_weeks(1)
}

test "a window that opens on the half hour allows for both halves" {
  var log = three_weeks()
  log.change("2027-02-13 10:00", "hr/export", 500)
  log.change("2027-02-13 22:45", "hr/export", none)
  expect worst_week(log, each("22:30", "22:50")).left.bytes == 500

  log.change("2027-02-13 22:55", "hr/late", 700)
  expect worst_week(log, "22:30").left.bytes == 700
}

test "and for all that's there as it opens, though the hour began and ended with less" {
  var log = three_weeks()
  log.change("2027-02-13 10:00", "hr/export", 500)
  log.change("2027-02-13 22:29", "hr/late", 700)
  log.change("2027-02-13 22:30", "hr/export", none)
  expect worst_week(log, "22:30").left.bytes == 1200
}

test "the files saved in a window are counted over all of its hours" {
  var log = three_weeks()
  for when in ["13 21:59", "13 22:40", "13 23:00", "14 00:20", "14 01:00"] {
    log.change("2027-02-{when}", "hr/{when}", 1)
  }

  expect worst_week(log, "22:30").interrupted == 3
}

// All of these change on the last Sundays of March and October.
table Clocks      | rule: Str {
  london          | samples.london
  off_the_hour    | "STD-9:30DST,M3.5.0,M10.5.0/3"
  by_half_an_hour | "STD-10:30DST-11,M3.5.0,M10.5.0"
  by_two_hours    | "STD0DST-2,M3.5.0/1,M10.5.0/3"
  at_midnight     | "STD4DST,M3.5.0/0,M10.5.0/0"
}

table Sunday | planned: Str | logged: Str {
  usual      | "2037-02-08" | "2026-12-20"
  forward    | "2037-03-29" | "2026-03-29"
  back       | "2037-10-25" | "2026-10-25"
}

type Quarters = Int where 1 <= it <= 24

// How long after that day's midnight the clock says it is.
fn on_clock(moment: Moment, day: Str, local: Zone) -> Duration {
  moment + 1s * local.offset_at(moment).seconds - at("{day} 00:00")
}

fn quarters_from(start: Moment, count: Int) -> List<Moment> {
  List.filled_by(count, quarter => start + 15m * quarter)
}

test "whatever the clocks do, a week is judged over the real times on the clock, and no less" (
  opening: Quarters,
  lead: Quarters,
  length: Quarters,
) {
  local = zone_of(each(Clocks.all).rule)
  (planned, logged) = (each(Sunday.all).planned, each(Sunday.all).logged)
  wall = Zone.new_utc().to_local(at("{planned} 00:00") - 2h + 15m * opening)
  (:unique(start) | :ambiguous(start, _)) = local.to_moment(wall) else return
  real = quarters_from(start - 15m * lead, lead + length).map(t => on_clock(t, planned, local))

  // The log has the two days around that midnight, and a new file in each hour.
  quarters = quarters_from(at("{logged} 00:00") - 24h, 4 * 48)
  var log = samples.idle(["hr"], text_of(quarters[0]), "{logged} 23:00")
  for hour in 0..47 { log.change(text_of(quarters[4 * hour]), "hr/{hour}", 1) }
  seen = log.history()
  weeks = rehearsals.of(Window { start, length: 15m * length }, 15m * lead, seen.hours, local)
  [week] = weeks else panic("one week is logged")

  // The hours from the first to the last that the clock or the elapsed time calls for.
  earliest = real.min() else panic("there's a lead")
  first = quarters.find_where(t => {
    on_clock(t, logged, local) >= earliest or t >= week.start - 15m * lead
  })

  ends = [lead, lead + length].map(count => {
    latest = real[..count].max() else panic("there's a lead")
    quarters.find_last_where(t => {
      on_clock(t, logged, local) <= latest or t < week.start + 15m * (count - lead)
    })
  })

  (some(from), [some(copied_to), some(to)]) = (first, ends) else panic("it's all logged")
  expect (week.last_copy, week.closed_by) == (seen.hours[from / 4], seen.hours[to / 4] + 1)
  :known(_, worst) = estimate(seen.teams[0], weeks, copier, 1) else panic("it was all seen")
  expect worst.left.files == copied_to / 4 - from / 4 + 1
}

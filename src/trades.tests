import ./samples { Sample }

fn office() -> Sample {
  samples.idle(["audit", "hr", "legal", "tax"], "2027-02-01 00:00", "2027-02-08 00:00")
}

fn groups_in(log: Sample, local: Zone = Zone.new_utc()) -> List<List<Size>> {
  groups(4, in_history(log.history(), local), 3)
}

test "trades on three days, in either direction, make a group" {
  var log = office()
  log.move("2027-02-01 10:00", "hr/a", "tax/a")
  log.move("2027-02-02 10:00", "tax/a", "hr/a")
  expect groups_in(log) == [[0], [1], [2], [3]]
  log.move("2027-02-05 10:00", "hr/b", "tax/b")
  expect groups_in(log) == [[0], [1, 3], [2]]
}

test "many moves on one local day, or moves to a team that has gone, don't" {
  var log = office()
  for n in 0..100 { log.move("2027-02-01 23:00", "hr/{n}", "tax/{n}") }
  for day in [2, 3] { log.move("2027-02-0{day} 01:00", "hr/a", "tax/a") }
  for day in 1..=5 { log.move("2027-02-0{day} 10:00", "legal/a", "closed/a") }
  expect groups_in(log, samples.zone_of("JST-9")).size == 4
}

test "a moved team is in no group, and doesn't link its partners" {
  chain = [Trade { first: 0, second: 1 }, Trade { first: 1, second: 2 }]
  expect groups(3, chain, 0, moved: Set.of<Size>([1])) == [[0], [2]]
  expect groups(3, chain, 0, moved: Set.of<Size>([0])) == [[1, 2]]
}

type Team = Int where 0 <= it <= 5

test "each team is in one group, with just the teams that it's linked to" (pairs: [(Team, Team)]) {
  var is_linked = List.filled_by(6, a => List.filled_by(6, b => a == b))
  for (a, b) in pairs { (is_linked[a][b], is_linked[b][a]) = (true, true) }
  for via in 0..6 {
    for a in 0..6 {
      for b in 0..6 {
        if is_linked[a][via] and is_linked[via][b] { is_linked[a][b] = true }
      }
    }
  }

  found = groups(6, pairs.map(((first, second)) => Trade { first, second }), 0)
  expect found.flat_map(group => group).sorted() == [0, 1, 2, 3, 4, 5]
  for group in found {
    for other in 0..6 { expect group.has(Size(other)) == is_linked[group[0]][other] }
  }
}

test "a trade has just the days and the moves of its two teams" (moved: [(u8, u8, u8)]) {
  names = ["audit", "hr", "legal", "tax", "closed"]
  var log = office(), expected = Map<(Int, Int), List<Int>>()
  for (giver, taker, when) in moved {
    (from, to, day) = (Int(giver % 5), Int(taker % 5), Int(when % 7) + 1)
    if from == to { continue }
    log.move("2027-02-0{day} 10:00", "{names[from]}/a", "{names[to]}/a")
    if max(from, to) < 4 {
      expected.get_or_insert((min(from, to), max(from, to)), []).push(day)
    }
  }

  found = in_history(log.history(), Zone.new_utc())
  expect found.size == expected.size and found.map(trade => -trade.days.size).is_sorted()
  for trade in found {
    days = expected[(Int(trade.first), Int(trade.second))]
    expect trade.moves.size == days.size and trade.days.size == Set.of(days).size
  }
}

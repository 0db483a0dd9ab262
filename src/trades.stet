// Which teams trade files, and the groups that they have to move in. Teams are named by their
// positions in the history.
import time
import zone { Zone }
import ./history { History }
import ./moves { Move }
import ./teams

// All the moves between two teams, in either direction.
pub data Trade {
  first: Size,
  second: Size,
  days: Set<time.Date> = Set(),
  moves: List<(Moment, Move)> = [],
}

// One big tidy-up isn't a habit, so it's the days that count and not the files.
pub fn Trade.is_regular(self, min_days: Int) -> Bool { @days.size >= min_days }

// Whether its teams have to move together.
pub fn Trade.links(self, min_days: Int, moved: Set<Size>) -> Bool {
  @is_regular(min_days) and not moved.has(@first) and not moved.has(@second)
}

// Whether a move was from one of a trade's teams to the other.
spec fn Trade.is_about(self, move: Move, seen: History) -> Bool {
  seen.position_of(teams.of(move.from)) is some(giver)
    and seen.position_of(teams.of(move.to)) is some(taker)
    and ((giver, taker) == (@first, @second) or (taker, giver) == (@first, @second))
}

// Returns the trades on the most days first.
pub fn in_history(seen: History, local: Zone) -> List<Trade> {
  // A trade has each day on which a file moved between its teams, in either direction.
  claim every trade in result {
    every (at, move) in seen.moves {
      if trade.is_about(move, seen) { trade.days.has(local.to_local(at).date) }
    }
  }

  // No move between two of today's teams is left out.
  claim every (_, move) in seen.moves {
    if seen.position_of(teams.of(move.from)) is not none
        and seen.position_of(teams.of(move.to)) is not none {
      any trade in result { trade.is_about(move, seen) }
    }
  }

  var trades = Map<(Size, Size), Trade>()
  for done, (at, move) in seen.moves {
    invariant every pair, trade in trades {
      pair == (trade.first, trade.second) and trade.first <= trade.second
    }

    invariant every (then, earlier) in seen.moves[..done] {
      if seen.position_of(teams.of(earlier.from)) is some(a)
          and seen.position_of(teams.of(earlier.to)) is some(b) {
        trades.get((min(a, b), max(a, b))) is some(trade)
          and trade.days.has(local.to_local(then).date)
      }
    }

    giver = seen.position_of(teams.of(move.from)) else continue
    taker = seen.position_of(teams.of(move.to)) else continue
    (first, second) = (min(giver, taker), max(giver, taker))
    edit trade = trades.get_or_insert((first, second), Trade { first, second })
    trade.days.add(local.to_local(at).date)
    trade.moves.push((at, move))
  }

  trades.values().sorted_by(trade => (-trade.days.size, trade.first, trade.second))
}

// Gives each team a label, which it shares with the teams that it has to move with.
fn labels(team_count: Size, trades: [Trade], min_days: Int, moved: Set<Size>) -> List<Size> {
  require every trade in trades { trade.first < team_count and trade.second < team_count }
  claim result.size == team_count
  claim every trade in trades {
    if trade.links(min_days, moved) { result[trade.first] == result[trade.second] }
  }

  var found: List<Size> = List.filled_by(team_count, team => team)
  for trade in trades {
    if not trade.links(min_days, moved) { continue }
    (kept, dropped) = (found[trade.first], found[trade.second])
    found = found.map(label => if label == dropped { kept } else { label })
  }

  found
}

// Puts each team that's yet to move in one group, along with its regular partners, their partners,
// and so on.
pub fn groups(
  team_count: Size,
  trades: [Trade],
  min_days: Int,
  moved: Set<Size> = Set(),
) -> List<List<Size>> {
  require every trade in trades { trade.first < team_count and trade.second < team_count }
  claim every team in 0..team_count {
    result.count(group => group.has(team)) == if moved.has(team) { 0 } else { 1 }
  }

  claim every group in result {
    every trade in trades {
      if trade.links(min_days, moved) { group.has(trade.first) == group.has(trade.second) }
    }
  }

  label_of = labels(team_count, trades, min_days, moved)
  var found = List<List<Size>>()
  for team, label in label_of {
    invariant every other in 0..team_count {
      found.count(group => group.has(other))
        == if label_of[..team].has(label_of[other]) and not moved.has(other) { 1 } else { 0 }
    }

    if label_of[..team].has(label) { continue }
    members = teams_labeled(label_of, label).filter(member => not moved.has(member))
    if not members.is_empty() { found.push(members) }
  }

  found
}

fn teams_labeled(label_of: [Size], wanted: Size) -> List<Size> {
  claim every team in 0..label_of.size { result.has(team) == (label_of[team] == wanted) }

  var members = List<Size>()
  for team, label in label_of {
    if label == wanted { members.push(team) }
  }

  members
}

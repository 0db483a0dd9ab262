// Which teams trade files, and the groups that they have to move in. Teams are named by their
// positions in the history.
import time
import zone { Zone }
import ./history { History }
import ./moves { Move }
import ./teams

// All the moves between two teams, in either direction.
pub data Trade {
  first: Size,
  second: Size,
  days: Set<time.Date> = Set(),
  moves: List<(Moment, Move)> = [],
}

// One big tidy-up isn't a habit, so it's the days that count and not the files.
pub fn Trade.is_regular(self, min_days: Int) -> Bool { @days.size >= min_days }

// Returns the trades on the most days first.
pub fn in_history(seen: History, local: Zone) -> List<Trade> {
  var trades = Map<(Size, Size), Trade>()
  for (at, move) in seen.moves {
    giver = seen.position_of(teams.of(move.from)) else continue
    taker = seen.position_of(teams.of(move.to)) else continue
    (first, second) = (min(giver, taker), max(giver, taker))
    edit trade = trades.get_or_insert((first, second), Trade { first, second })
    trade.days.add(local.to_local(at).date)
    trade.moves.push((at, move))
  }

  trades.values().sorted_by(trade => (-trade.days.size, trade.first, trade.second))
}

// Gives each team a label, which it shares with the teams that it has to move with.
fn labels(team_count: Size, trades: [Trade], min_days: Int) -> List<Size> {
  require every trade in trades { trade.first < team_count and trade.second < team_count }
  claim result.size == team_count
  claim every trade in trades {
    if trade.is_regular(min_days) { result[trade.first] == result[trade.second] }
  }

  var found: List<Size> = List.filled_by(team_count, team => team)
  for trade in trades {
    if not trade.is_regular(min_days) { continue }
    (kept, dropped) = (found[trade.first], found[trade.second])
    found = found.map(label => if label == dropped { kept } else { label })
  }

  found
}

// Puts each team in one group, along with its regular partners, their partners, and so on.
pub fn groups(team_count: Size, trades: [Trade], min_days: Int) -> List<List<Size>> {
  require every trade in trades { trade.first < team_count and trade.second < team_count }
  claim every team in 0..team_count { result.count(group => group.has(team)) == 1 }
  claim every group in result {
    every trade in trades {
      if trade.is_regular(min_days) { group.has(trade.first) == group.has(trade.second) }
    }
  }

  label_of = labels(team_count, trades, min_days)
  var found = List<List<Size>>()
  for team, label in label_of {
    invariant every other in 0..team_count {
      found.count(group => group.has(other))
        == if label_of[..team].has(label_of[other]) { 1 } else { 0 }
    }

    if not label_of[..team].has(label) { found.push(teams_labeled(label_of, label)) }
  }

  found
}

fn teams_labeled(label_of: [Size], wanted: Size) -> List<Size> {
  claim every team in 0..label_of.size { result.has(team) == (label_of[team] == wanted) }

  var members = List<Size>()
  for team, label in label_of {
    if label == wanted { members.push(team) }
  }

  members
}

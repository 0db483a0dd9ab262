// What's been agreed with the teams, as the user lists it. Teams are named by their positions in
// the history.
import time
import zone { LocalTime, Zone }
import ./history { History }
import ./schedule { Limit }
import ./windows { Window }
import ./wording

// What a line asks of the window that a team moves in.
pub type Demand = keep(opens: LocalTime) | avoid(first: time.Date, last: time.Date)

pub fn Demand.allows(self, window: Window, local: Zone) -> Bool {
  match self {
    :keep(opens) => local.to_local(window.start) == opens
    :avoid(first, last) => {
      window.end() <= local.start_of_day(first) or local.to_local(window.start).date > last
    }
  }
}

pub type Rule = bind(team: Text, Demand) | limit(Limit) | moved(team: Text)

pub data Line { number: Int, rule: Rule }

pub table Mistake | message: LogLine {
  malformed       | "expected keep DATE TIME TEAM, avoid DATE DATE TEAM, limit N (1 or more) or moved TEAM"
  backward        | "the dates run backward"
  no_such_team    | "the log has no such team"
  no_such_window  | "no listed window that's still to come opens then"
}

pub data BadLine { number: Int, mistake: Mistake }

// Reads a rule from each line, apart from blank ones and those that begin with #.
pub fn parse(file: [u8]) -> List<Line> {
  var lines = List<Line>()
  for index, line in (file.strip_prefix("\u{feff}") else file).split('\n').list() {
    content = line.trim()
    if content.is_empty() or content.starts_with("#") { continue }
    rule = parse_rule(content) catch mistake { fail BadLine { number: index + 1, mistake } }
    lines.push(Line { number: index + 1, rule })
  }

  lines
}

fn parse_rule(line: [u8]) -> Rule {
  text = line.utf8() else fail Mistake.malformed
  match text.words().list() {
    ["keep", day, time_of_day, _, ..] => {
      date = time.Date.parse(day) else fail Mistake.malformed
      clock_time = time.TimeOfDay.parse(time_of_day) else fail Mistake.malformed
      :bind(after_words(text, 3), :keep(LocalTime { date, time: clock_time }))
    }
    ["avoid", from, to, _, ..] => {
      first = time.Date.parse(from) else fail Mistake.malformed
      last = time.Date.parse(to) else fail Mistake.malformed
      if first > last { fail Mistake.backward }
      :bind(after_words(text, 3), :avoid(first, last))
    }
    ["limit", digits] => {
      count = digits.bytes.parse_size_clamped() else fail Mistake.malformed
      :limit(Limit.of(count) else fail Mistake.malformed)
    }
    ["moved", _, ..] => :moved(after_words(text, 1))
    else => fail Mistake.malformed
  }
}

// The rest of a trimmed line, with the spaces in it as they are.
fn after_words(line: Str, count: Int) -> Str {
  var rest = line
  for word in line.words().list()[..count] { rest = rest[word.size..].trim() }
  rest
}

pub data Binding { line: Int, team: Size, demand: Demand }

pub data Agreed {
  bindings: List<Binding> = [],  // in the file's order
  limit: Limit? = none,
  moved: Set<Size> = Set(),
  moved_names: Set<Text> = Set(),  // in the file's order, with those whose folders have gone
}

// Whether a line is in force, if it's a limit or has a team's exact name.
spec fn Agreed.follows(self, line: Line, seen: History) -> Bool {
  match line.rule {
    :bind(name, demand) => if seen.position_of(name) is some(team) {
      @moved.has(team) or @bindings.has(Binding { line: line.number, team, demand })
    }
    :limit(most) => @limit is some(limit) and limit <= most
    :moved(name) => if seen.position_of(name) is some(team) { @moved.has(team) }
  }
}

// Finds the teams that the lines are about, and checks each keep against the windows to come.
pub fn resolve(lines: [Line], seen: History, to_come: [Window], local: Zone) -> Agreed {
  // No line is dropped, unless its team has moved.
  claim if succeeds {
    every line in lines { result.follows(line, seen) }
  }

  var agreed = Agreed {}
  for done, line in lines {
    invariant every earlier in lines[..done] {
      if earlier.rule is :moved(_) { agreed.follows(earlier, seen) }
    }

    :moved(name) = line.rule else continue
    agreed.moved_names.add(name)
    agreed.moved.extend(teams_called(name, seen))
  }

  for line in lines {
    match line.rule {
      :bind(name, demand) => {
        teams = teams_called(name, seen)
        if teams.is_empty() and not agreed.moved_names.has(name) {
          fail BadLine { number: line.number, mistake: :no_such_team }
        }

        if teams.all(team => agreed.moved.has(team)) { continue }
        if demand is :keep(_) and not to_come.any(window => demand.allows(window, local)) {
          fail BadLine { number: line.number, mistake: :no_such_window }
        }

        for team in teams {
          agreed.bindings.push(Binding { line: line.number, team, demand })
        }
      }
      :limit(limit) => agreed.limit = min(limit, agreed.limit else limit)
      :moved(_) => {}
    }
  }

  agreed
}

// A folder's name may have spaces at its ends, or characters that the plan doesn't print, so
// several teams can look alike. No name has a slash, so one marks a name that's percent-encoded.
fn teams_called(name: Str, seen: History) -> List<Size> {
  claim if seen.position_of(name) is some(team) { result == [team] }

  if seen.position_of(name) is some(team) { return [team] }
  if name.strip_prefix("/")?.percent_decode() is some(exact)
      and seen.position_of(exact) is some(team) {
    return [team]
  }

  var alike = List<Size>()
  for at, team in seen.teams {
    if wording.name(team.name).trim() == name { alike.push(at) }
  }

  alike
}

// Writes a line that reads back as a keep for just this team and this window.
pub fn keep_line(team: Size, window: Window, seen: History, local: Zone) -> Text {
  exact = seen.teams[team].name
  printed = wording.name(exact)
  is_clear = printed.trim() != "" and teams_called(printed.trim(), seen) == [team]
  name = if is_clear { printed } else { "/{exact.percent_encode()}" }
  opens = local.format("%Y-%m-%d %H:%M:%S%.f", window.start).trim_suffix(":00")
  "keep {opens} {name}\n"
}

pub fn Agreed.is_kept(self, team: Size) -> Bool {
  @bindings.any(binding => binding.team == team and binding.demand is :keep(_))
}

pub spec fn Agreed.keeps_any(self, group: [Size]) -> Bool {
  any binding in @bindings { group.has(binding.team) and binding.demand is :keep(_) }
}

pub spec fn Agreed.allows(self, group: [Size], window: Window, local: Zone) -> Bool {
  every binding in @bindings {
    if group.has(binding.team) { binding.demand.allows(window, local) }
  }
}

// The earliest line that forbids a window to any of a group's teams.
pub fn Agreed.line_against(self, group: [Size], window: Window, local: Zone) -> Int? {
  claim (result is none) == @allows(group, window, local)

  for binding in @bindings {
    if group.has(binding.team) and not binding.demand.allows(window, local) { return binding.line }
  }

  none
}

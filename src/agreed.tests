import ./samples { at, berlin, zone_of }

fn date(text: Str) -> time.Date { time.Date.parse(text) else panic("{text} is a date") }

// The only window opens at 21:00 on 7 February in Tokyo.
fn agreed_by(names: [Text], file: Str) -> Agreed {
  to_come = [Window { start: at("2037-02-07 12:00"), length: 2h }]
  resolve(parse(file), History.new(names), to_come, zone_of("JST-9"))
}

test "blank lines and comments are skipped, and a team is the rest of its line" {
  file = "\u{feff}# Pay run\r\n\r\n  # again\n avoid\t2037-02-07  2037-02-09  unit  #2 \r\n"
  expect parse(file)
    == [Line { number: 4, rule: :bind("unit  #2", :avoid(date("2037-02-07"), date("2037-02-09"))) }]
}

test "a malformed line is reported with its number" {
  line = each(
    "hr",
    "Avoid 2037-02-07 2037-02-09 hr",
    "avoid 2037-02-07 2037-02-09",
    "avoid 2037-02-07 town clerk",
    "avoid 2037-02-30 2037-03-01 hr",
    "keep 2037-02-07 21:00",
    "keep 2037-02-07 town clerk",
    "keep 2037-02-07 25:00 hr",
    "keep Saturday 21:00 hr",
    "moved",
    "limit",
    "limit 0",
    "limit -1",
    "limit 1.5",
    "limit 6 teams",
  )
  expect parse("# a comment\n\n{line}") fails BadLine { number: 3, mistake: :malformed }
}

test "only a comment may have bytes that aren't UTF-8" {
  expect parse(concat([
    "# caf",
    [0xe9],
    "\navoid 2037-02-07 2037-02-09 caf",
    [0xe9],
  ])) fails BadLine { number: 2, mistake: :malformed }
}

test "an avoid can't run backward, or be for a team that the log doesn't have" {
  expect parse("avoid 2037-02-08 2037-02-07 hr") fails BadLine { number: 1, mistake: :backward }
  expect agreed_by(["hr"], "\navoid 2037-02-07 2037-02-07 HR") fails BadLine {
    number: 2,
    mistake: :no_such_team,
  }
}

test "a team is named as the plan prints it" {
  names: List<Text> = ["hr", "hr ", " tax ", "a\nb", "a\tb"]
  (name, teams) = each(("hr", "0"), ("tax", "2"), ("a\u{fffd}b", "3 4"))
  bound = agreed_by(names, "avoid 2037-02-07 2037-02-07 {name}").bindings
  expect bound.map(binding => "{binding.team}").join(" ") == teams
}

test "an avoid covers both of its days, from one local midnight to the other" {
  weekend = Demand.avoid(date("2037-02-07"), date("2037-02-08"))
  (start, length, is_allowed) = each(
    ("2037-02-06 13:00", 2h, true),  // It ends at midnight in Tokyo.
    ("2037-02-06 13:00", 2h + 1ms, false),
    ("2037-02-08 14:59", 1h, false),
    ("2037-02-08 15:00", 1h, true),
    ("2037-02-01 00:00", 400h, false),
  )
  expect weekend.allows(Window { start: at(start), length }, zone_of("JST-9")) == is_allowed
}

test "an avoid may last until the end of the calendar" {
  forever = Demand.avoid(date("0000-01-01"), date("9999-12-31"))
  window = Window { start: at(each("2037-02-07 21:00", "9999-12-31 23:00")), length: 48h }
  expect not forever.allows(window, Zone.new_utc())
}

test "an avoid forbids just the windows that have a minute on its day, as the clocks change" {
  // The second zone's clocks change at midnight.
  local = zone_of(each(berlin, "CST5CDT,M3.5.0/0,M10.5.0/1"))
  day = date(each("2027-03-28", "2027-10-31"))
  for half_hour in -48..96 {
    window = Window { start: day.start_of_day() + 30m * half_hour, length: 90m }
    days = List.filled_by(90, minute => local.to_local(window.start + 1m * minute).date)
    expect Demand.avoid(day, day).allows(window, local) == not days.has(day)
  }
}

test "the smallest limit applies, and there's no largest" {
  expect agreed_by([], "").limit is none
  expect agreed_by([], "limit 3\nlimit 2\nlimit 99999999999999999999").limit == 2
}

test "a keep names a team of the log, and the local time at which a window opens" {
  agreed = agreed_by(["hr", "tax"], "keep 2037-02-07 21:00 tax\navoid 2037-03-01 2037-03-01 hr")
  expect agreed.is_kept(1) and not agreed.is_kept(0)
  expect agreed_by(["hr"], "keep 2037-02-07 21:00 tax") fails BadLine {
    number: 1,
    mistake: :no_such_team,
  }

  when = each("2037-02-07 12:00", "2037-02-07 21:01", "2037-02-07 21:00:01", "2037-02-14 21:00")
  expect agreed_by(["hr"], "keep {when} hr") fails BadLine { number: 1, mistake: :no_such_window }
}

test "a moved team's other lines don't apply, wherever they are and whatever they name" {
  team = each("hr", "town  clerk")
  others = "keep 2026-12-19 21:00 {team}\navoid 2037-02-07 2037-02-07 {team}"
  agreed = agreed_by(["hr"], each("moved {team}\n{others}", "{others}\nmoved {team}"))
  expect agreed.bindings.is_empty() and agreed.moved_names.keys() == [team]
  expect agreed.moved.size == if team == "hr" { 1 } else { 0 }
}

test "a moved team's lines still have to be well formed" {
  expect parse("moved hr\navoid 2037-02-08 2037-02-07 hr") fails BadLine {
    number: 2,
    mistake: :backward,
  }

  expect parse("moved hr\nkeep soon hr") fails BadLine { number: 2, mistake: :malformed }
}

type Letter = Int where 0 <= it <= 6

test "a keep line reads back as its own team, however alike the names are" (
  spellings: [[Letter; 2]],
) {
  letters = ["", "a", " ", "\n", "\t", "\u{fffd}", "#"]
  all_names: List<Text> = spellings.map(pair => "{letters[pair[0]]}{letters[pair[1]]}")
  names = Set.of(all_names.filter(name => name != "")).keys()
  window = Window { start: at("2037-02-07 12:00"), length: 2h }
  for team in 0..names.size {
    line = keep_line(team, window, History.new(names), zone_of("JST-9"))
    expect agreed_by(names, line).bindings.map(binding => binding.team) == [team]
  }
}

test "a keep line only encodes a name that wouldn't single its team out" {
  seen = History.new(["hr", "hr ", "a\nb"])
  window = Window { start: at("2037-02-07 21:00"), length: 2h }
  expect List.filled_by(3, team => keep_line(team, window, seen, Zone.new_utc())).join("") == """
    keep 2037-02-07 21:00 hr
    keep 2037-02-07 21:00 /hr%20
    keep 2037-02-07 21:00 a\u{fffd}b

    """
}

test "a keep line names its window to the millisecond, even as the clocks go back" {
  local = zone_of(berlin)
  opens = "2027-10-31 {each("00:00", "02:30", "02:30:15", "02:30:00.500")}"
  to_come = windows.parse("{opens} 1h", local)
  seen = History.new(["hr"])
  line = keep_line(0, to_come[0], seen, local)
  expect line == "keep {opens} hr\n"
  expect resolve(parse(line), seen, to_come, local).is_kept(0)
}

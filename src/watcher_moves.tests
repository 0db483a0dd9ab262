// The moves between teams that the watcher logs. moves.tests has the spotter by itself.
import file_details
import io
import system
import ./leftover { Work }
import ./moves
import ./teams
import ./watcher { batches, in_share, pause, save, watch_lagging, watch_while, work_seen }

with watcher

fn watch_either_way<E>(work: concurrent fn() fails E, excluded: [Text] = []) {
  if each(true, false) { watch_while(work, excluded) } else { watch_lagging(work, excluded) }
}

fn moves_seen() -> List<moves.Move> { batches().flat_map(batch => batch.moves) }

fn trade_seen() -> List<Text> {
  moves_seen().map(move => "{teams.of(move.from)} to {teams.of(move.to)}")
}

// As `cp -a` does.
fn copy_with_date(from: Path, to: Path) {
  original = io.stat(from) else panic("there's something to copy")
  if original.kind == :folder {
    io.make_folders(to)
    for name in io.list_names(from) { copy_with_date(in_share(from, name), in_share(to, name)) }
  } else {
    io.create_new(to, none).add(io.read(from))
  }

  file_details.set_times(to, original.modified, original.modified)
}

// Writes in place, and makes the file if it's missing. The fake disk's own dates are all long ago.
fn write_over(path: Path, age: Duration = 0s) {
  var file = io.open_to_write(path)
  file.resize(0)
  file.add("new")
  date = system.FileTime.of(Clock.now() - age)
  file_details.set_times(path, date, date)
}

// As `cp -p` does.
fn copy_over(path: Path) { write_over(path, 24h) }

// Renames

test "a file that moves to another team is logged, and counts only where it ends up" {
  watch_while(() => {
    save("hr/claim", 5)
    pause(each(0s, 2m))
    io.rename("share/hr/claim", "share/finance/claim")
  })

  expect moves_seen() == [moves.Move { from: "hr/claim", to: "finance/claim", kind: :file }]
  expect work_seen() == Work { files: 1, bytes: 5 }
}

test "a file that's moved into a folder made just before is a move" {
  watch_lagging(() => {
    save("hr/export", 5)
    io.make_folders("share/finance/today")
    io.rename("share/hr/export", "share/finance/today/export")
  })

  expect moves_seen() == [moves.Move { from: "hr/export", to: "finance/today/export", kind: :file }]
}

// Copies, and what only looks like one

test "a copy is only a move if it kept the original's date" {
  keeps_date = each(true, false)
  watch_while(() => {
    io.create_new("share/finance/form", none).add("new")
    date = system.FileTime.of(Clock.now() - if keeps_date { 1m } else { 0s })
    file_details.set_times("share/finance/form", date, date)
    Watch.after(1s, :removed, "share/hr/form")
    pause(2s)
  })

  expect moves_seen().size == if keeps_date { 1 } else { 0 }
}

test "a copy that overwrites the last one is a move" {
  watch_either_way(() => {
    copy_over("share/finance/old")
    io.remove("share/hr/old")
  })

  expect moves_seen() == [moves.Move { from: "hr/old", to: "finance/old", kind: :copied }]
}

test "a copy that's made under a temporary name, as rsync does, is a move" {
  watch_while(() => {
    copy_with_date("share/hr/old", "share/finance/.old.x7")
    io.rename("share/finance/.old.x7", "share/finance/old")
    io.remove("share/hr/old")
  })

  expect moves_seen() == [moves.Move { from: "hr/old", to: "finance/old", kind: :copied }]
}

test "a copy whose original goes to the recycle bin is a move" {
  Fs.files["share/hr/form"] = [1]
  io.make_folders("share/.recycle")
  watch_while(excluded: [".recycle"], () => {
    copy_with_date("share/hr/form", "share/finance/form")
    io.rename("share/hr/form", "share/.recycle/form")
  })

  expect moves_seen() == [moves.Move { from: "hr/form", to: "finance/form", kind: :copied }]
}

test "a file isn't a copy if it's only saved, opened, given a mode or a date, or put back" {
  Fs.files["share/finance/backup"] = [1]
  watch_either_way(() => {
    match each(0..5) {
      0 => write_over("share/finance/old")
      1 => Watch.after(0s, :closed_after_write, "share/finance/old")
      2 => file_details.chmod("share/finance/old", 0o600)
      3 => {
        date = system.FileTime.of(Clock.now() - 24h)
        file_details.set_times("share/finance/old", date, date)
      }
      else => {
        write_over("share/finance/old")
        io.rename("share/finance/backup", "share/finance/old")
      }
    }

    pause(1s)
    io.remove("share/hr/old")
  })

  expect moves_seen().is_empty()
}

test "a file in a renamed folder isn't a copy of one that another team removes" {
  for path in ["share/hr/d/Thumbs.db", "share/finance/Thumbs.db"] { Fs.files[path] = [1] }
  watch_while(() => {
    io.rename("share/hr/d", "share/hr/e")
    pause(5s)
    io.remove("share/finance/Thumbs.db")
  })

  expect moves_seen().is_empty()
}

// Files that come back

const four_teams: List<Text> = ["finance", "hr", "law", "maps"]

test "replacing a file in every team's folder isn't trade" {
  Fs.files["new/phones.ods"] = [2]
  for team in four_teams { Fs.files["share/{team}/phones.ods"] = [1] }
  is_binned = each(false, true)
  watch_either_way(
    () => for team in four_teams {
      phones = in_share("share", "{team}/phones.ods")
      if is_binned { io.rename(phones, "bin") } else { io.remove(phones) }
      copy_with_date("new/phones.ods", phones)
    }
  )

  expect moves_seen().is_empty()
}

test "nor is replacing a folder, though a folder that's handed over may leave an empty one" {
  for path in ["share/finance/forms/a", "share/hr/forms/a", "new/forms/a"] { Fs.files[path] = [1] }
  is_refilled = each(true, false)
  watch_either_way(() => {
    io.rename("share/finance/forms", "bin")
    copy_with_date("new/forms", "share/finance/forms")
    io.rename("share/hr/forms", "other bin")
    if is_refilled {
      copy_with_date("new/forms", "share/hr/forms")
    } else {
      io.make_folders("share/hr/forms")
    }
  })

  expect trade_seen() == if is_refilled { [] } else { ["hr to finance"] }
}

test "a removed file has left its team unless it's back in ten seconds, even as a minute ends" {
  Fs.files["share/hr/form"] = [1]
  away = each(9s, 11s)
  watch_while(() => {
    pause(each(0s, 55s))
    copy_with_date("share/hr/form", "share/finance/form")
    io.remove("share/hr/form")
    pause(away)
    save("hr/form", 3)
    pause(each(0s, 2m))
  })

  expect trade_seen() == if away < 10s { [] } else { ["hr to finance"] }
}

// Every way of handing something over

fn hand_over_by_copy(from: Path, folder: Path) {
  if each(true, false) {
    copy_with_date(from, "{folder}/case")
  } else {
    copy_with_date(from, "{folder}/.partial")
    io.rename("{folder}/.partial", "{folder}/case")
  }

  match each(0..3) {
    0 => io.remove_tree(from)
    1 => io.rename(from, "share/.recycle/case")
    else => io.rename(from, "elsewhere")
  }
}

test "however a file or a folder is handed over, it's one move, if it changes teams" {
  Fs.files[each("share/hr/out/case", "share/hr/out/case/notes")] = [1]
  io.make_folders("share/.recycle")
  team = each("finance", "hr")
  folder = in_share("share", each("{team}", "{team}/new"))
  watch_either_way(excluded: [".recycle"], () => {
    io.make_folders(folder)
    if each(true, false) {
      io.rename("share/hr/out/case", "{folder}/case")
    } else {
      hand_over_by_copy("share/hr/out/case", folder)
    }
  })

  expect trade_seen() == if team == "hr" { [] } else { ["hr to finance"] }
}

test "however a file or a folder is renamed, a team that removes one of its name has no part" {
  name = each("case", "case/notes")
  for team in ["hr/out", "tax"] { Fs.files["share/{team}/{name}"] = [1] }
  team = each("finance", "hr")
  folder = in_share("share", each("{team}", "{team}/new"))
  watch_either_way(() => {
    io.make_folders(folder)
    io.rename("share/hr/out/case", "{folder}/case")
    if each(true, false) {
      io.remove_tree("share/tax/case")
    } else {
      io.rename("share/tax/case", "bin")
    }
  })

  expect trade_seen() == if team == "hr" { [] } else { ["hr to finance"] }
}

// The rest of this file checks the moves against a model, in which three teams may each have a file
// of one name.
type Team = finance | hr | law
type Act = copy_in | save | open | chmod | remove | bin

type Turn = act(Team, Act) | wait(is_long: Bool)
type Turns = List<Turn> where it.size <= 10

data Done { team: Team, act: Act, second: Int }

fn Done.writes(self) -> Bool { @act is :copy_in | :save }
fn Done.removes(self) -> Bool { @act is :remove | :bin }

// Leaves out the acts that would have no file to work on.
fn timeline(take has_one: [Bool; 3], turns: [Turn]) -> List<Done> {
  var done = List<Done>(), second = 0
  for turn in turns {
    match turn {
      :wait(is_long) => second += if is_long { 35 } else { 4 }  // These never add up to 10 or 60.
      :act(team, act) => {
        next = Done { team, act, second }
        if not next.writes() and not has_one[Int(team)] { continue }
        has_one[Int(team)] = not next.removes()
        done.push(next)
      }
    }
  }

  done
}

fn carry_out(done: [Done]) {
  began = Clock.now()
  for next in done {
    pause(max(began + 1s * next.second - Clock.now(), 20ms))
    path = in_share("share", "{next.team}/form")
    match next.act {
      :copy_in => copy_over(path)
      :save => write_over(path)
      :open => Watch.after(0s, :closed_after_write, "share/{next.team}/form")
      :chmod => file_details.chmod(path, 0o600)
      :remove => io.remove(path)
      :bin => io.rename(path, "bin")
    }
  }
}

// The positions of the copies that other teams still had when a file was removed.
fn copies_at(removal: Int, done: [Done]) -> List<Int> {
  Team.all.filter(team => team != done[removal].team).filter_map(team => {
    at = try done[..removal].find_last_where(
      it => it.team == team and (it.writes() or it.removes())
    )
    if done[at].act is :copy_in { Int(at) } else { none }
  })
}

// Whether a file was taken away, and wasn't back within ten seconds.
fn has_left(at: Int, done: [Done]) -> Bool {
  done[at].removes()
    and not done[at..].any(
      it => it.team == done[at].team and it.writes() and it.second - done[at].second < 10
    )
}

test "whatever teams do to files of one name, the moves are the handovers" (
  has_one: [Bool; 3],
  turns: Turns,
) {
  for at, team in Team.all {
    Fs.files["share/{team}/{if has_one[at] { "form" } else { "old" }}"] = [1]
  }

  done = timeline(has_one, turns)
  watch_while(() => carry_out(done))

  // A copy that an earlier removal may have been matched with is neither here nor there.
  var possible = List<Text>(), certain = List<Team>()
  for at, removal in done {
    if not has_left(at, done) { continue }
    copies = copies_at(at, done)
    possible.append(copies.map(made => "{removal.team} to {done[made].team}"))
    is_certain = copies.any(made => {
      is_taken = List.filled_by(at - made, since => has_left(made + since, done[..at])).has(true)
      removal.second - done[made].second < 60 and not is_taken
    })

    if is_certain { certain.push(removal.team) }
  }

  trade = trade_seen()
  for pair in trade {
    expect trade.count(it => it == pair) <= possible.count(it => it == pair)
  }

  for team in Team.all {
    expect trade.count(pair => pair.starts_with("{team} ")) >= certain.count(it => it == team)
  }
}

// Each folder at the top of the share is a team's, and paths are relative to the share.

// The team that a path belongs to, which is its first name.
pub fn of(path: Str) -> Str { path.cut('/').0 }

// Whether a path is inside a team's folder, and isn't just a name at the top of the share.
pub fn is_inside(path: Str) -> Bool { path.has('/') }

// Keeps the first of each team's paths.
pub fn one_each(paths: [Text]) -> List<Text> {
  var by_team = Map<Text, Text>()
  for path in paths { _ = by_team.get_or_insert(of(path), path) }
  by_team.values()
}

expect one_each(["hr/a", "tax", "hr/b", "tax/c", ""]) == ["hr/a", "tax", ""]

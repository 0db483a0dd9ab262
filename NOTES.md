# Notes

## Open questions
None.

## Rules that must always hold
1. A file that's saved fifty times between copies counts once, at the size it was last seen with.
2. An hour is never passed off as quiet for a team if the team changed a file in it, or the watcher
   didn't see all of it, as when one of the team's folders can't be watched.
3. No window is given more estimated copying than it can hold, or is booked over lost events,
   whatever the clocks do.
4. Teams that regularly trade files move in the same window, or not at all, while both are yet to
   move.
5. No team that's yet to move is left out of the schedule while a known window that the agreed lines
   allow has room for its group, or would have if one other group moved to another window within all
   the rules. That holds even if the search is cut short.
6. The watcher never changes anything in the teams' folders.
7. No team is ever booked against an agreed line.
8. A kept team never loses its place to a group with no keep, even if the search is cut short.
9. If a plan leaves no kept team out, adding its keep lines to the agreed file gives the same
   schedule again.

## Other rules
These are the ones that neither SPEC.md nor README.md gives.

### Teams and their changes
- The teams are the folders that the watcher saw last. A team goes by its name, so an old folder's
  hours count for one that takes its name over, and those in which no folder had it are unknown.
- Files at the top of the share belong to no team, and a link there isn't a team.
- A renamed file, or one in a renamed folder, is copied again. A new date is a change, and a new mode
  or owner isn't.

### The watcher
- A share is refused if it's on another machine, or if its own path is over 1,000 bytes.
- The watcher exits if it can't write its log, or if the share's path comes to lead to another folder,
  as when a link is repointed or a disk is mounted over it. That last minute is a gap.
- A watcher that's more than 30 s late leaves a gap, as if it had been stopped. If it's less late,
  what it reads late counts in both minutes, and so in both hours if the hour has turned.
- If its clock is set back, the hours that come round again hold the changes of both times. Hours that
  are dated in the future are left out of every report, with a warning.

### Gaps and lost events
- A gap, as from a stopped watcher, only sets that week aside. The week doesn't count toward
  `--weeks`, though what was seen in it can be the worst week. Lost events are a sign of a rush, so
  they rule that time of the week out, whatever the other weeks show.
- An overflow, a failed watch, a mount or unmount inside the share, and a damaged line in the log are
  lost events for every team. A loss in an hour's first minutes also spoils the hour before.
- A file or folder that can't be read, is mounted from another machine, or is a folder over 3,072
  bytes deep is lost events for its own team.
- A folder that the watcher says it can't watch stays lost until it goes, its own mode or owner
  changes, or the watcher is started again. Unlocking a folder above it isn't enough.

### Trade
- A rename between teams is a move whatever takes its place, and a renamed folder is one move. One
  into a folder that was made a moment before is only spotted if it keeps its name.
- A binned folder is back, and so hasn't moved, once it has a file in it again.
- A `copied` move is logged ten seconds late, which may be in the next hour or day, or else when the
  watcher is stopped.
- Trade is in either direction, and links groups: if A trades with B and B with C, all move together,
  unless B has moved.
- A trade with a folder that has gone isn't shown, even if its team has moved.

### Windows and estimates
- A window that has already begun is skipped, with a warning. Windows that overlap are refused, and so
  is one at a time that the clocks skip. One at a time that they repeat means the first.
- The log is in hours of UTC, and a lead and a window are rounded outward to those. If a window opens
  partway through an hour, its leftover work is the most of three: at that hour's start, at its end,
  and at the minute of the opening.
- Weeks are compared on the local clock. Each is judged over every time on the clock that the real
  lead and window cover, and never over less than their real lengths. A time that a logged week had
  twice counts both times, so if the lead ends then, the leftover work is the more of the two.
- The teams in a window are copied one after another, and each is given its own worst week.
- A speed is in bytes, with 1,000 to the kB. One in bits, such as `100Mb/s`, is refused.

### Agreed lines
- A comment may be indented, but can't follow a rule, since a team's name may have a #. Any other line
  that isn't UTF-8 is malformed. Malformed lines are refused before the log is read, and so before a
  line that names no team or no window.
- A TEAM that's exactly a folder's name means just that team. Any other means every team whose name
  is printed that way, apart from spaces at its ends. Where that wouldn't single a team out,
  `--keep-lines` writes a slash and the percent-encoded name, as in `/hr%20`, which any line may use.
- A keep names a window by the very time that it opens, so with its seconds if it has any.
- Only a team that a keep names counts as kept, and is moved "as agreed". Its partners don't count
  toward the most kept teams.
- "Unknown for every team" means every team that's yet to move.
- If the last folder has gone and the agreed file names a moved team, the plan is of no teams.

### Quiet stretches
- An hour of the week is quiet for a team if some week saw all of it, and no week had a change or lost
  events in it. A change counts even in an hour with a gap.
- A stretch is whole hours of the local clock. Where that's half an hour off UTC, each hour of the
  log lies across two of them, and a change or a loss rules out both.
- A stretch's length is in hours of the week, whatever the clocks do that night. So `all week` is 168
  hours, and a longer `--quiet` gives `none`.

# Notes

## Open questions
- **Does a stopped watcher count as "lost events"?** Its hours are unknown either way, and are never
  evidence of quiet. But events that the kernel dropped are a sign of a rush, so they rule that time
  of the week out altogether, whatever the other weeks show. A restart is no such sign, so it only
  sets that week aside, and other weeks can still speak for the window.
- **When was the copy before the final one?** The spec doesn't say. We take it that a background
  copy starts a fixed time before each window (`--lead`), and has ended when the window opens.
- **How often is "regularly"?** We take it as on three different days (`--trade-days`).
- **Is a folder that takes over an old one's name the same team?** We take it that it is, as after a
  restore from backup, so the old folder's hours still count. If it isn't, use `--since`.
- **Should there be a way to vouch for a kind of file system?** Any kind that src/mounts.stet doesn't
  list as local is taken to be on another machine, FUSE included. The alternative is an option.
- **Do the teams use hard links or bind mounts?** A write counts only under the name that was used.
  So a file that two teams share is missing from one's estimate, and from both if the name is outside
  the share. The alternative is an index of every file's inode, made at each start.
- **Is any file kept open and written through a memory map,** as by some databases? It counts only
  when it's closed. The alternative is to look at every file's date each hour.

## Rules that must always hold
1. A file that's saved fifty times between copies counts once, at the size it was last seen with.
2. An hour that the watcher didn't see all of is never passed off as quiet.
3. No window is given more estimated copying than it can hold.
4. Teams that regularly trade files move in the same window, or not at all.
5. No team is left out of the schedule while a window that's known to suit it has room.
6. The watcher never changes anything in the teams' folders.

## Other rules
- A file that's gone by the time of the final copy costs nothing. A renamed file, or one in a renamed
  folder, is copied again. A file that's opened for writing and closed counts as changed, and a new
  mode or owner doesn't.
- Files at the top of the share belong to no team, and a link there isn't a team.
- The teams are the folders that the watcher saw last. The hours in which no folder had a team's
  name are unknown for it.
- An overflow, a failed watch, a mount or unmount inside the share, and a damaged line in the log are
  lost events for every team. A loss in an hour's first minutes also spoils the hour before.
- A file or folder that can't be read, is mounted from another machine, or is a folder over 3,072
  bytes deep is lost events for its own team. A share is refused if it's on another machine, or if
  its own path is over 1,000 bytes.
- A folder that the watcher says it can't watch stays lost until it goes, its own mode or owner
  changes, or the watcher is started again. Unlocking a folder above it isn't enough.
- A watcher that's more than 30 s late leaves a gap, as if it had been stopped. If its clock is set
  back, the hours that come round again hold the changes of both times. It exits if it can't write
  its log.
- If the watcher is less late than that, what it reads late counts in both minutes, and so in both
  hours if the hour has turned.
- The watcher exits if the share's path comes to lead to another folder, as when a link is repointed
  or a disk is mounted over it. The minute in which that happened is a gap.
- Hours of the log that are dated in the future are left out of every report, with a warning.
- A week with a gap doesn't count toward `--weeks`, but what was seen in it can be the worst week.
- The log is in hours of UTC, and a lead and a window are rounded outward to those. If a window opens
  partway through an hour, its leftover work is the most of three: at that hour's start, at its end,
  and at the minute of the opening.
- Weeks are compared at the same time on the local clock. A window at a time that the clocks skip is
  refused, and one at a time that they repeat means the first.
- A window that has already begun is skipped, with a warning. Windows that overlap are refused.
- A move is a rename between teams. It's also a new file that keeps an older date, if within a minute
  one of its name is removed from another team, or goes to an excluded folder or out of the share.
  The new file may have had a temporary name at first. A renamed folder is one move. A move into a
  folder that was made a moment before is only spotted if it keeps its name.
- Trade is in either direction, and links groups: if A trades with B and B with C, all move together.
- The teams in a window are copied one after another, and each is given its own worst week.
- A speed is in bytes, with 1,000 to the kB. One in bits, such as `100Mb/s`, is refused.

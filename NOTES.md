# Notes

## Open questions
- **Does a stopped watcher count as "lost events"?** Its hours are unknown either way, and are never
  evidence of quiet. But events that the kernel dropped are a sign of a rush, so they rule that time
  of the week out altogether, whatever the other weeks show. A restart is no such sign, so it only
  sets that week aside, and other weeks can still speak for the window.
- **When was the copy before the final one?** The spec doesn't say. We take it that a background
  copy starts a fixed time before each window (`--lead`), and has ended when the window opens.
- **How often is "regularly"?** We take it as on three different days (`--trade-days`).

## Rules that must always hold
1. A file that's saved fifty times between copies counts once, at the size it was last seen with.
2. An hour that the watcher didn't see all of is never passed off as quiet.
3. No window is given more estimated copying than it can hold.
4. Teams that regularly trade files move in the same window, or not at all.
5. No team is left out of the schedule while a window that's known to suit it has room.
6. The watcher never changes anything in the teams' folders.

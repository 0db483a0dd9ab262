# Reviews

## 2027-01-07, of commit 1b07671

### What was tried
- **The built watcher, on the real kernel.** Some 800 random runs of saves, renames, swaps and
  removals, with and without lag, each left a log that matched the disk. So did odd names, deep
  folders and 200,000 new files. Also tried: `nohup`, a start on a busy share, a second watcher, a
  removed log, and about 30 ways of moving a file or seeming to.
- **The reports, on made-up logs.** `week --quiet` matched a separate model on 120 logs, in seven
  zones and across changes of the clocks. 200 small plans with odd team names moved the most teams
  possible, and their keep lines held. Also tried: the edges of each option and line, pipes, a log
  cut short or behind a link, and many teams (1,000 take under a second, 3,000 take 5 s, and 10,000
  take 48 s).
- **Not tried:** mounts, unreadable folders, running out of watches, or a real watch of a whole hour.

### Bugs, worst first
In 1, the log is four whole weeks from Mon 2026-12-07, `TZ=Europe/London` and `--speed 40MB/s`. In the
others, `hr`, `law`, `maps` and `tax` are teams, and the commands run in the share while it's watched.

**1. A window on the night that the clocks go forward is judged on an hour too few.** It can be
overfilled, or booked over an hour that lost events, with no warning.
- *Input:* `maps` saves a file of 900 GB each Saturday between 08:00 and 09:00, and nothing else. The
  window is `2027-03-28 09:00 2h`, with the usual lead of 24h.
- *Right:* the plan says to start the earlier copy from Sat 08:00, so that file is saved during the
  lead. It needs 6h 15m, and `maps` doesn't fit (rule 3, and README's "the files that changed during
  the lead, at that time of the week"). The program says just that for `2027-03-21 09:00 2h` with
  `--lead 25h`, which covers the same hours on the clock.
- *Got:* `Start the earlier copy no sooner than Sat 2027-03-27 08:00 GMT`, then `Move maps in 0s`,
  and exit 0.
- *Second input:* an idle team, with an overflow logged in the hour from Sun 2026-12-20 06:00. The
  window is `2027-03-27 22:00 8h`, which ends at Sun 07:00 on the clock.
- *Right:* unknown, since lost events "rule that time of the week out" (NOTES.md). It is for
  `2027-03-20 22:00 9h`, which covers the same hours on the clock.
- *Got:* `Move maps in 0s`, and exit 0.

**2. Updating the same file in each team's folder makes up trades between them all.**
- *Input:* each team has a `phones.ods`. x.tar holds one dated yesterday, and a job runs
  `for t in *; do tar xf ../x.tar -C $t; done`. `install -p`, or `rm` and then `cp -p`, does the same.
- *Right:* no move. Nothing left any team, and each still has its file. The wording of a move in
  NOTES.md does let this in, but the spec asks for the files that "move between teams' folders".
- *Got:* three `copied` moves: law to hr, maps to law, and tax to maps. A job like this on three days
  makes the whole office one group. With those moves in each day of a log, four teams that need 1h
  each and two windows of 2h gave `Scheduled 0 of 4 teams`, where all four fit.

**3. A real move is missed if another file of its name appears meanwhile.**
- *Input:* hr/a is dated yesterday. `cp -p hr/a tax/; cp -p hr/a hr/archive/; rm hr/a`. Or, a second
  apart, `cp -p hr/a tax/; echo x > law/a; rm hr/a`.
- *Right:* a move from hr to tax. It's a new file that keeps an older date, and one of its name is
  removed from another team within a minute (NOTES.md).
- *Got:* no move. So a team that always keeps a copy of what it hands over is never grouped with its
  partner. Likewise, `cp -p hr/a tax/; cp -p hr/a law/; rm hr/a` logs only the move to law.

**4. A folder that's copied to another team and then binned isn't a move, unless the folder itself
keeps its date.**
- *Input:* with `--exclude .bin`, and hr/c/a dated yesterday,
  `mkdir tax/c; cp -p hr/c/a tax/c/; mv hr/c .bin/`.
- *Right:* a move from hr to tax, since the file keeps its date and its original goes to an excluded
  folder (NOTES.md). It's logged if the copy is made by `cp -a`.
- *Got:* no move.

**5. Two unrelated things of one name are logged as a rename between teams.**
- *Input:* with `--exclude .bin`, `cp -r ../case hr/; sleep 3; mv tax/notes.txt .bin/`. ../case has a
  notes.txt of its own, of another size, and the copy has today's date. Or
  `mkdir -p hr/2027/scans; sleep 3; mv tax/scans ../archive/`.
- *Right:* no move. It's neither a rename between teams nor a new file that keeps an older date.
- *Got:* `tax/notes.txt -> hr/case/notes.txt` as a `file` move, and `tax/scans -> hr/2027/scans` as a
  `folder` move, each in three runs of three. Jobs that do this on three days would join the teams.

**6. A rename between teams is missed straight after its folder was renamed.**
- *Input:* one Python script calls `os.rename("hr/d", "hr/e")`, then `os.rename("hr/e/a", "tax/a")`.
- *Right:* a move from hr to tax, since "a move is a rename between teams" (NOTES.md).
- *Got:* no move, in three runs of three. Two `mv` commands are slow enough, unless the watcher lags.

**7. A new mode counts as a change if the file is dated in the future.**
- *Input:* `touch -d tomorrow hr/a` before the watch, and `chmod 600 hr/a` during it.
- *Right:* no change, since "a new mode or owner doesn't" count (NOTES.md).
- *Got:* hr/a is logged as changed, at its full size.

### For the owner to decide
Each of these was seen, and may be as you want it.
- **Some writes look like idleness.** Nothing is logged for a write through a hard link from outside
  the share, or through a memory map that stays open. A file that two teams link to counts for just
  one. Estimates are then too low, and busy hours are listed as quiet. NOTES.md names these gaps.
- **Removing files, or handing them on, is quiet.** A team that moves a file to another team at 10:00
  every day gets `all week`, though an outage then would stop it.
- **One watched week makes an hour quiet.** With Monday 10:00 unwatched in three weeks of four,
  `week --quiet` gives `all week` and no warning, though `plan` would ask for two.
- **Some handovers are never trade:** one by way of the top of the share or an excluded transfer
  folder, and a copy whose original goes to a recycle bin inside its own team's folder.
- **A mistyped `moved` line is accepted.** After `moved HR`, the plan says `Already moved: HR` and
  books hr again. Also, if agreed.txt ends in a `moved` line with no newline, README's
  `cat held.txt >> agreed.txt` joins the first keep line onto it. Both lines then stop applying, and
  the only sign is an odd name under `Already moved`.
- **Half an hour off UTC, the picture is half an hour early.** In India a change at Monday 10:15 is
  drawn under 9, and 10 shows as having none. `--quiet` rightly leaves out both hours.

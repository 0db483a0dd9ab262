# Reviews

Bugs 1, 2, 8, 9, 11 and 13 have since been fixed, and so has 3, but for a file that's copied to two
teams. The others still stand.

## 2027-01-07, of commit 1b07671

### What was tried
- **The built watcher, on the real kernel.** Some 800 random runs of saves, renames, swaps and
  removals, with and without lag, each left a log that matched the disk. So did odd names, deep
  folders and 200,000 new files. Also tried: `nohup`, a start on a busy share, a second watcher, a
  removed log, and about 30 ways of moving a file or seeming to.
- **The reports, on made-up logs.** `week --quiet` matched a separate model on 120 logs, in seven
  zones and across changes of the clocks. 200 small plans with odd team names moved the most teams
  possible, and their keep lines held. Also tried: the edges of each option and line, pipes, a log
  cut short or behind a link, and many teams (1,000 take under a second, 3,000 take 5 s, and 10,000
  take 48 s).
- **Not tried:** mounts, unreadable folders, running out of watches, or a real watch of a whole hour.

### Bugs, worst first
In 1, the log is four whole weeks from Mon 2026-12-07, `TZ=Europe/London` and `--speed 40MB/s`. In the
others, `hr`, `law`, `maps` and `tax` are teams, and the commands run in the share while it's watched.

**1. A window on the night that the clocks go forward is judged on an hour too few.** It can be
overfilled, or booked over an hour that lost events, with no warning.
- *Input:* `maps` saves a file of 900 GB each Saturday between 08:00 and 09:00, and nothing else. The
  window is `2027-03-28 09:00 2h`, with the usual lead of 24h.
- *Right:* the plan says to start the earlier copy from Sat 08:00, so that file is saved during the
  lead. It needs 6h 15m, and `maps` doesn't fit (rule 3, and README's "the files that changed during
  the lead, at that time of the week"). The program says just that for `2027-03-21 09:00 2h` with
  `--lead 25h`, which covers the same hours on the clock.
- *Got:* `Start the earlier copy no sooner than Sat 2027-03-27 08:00 GMT`, then `Move maps in 0s`,
  and exit 0.
- *Second input:* an idle team, with an overflow logged in the hour from Sun 2026-12-20 06:00. The
  window is `2027-03-27 22:00 8h`, which ends at Sun 07:00 on the clock.
- *Right:* unknown, since lost events "rule that time of the week out" (NOTES.md). It is for
  `2027-03-20 22:00 9h`, which covers the same hours on the clock.
- *Got:* `Move maps in 0s`, and exit 0.

**2. Updating the same file in each team's folder makes up trades between them all.**
- *Input:* each team has a `phones.ods`. x.tar holds one dated yesterday, and a job runs
  `for t in *; do tar xf ../x.tar -C $t; done`. `install -p`, or `rm` and then `cp -p`, does the same.
- *Right:* no move. Nothing left any team, and each still has its file. The wording of a move in
  NOTES.md does let this in, but the spec asks for the files that "move between teams' folders".
- *Got:* three `copied` moves: law to hr, maps to law, and tax to maps. A job like this on three days
  makes the whole office one group. With those moves in each day of a log, four teams that need 1h
  each and two windows of 2h gave `Scheduled 0 of 4 teams`, where all four fit.

**3. A real move is missed if another file of its name appears meanwhile.**
- *Input:* hr/a is dated yesterday. `cp -p hr/a tax/; cp -p hr/a hr/archive/; rm hr/a`. Or, a second
  apart, `cp -p hr/a tax/; echo x > law/a; rm hr/a`.
- *Right:* a move from hr to tax. It's a new file that keeps an older date, and one of its name is
  removed from another team within a minute (NOTES.md).
- *Got:* no move. So a team that always keeps a copy of what it hands over is never grouped with its
  partner. Likewise, `cp -p hr/a tax/; cp -p hr/a law/; rm hr/a` logs only the move to law.

**4. A folder that's copied to another team and then binned isn't a move, unless the folder itself
keeps its date.**
- *Input:* with `--exclude .bin`, and hr/c/a dated yesterday,
  `mkdir tax/c; cp -p hr/c/a tax/c/; mv hr/c .bin/`.
- *Right:* a move from hr to tax, since the file keeps its date and its original goes to an excluded
  folder (NOTES.md). It's logged if the copy is made by `cp -a`.
- *Got:* no move.

**5. Two unrelated things of one name are logged as a rename between teams.**
- *Input:* with `--exclude .bin`, `cp -r ../case hr/; sleep 3; mv tax/notes.txt .bin/`. ../case has a
  notes.txt of its own, of another size, and the copy has today's date. Or
  `mkdir -p hr/2027/scans; sleep 3; mv tax/scans ../archive/`.
- *Right:* no move. It's neither a rename between teams nor a new file that keeps an older date.
- *Got:* `tax/notes.txt -> hr/case/notes.txt` as a `file` move, and `tax/scans -> hr/2027/scans` as a
  `folder` move, each in three runs of three. Jobs that do this on three days would join the teams.

**6. A rename between teams is missed straight after its folder was renamed.**
- *Input:* one Python script calls `os.rename("hr/d", "hr/e")`, then `os.rename("hr/e/a", "tax/a")`.
- *Right:* a move from hr to tax, since "a move is a rename between teams" (NOTES.md).
- *Got:* no move, in three runs of three. Two `mv` commands are slow enough, unless the watcher lags.

**7. A new mode counts as a change if the file is dated in the future.**
- *Input:* `touch -d tomorrow hr/a` before the watch, and `chmod 600 hr/a` during it.
- *Right:* no change, since "a new mode or owner doesn't" count (NOTES.md).
- *Got:* hr/a is logged as changed, at its full size.

### For the owner to decide
Each of these was seen, and may be as you want it.
- **Some writes look like idleness.** Nothing is logged for a write through a hard link from outside
  the share, or through a memory map that stays open. A file that two teams link to counts for just
  one. Estimates are then too low, and busy hours are listed as quiet. NOTES.md names these gaps.
- **Removing files, or handing them on, is quiet.** A team that moves a file to another team at 10:00
  every day gets `all week`, though an outage then would stop it.
- **One watched week makes an hour quiet.** With Monday 10:00 unwatched in three weeks of four,
  `week --quiet` gives `all week` and no warning, though `plan` would ask for two.
- **Some handovers are never trade:** one by way of the top of the share or an excluded transfer
  folder, and a copy whose original goes to a recycle bin inside its own team's folder.
- **A mistyped `moved` line is accepted.** After `moved HR`, the plan says `Already moved: HR` and
  books hr again. Also, if agreed.txt ends in a `moved` line with no newline, README's
  `cat held.txt >> agreed.txt` joins the first keep line onto it. Both lines then stop applying, and
  the only sign is an odd name under `Already moved`.
- **Half an hour off UTC, the picture is half an hour early.** In India a change at Monday 10:15 is
  drawn under 9, and 10 shows as having none. `--quiet` rightly leaves out both hours.

## 2027-01-07, second review, of commit 82227c4

The code hasn't changed since the review above, so its bugs still stand. The numbers go on from there.

### What was tried
- **Unreadable folders, on the real kernel,** with a watcher that had to obey file modes. In 600
  random runs of renames, new modes, lag and overflows, a file was then saved in every folder. Each
  was logged or its team was unknown, but for three runs, which led to bug 8.
- **A real watch of a whole hour.** It was seen throughout, and its files were right, with fifty saves
  of one, a rename of 100,000, and saves half a second either side of each end.
- **Running out of watches,** by making that system call fail under strace. It's a failure at the
  start, and lost events later, as it should be.
- **Also the watcher:** a share of 63,000 folders, swaps and renames of folders that fill a batch, two
  minutes of racing removals, reports run while the log is written, logs that lead into the share, and
  more ways of writing a file and of handing one over.
- **The reports, on made-up logs.** 900 estimates matched a separate model, with odd minutes, leads of
  up to a week and a bit, gaps, losses and five zones. Also tried: a log that spans the clocks going
  back, 64 teams under avoids and a limit, forms of `TZ`, and odd speeds and lines. 90 windows for 200
  teams take 13 s, or 51 s with `--lead 7d`.
- **Not tried:** mounts, or the kernel's own limit on watches.

### Bugs, worst first
`hr` and `tax` are teams, and the commands run in the share while it's watched.

**8. A folder that can't be read looks idle, if it took the place of an empty one.**
- *Input:* hr/scans is an empty folder, and ../scans is one that the watcher may not read.
  `mv ../scans hr/`, and then save files in hr/scans.
- *Right:* hr's hours are unknown, since a folder that can't be read "is lost events for its own team"
  (NOTES.md, and rule 2). They are if hr/scans wasn't there before.
- *Got:* no message, no change and no unseen path, in three runs of three. A real hour in which 50 files
  were saved there was listed by `week --quiet` as quiet for hr, and `plan --weeks 1 --lead 30m` gave
  `Move hr in 0s`.

**9. In a past week in which the clocks went back, an hour isn't judged.** It's like bug 1, but the
window can be on any night, and it's the log that has the change of the clocks.
- *Input:* `TZ=Europe/London`, `--speed 40MB/s`, and four whole weeks from Mon 2026-10-12. `maps` saves
  one file of 900 GB, in the hour from Sat 2026-10-24 09:00. The window is `2027-02-07 09:00 2h`.
- *Right:* the earlier copy starts from Sat 09:00, and "weeks are compared at the same time on the
  local clock" (NOTES.md). So that's the worst week, it needs 6h 15m, and `maps` doesn't fit. The
  program says so if the file is saved a week earlier.
- *Got:* `Move maps in 0s`, with `0 files` for Sun 2026-10-25, and exit 0.
- *Second input:* an idle team, with an overflow logged in the hour from Sun 2026-10-25 05:00. The
  window is `2027-02-06 22:00 8h`, which ends at Sun 06:00.
- *Right:* unknown, since lost events "rule that time of the week out" (NOTES.md). `week --quiet` leaves
  that hour out, and so does the plan if the overflow is a week later.
- *Got:* `Move maps in 0s`, and exit 0.

**10. A copy-then-remove move is missed if the file was saved in the last ten seconds.**
- *Input:* `echo x > hr/a; sleep 5; cp -p hr/a tax/; rm hr/a`. That's a job which writes an export and
  then hands it over, between two disks or two network drives.
- *Right:* a move from hr to tax. It's a new file that keeps an older date, and one of its name is
  removed from another team within a minute (NOTES.md).
- *Got:* no move with a wait of 0, 5 or 9 s, and a move with 12 s. So two teams can trade like this every
  day and never be grouped.

**11. A copy-then-remove move is missed if it overwrites the last one.**
- *Input:* hr/a is dated yesterday, and tax/a is last week's. `cp -p hr/a tax/; rm hr/a`.
- *Right:* a move from hr to tax, as it is if tax/a wasn't there, or if the copy is renamed over it.
  NOTES.md does say "a new file", but the spec asks for the files that "move between teams' folders",
  and a regular handover often has the same name each time.
- *Got:* no move.

**12. One rename of a large folder loses the hour for every team.**
- *Input:* hr/cases has 17,000 folders in it, `fs.inotify.max_queued_events` is the usual 16,384, and the
  share is otherwise idle. `mv hr/cases hr/cases-2026`. Moving it to tax does the same, and so does
  `mv hr ../done`, as one might once hr has moved.
- *Right:* hr's files count as changed, and the other teams' hour is seen, as with 16,000 folders. There
  was one rename, and no rush of work.
- *Got:* `unknown, as the kernel's queue overflowed` for every team. A loss rules out each window whose
  lead or length has that hour of the week, whatever the other weeks show.

**13. Under a limit, a team is left out while ten windows stand empty.**
- *Input:* teams t00 to t63, of which team N saves one file of (N + 1) × 10 MB at 10:00 each weekday, for
  four weeks. t00 trades with t01 every Monday, t02 with t03, and t04 with t05. The windows are
  `18:00 4h` on Sun 2027-02-07 and on the next 20 weekdays, at `--speed 40MB/s`. The agreed lines are
  `limit 6` and `avoid 2027-02-08 2027-03-31 t40`.
- *Right:* 64 of 64, since "the plan moves as many teams as it can" (README.md). t40 can only use the
  Sunday, and any of the others can use an empty window. Adding a keep for t40 gives 64 of 64.
- *Got:* `Scheduled 63 of 64 teams`, t40 `over the limit of 6 teams`, and exit 3. The report does say that
  the search was cut short, as README.md allows, but this is the office's own size. `--keep-lines`
  doesn't say it.

### For the owner to decide
Each of these was seen, and may be as you want it.
- **One new folder at the top of the share empties `All teams`.** After somebody makes `New folder`
  there, four idle weeks give `none` in place of `all week`. It's a team with unknown hours, and the
  reports have no `--exclude`.
- **A team whose folder becomes a link drops out without a word.** After
  `mv tax ../disk2; ln -s ../disk2 tax`, the reports no longer have tax. The watcher only names links
  when it starts.
- **Reading a database counts as changing all of it.** A `select` in sqlite3 opens the file for writing,
  so its hour isn't quiet and its whole size is in the estimate. NOTES.md names this rule.
- **Running out of watches is reported as `too many files are open`,** which points to `ulimit -n` and not
  to `fs.inotify.max_user_watches`.

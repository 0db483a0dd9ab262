#!/usr/bin/env python3
"""Makes up the log of an office's last four weeks, and some windows to come.

usage: office.py FOLDER [MORE_TEAMS]

It writes FOLDER/log and FOLDER/windows.txt, in the local time zone.
"""
import json
import random
import sys
from datetime import date, datetime, time, timedelta, timezone
from pathlib import Path

MB = 1_000_000
WEDNESDAY, FRIDAY, SATURDAY = 2, 4, 5

folder = Path(sys.argv[1])
more_teams = int(sys.argv[2]) if len(sys.argv) > 2 else 0
teams = ["hr", "maps", "payroll", "permits"] + [f"team{n:03}" for n in range(more_teams)]
random.seed(1)


def changes_in(local):
    """Yields the path and size of each file that's saved in the hour."""
    day, hour = local.weekday(), local.hour
    if day < SATURDAY and 8 <= hour < 17:
        for team in teams:
            for _ in range(random.randrange(400 if team.startswith("team") else 60)):
                yield f"{team}/cases/{random.randrange(5000)}.odt", random.randrange(40 * MB)
    if day == WEDNESDAY and 20 <= hour < 23:
        for n in range(900):
            yield f"payroll/run/slip{hour}-{n}.pdf", 2 * MB
    if day in (FRIDAY, SATURDAY) and hour == 3:
        for n in range(300):
            yield f"maps/tiles/{n}.tif", random.randrange(1500 * MB, 2000 * MB)
    if day == SATURDAY and 9 <= hour < 13:
        for n in range(20):
            yield f"permits/counter/{hour}-{n}.pdf", MB


def moves_in(local):
    if local.weekday() in (0, 3) and local.hour == 11:
        name = f"timesheets-{local:%m%d}.ods"
        yield {"from": f"hr/out/{name}", "to": f"payroll/in/{name}", "kind": "file"}
    if local.date() == monday - timedelta(days=12) and local.hour == 14:
        yield {"from": "maps/harbor", "to": "permits/harbor", "kind": "folder"}


def entries_in(start):
    local = start.astimezone()
    changes = [{"path": path, "size": size} for path, size in changes_in(local)]
    for minute in range(60):
        batch = {
            "type": "watched",
            "from": (start + timedelta(minutes=minute)).isoformat(),
            "to": (start + timedelta(minutes=minute + 1)).isoformat(),
            "changes": changes[minute::60],
        }
        if minute == 0:
            batch.update(teams=teams, moves=list(moves_in(local)))
        yield batch
    if local.date() == monday - timedelta(days=8) and local.hour == 2:
        yield {"type": "lost", "cause": "overflow"}


monday = date.today() - timedelta(days=date.today().weekday())
end = datetime.combine(monday, time()).astimezone(timezone.utc).replace(minute=0)
(folder / "log").mkdir(parents=True)
for hours_ago in range(28 * 24, 0, -1):
    start = end - timedelta(hours=hours_ago)
    lines = [json.dumps(entry) + "\n" for entry in entries_in(start)]
    (folder / "log" / f"{start:%Y-%m-%dT%H}Z.jsonl").write_text("".join(lines))

with open(folder / "windows.txt", "w") as windows:
    for week in range(1, 2 + more_teams // 20):
        for day, outage in [(2, "20:00 2h"), (5, "09:00 4h"), (6, "06:00 8h")]:
            print(monday + timedelta(weeks=week, days=day), outage, file=windows)

#!/usr/bin/env python3
"""Reads real files between real surveys, and checks what the report makes of the kernel's times."""
import csv
import json
import os
import shutil
import subprocess
import sys
import time
from datetime import datetime, timedelta, timezone
from pathlib import Path

# Choose a zone in which it's about noon, so that the test can't cross midnight.
now = datetime.now(timezone.utc)
os.environ["TZ"] = f"NOON{now.hour - 12}"


def run(arguments, exit_code=0):
    outcome = subprocess.run([os.environ["PROGRAM"], *arguments.split()], capture_output=True, text=True)
    assert outcome.returncode == exit_code, outcome
    return outcome.stdout


def survey(shift_days, exit_code=0):
    """Takes a survey, and moves it by some days, since the test can't wait for them to pass."""
    output = run("survey --menu menu.txt --media media --surveys log", exit_code)
    path = max(Path("log").iterdir())
    saved = json.loads(path.read_text())
    saved["started"] = saved["finished"] = (now + timedelta(days=shift_days)).isoformat()
    for file in saved["sightings"]:  # The files have to be older than the first survey.
        file["state"]["changed"] = "2000" + file["state"]["changed"][4:]
    path.write_text(json.dumps(saved))
    time.sleep(0.05)  # The kernel stamps files by a coarse clock.
    return output


def findings_today():
    rows = csv.reader(run(f"report --surveys log --csv --from {now:%F} --to {now:%F}").splitlines())
    return [why or finding for _, _, finding, why in list(rows)[1:]]


media = Path("media")
media.mkdir()
for name in ["ferry", "mill", "nets", "map"]:
    (media / name).write_text(name)
    os.utime(media / name, (1000, 1000))
os.link(media / "map", media / "same-map")
Path("menu.txt").write_text("Ferry\n - ferry\n - map\nMill\n - mill\n - same-map\nNets\n - nets\n")

output = survey(-1)
if "Access times are updated" not in output:
    Path(os.environ["SKIP_FILE"]).write_text(output)
    sys.exit(0)

(media / "ferry").read_text()
(media / "map").read_text()
survey(1)
assert findings_today() == ["opened", "no sign of use", "no sign of use"], findings_today()

max(Path("log").iterdir()).unlink()
subprocess.check_call(["tar", "cf", "backup.tar", "media"])
survey(1)
assert findings_today() == ["a backup or a scan seems to have read the files"] * 3, findings_today()

# tar skips an empty decoy. This kiosk has too few stories for a burst to give the backup away.
shutil.rmtree("log")
(media / "decoy").touch()
for name in ["ferry", "mill", "decoy"]:
    os.utime(media / name, (1000, 1000))
Path("menu.txt").write_text("! decoy\nFerry\n - ferry\nMill\n - mill\n")

survey(-1, exit_code=1)
subprocess.check_call(["tar", "cf", "backup.tar", "media"])
survey(1, exit_code=1)
assert findings_today() == ["a backup or a scan seems to have read the files"] * 2, findings_today()

# It skips a story's empty file too.
shutil.rmtree("log")
(media / "mill.vtt").touch()
for name in ["ferry", "mill", "mill.vtt"]:
    os.utime(media / name, (1000, 1000))
Path("menu.txt").write_text("Ferry\n - ferry\nMill\n - mill\n - mill.vtt\n")

survey(-1)
subprocess.check_call(["tar", "cf", "backup.tar", "media"])
survey(1)
assert findings_today() == ["a backup or a scan seems to have read the files"] * 2, findings_today()

# Someone tries the program out on files that were copied in a moment ago.
shutil.rmtree("log")
subprocess.check_call(["cp", "-r", "media", "new-media"])
Path("menu.txt").write_text("Ferry\n - ferry\nMill\n - mill\n")
run("survey --menu menu.txt --media new-media --surveys log")
time.sleep(0.05)
Path("new-media/ferry").read_text()
run("survey --menu menu.txt --media new-media --surveys log")
assert findings_today() == ["opened", "the surveys don't cover the whole day"], findings_today()

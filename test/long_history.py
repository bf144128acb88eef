#!/usr/bin/env python3
"""Reports on a year at a large kiosk under relatime, with a backup every week.

Nobody opens every fifth story. To try another size, pass the numbers of stories and days.
"""
import json
import os
import random
import re
import subprocess
import sys
from datetime import datetime, timedelta, timezone
from pathlib import Path

STORIES, DAYS = map(int, sys.argv[1:] or [200, 365])
FILES_PER_STORY = 5
START = datetime(2026, 1, 1, tzinfo=timezone.utc)
LAST_WEEK = START + timedelta(days=DAYS - 7)
INSTALLED = START - timedelta(days=30)

accessed = [INSTALLED] * STORIES


def read(story, at):
    if at - accessed[story] >= timedelta(days=1):
        accessed[story] = at


def save_survey(at):
    sightings = [
        {
            "path": f"{story}/{part}.jpg",
            "owner": {"story": story},
            "state": {
                "id": {"device": 1, "inode": story * FILES_PER_STORY + part},
                "accessed": accessed[story].isoformat(),
                "changed": INSTALLED.isoformat(),
                "recording": "daily",
            },
        }
        for story in range(STORIES)
        for part in range(FILES_PER_STORY)
    ]
    stories = [[f"Story {story}"] for story in range(STORIES)]
    survey = dict(started=at.isoformat(), finished=at.isoformat(), stories=stories, sightings=sightings)
    Path(f"log/survey-{at:%FT%H%M%S.%f}Z.json").write_text(json.dumps(survey))


random.seed(1)
os.mkdir("log")
liked = [story for story in range(STORIES) if story % 5]
backup_days = []
last_opened = {}
for number in range(DAYS):
    day = START + timedelta(days=number)
    save_survey(day + timedelta(minutes=5))
    if number % 7 == 3:
        backup_days.append(f"{day:%F}")
        for story in range(STORIES):
            read(story, day + timedelta(hours=2, seconds=story * 5))
    for minute in sorted(random.sample(range(10 * 60, 17 * 60), 60)):
        story, at = random.choice(liked), day + timedelta(minutes=minute)
        read(story, at)
        if accessed[story] == at and number % 7 != 3 and day < LAST_WEEK:
            last_opened[story] = f"{day:%F}"
save_survey(START + timedelta(days=DAYS))

every_day = (START + timedelta(days=number) for number in range(DAYS))
Path("hours.txt").write_text("".join(f"{day:%F} Tue-Sun 10:00-17:00\n" for day in every_day))


def stories_with(report, words):
    return [int(number) for number in re.findall(rf"Story (\d+): {words}", report)]


for options in [], ["--hours", "hours.txt"]:
    command = [os.environ["PROGRAM"], "report", "--surveys", "log", *options]
    report = subprocess.check_output(command, text=True, env={"TZ": "UTC"})
    assert re.findall(r"(\S+) looks swept", report) == backup_days
    assert stories_with(report, "most recently") == liked
    assert stories_with(report, "no sign of use on any day") == list(range(0, STORIES, 5))
    assert ("read outside opening hours" in report) == bool(options)

# Every story was read by the backups, but only a visit says when it was last opened.
options = ["--from", f"{LAST_WEEK:%F}", "--quiet-days", "1"]
command = [os.environ["PROGRAM"], "report", "--surveys", "log", *options]
report = subprocess.check_output(command, text=True, env={"TZ": "UTC"})
neglected = stories_with(report, "no sign of use on any day")
given = re.findall(r"Story (\d+): .*; last opened before this period on ([\d-]+)", report)
assert given and given == [(str(story), last_opened[story]) for story in neglected if story % 5]

# With no decoy, last week's backup may have been a visit, if relatime recorded it.
warned = re.findall(r"Story (\d+): .*; may have been opened on (\S+)", report)
read_lately = [story for story in neglected if accessed[story] >= LAST_WEEK]
assert warned and warned == [(str(story), f"{accessed[story]:%F}") for story in read_lately]

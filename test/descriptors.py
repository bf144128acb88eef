#!/usr/bin/env python3
"""Gives the program its input through open descriptors, as a shell does."""
import os
import subprocess
from pathlib import Path


def shell(line):
    return subprocess.run(["bash", "-c", line], capture_output=True, text=True)


os.mkdir("media")
Path("media/film").write_text("film")
Path("menu.txt").write_text("Ferry\n - film\n")

SURVEY = '"$PROGRAM" survey --media media --surveys log --menu'
outcome = shell(f"{SURVEY} <(cat menu.txt)")
assert outcome.returncode == 0 and len(os.listdir("log")) == 1, outcome

Path("hours.txt").write_text("Mon-Sun 10:00-17:00\n")
REPORT = '"$PROGRAM" report --surveys log --hours'

# Either input is taken from any kind of descriptor, under any of its names, unless it's media.
for command, source, sign in (SURVEY, "menu.txt", "Saved a survey"), (REPORT, "hours.txt", "- closed"):
    for name, number in ("/dev/stdin", 0), ("/dev/fd/7", 7), ("/proc/self/fd/7", 7):
        run = f"{command} {name}"
        from_file = f"{run} {number}< {source}"
        from_deleted = f"cp {source} gone; {{ rm gone; {run}; }} {number}< gone"
        from_pipe = f"{run} {number}< <(cat {source})"
        for line in from_file, from_deleted, from_pipe:
            outcome = shell(line)
            assert outcome.returncode == 0 and sign in outcome.stdout, outcome

        os.utime("media/film", (1000, 2000))
        refusal = shell(f"{run} {number}< media/film")
        assert refusal.returncode == 2 and "media" in refusal.stderr, refusal
        assert os.stat("media/film").st_atime == 1000

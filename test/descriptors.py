#!/usr/bin/env python3
"""Gives the program its input through open descriptors, as a shell does."""
import os
import subprocess
from pathlib import Path


def shell(line):
    return subprocess.run(["bash", "-c", line], capture_output=True, text=True)


os.mkdir("media")
Path("media/film").write_text("film")
Path("menu.txt").write_text("Ferry\n - film\n")

SURVEY = '"$PROGRAM" survey --media media --surveys log --menu'
outcome = shell(f"{SURVEY} <(cat menu.txt)")
assert outcome.returncode == 0 and len(os.listdir("log")) == 1, outcome

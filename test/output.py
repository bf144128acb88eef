#!/usr/bin/env python3
"""Checks what other programs get from this one: its exit codes and its bytes."""
import os
import subprocess
from pathlib import Path

os.mkdir("media")
Path("media/film").write_text("film")
Path("menu.txt").write_text("Café\n - film\n", encoding="utf-8")

survey = [os.environ["PROGRAM"], *"survey --menu menu.txt --media media --surveys log".split()]
report = [os.environ["PROGRAM"], *"report --surveys log".split()]

with open("/dev/full", "w") as full:
    for command in [survey, survey, report, [*report, "--csv"]]:
        outcome = subprocess.run(command, stdout=full, stderr=subprocess.PIPE, text=True)
        assert outcome.returncode == 2 and "the disk is full" in outcome.stderr, outcome

# Without a byte-order mark, Excel shows Café as CafÃ©.
sheet = subprocess.check_output([*report, "--csv"]).decode()
assert sheet.startswith("\ufeffstory,") and "Café" in sheet, sheet

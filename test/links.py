#!/usr/bin/env python3
"""Surveys real links, which have to be followed wherever the kiosk would follow them."""
import json
import os
import subprocess
from datetime import datetime
from pathlib import Path

os.mkdir("media")
Path("media/map").write_text("map")
os.link("media/map", "elsewhere")
os.link("media/map", "media/hard")
os.symlink("map", "media/relative")
os.symlink(Path("media/map").resolve(), "media/absolute")
os.symlink("../media/map", "media/out-and-back")
os.symlink("../elsewhere", "media/out")
os.symlink("gone", "media/dangling")
os.symlink("loop", "media/loop")

names_of_map = ["map", "hard", "relative", "absolute", "out-and-back", "out"]
unexamined = ["dangling", "loop"]
Path("menu.txt").write_text("".join(f"{name}\n - {name}\n" for name in names_of_map + unexamined))

command = [os.environ["PROGRAM"], *"survey --menu menu.txt --media media --surveys log".split()]
outcome = subprocess.run(command, capture_output=True, text=True)
assert outcome.returncode == 1, outcome

[saved] = Path("log").iterdir()
survey = json.loads(saved.read_text())
assert datetime.fromisoformat(survey["started"]) < datetime.fromisoformat(survey["finished"])

ids = {file["path"]: file["state"]["id"] for file in survey["sightings"] if "state" in file}
stat = os.stat("media/map")
assert ids == dict.fromkeys(names_of_map, {"device": stat.st_dev, "inode": stat.st_ino}), ids
assert all(f"can't examine {name}:" in outcome.stderr for name in unexamined), outcome.stderr

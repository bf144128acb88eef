#!/usr/bin/env python3
"""Has the kernel watch the media folder during surveys, and when a film is given as the menu or hours."""
import ctypes
import json
import os
import struct
import subprocess
from pathlib import Path

IN_ACCESS, IN_MODIFY, IN_ATTRIB, IN_OPEN, IN_ISDIR = 0x1, 0x2, 0x4, 0x20, 0x40000000
LISTING = {IN_ISDIR | IN_OPEN, IN_ISDIR | IN_ACCESS}
EVENT = struct.Struct("iIII")


def has_events(watcher):
    """Says whether anything has happened since the last call, apart from listing a folder."""
    try:
        events = os.read(watcher, 65536)
    except BlockingIOError:
        return False
    while events:
        _, mask, _, name_size = EVENT.unpack_from(events)
        if mask not in LISTING:
            return True
        events = events[EVENT.size + name_size :]
    return False


def watch(path):
    libc = ctypes.CDLL(None)
    watcher = libc.inotify_init1(os.O_NONBLOCK)
    events = IN_ACCESS | IN_MODIFY | IN_ATTRIB | IN_OPEN
    assert libc.inotify_add_watch(watcher, bytes(path), events) >= 0
    return watcher


def command(menu):
    return [os.environ["PROGRAM"], *f"survey --menu {menu} --media media --surveys log".split()]


film = Path("media/ferry.mp4")
film.parent.mkdir()
film.write_text("film")
Path("media/link.mp4").symlink_to("ferry.mp4")
Path("menu.txt").write_text("Ferry\n  - ferry.mp4\n  - link.mp4\n")
os.link(film, "hard")
os.symlink(film, "soft")
os.symlink("hard", "soft-to-hard")
os.utime(film, (1000, 2000))

watcher = watch(film.parent)
runs = [subprocess.Popen(command("menu.txt"), stdout=subprocess.DEVNULL) for _ in range(8)]
assert [run.wait() for run in runs] == [0] * 8
assert len([json.loads(path.read_text()) for path in Path("log").iterdir()]) == 8

assert not has_events(watcher), "a survey touched a media file"
assert film.stat().st_atime == 1000

# Nor is a decoy opened to learn that it's empty.
Path("media/decoy").touch()
Path("with-decoy.txt").write_text("! decoy\nFerry\n  - ferry.mp4\n")
assert has_events(watcher)
outcome = subprocess.run(command("with-decoy.txt"), capture_output=True, text=True)
assert outcome.returncode == 1 and "decoy: it's an empty decoy" in outcome.stderr, outcome
assert not has_events(watcher), "a survey touched the decoy"

# A folder's watch misses a read through a hard link elsewhere, so the film is watched too.
film_watcher = watch(film)
for menu in [film, "hard", "soft", "soft-to-hard"]:
    refusal = subprocess.run(command(menu), capture_output=True, text=True)
    assert not has_events(film_watcher), f"--menu {menu} touched a media file"
    assert film.stat().st_atime == 1000
    assert refusal.returncode == 2 and "outside the media folder" in refusal.stderr, refusal

for hours in [film, "media/link.mp4", "hard", "soft", "soft-to-hard", "media/decoy"]:
    report = [os.environ["PROGRAM"], "report", "--surveys", "log", "--hours", hours]
    refusal = subprocess.run(report, capture_output=True, text=True)
    assert not has_events(film_watcher), f"--hours {hours} touched a media file"
    assert refusal.returncode == 2 and not refusal.stdout, refusal
    assert ("no span" if hours == "media/decoy" else "media files") in refusal.stderr, refusal

assert not has_events(watcher)
film.read_text()
assert has_events(watcher) and has_events(film_watcher), "the watch doesn't work"

# A film that's kept elsewhere is still a media file, if a link in the media folder leads to it.
far_film = Path("disk/mill.mp4")
far_film.parent.mkdir()
far_film.write_text("film")
os.symlink("../disk", "media/town")
far_watcher = watch(far_film)
for menu in ["media/town/mill.mp4", far_film]:
    refusal = subprocess.run(command(menu), capture_output=True, text=True)
    assert not has_events(far_watcher), f"--menu {menu} touched a media file"
    assert refusal.returncode == 2 and "outside the media folder" in refusal.stderr, refusal

# Nor does a report follow a link that's named like a survey.
os.symlink("../media/ferry.mp4", "log/survey-2000-01-01T000000.000000Z.json")
refusal = subprocess.run([os.environ["PROGRAM"], "report", "--surveys", "log"], capture_output=True)
assert refusal.returncode == 2 and not has_events(film_watcher), refusal

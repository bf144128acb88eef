#!/usr/bin/env python3
"""Has the kernel watch the media folder during surveys, and when a film is given as the menu."""
import ctypes
import json
import os
import subprocess
from pathlib import Path

IN_ACCESS, IN_MODIFY, IN_ATTRIB, IN_OPEN = 0x1, 0x2, 0x4, 0x20


def has_events(watcher):
    try:
        return bool(os.read(watcher, 65536))
    except BlockingIOError:
        return False


def watch(path):
    libc = ctypes.CDLL(None)
    watcher = libc.inotify_init1(os.O_NONBLOCK)
    events = IN_ACCESS | IN_MODIFY | IN_ATTRIB | IN_OPEN
    assert libc.inotify_add_watch(watcher, bytes(path), events) >= 0
    return watcher


def command(menu):
    return [os.environ["PROGRAM"], *f"survey --menu {menu} --media media --surveys log".split()]


film = Path("media/ferry.mp4")
film.parent.mkdir()
film.write_text("film")
Path("media/link.mp4").symlink_to("ferry.mp4")
Path("menu.txt").write_text("Ferry\n  - ferry.mp4\n  - link.mp4\n")
os.link(film, "hard")
os.symlink(film, "soft")
os.symlink("hard", "soft-to-hard")
os.utime(film, (1000, 2000))

watcher = watch(film.parent)
runs = [subprocess.Popen(command("menu.txt"), stdout=subprocess.DEVNULL) for _ in range(8)]
assert [run.wait() for run in runs] == [0] * 8
assert len([json.loads(path.read_text()) for path in Path("log").iterdir()]) == 8

assert not has_events(watcher), "a survey touched a media file"
assert film.stat().st_atime == 1000

# The search for a hard link lists the folder, so here it's the film that's watched.
film_watcher = watch(film)
for menu in [film, "hard", "soft", "soft-to-hard"]:
    refusal = subprocess.run(command(menu), capture_output=True, text=True)
    assert not has_events(film_watcher), f"--menu {menu} touched a media file"
    assert film.stat().st_atime == 1000
    assert refusal.returncode == 2 and "outside the media folder" in refusal.stderr, refusal

has_events(watcher)  # This discards the listings.
film.read_text()
assert has_events(watcher) and has_events(film_watcher), "the watch doesn't work"

# A film that's kept elsewhere is still a media file, if a link in the media folder leads to it.
far_film = Path("disk/mill.mp4")
far_film.parent.mkdir()
far_film.write_text("film")
os.symlink("../disk", "media/town")
far_watcher = watch(far_film)
for menu in ["media/town/mill.mp4", far_film]:
    refusal = subprocess.run(command(menu), capture_output=True, text=True)
    assert not has_events(far_watcher), f"--menu {menu} touched a media file"
    assert refusal.returncode == 2 and "outside the media folder" in refusal.stderr, refusal

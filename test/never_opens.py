#!/usr/bin/env python3
"""Has the kernel watch the media folder while several surveys run at once."""
import ctypes
import json
import os
import subprocess
from pathlib import Path

IN_ACCESS, IN_MODIFY, IN_ATTRIB, IN_OPEN = 0x1, 0x2, 0x4, 0x20


def has_events(watcher):
    try:
        return bool(os.read(watcher, 65536))
    except BlockingIOError:
        return False


film = Path("media/ferry.mp4")
film.parent.mkdir()
film.write_text("film")
Path("media/link.mp4").symlink_to("ferry.mp4")
Path("menu.txt").write_text("Ferry\n  - ferry.mp4\n  - link.mp4\n")
os.utime(film, (1000, 2000))

libc = ctypes.CDLL(None)
watcher = libc.inotify_init1(os.O_NONBLOCK)
assert libc.inotify_add_watch(watcher, b"media", IN_ACCESS | IN_MODIFY | IN_ATTRIB | IN_OPEN) >= 0

command = [os.environ["PROGRAM"], *"survey --menu menu.txt --media media --surveys log".split()]
runs = [subprocess.Popen(command, stdout=subprocess.DEVNULL) for _ in range(8)]
assert [run.wait() for run in runs] == [0] * 8
assert len([json.loads(path.read_text()) for path in Path("log").iterdir()]) == 8

assert not has_events(watcher), "a survey touched a media file"
assert film.stat().st_atime == 1000

film.read_text()
assert has_events(watcher), "the watch doesn't work"

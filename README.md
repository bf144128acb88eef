# unopened

Learns from file access times which of a museum kiosk's stories were opened on which days, which
seem neglected and which can't be judged. It runs on Linux, and never opens a media file. Its
results are days, and never visitor counts.

## Running it

Build it with `stet build -o tmp/unopened`, and put that file on the kiosk's PATH.

Describe the kiosk's menu in menu.txt, outside the media folder. A title with titles below it is a
menu, and any other is a story. Each `-` line names a file that the screen reads, from the top of
the media folder. List a file everywhere that it's used, so that shared files can be recognized.

    # The home screen's own files come first.
    - home.jpg
    The harbor
      The last ferry
        - ferry.mp4
        - map.png
      Net menders
        - nets.mp4
    Town map
      - map.png

Take a survey each day, from cron or a timer. Just after midnight leaves the fewest days unknown.
It has to see the disk as the kiosk does, and not through a sandbox that mounts it read-only.

    unopened survey --menu menu.txt --media media --surveys log

Once there are two surveys, ask for a report. It needs only the folder of surveys.

    unopened report --surveys log

After twelve days, one might say:

    Kiosk stories, 2027-03-01 to 2027-03-12
    These are days on which a story's files were read. They aren't visitor counts.

    Evidence
      At the latest survey, access times were updated only daily (relatime).
      2027-03-06 looks swept by a backup or a scan: nearly every file seems to have been read.
      No read at all is on record for 1 day. The kiosk may have been off, or its times frozen.

    Opened
      The harbor > The last ferry: most recently on 2027-03-10

    Seem neglected
      The harbor > Net menders: no sign of use on any day that could be judged (7 of 12)

    Can't be judged
      Town map: it has no file of its own

    March 2027
                        1  2  3  4  5  6  7  8  9 10 11 12
      The harbor
        The last ferry  ?  X  ?  .  .  ?  ?  ?  .  X  ?  ?
        Net menders     ?  .  .  .  .  ?  ?  ?  .  .  .  ?
      Town map          ?  ?  ?  ?  ?  ?  ?  ?  ?  ?  ?  ?

    X opened    . no sign of use    ? unknown

`--from DATE` and `--to DATE` choose a period. `--quiet-days N` sets how many days with no sign of
use make a story seem neglected (7 by default). `--csv` prints a row for each story and day, with
the reason for each unknown one. Days are in the local time zone, or in `TZ`.

The exit code is 0 for success, 1 if a survey was saved with some files unexamined, and 2 for a
failure.

## How it judges the evidence

| Access times are | The sign | What follows |
|-|-|-|
| Frozen | A noatime or read-only mount, or a day with no read of any file | Those days are unknown |
| Updated only daily | A relatime mount, which is Linux's default | No visit is ruled out for 24 hours after a read |
| Only dates | A FAT disk | Every day is unknown |
| Not always kept | lazytime, or a network, overlay or unfamiliar file system | Reads count, but no visit is ruled out |
| Swept | Many stories read in quick succession, nearly every file read, or a decoy read | That day is unknown for every story |

A decoy is a file that backups read and the kiosk never does. Put one that isn't empty among the
media, and list it in the menu as `! decoy.jpg`. It's optional, but without one a very busy day can
be taken for a sweep, and a scan that's both slow and partial can be taken for visitors. If a backup
reads the files every night, every day is unknown, so leave the media out of it.

Two things can make a story wrongly seem neglected, and a survey can't see either: a kiosk that
shows it from a cache of its own, and `chattr +A` on just its files. Before you retire a story, open
it yourself, and check that the next day's report shows that.

## What's proved, and what's tested

The compiler checks that the code which is given the media files' names only looks up their metadata
and real paths. It does that with `O_PATH` handles, which can't read a file or move its access time.

These are proved:
- Within a survey, a file speaks for a story only if nothing else in the menu was found to lead to
  the same file. That only such files mark a story as opened is tested.
- When two looks at a file are compared, a read is reported only if the access time advanced into
  the time between them, and the file didn't change. No read is ruled out that strictatime or
  relatime could have hidden. Reading the mount options, and turning times into days, are only tested.
- A day that was found to be swept is unknown in every story's row. Finding sweeps is only tested.
- A story seems neglected only if no day in the period shows it opened, and enough show no sign of
  use. Unknown days never count.

The rest is tested, including the reports' wording. A simulated kiosk checks the verdicts against
its true visits, and a simulated disk cuts the power during a survey. Scripts check on the real
kernel that surveys raise no open or access event, and that real reads and a real `tar` are told
apart. A report on three years of 5,000 files took 7 seconds and 480 MB, from 1.1 GB of surveys.

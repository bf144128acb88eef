# unopened

Learns from file access times which of a museum kiosk's stories were opened on which days, which
seem neglected and which can't be judged. It runs on Linux, and never opens a media file. Its
results are days, and never visitor counts.

## Running it

Build it with `stet build -o tmp/unopened`, and put that file on the kiosk's PATH.

Describe the kiosk's menu in menu.txt, outside the media folder. A title with titles below it is a
menu, and any other is a story. Each `-` line names a file that the screen reads, from the top of
the media folder. List a file everywhere that it's used, so that shared files can be recognized. A
`#` line is a comment, so to comment out a story, mark its files' lines too. Otherwise they go to the
title above, with no warning.

    # The home screen's own files come first.
    - home.jpg
    The harbor
      The last ferry
        - ferry.mp4
        - map.png
      Net menders
        - nets.mp4
    Town map
      - map.png

Take a survey each day, from cron or a timer. Just after midnight, with the kiosk idle for an hour,
leaves the fewest days unknown. It has to see the disk as the kiosk does, and not through a sandbox
that mounts it read-only.

    unopened survey --menu menu.txt --media media --surveys log

Once there are two surveys, ask for a report. It needs only the folder of surveys. That folder may
be a link, but a survey that's moved out of it and linked back stops the report.

    unopened report --surveys log

After twelve days, one might say:

    Kiosk stories, 2027-03-01 to 2027-03-12
    These are days on which a story's files were read. They aren't visitor counts.

    Evidence
      At the latest survey, access times were updated only daily (relatime).
      2027-03-06 looks swept by a backup or a scan: nearly every file seems to have been read.
      No read at all is on record for 1 day. The kiosk may have been off, or its times frozen.

    Opened
      The harbor > The last ferry: most recently on 2027-03-10

    Seem neglected
      The harbor > Net menders: no sign of use on any day that could be judged (7 of 12); may have been opened on 2027-03-06

    Can't be judged
      Town map: it has no file of its own

    March 2027
                        1  2  3  4  5  6  7  8  9 10 11 12
      The harbor
        The last ferry  ?  X  ?  .  .  ?  ?  ?  .  X  ?  ?
        Net menders     ?  .  .  .  .  ?  ?  ?  .  .  .  ?
      Town map          ?  ?  ?  ?  ?  ?  ?  ?  ?  ?  ?  ?

    X opened    . no sign of use    ? unknown

`--from DATE` and `--to DATE` choose a period. `--quiet-days N` sets how many days with no sign of
use make a story seem neglected (7 by default). `--csv` prints a row for each story and day, with
the reason for each unknown one. Days are in the local time zone, or in `TZ`.

The exit code is 0 for success, 1 if a survey was saved with some files unexamined or a decoy empty,
and 2 for a failure.

## When a neglected story was last opened

If the surveys show that a neglected story was opened before the period, its line gives the latest
such day. The first survey's access times count too, so that can be months before the surveys began.

    Nets: no sign of use on any day that could be judged (8 of 10); last opened before this period on 2026-11-03

**The story may have been opened since that day without the surveys showing it,** as on a day that
was unknown, or while its disk was frozen. A line with no day doesn't mean that it was never opened.

- As in the calendar, a shared file, a day that looks swept and a read outside opening hours prove no
  visit, and nor does a file that was replaced, changed, added or dropped between two surveys. The
  day is that of the latest read that's left.
- An access time in the first survey counts if it's after the file's ctime, and the disk wasn't frozen
  or FAT. A new file's only says when it was copied in. One after the survey's start doesn't count.
- An old read looks swept if nearly every other file has been read or copied in since, because a
  backup would have left the same traces. So the story that's been quiet longest may get no day,
  unless a decoy was already in place then.
- If any listed path was denied or was a folder in the first survey, none of its access times count.
  A report on a later period doesn't say so.
- An incremental backup can pass for the last opening, as when it read a new story's files alone.
- Nothing records what came before the first survey, so its menu and its mounts are taken to have
  applied then. With `--hours`, the file has to cover those dates too.

## When a neglected story may have been opened

A read is *on record* if any one survey holds an access time that's after the file's ctime and no
later than that survey's start, on a disk that wasn't frozen or FAT. That may prove no visit, as when
its day looks swept, or the file was replaced or missing. But it could have been one, so a neglected
story's line gives the period's latest day with such a read.

    Nets: no sign of use on any day that could be judged (9 of 15); may have been opened on 2027-03-11

The file has to be the story's own in that survey, and the museum open at the time. Days on which a
decoy was read are passed over. The words change no heading, mark or spreadsheet row.

**A backup can cause these words too.** A decoy helps, and so do hours, if backups run while the museum
is closed.

## Opening hours

`report --hours hours.txt` judges the days by the museum's opening hours, for old surveys too.

    # Closed on Mondays, and open late on summer Fridays.
    Tue-Sun 10:00-17:00
    2027-06-01..2027-08-31 Fri 10:00-17:00 19:00-22:00
    2027-12-25 closed

A line starts with dates, weekdays or both, and then both have to fit. Ranges include both ends, and
weekdays may wrap, as in `Sat-Mon`. Then comes `closed`, or spans on the local clock, in order and
not overlapping. A span leaves out its end, which is `24:00` at the latest. The last line that covers
a day decides it, and a day that none covers is closed. A file with a bad line or no span is refused.

- Only a read at an open moment proves a visit. One that would have proved a visit without the hours
  is set aside. The Evidence counts the days with such reads, and a story that wasn't opened gives
  its last.
- A visit has to be ruled out only while the museum was open. The first and last surveys' days, days
  with no read at any hour, and days out of the menu while open still can't show no sign of use.
- A closed day is `-`, or `closed` in the spreadsheet, and never counts toward neglect.
- Sweeps are found from reads at all hours, and a swept day is unknown even if it was closed.

The hours can't mend these:
- A nightly sweep still makes every day unknown.
- A read after closing may have overwritten a visit. Under relatime, a read also hides any in the
  next 24 hours, so a scan at 3 a.m. costs that day, and one every night costs them all.
- A scan or a staff preview during opening hours can still pass for a visit.
- Wrong hours give wrong verdicts. A visit at an evening event that isn't listed is set aside, and
  a closure that isn't listed can count against a story. So keep past hours in the file, with their
  dates, and run the report in the museum's time zone.

## How it judges the evidence

| Access times are | The sign | What follows |
|-|-|-|
| Frozen | A noatime or read-only mount, or a day with no read of any file | Those days are unknown |
| Updated only daily | A relatime mount, which is Linux's default | No visit is ruled out for 24 hours after a read |
| Only dates | A FAT disk | Every day is unknown |
| Not always kept | lazytime, or a network, overlay or unfamiliar file system | Reads count, but no visit is ruled out |
| Swept | Many stories read in quick succession, nearly every file read, or a decoy read | That day is unknown for every story |

A decoy is a file that backups read and the kiosk never does. Put one among the media that isn't
empty, sparse or a link, and list it in the menu as `! decoy.jpg`. It's optional, but without one a
very busy day can be taken for a sweep. A scan that skips the decoy, as an incremental backup does,
can still be taken for visitors. If a backup reads the files every night, hardly any day can be
judged, so leave the media out of it.

tar skips empty files, so a survey ignores an empty decoy, names it on standard error and exits
with 1. Any other empty file is surveyed as usual, and its reads count, but it never counts as left
alone. Surveys that an older build saved can't say what was empty. In those, an empty file still
counts as left alone, and can make a full backup pass for visitors.

A backup may also skip a sparse file, as `cp -a` and `tar -S` do with one made by `truncate`, or a link
out of the media folder, as `tar` does. A survey gives no warning of those, and they count as left
alone. So they can hide a backup that would be caught without them, especially as the decoy.

A listed path that's denied or is a folder could lead to any story's file, so no story is judged on
either side of the survey that noted it. The report's Evidence ends with the first five such paths,
and counts the rest. A path that's just missing gets no line. Nor does one that only made a nearby
day look swept, by hiding what visitors left alone.

    school.mp4 couldn't be examined, most recently on 2027-03-04, so no story could be judged then.

Four things that a survey can't see can make a story wrongly seem neglected:
- A kiosk that shows it from a cache of its own.
- Visits that read only its shared files, as when its only own file is optional subtitles.
- `chattr +A` on just its files.
- A disk that's frozen for part of a day, but not at the surveys on either side.

So can visits that are taken for a sweep, though its line then says that it may have been opened:
- With no decoy, each visit to the only quiet story looks like one, if all the rest are used daily.
- Even with a decoy, so does one visitor who browses three quiet stories within ten minutes, if few
  others are quiet.
- Listing new stories can turn a day from weeks ago into one, if their files were read together then.

And so can respelling its title, or that of a menu above it. That starts a new history, and nothing
ties it to the visits under the old name.

Before you retire a story, open it yourself, and check that the next day's report says that it was
opened, or may have been.

Three things can make a story wrongly seem opened:
- A backup that looks like visitors. That can be a partial or incremental one, one that skips sparse
  files or links, one that takes over an hour, one whose traces the story's disk lost, or one that had
  only just begun at the latest survey. It can also be one that missed new files, because they were
  copied in or changed just as it began, or were moved in later with their folder.
- A file that's shared without a survey seeing it, because the menu leaves out or misspells a use,
  or a link came and went between two surveys. So mend whatever a survey says that it can't examine.
- Anyone else who reads the story's file, as when staff preview it.

## What's proved, and what's tested

The rules below are proved of the findings that both reports are printed from, for any surveys, hours
and time zone. The claims are in src/report.stet. They use three terms:
- A file is a story's *own* if a survey found nothing else in the menu that uses it, by the same path
  or through a link. No file is, in a survey that noted a path as denied or as a folder.
- A moment is *open* if the local clock is then within that day's hours, or no hours are given.
- The surveys *around* a moment are two in a row that it falls between or during.

The rules:
- **A shared file proves no visit, and nor does a read while closed.** A story is opened on a day
  only if a file's access time advanced to an open moment of that day, between two surveys in a row.
  At both, the file was the story's own, had the same inode and ctime, and wasn't on a frozen or FAT
  disk. The only other way for a story to be opened is by the next rule.
- **A visit just before the first survey counts.** If that survey has a read of a story's own file on
  record, at an open moment of the day that it started, the story is opened on that day, unless it's
  swept.
- **No hidden visit is ruled out.** A story shows no sign of use only on a day after the first
  survey's and before the last's, and only if a visit is ruled out at each of its open moments. For
  that, the story needs files of its own, the same ones in both surveys around the moment, and their
  access times must rule out a read then.
  - This assumes that strictatime records every read, and relatime any that's over 24 hours after
    the last that it recorded. It doesn't cover the four things above that a survey can't see.
  - The proof goes by how the disk was mounted at the later survey. That a day is also unknown if
    just the earlier one found the disk frozen or FAT is only tested.
  - That a day out of the menu never counts against a story is proved with `--hours`, and only
    tested without.
- **A closed day never counts.** A day with no opening hours is closed for every story, unless it's
  swept. A day with an open moment is never closed. That a day is closed if the clocks skip all of
  its hours is only tested.
- **A swept day is unknown.** Each day that a detected sweep touches is unknown for every story. A
  sweep takes in the whole run of reads around its sign, up to a pause of over an hour on each side.
  Gathering the reads and recognizing the signs are only tested.
- **A day with a read on record isn't said to have none,** in the Evidence or as the reason that it's
  unknown. That goes for a read of any listed file, at any hour. That a day with none can't show no
  sign of use is only tested.
- **Unknown days never count.** A story seems neglected exactly when no day in the period shows it
  opened, and at least `--quiet-days` show no sign of use.
- **No story in the latest menu is left out.**
- **A story's last opening is before the period, and rests on its own file.** No detected sweep
  touches that day. The read either meets the first rule, or is an access time in the first survey.
  That time has to be open, after the file's ctime, no later than the survey's start, and on a disk
  that wasn't frozen or FAT.
- **The last opening is the latest that's known.** If a day before the period would be marked as
  opened, that day or a later one is given. The same goes for a day with such a time in the first
  survey, unless it's marked as swept.
- **A neglected story's reads on record aren't ignored.** It may have been opened on the period's
  latest day with a read on record, at an open moment, of a file that was its own in that survey. Only
  days whose sign is a decoy's read are passed over. If no day is left, none is given. Which sign a day
  gets is only tested.
- **A path that stops a day from being judged is reported.** If the surveys around any moment of the
  period noted a path as denied or as a folder, it's in the list that the Evidence is written from.
  That no other path is listed, their order and dates, and naming just five are only tested.

These proofs guard against wrong findings, and don't promise that there are any. Calling every day
swept, and so giving no last opening, would satisfy them. These are only tested:
- that days do get judged, and last openings do get given
- reading the menu, the mount options and the hours, including which days a line of hours covers
- taking and loading surveys, passing on the options, and choosing the period's days
- choosing an unknown day's reason, listing the reads that are set aside, and printing the reports

The next rules cover how the program reaches files. package.stet lets it write only among the
surveys, but doesn't limit where it reads, since links in the media folder can lead anywhere.
- **Media files are only looked up.** The compiler checks that the code which examines them only
  lists folders, and looks up metadata and real paths. The lookups use `O_PATH` handles, which can't
  read a file or move its access time.
- **The menu isn't a media file.** That's checked on every run, and it's proved that the menu is
  read only after the check has passed. The check itself is only tested. It searches the media
  folder, and whatever that links to, for the menu's device and inode. It can miss a link in a part
  that can't be listed, and it believes `--media`. A report reads whatever in its folder is named
  like a survey, even a hard link to a media file.
- **Nor is the file of hours.** It's proved that it's read only after two checks have passed, which
  are themselves only tested: that it isn't empty, as a decoy could be, and that the latest survey
  didn't see it, under any name. They miss a media file that the survey didn't list or couldn't
  examine, or that's newer, so `--hours` would open that. They can also refuse hours that were saved
  just after a media file was deleted. The message then says to take a new survey, which clears it.
- **Nothing is replaced or removed.** The compiler checks that the program only makes folders, locks
  one and saves files under new names. Surviving a crash or a power cut is tested on a simulated disk.

A simulated kiosk checks the verdicts against its true visits. It has changes to and from summer
time, a decoy, a link that's pointed elsewhere or denied, missing and replaced files, chmods,
remounts, menu edits, and slow surveys and backups that overlap visits and each other. Its backups
read every file, and take up to an hour. A day may wrongly show as opened there only if a file was
copied in or changed behind a running backup. Each day that the denied link costs has to name it,
unless that day looks swept. Under drawn hours, it also checks that the same days are swept as
without them, and that no opening is added. The day on which a story was last opened has to be one
with a true visit, with the same exception for backups, and hours mustn't make it later. A plain
model of the reads on record checks the day that's printed after "may have been opened", and which
days have no read at all.

Drawn menus check that listing an empty decoy changes nothing that a survey saves, and that other
empty files change no sweep if nothing reads them. Drawn ways of copying files in check that a visit
to them is no sweep, and that a read of them all is one.

Scripts check on the real kernel that surveys raise no open or access event on a media file, even if
it's an empty decoy or is given as the menu or the hours, that links are recognized, and that real
reads and a real `tar` are told apart. They also pipe in the menu and the hours. A report on three
years of 5,000 files took 8 seconds and 490 MB, from 1.1 GB of surveys. With a line of hours for each
day, it took 12 seconds and 510 MB.

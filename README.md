# unopened

A museum's kiosk may keep no log, but its disk notes when each media file was last read. `unopened`
takes a daily survey of those access times, and tells curators which stories were opened on which
days, which seem neglected and which can't be judged. It runs on Linux, and never opens a media
file. Its results are days, and never visitor counts. Read [the limits](#limits) before you retire
a story.

## Try it

Build it in this folder with `stet build -o tmp/unopened`, and put it on your PATH with
`export PATH="$PWD/tmp:$PATH"`.

Then run these lines in an empty folder. That has to be on a disk that records access times, such as
ext4, XFS or Btrfs with Linux's default option, `relatime`. A FAT disk or a `noatime` mount won't do.

```sh
mkdir media
for name in ferry nets mill; do echo "$name" > "media/$name.mp4"; done
cat > menu.txt <<'END'
The last ferry
  - ferry.mp4
Net menders
  - nets.mp4
The old mill
  - mill.mp4
END
unopened survey --menu menu.txt --media media --surveys log
sleep 1
cat media/ferry.mp4 > /dev/null  # A visitor opens a story.
unopened survey --menu menu.txt --media media --surveys log
unopened report --surveys log
```

Each survey says that it was saved, and how the disk keeps access times. The report looks like this,
though your date will differ.

```text
Kiosk stories, 2027-01-08 to 2027-01-08
These are days on which a story's files were read. They aren't visitor counts.

Evidence
  At the latest survey, access times were updated only daily (relatime).

Opened
  The last ferry: most recently on 2027-01-08

Can't be judged
  Net menders: the surveys don't cover the whole day
  The old mill: the surveys don't cover the whole day

January 2027
                  8
  The last ferry  X
  Net menders     ?
  The old mill    ?

X opened    . no sign of use    ? unknown
```

## Use it on a kiosk

**Describe the menu** in a file outside the media folder. A title with titles below it is a menu,
and any other is a story. Each `-` line names a file that the screen reads, from the top of the media
folder. List a file everywhere that it's used, since a shared file proves no visit. A file that
nothing else in the menu uses, by the same path or through a link, is its story's *own*.

    # This is a comment. The home screen's files come first.
    - home.jpg
    ! decoy.jpg
    The harbor
      The last ferry
        - ferry.mp4
        - map.png
    Town map
      - map.png

A `!` line names a *decoy*, which is a file among the media that backups read and the kiosk never
does. It's optional, but it helps to tell a backup from visitors. Use an ordinary file that isn't
empty. A survey ignores an empty decoy, and names it on standard error.

**Take a survey each day,** from cron or a timer. The best time is just after midnight, when the
kiosk has been idle for an hour. The survey has to see the disk as the kiosk does, and not through a
sandbox that mounts it read-only.

**Ask for a report** once there are two surveys. It needs only their folder. `--from DATE` and
`--to DATE` choose a period. `--quiet-days N` sets how many days with no sign of use make a story
seem neglected, which is 7 by default. `--csv` prints a row for each story and day, with the reason
for each unknown one. Days are in the local time zone, or in `TZ`.

The exit code is 0 for success, 1 if a survey was saved with some files unexamined or a decoy empty,
and 2 for a failure.

### Opening hours

`report --hours hours.txt` judges the days by the museum's opening hours, for old surveys too.

    # Closed on Mondays, and open late on summer Fridays.
    Tue-Sun 10:00-17:00
    2027-06-01..2027-08-31 Fri 10:00-17:00 19:00-22:00
    2027-12-25 closed

A line starts with dates, weekdays or both, and then both have to fit. Ranges include both ends, and
weekdays may wrap, as in `Sat-Mon`. Then comes `closed`, or spans on the local clock, in order and
not overlapping. A span leaves out its end, which is `24:00` at the latest. The last line that covers
a day decides it, and a day that none covers is closed. A file with a bad line or no span is refused.

With hours, a visit has to be ruled out only while the museum was open, and a read while it was closed
is set aside if it would have proved a visit. The report counts the days with such reads, and gives
the last for a story that wasn't opened. A closed day is `-`, or `closed` in the spreadsheet.

### How it judges the evidence

| Access times are | The sign | What follows |
|-|-|-|
| Frozen | A noatime or read-only mount, or a day with no read of any file at any hour | Those days are unknown |
| Updated only daily | A relatime mount | No visit is ruled out for 24 hours after a read |
| Only dates | A FAT disk | Every day is unknown |
| Not always kept | lazytime, or a network, overlay or unfamiliar file system | Reads count, but no visit is ruled out |
| Swept by a backup or a scan | Many stories read in quick succession, nearly every file read, or a decoy read, at any hour | That day is unknown for every story, even if it was closed |

A neglected story's line can also give two dates.

    Nets: no sign of use on any day that could be judged (7 of 13); last opened before this period on 2026-11-03; may have been opened on 2027-03-05

The first is its latest known visit before the period. The first survey's access times count, so that
can be months before the surveys began. The second is the period's latest day with a read that proves
no visit but could have been one, as when the day looks swept or the file was replaced or missing.

## Limits

Before you retire a story, check these. Then open it yourself, and see that the next day's report
says that it was opened, or may have been.

**A story can wrongly seem neglected.**
- A survey can't see a visit if the kiosk shows the story from a cache of its own, if the visit reads
  only shared files (as when the story's only own file is optional subtitles), if just its files have
  `chattr +A`, or if the disk is frozen for part of a day but not at the surveys on either side.
- Visits can be taken for a sweep, though the story's line then says that it may have been opened.
  With no decoy, that can happen on a very busy day, and happens at each visit to the only quiet story
  if the rest are used daily. Even with a decoy, it happens if one visitor browses three quiet stories
  within ten minutes, and few others are quiet. Listing new stories can also turn a day from weeks ago
  into a sweep, if their files were read together then.
- Respelling its title, or that of a menu above it, starts a new history. Nothing ties that to the
  visits under the old name.
- Wrong hours give wrong verdicts. A visit at an evening event that isn't listed is set aside, and a
  closure that isn't listed can count against a story. So keep past hours in the file, with their
  dates, and run the report in the museum's time zone.

**A story can wrongly seem opened.**
- Anyone else who reads its file can pass for a visitor, as when staff preview it. Hours don't help
  with a preview or a scan while the museum is open.
- A backup can pass for visitors if it's partial or incremental and so skips the decoy, if it takes
  over an hour, if the story's disk lost its traces, or if it had only just begun at the latest survey.
  So can one that missed new files, because they were copied in or changed just as it began, or were
  moved in later with their folder.
- A file that a backup skips can hide a backup that would be caught without it, especially as the
  decoy. `cp -a` and `tar -S` skip a sparse file made by `truncate`, and `tar` skips a link out of the
  media folder. A survey gives no warning of those. `tar` skips empty files too, but they can hide a
  backup only in surveys from an older build, which didn't note what was empty.
- A file can be shared without a survey seeing it, because the menu leaves out or misspells a use, or
  a link came and went between two surveys. So mend whatever a survey says that it can't examine.
- If you comment out a story's title and not its files, they go to the title above with no warning.

**Some days can't be judged.**
- The first and last surveys' days can't show no sign of use, even with hours. Nor can a day on which
  nothing was read, or one on which the story was out of the menu while the museum was open.
- If a backup reads the files every night, hardly any day can be judged, even with hours. So leave the
  media out of it.
- A read after closing may have overwritten a visit. Under relatime, a read also hides any in the
  next 24 hours, so a scan at 3 a.m. costs that day, and one every night costs them all.
- A listed path that's denied or is a folder could lead to any story's file, so no story is judged on
  either side of the survey that noted it. The report's Evidence ends with the first five such paths,
  and counts the rest. A path that's just missing casts no such doubt, and gets no line. Nor is there
  a line for one that only made a nearby day look swept, by hiding what visitors left alone.

**A neglected story's dates can mislead.**
- It may have been opened since its last opening without the surveys showing it, as on an unknown day
  or while its disk was frozen. A line with no date doesn't mean that it was never opened.
- An old read looks swept if nearly every other file has been read or copied in since, because a
  backup would have left the same traces. So the story that's been quiet longest may get no last
  opening, unless a decoy was already in place then.
- If any listed path was denied or was a folder in the first survey, none of that survey's access
  times gives a last opening. A report on a later period doesn't say so.
- Nothing records what came before the first survey, so its menu and its mounts are taken to have
  applied then. The file of hours has to cover those dates too.
- An incremental backup can pass for the last opening, as when it read a new story's files alone. Any
  backup can cause "may have been opened". A decoy helps with that, and so do hours, if backups run
  while the museum is closed.

**A slip can get a media file opened, or stop a report.**
- A menu that's among the media is refused. That check believes `--media`, and can miss a link in a
  part of the media that can't be listed.
- A file of hours is refused if it's empty or the latest survey saw it. So `--hours` would open a
  media file that the survey didn't list or couldn't examine, or that's newer. It can also refuse
  hours that were saved just after a media file was deleted, until you take a new survey.
- A report reads whatever in its folder is named like a survey, even a hard link to a media file.
- The folder of surveys may be a link, but a survey that's moved out and linked back stops the report.
- An older build can't read a newer survey that notes an empty file, so update the machine that makes
  the reports along with the kiosk.

## What is proved

`stet prove` proves these rules of the findings that both reports are printed from, for any surveys,
hours and time zone. The claims are in src/report.stet, and use these terms.
- No file is a story's *own* in a survey that noted a path as denied or as a folder.
- A moment is *open* if the local clock is then within that day's hours, or no hours are given.
- The surveys *around* a moment are two in a row that it falls between or during.
- A read is *on record* if a survey holds an access time that's after the file's ctime (when it was
  copied in or changed) and no later than that survey's start, on a disk that wasn't frozen or FAT.

The rules guard against wrong findings, and don't promise that there are any. Calling every day swept
would satisfy them.
- **A shared file proves no visit, and nor does a read while closed.** A story is opened on a day
  only if a file's access time advanced to an open moment of that day, between two surveys in a row.
  At both, the file was the story's own, had the same inode and ctime, and wasn't on a frozen or FAT
  disk. The only other way for a story to be opened is by the next rule.
- **A visit just before the first survey counts.** If that survey has a read of a story's own file on
  record, at an open moment of the day that it started, the story is opened on that day, unless it's
  swept.
- **No hidden visit is ruled out.** A story shows no sign of use only on a day after the first
  survey's and before the last's, and only if a visit is ruled out at each of its open moments. For
  that, the story needs files of its own, the same ones in both surveys around the moment, and their
  access times must rule out a read then. This assumes that strictatime records every read, and
  relatime any that's over 24 hours after the last that it recorded. It goes by the later survey's
  mounts, and covers a moment when the story was in neither survey's menu only if hours are given.
- **A closed day never counts.** A day with no opening hours is closed for every story, unless it's
  swept. A day with an open moment is never closed.
- **A swept day is unknown.** Each day that a detected sweep touches is unknown for every story. A
  sweep takes in the whole run of reads around its sign, up to a pause of over an hour on each side.
- **A day with a read on record isn't said to have none,** in the Evidence or as the reason that it's
  unknown. That goes for a read of any listed file, at any hour.
- **Unknown days never count.** A story seems neglected exactly when no day in the period shows it
  opened, and at least `--quiet-days` show no sign of use.
- **No story in the latest menu is left out.**
- **A story's last opening is before the period, and rests on its own file.** No detected sweep
  touches that day. The read either meets the first rule, or is on record in the first survey and at
  an open moment.
- **The last opening is the latest that's known.** If a day before the period would be marked as
  opened, that day or a later one is given. The same goes for a day with such a read in the first
  survey, unless it's marked as swept.
- **A neglected story's reads on record aren't ignored.** It may have been opened on the period's
  latest day with a read on record, at an open moment, of a file that was its own in that survey. Only
  days whose sign is a decoy's read are passed over. If no day is left, none is given.
- **A path that stops a day from being judged is reported.** If the surveys around any moment of the
  period noted a path as denied or as a folder, it's in the list that the Evidence is written from.

Three more rules cover how the program reaches files. package.stet lets it write only among the
surveys, but doesn't limit where it reads, since links in the media folder can lead anywhere.
- **Media files are only looked up.** The code that examines them only lists folders, and looks up
  metadata and real paths. The lookups use `O_PATH` handles, which can't read a file or move its
  access time.
- **The menu and the hours are read only after passing the checks** that they aren't media, which are
  made on every run.
- **Nothing is replaced or removed.** The program's only writes are to make folders, lock one and save
  files under new names.

## What is only tested

`stet test --scripts` tests these, and no proof covers them.
- Days do get judged, and last openings do get given.
- The menu, the mount options and the hours are read correctly, including which days a line covers.
- The checks on the menu and the hours recognize a media file under any of its names.
- Surveys are taken and loaded correctly, and survive a crash or a power cut on a simulated disk.
- Reads are gathered, the signs of a sweep are recognized, and each swept day gets its surest sign.
- A day can't show no sign of use if no file was read on it, if just the earlier survey found the disk
  frozen or FAT, or if the story was out of the menu and no hours are given.
- A day is closed if the clocks skip all of its hours.
- The options are passed on, and the right period, reasons and reads set aside are chosen.
- The Evidence lists no other unexamined path, orders and dates them, and names just five.
- The reports print the findings correctly.

The tests in src/end_to_end/ run the commands on a simulated machine. Those in src/simulation/ hold
the verdicts and dates to a simulated kiosk's true visits, and to a plain model of its reads on record.
That kiosk has drawn hours, summer time, a decoy, a link that moves or is denied, missing and changed
files, remounts, menu edits, and slow surveys and backups that overlap visits and each other. Its
backups read every file within an hour, and may pass for a visit only if a file was copied in or
changed behind one.

The scripts in test/ check on the real kernel that no media file is opened or read, that links are
recognized, that real reads and a real `tar` are told apart, and that the menu and the hours can be
piped in. A report on three years of 5,000 files took about 8 seconds and 450 MB, from 1.1 GB of
surveys. With a line of hours for each day, it took about 12 seconds and 460 MB.

# Notes

## Open questions
None.

## Rules that must always hold
1. Media files are never opened, not even to learn that one is empty, and never changed.
2. A file that several stories share never proves a visit to any one of them.
3. A day with a detected sweep is unknown for every story.
4. Results are never presented as visitor counts.
5. A story is never called unopened on a day when the access times could have hidden a visit. With
   `--hours`, that means a visit during opening hours, even when the clocks change.
6. A story that's known to have been opened in the period is never called neglected, and unknown days
   never count against a story.
7. A saved survey is never lost or altered, even by a crash or a second run.
8. Whenever a denied path or a folder leaves a day of the period unjudged, the report that curators
   read names or counts that path. It needn't for a day that the path only helped to look swept.
9. An empty decoy, or any other empty file that nothing reads, never hides a sweep that would be
   caught without it.
10. A read while the museum is closed never proves a visit, and a closed day never counts against a
    story.
11. Giving hours never hides a sweep, shows an opening that isn't shown without them, or makes a
    story's last opening later. It can make that earlier.
12. The day on which a neglected story was last opened is always before the period.
13. A neglected story's line always gives the period's latest day with a read on record, at an open
    moment, of a file that was its own in that survey, passing over days whose sign is "a decoy was
    read". A shared file never supplies that day.

## Other rules
These are the rules that neither SPEC.md nor README.md gives.

### The menu
- A kiosk's own format has to be converted to the outline, as by `--menu <(convert)`.
- A menu is refused if a line like `#1 Dock`, with no space after the `#`, has lines indented below
  it, since it could be a comment or a title. Indents have to be plain spaces.
- A story is known by its titles from the home screen down, so moving it starts a new history too.
  One that has left the menu is still listed for a period in which it was there.

### What counts as media
- Links in the media folder are followed wherever they lead, and what they reach counts as media.
- The media is searched for the menu's device and inode. A menu that has other hard links is refused
  if any part of the media can't be searched.
- The hours file is taken for media if it has the inode of a file in the latest survey, and that
  file's device, ctime or access time, since device numbers can change at a restart. The refusal says
  to take a new survey. An empty one is refused unopened, since it could be an empty decoy.

### Surveys
- No survey is saved if no media file is found, the disk fails, or the clock is behind the latest
  one. One whose summary can't be printed is still saved, though it exits with 2.
- A file is empty if it has 0 bytes after following links. A survey is saved as if an empty decoy's
  line weren't in the menu, so a story that lists the same file keeps it as its own. Any other empty
  file is surveyed as usual, and its reads count.
- A damaged survey stops a report, which names it.
- A survey with no `unidentified` list, from an older build, has its denied paths taken for missing.

### Judging a day
- A file proves nothing between two surveys if its inode or ctime changed, as after a chmod or a
  backup that restores access times, or if its access time went back or lies in the future.
- A read while a survey is running proves no visit, since a link could have changed meanwhile.
- Any listed file's read shows that the kiosk was on that day, even if it proves no visit, or the file
  was first listed later. It has to be on record, or show as an advance between two surveys in a row.
- Quiet days count toward neglect even if the story's files have never been seen to record a read.
- Without `--hours`, a day out of the menu is unknown, unless clocks that go back past midnight split
  it in two and the story was listed for one piece. No time zone does that today. With `--hours`, a day
  that it was out for while open, and may have been in for while closed, is unknown because "its files
  or its place in the menu changed".

### Sweeps
- Reads with no pause of over an hour form a run. A run is a sweep if it has a decoy, 3 stories in 2
  seconds, half the stories in 10 minutes (at least 3, and 20 are always enough), or 90% of the files
  with no decoy left alone. Files that couldn't have shown a read are left out of those shares.
- Those signs lean toward calling a busy day unknown, even where that costs a busy kiosk some days.
  Nothing more is guessed about incremental backups, nightly ones that take hours, or disks that lose
  traces.
- A read counts toward a sweep even if the file's ctime moved afterward. So copying many files in
  again can look like one, if they get their old inodes back.

### Files that a run left alone
- Whether a run left a file alone is judged by the first survey that's over an hour after it, or by
  the latest until there's one. So the next survey can turn an opened day into a swept one.
- A file that was copied in before a run's first recorded read, and hasn't been read since, counts,
  however recently it was copied. Its ctime is taken for the time of the copy, so a chmod counts as one
  too. Under relatime, a file whose first read is known to have come later counts as well. None of this
  applies if, since the copy, a survey couldn't examine the path, found it frozen or leading to another
  file, or found that any frozen disk had begun to record reads again.
- An empty file never counts. Nor does one on a disk that may lose access times, if the run read a
  story on a dependable disk.

### Opening hours
- The file is UTF-8, and its words are written just as in `2027-03-01`, `Mon`, `09:00` and `closed`. A
  comment needs a line of its own. A span may start where the one before it ends, and `Mon-Mon` is one
  day. A file gives a span if any line has one, even a line that decides no day.
- A read on a swept day isn't set aside, since it would have proved no visit anyway.
- A day whose hours the clocks skip isn't counted among the open days.

### The report
- The period starts on the first day that's shown, even if `--from` is earlier. A file that was first
  listed after the first survey brings no last opening with it.
- A read in the first survey, on the day that it started, marks that day opened, or is set aside if
  the museum was closed. If that survey ran past midnight, the report starts on the day that it
  finished, so the read is from before the period.
- The Evidence takes denied paths and folders from each survey whose reach includes a day of the
  period. That runs from the day on which the survey before it started to the day on which the one
  after it finished, with its own day where there's none. Each path comes once, in byte order, with the
  day on which the latest of those surveys that noted it started, even if that's outside the period.
- The spreadsheet is UTF-8, and starts with a byte-order mark for Excel.

# Notes

## Open questions
None.

## Rules that must always hold
1. Media files are never opened, not even to learn that one is empty, and never changed.
2. A file that several stories share never proves a visit to any one of them.
3. A day with a detected sweep is unknown for every story.
4. Results are never presented as visitor counts.
5. A story is never called unopened on a day when the access times could have hidden a visit. With
   `--hours`, that means a visit during opening hours, even when the clocks change.
6. A story that's known to have been opened is never called neglected, and unknown days never count
   against a story.
7. A saved survey is never lost or altered, even by a crash or a second run.
8. Whenever a denied path or a folder leaves a day of the period unjudged, the report that curators
   read names or counts that path. It needn't for a day that the path only helped to look swept.
9. Listing an empty decoy never hides a sweep that would be caught with no decoy listed.
10. A read while the museum is closed never proves a visit, and a closed day never counts against a
    story.
11. Giving hours never hides a sweep, or shows an opening that isn't shown without them.
12. The day on which a neglected story was last opened is always before the period.
13. Giving that day moves no story to another heading, and changes no day's mark.
14. A neglected story's line always gives the period's latest day with a read on record, at an open
    moment, of a file that was its own in that survey, passing over days whose sign is "a decoy was
    read". A shared file never supplies that day.
15. An empty file that nothing reads never hides a sweep that would be caught without it.

## Other rules
- The menu is an indented outline. A kiosk's own format has to be converted to that, and can be
  piped in, as by `--menu <(convert)`.
- A story seems neglected after seven quiet days by default, even if its files have never been seen
  to record a read.
- The signs of a sweep lean toward calling a busy day unknown, even where that costs a busy kiosk
  some days. Nothing more is guessed about incremental backups, nightly ones that take hours, or
  disks that lose traces.
- A path that's denied or is a folder could lead to any story's file, so no story is judged on
  either side of the survey that noted it. A path that's just missing casts no such doubt.
- The report's Evidence ends with such paths, from each survey whose reach includes a day of the
  period. That runs from the day on which the survey before it started to the day on which the one
  after it finished, with its own day where there's none.
- Each of those paths comes once, in byte order, with the day on which the latest of those surveys
  that noted it started, even if that's outside the period. Five are named, and the rest counted.
- Opening a story is assumed to read at least one of its own files.
- A file is also shared if a menu screen uses it, or if two stories reach it by different links.
- A story is known by its titles from the home screen down, so renaming or moving it starts a new
  history. One that has left the menu is still listed for a period in which it was there.
- Without `--hours`, a day out of the menu is unknown, unless clocks that go back past midnight split
  it in two and the story was listed for one piece. No time zone does that today.
- With `--hours`, a day that a story was out of the menu for while open, and may have been in it for
  while closed, is unknown because "its files or its place in the menu changed".
- A story can be opened on the days of the first and last surveys, but can't be called unopened
  then.
- A file proves nothing between two surveys if its inode or ctime changed, as after a chmod or a
  backup that restores access times, or if its access time went back or lies in the future.
- A read while a survey is running proves no visit, since a link could have changed meanwhile.
- Any listed file's read on record shows that the kiosk was on that day, even if it proves no visit,
  or the file was first listed later.
- Reads with no pause of over an hour form a run. A run is a sweep if it has a decoy, 3 stories in 2
  seconds, half the stories in 10 minutes (at least 3, and 20 are always enough), or 90% of the
  files with no decoy left alone. Files that couldn't have shown a read are left out of those
  shares.
- A read counts toward a sweep even if the file's ctime moved afterward. So copying many files in
  again can look like one, if they get their old inodes back.
- A file that was copied in before a run's first recorded read, and hasn't been read since, counts
  as left alone by that run, however recently it was copied. Its ctime is taken for the time of the
  copy, so a chmod counts as one too. Under relatime, a file whose first read is known to have come
  later counts as well.
- That doesn't apply if, since the copy, a survey couldn't examine the path, found it frozen or
  leading to another file, or found that any frozen disk had begun to record reads again.
- Files on a disk that may lose access times don't count as left alone by a run that read a story on
  a dependable disk.
- Whether a run left a file alone is judged by the first survey that's over an hour after it, or by
  the latest until there's one. So the next survey can turn an opened day into a swept one.
- Links in the media folder are followed wherever they lead, and what they reach counts as media.
- A file is empty if it has 0 bytes after following links. A survey is saved as if an empty decoy's
  line weren't in the menu, so a story that lists the same file keeps it as its own.
- A menu is refused if a line like `#1 Dock`, with no space after the `#`, has lines indented below
  it, since it could be a comment or a title. Indents have to be plain spaces.
- A menu that has other hard links is refused if any part of the media can't be searched.
- A survey whose summary can't be printed is still saved, though it exits with 2.
- No survey is saved if no media file is found, the disk fails, or the clock is behind the latest
  one.
- A damaged survey stops a report, which names it. Old surveys are never deleted.
- A survey with no `unidentified` list, from an older build, has its denied paths taken for missing.
- The spreadsheet is UTF-8, and starts with a byte-order mark for Excel.
- The hours file is UTF-8, and its words are written just as in `2027-03-01`, `Mon`, `09:00` and
  `closed`. A comment needs a line of its own. A span may start where the one before it ends, and
  `Mon-Mon` is one day.
- An hours file gives a span if any line has one, even a line that decides no day.
- The hours file is taken for media if it has the inode of a file in the latest survey, and that
  file's device, ctime or access time, since device numbers can change at a restart. An empty one is
  refused unopened too, since it could be an empty decoy.
- A read on a swept day isn't set aside, since it would have proved no visit anyway.
- A day is closed if the clocks skip all of its hours, and isn't counted among the open days.
- A neglected story was last opened on the latest day before the period that either would be marked
  as opened, or has a read in the first survey. The period starts on the first day that's shown,
  even if `--from` is earlier.
- That day passes over a read of a shared file, on a day that looks swept or while closed, even if the
  day looks swept only because nearly every other file has been read or copied in since. A file that
  was first listed in a later survey brings no last opening with it.
- A read in the first survey, on the day that it started, marks that day opened, or is set aside if
  the museum was closed. If that survey ran past midnight, the report starts on the day that it
  finished, so the read is from before the period.
- Hours can make the day on which a story was last opened earlier, but never later.

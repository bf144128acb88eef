# Reviews

## 2027-01-08, of 9ff1752

One small bug, a wrong refusal. No wrong verdict was found outside the gaps listed below.

### What was tried
All on the built program. The 24 given cases match.
- 12,000 kiosks from a simulator written for this review, with four months of visits before the
  first survey, full backups, chmods, replaced and missing files, missed surveys, menu edits, hours,
  and six time zones, most with clock changes. No mark or last opening contradicted the true visits.
- Real files: odd names and titles, links, loops, pipes, extreme access times, 30 surveys and 30
  reports at once, a survey cut short, a report piped in as the menu and the hours, and a wrong `TZ`.
- Size: a survey of 100,000 files took about a second. With a first survey dated 1970, a report on
  5,000 files took 4 seconds and 1.8 GB.
- Not tried: real remounts, other kinds of disk than ext4 and tmpfs, and really denied paths.

### Bug
1. **The hours are refused as media after a media file is deleted.** On ext4, with `hours.txt` beside
   `media/`, take two surveys of a menu that lists `nets`. Then run `rm media/nets` and
   `sed -i s/17/18/ hours.txt`, which here gave the hours the deleted file's inode number.
   `report --surveys log --hours hours.txt` should print the report, since no survey ever saw that
   file. It exits with 2 and says "--hours names one of the media files, which are never opened".
   The next survey clears it, and nothing is lost. It follows the letter of NOTES.md's rule on
   inodes, but the message is false and gives no way out.

### Gaps for the owner to decide
README.md, NOTES.md or a claim allows each of these, and each was seen. The first four could get a
story retired while it's in use. In 1 to 7, surveys ran at 00:05 from 2027-03-01 to 03-12, under
relatime, with Ferry opened every day.

1. **A read on record in the period doesn't stop "no sign of use".** Nets, last read on 2026-11-03, is
   opened on 03-05. The survey of 03-06 alone finds its files missing, or an unrelated path to be a
   folder. Every later survey holds the access time of 03-05, on the same unchanged files. Yet Nets
   seems neglected, "(7 of 12); last opened before this period on 2026-11-03". With missing files,
   the Evidence says nothing either. Should such a read be mentioned, or make the story unjudged?
2. **Nor does a read on the first survey's own day** (NOTES.md, question 3). One of Nets' two files is
   read on 03-01 at 11:00, and the first survey is taken at 18:00. Nets seems neglected, "last opened
   before this period on 2026-11-03". With `--from 2027-03-02`, the same surveys say that it was
   opened on 03-01. That sits badly with rule 6.
3. **A story whose only own file is optional seems neglected.** Nets has a film that it shares, and
   subtitles of its own. The film is played daily without subtitles, and Nets has 10 quiet days.
4. **A disk that's frozen only between surveys hides visits.** If it's frozen each evening when Nets
   is opened, and records Ferry's reads before that, Nets has 10 quiet days.
5. **The story that's been quiet longest gets no day** (NOTES.md, question 2). With Nets last read on
   2026-11-03, Mill on 12-09, School on 2027-01-20 and no backup ever, only Mill and School get a day.
   The ticket asks for Nets' too. A decoy put in the day before the first survey doesn't help, so
   expect this on a newly surveyed kiosk whose files have all been used.
6. **One bad path in the first survey loses every story's old day.** A first menu that names a folder,
   mended by the next day, leaves all three of those stories with no day, even with an old decoy.
   With `--from 2027-03-03`, nothing says why.
7. **An incremental backup can pass for a last opening.** Mill is copied in on 2026-11-03, backed up
   alone at 02:00 that night and never opened. Its line gives 2026-11-04.
8. **Commenting out only a title gives its files to the story above.** With `# Nets` over `  - nets`,
   the survey gives no warning, and a read of that file marks Ferry as opened.
9. **`--hours` opens a media file that the menu doesn't list.** Its access time moves, and then it's
   refused for a bad line.

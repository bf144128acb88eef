# Reviews

## 2027-01-08, of 9ff1752

One small bug, a wrong refusal. No wrong verdict was found outside the gaps listed below.

### What was tried
All on the built program. The 24 given cases match.
- 12,000 kiosks from a simulator written for this review, with four months of visits before the
  first survey, full backups, chmods, replaced and missing files, missed surveys, menu edits, hours,
  and six time zones, most with clock changes. No mark or last opening contradicted the true visits.
- Real files: odd names and titles, links, loops, pipes, extreme access times, 30 surveys and 30
  reports at once, a survey cut short, a report piped in as the menu and the hours, and a wrong `TZ`.
- Size: a survey of 100,000 files took about a second. With a first survey dated 1970, a report on
  5,000 files took 4 seconds and 1.8 GB.
- Not tried: real remounts, other kinds of disk than ext4 and tmpfs, and really denied paths.

### Bug
1. **The hours are refused as media after a media file is deleted.** On ext4, with `hours.txt` beside
   `media/`, take two surveys of a menu that lists `nets`. Then run `rm media/nets` and
   `sed -i s/17/18/ hours.txt`, which here gave the hours the deleted file's inode number.
   `report --surveys log --hours hours.txt` should print the report, since no survey ever saw that
   file. It exits with 2 and says "--hours names one of the media files, which are never opened".
   The next survey clears it, and nothing is lost. It follows the letter of NOTES.md's rule on
   inodes, but the message is false and gives no way out.

### Gaps for the owner to decide
README.md, NOTES.md or a claim allows each of these, and each was seen. The first four could get a
story retired while it's in use. In 1 to 7, surveys ran at 00:05 from 2027-03-01 to 03-12, under
relatime, with Ferry opened every day.

1. **A read on record in the period doesn't stop "no sign of use".** Nets, last read on 2026-11-03, is
   opened on 03-05. The survey of 03-06 alone finds its files missing, or an unrelated path to be a
   folder. Every later survey holds the access time of 03-05, on the same unchanged files. Yet Nets
   seems neglected, "(7 of 12); last opened before this period on 2026-11-03". With missing files,
   the Evidence says nothing either. Should such a read be mentioned, or make the story unjudged?
2. **Nor does a read on the first survey's own day** (NOTES.md, question 3). One of Nets' two files is
   read on 03-01 at 11:00, and the first survey is taken at 18:00. Nets seems neglected, "last opened
   before this period on 2026-11-03". With `--from 2027-03-02`, the same surveys say that it was
   opened on 03-01. That sits badly with rule 6.
3. **A story whose only own file is optional seems neglected.** Nets has a film that it shares, and
   subtitles of its own. The film is played daily without subtitles, and Nets has 10 quiet days.
4. **A disk that's frozen only between surveys hides visits.** If it's frozen each evening when Nets
   is opened, and records Ferry's reads before that, Nets has 10 quiet days.
5. **The story that's been quiet longest gets no day** (NOTES.md, question 2). With Nets last read on
   2026-11-03, Mill on 12-09, School on 2027-01-20 and no backup ever, only Mill and School get a day.
   The ticket asks for Nets' too. A decoy put in the day before the first survey doesn't help, so
   expect this on a newly surveyed kiosk whose files have all been used.
6. **One bad path in the first survey loses every story's old day.** A first menu that names a folder,
   mended by the next day, leaves all three of those stories with no day, even with an old decoy.
   With `--from 2027-03-03`, nothing says why.
7. **An incremental backup can pass for a last opening.** Mill is copied in on 2026-11-03, backed up
   alone at 02:00 that night and never opened. Its line gives 2026-11-04.
8. **Commenting out only a title gives its files to the story above.** With `# Nets` over `  - nets`,
   the survey gives no warning, and a read of that file marks Ferry as opened.
9. **`--hours` opens a media file that the menu doesn't list.** Its access time moves, and then it's
   refused for a bad line.

## 2027-01-08, second review, of b00621e

Two bugs: a wrong verdict and a wrong refusal. The first review's bug is still there.

### What was tried
All on the built program, where the review above didn't look.
- Real `tar` and `cp -a`, with empty, sparse and linked files. Really denied paths, 300 surveys sent
  SIGKILL at drawn moments, a save stopped by a size limit, very long and deep paths, odd lines of
  hours, and a media file given as the menu and the hours under odd spellings, which left it unread.
- 8,000 kiosks from a new simulator, with strictatime, remounts, surveys from 90 minutes to three days
  apart, full backups, and files shared, moved and swapped between stories. No mark contradicted the
  true visits.
- Not tried: real remounts, and real disks other than ext4. Cases that span days use made-up surveys.

### Bugs
1. **An empty media file makes a full `tar` pass for visitors.** Under relatime:

       mkdir media; echo f > media/ferry.mp4; echo n > media/nets.mp4; touch media/nets.vtt
       printf 'Ferry\n - ferry.mp4\nNets\n - nets.mp4\n - nets.vtt\n' > menu.txt
       unopened survey --menu menu.txt --media media --surveys log
       sleep 1; tar cf backup.tar media
       unopened survey --menu menu.txt --media media --surveys log
       unopened report --surveys log

   The day should be swept, as it is without nets.vtt. The backup is full and quick, and read every
   file that has anything in it, so it's none of those that README.md says can look like visitors.
   But both stories are under Opened, both surveys exit with 0, and the Evidence gives no warning.
   - It isn't only tiny kiosks. Take 30 stories with a film each, three empty subtitle files, 20
     visits a day for four weeks, and a weekly half-hour backup. All six stories that nobody opened
     were under Opened in 20 of 20 simulated runs. Without the empty files, none ever was.
   - A proper decoy caught that weekly backup. With a nightly one, four or more of the six were still
     under Opened in 18 of 20 runs, and again none without the empty files.
   - The owner called this same outcome a fault for an empty decoy (the ticket in bd0307a). That
     ticket also says "Other empty files are examined as before", which I don't take to accept it.
2. **A menu from `<(…)` is refused as denied.** `survey --menu <(cat menu.txt) --media media
   --surveys log` should save a survey. The pipe is readable and isn't media, and NOTES.md expects
   menus to be converted from the kiosk's format. It exits with 2 and says
   `"/dev/fd/63": access is denied`. A pipe to `--menu /dev/stdin` works, as does `--hours <(…)`.

### Gaps for the owner to decide
Each was seen. The first four could get a story retired while it's in use, and aren't among README.md's
four things that can make one wrongly seem neglected. In those, surveys ran at 00:05 from 2027-03-01
to 03-15, under relatime, with no backup at all.

1. **With no decoy, every visit to the only quiet story is called a backup.** Ferry, Mill and School
   are opened daily, hours apart. Nets is opened alone at 16:30 on 03-04 and 03-11. Those days and the
   day after each look swept, as "nearly every file seems to have been read", and Nets seems neglected
   (9 of 15). Hours don't help, and a decoy does. README.md warns only of "a very busy day". Its
   advice to open a story yourself before retiring it would meet the same result.
2. **Even with a decoy, one browsing visitor is a sweep.** Four of seven stories are opened daily. The
   other three are opened four minutes apart on 03-04 and 03-11, and all seem neglected (9 of 15).
3. **Listing new stories can take back an opening from weeks ago.** Nets is opened on 03-03 at 15:00,
   and reported so. Three unlisted files were copied in that morning and read together, as by a
   checksum. When a survey on 03-16 lists them as stories, 03-03 turns swept and Nets seems neglected.
4. **Respelling a menu's title makes an opened story seem neglected.** `Harbour > Nets` is opened on
   03-03, and the menu becomes `Harbor` on 03-05. `Harbor > Nets` seems neglected (8 of 15), and
   nothing ties it to the old name under Opened.
5. **A decoy that isn't empty can still hide a full backup.** `cp -a` and `tar -S` don't read one made
   by `truncate -s 1M`, and `tar` doesn't read one that links out of the media folder. The survey
   accepts both without a word. With bug 1's two films, both stories then seem opened, though the day
   is swept with no decoy. A home screen's font that links out of the folder does the same under `tar`.
6. **`--menu` opens a media file behind a folder that can't be listed,** as README.md allows. With
   `media/s` at mode 111 and `media/s/a` a link to `out`, `--menu out` moves that file's access time.
7. **An old survey that's moved away and linked back stops the report.** It exits with 2, and tells
   the curator to edit package.stet or "use Path.any_links". Linking the whole folder works.

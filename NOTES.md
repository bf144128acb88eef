# Notes

## Open questions
- **What does the kiosk's menu look like on disk?** The spec doesn't say, so curators describe it in
  an indented outline. A real kiosk's own format would need converting to that.
- **How long until a story seems neglected?** Seven days that could be judged, with no opening in
  the period. That's a guess, so it's an option.
- **What counts as a sweep?** No real kiosk's data was at hand. The signs lean toward calling a busy
  day unknown, rather than calling a backup a visit.

## Rules that must always hold
1. Media files are never opened, and never changed.
2. A file that several stories share never proves a visit to any one of them.
3. A day with a detected sweep is unknown for every story.
4. Results are never presented as visitor counts.
5. A story is never called unopened on a day when the access times could have hidden a visit.
6. A story that was opened, or that couldn't be watched, is never called neglected.
7. A saved survey is never lost or altered, even by a crash or a second run.

// What two looks at one file say about the time between them.
import ./survey { FileState }

// Both ends are included.
pub data Span { from: Moment, to: Moment }

pub fn Span.has(self, at: Moment) -> Bool { @from <= at <= @to }

// Why a day can't be judged. If several apply, the one that's listed first is given.
pub table Doubt | reason: Str {
  sweep         | "a backup or a scan seems to have read the files"
  not_surveyed  | "the surveys don't cover the whole day"
  unidentified  | "a path that couldn't be examined may lead to any story's file"
  no_own_file   | "it has no file of its own"
  missing       | "one of its files couldn't be examined"
  unrecorded    | "the disk doesn't keep dependable access times"
  changed       | "its files or its place in the menu changed"
  wrong_time    | "an access time doesn't fit the clock"
  outside_hours | "a read outside opening hours could hide a visit"
  hidden        | "a read on another day could hide a visit"
  still         | "no read at all is on record, so the kiosk may be off or its times frozen"
}

// A time in which a read could have left no trace. If that's because of another read,
// `hidden_by` is its access time.
pub data BlindSpot { span: Span, doubt: Doubt, hidden_by: Moment? = none }
pub data Finding { read_at: Moment? = none, blind: BlindSpot? = none }

pub fn Finding.blind_during(span: Span, doubt: Doubt) -> Finding {
  Finding { blind: BlindSpot { span, doubt } }
}

// Returns the reason that the two access times can't be compared, if there's one.
fn objection(before: FileState, after: FileState, between: Span) -> Doubt? {
  if not before.recording.shows_reads or not after.recording.shows_reads { return :unrecorded }
  if after.id.inode != before.id.inode or after.changed != before.changed { return :changed }

  // Under relatime, an access time that's in the future stays there whoever reads the file.
  if after.accessed < before.accessed or after.accessed > between.to { return :wrong_time }
  if before.accessed < after.accessed < between.from { return :wrong_time }
  none
}

// Whether Linux could leave a file like this, if it was read at `at`.
pub spec fn could_follow_read(file: FileState, at: Moment) -> Bool {
  match file.recording {
    :every_read => file.accessed >= at
    :daily => file.accessed + 24h >= at
    :lossy | :date_only | :frozen => true
  }
}

pub fn compare(before: FileState, after: FileState, between: Span) -> Finding {
  // No read is made up. One that's reported is a new access time, on a file that's unchanged.
  claim if result.read_at is some(at) {
    at == after.accessed
      and at > before.accessed
      and between.has(at)
      and after.changed == before.changed
  }

  // No read is ruled out if it could have happened.
  claim every at: Moment {
    if between.has(at) and could_follow_read(after, at) {
      result.blind is some(spot) and spot.span.has(at)
    }
  }

  if objection(before, after, between) is some(doubt) {
    return Finding.blind_during(between, doubt)
  }

  read_at = if after.accessed > before.accessed { after.accessed } else { none }
  if not before.recording.shows_absence or not after.recording.shows_absence {
    return Finding { ..Finding.blind_during(between, :unrecorded), read_at }
  }

  // The latest recorded read has overwritten any before it, and masks any within the lag after it.
  hidden_until = after.accessed + max(before.recording.lag, after.recording.lag)
  if hidden_until < between.from { return Finding {} }

  span = Span { from: between.from, to: min(hidden_until, between.to) }
  Finding { read_at, blind: BlindSpot { span, doubt: :hidden, hidden_by: after.accessed } }
}

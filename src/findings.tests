import ./kiosk { on }
import ./mounts { Recording }
import ./survey { FileId }

fn state(accessed: Moment, recording: Recording = :daily) -> FileState {
  FileState { id: FileId { device: 1, inode: 1 }, accessed, changed: on(0), recording }
}

fn between() -> Span { Span { from: on(10), to: on(13) } }

fn hidden_until(to: Moment, by_read: Moment) -> BlindSpot {
  BlindSpot { span: Span { from: on(10), to }, doubt: :hidden, hidden_by: by_read }
}

test "an old access time that hasn't moved rules out every read" {
  file = state(on(1), each(:daily, :every_read))
  expect compare(file, file, between()) == Finding {}
}

test "a read hides earlier ones, and under relatime those in the next 24 hours" {
  expect compare(state(on(1), :every_read), state(on(11, 9h), :every_read), between())
    == Finding { read_at: on(11, 9h), blind: hidden_until(on(11, 9h), by_read: on(11, 9h)) }
  expect compare(state(on(1)), state(on(11, 9h)), between())
    == Finding { read_at: on(11, 9h), blind: hidden_until(on(12, 9h), by_read: on(11, 9h)) }
  expect compare(state(on(9, 15h)), state(on(9, 15h)), between())
    == Finding { blind: hidden_until(on(10, 15h), by_read: on(9, 15h)) }
}

test "frozen or date-only times show nothing, in either survey" {
  useless = each(Recording.frozen, Recording.date_only)
  blind = Finding.blind_during(between(), :unrecorded)
  expect compare(state(on(1), useless), state(on(11)), between()) == blind
  expect compare(state(on(1)), state(on(11), useless), between()) == blind
}

test "a disk that may lose access times can show a read, but can't rule one out" {
  blind = Finding.blind_during(between(), :unrecorded)
  expect compare(state(on(1), :lossy), state(on(1), :lossy), between()) == blind
  expect compare(state(on(1), :lossy), state(on(11), :lossy), between())
    == Finding { ..blind, read_at: on(11) }
}

test "a file that was replaced or touched shows nothing" {
  after = each(
    FileState { ..state(on(11)), changed: on(11) },
    FileState { ..state(on(11)), id: FileId { device: 1, inode: 2 } },
  )
  expect compare(state(on(1)), after, between()) == Finding.blind_during(between(), :changed)
}

test "a restart that renumbers the disk changes nothing" {
  after = FileState { ..state(on(1)), id: FileId { device: 2, inode: 1 } }
  expect compare(state(on(1)), after, between()) == Finding {}
}

test "a time that went back, or that's outside the surveys, shows nothing" {
  (before, after) = each((2, 1), (1, 2), (1, 14), (14, 14), (14, 11))
  expect compare(state(on(before)), state(on(after)), between())
    == Finding.blind_during(between(), :wrong_time)
}

// Works out when each file was read, and when it was left alone, for the search for sweeps.
//
// A run of reads left a file alone if the file was there to be read, would have shown that read,
// and shows none. So a file doesn't count if a later read may have overwritten the trace, or
// relatime may have hidden it, which for a nightly backup can be nearly all. `add_gaps` says when
// a file counts.
import ./mounts { Recording }
import ./outages { Outages }
import ./roles { File, Role }
import ./survey { FileId, FileState, Survey }

// A run has no longer pause than this. It may also reach this far past its first and last known
// reads, by others that left no trace.
pub const longest_pause = 1h

// A file in one role. Reads refer to it by its position, since there can be millions of them.
type Source { path: Text, role: Role, is_dependable: Bool }
pub data Read { at: Moment, source: Size }

// A file is fresh from its ctime, when it was copied in or changed, until it's next read. Even
// relatime records that read.
type Freshness =
  | fresh
  | just_read  // it was fresh until a read that no earlier survey shows
  | stale      // it was read before that, or may have been away or frozen

fn freshness_of(path: Str, file: FileState, before: Look?, outages: Outages) -> Freshness {
  if outages.any_since(path, file.changed) { return :stale }

  // Any survey since the ctime has to have found this same file, and found it fresh.
  if before is some(earlier) and earlier.at > file.changed {
    if earlier.freshness != :fresh or not earlier.is_of(file) { return :stale }
  }

  if file.accessed <= file.changed { :fresh } else { :just_read }
}

// What the survey at `at` saw of a file. Nothing read the file after `unread_since`. Until
// `unwatched_until` its path was out of the menu, led elsewhere, or was on a disk that showed no
// reads.
type Look {
  at: Moment,
  file: FileState,
  freshness: Freshness,
  unread_since: Moment,
  unwatched_until: Moment?,
}

fn Look.is_of(self, file: FileState) -> Bool { @file.id.inode == file.id.inode }

// Returns the time up to which the file's access time could be hiding a read.
fn hidden_until(file: FileState, before: Look?, survey: Survey) -> Moment {
  // The disk may have been remounted since the read, or the access time may have been set back.
  earlier_limit = match before {
    none => min(file.accessed + Recording.daily.lag, survey.finished)
    some(earlier) if file.accessed > earlier.file.accessed =>
      file.accessed + earlier.file.recording.lag
    some(earlier) => earlier.unread_since
  }

  max(file.accessed + file.recording.lag, earlier_limit)
}

// A new file's access time is when it was made, which isn't a read, and isn't after its ctime. But
// a file that was there before may have been read and then changed, as by a scanner that tags it.
fn shows_new_read(file: FileState, before: Look?) -> Bool {
  if before?.file.accessed == file.accessed { return false }
  if file.changed < file.accessed { return true }
  before is some(earlier) and earlier.is_of(file) and earlier.at <= file.accessed < file.changed
}

// A run left the source alone if its first read came after `after`, and it was over before `until`.
// A gap with no end lasted until the survey that found it.
type Gap { source: Size, after: Moment, until: Moment? = none }

fn Gap.holds(self, first_read: Moment, end: Moment) -> Bool {
  @after < first_read and if @until is some(until) { end < until } else { true }
}

// Adds the gap after the file's latest read and, if that read is new, the one before it. Each has
// to start well before a run, except that a fresh file counts however recently it was copied in.
fn add_gaps(edit gaps: List<Gap>, source: Size, look: Look, before: Look?, has_new_read: Bool) {
  file = look.file

  // Backups skip an empty file too, so it never counts as left alone.
  if file.is_empty { return }

  after = if look.freshness == :fresh { file.changed } else { look.unread_since + longest_pause }
  gaps.push(Gap { source, after })
  if not has_new_read { return }

  // relatime records one read in a day, so one that comes within that lag of a survey or a copy
  // can't have overwritten another.
  lag = min(file.recording.lag, (before?.file else file).recording.lag)
  known_fresh = max(file.changed, before?.at else file.changed)
  if look.freshness == :just_read and file.accessed < known_fresh + lag {
    gaps.push(Gap { source, after: file.changed, until: file.accessed })
  } else if before is some(earlier) and file.accessed < earlier.at + lag {
    since = max(earlier.unread_since, max(file.changed, look.unwatched_until else file.changed))
    gaps.push(Gap { source, after: since + longest_pause, until: file.accessed })
  }
}

pub type ReadLog {
  sources: List<Source> = [],
  positions: Map<Source, Size> = Map(),
  last_looks: Map<Text, Look> = Map(),
  last_reads: Map<FileId, Moment> = Map(),
  gaps: List<List<Gap>> = [],  // by survey
  starts: List<Moment> = [],   // by survey
  pub readonly reads: List<Read> = [],
  outages: Outages = Outages(),
}

pub fn ReadLog.new() -> ReadLog { ReadLog {} }

fn ReadLog.position_of(edit self, source: Source) -> Size {
  position = @positions.get_or_insert(source, @sources.size)
  if position == @sources.size { @sources.push(source) }
  position
}

fn ReadLog.look_at(self, path: Str, file: FileState, before: Look?, survey: Survey) -> Look {
  was_watched = if before is some(earlier) {
    earlier.at == @starts.last() and earlier.is_of(file)
  } else {
    @starts.is_empty()
  }

  unwatched_until = if was_watched { before?.unwatched_until } else { survey.finished }
  in_place_since = max(file.changed, unwatched_until else file.changed)
  Look {
    at: survey.started,
    file,
    freshness: freshness_of(path, file, before, @outages),
    unread_since: max(hidden_until(file, before, survey), in_place_since),
    unwatched_until,
  }
}

fn ReadLog.has_new_read(self, file: FileState, before: Look?, survey: Survey) -> Bool {
  if file.accessed > survey.finished or not shows_new_read(file, before) { return false }

  // A file that gets a new name brings its last read with it, which mustn't count again.
  is_new_name = before?.file.id.inode != file.id.inode
  not (is_new_name and @last_reads.get(file.id) == file.accessed)
}

fn ReadLog.add_read(edit self, source: Size, file: FileState) {
  @reads.push(Read { at: file.accessed, source })
  @last_reads[file.id] = file.accessed
}

// This also keeps reads that prove no visit, such as those from before the first survey, since they
// can still give a sweep away.
pub fn ReadLog.add(edit self, survey: Survey) {
  @outages.add(survey)
  var gaps = List<Gap>()
  for File { path, role, state } in roles.assign(survey) {
    file = state else continue
    if not file.recording.shows_reads { continue }

    before = @last_looks.get(path)
    if before?.at == survey.started { continue }  // The menu lists it more than once.

    source = @position_of(Source { path, role, is_dependable: file.recording.shows_absence })
    has_new_read = @has_new_read(file, before, survey)
    if has_new_read { @add_read(source, file) }

    look = @look_at(path, file, before, survey)
    add_gaps(edit gaps, source, look, before, has_new_read)
    @last_looks[path] = look
  }

  @gaps.push(gaps)
  @starts.push(survey.started)
}

pub fn ReadLog.role_of(self, source: Size) -> read Role { @sources[source].role }
pub fn ReadLog.is_story(self, source: Size) -> Bool { @sources[source].role is :story(_) }
pub fn ReadLog.is_decoy(self, source: Size) -> Bool { @sources[source].role == :decoy }
fn ReadLog.is_dependable(self, source: Size) -> Bool { @sources[source].is_dependable }

// Returns the sources that a run surely left alone.
pub fn ReadLog.left_alone_by(self, run: [Read]) -> List<Size> {
  // A survey that was taken before the run was over can't vouch for a file. The latest has to do
  // until there's another.
  (first_read, end) = (run[0].at, run[run.size - 1].at + longest_pause)
  survey = @starts.find_where(started => started > end) else (@starts.size - 1)
  gaps = @gaps[survey].filter(gap => gap.holds(first_read, end))
  sources = Set.of(gaps.map(gap => gap.source)).keys()

  // A disk that may lose access times is believed only about a run that read no story on a better
  // one. Without that much, every visit to its stories would be a sweep.
  if not run.any(read => @is_story(read.source) and @is_dependable(read.source)) { return sources }
  sources.filter(source => @is_dependable(source))
}

pub fn ReadLog.reads_in_order(self) -> List<Read> {
  claim is_permutation(result, @reads)
  claim every at in 1..result.size { result[at - 1].at <= result[at].at }

  @reads.sorted_by(read => read.at)
}

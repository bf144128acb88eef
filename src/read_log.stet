// Works out when each file was read, and when it was left alone, for the search for sweeps.
import ./mounts { Recording }
import ./outages { Outages }
import ./roles { Role }
import ./survey { FileId, FileState, Survey }

pub const longest_pause = 1h  // between two reads of one run

// A file in one role. Reads refer to it by its position, since there can be millions of them.
type Source { path: Text, role: Role, is_dependable: Bool }
pub data Read { at: Moment, source: Size }

// A time in which nothing read the source. If it has no end, it lasted until the survey.
type Unread { source: Size, since: Moment, until: Moment? = none, is_fresh: Bool = false }

// A run may have begun with reads that left no trace, so the time has to start well before it. But
// a fresh file counts however recently it was copied in.
fn Unread.covers(self, first_read: Moment, to: Moment) -> Bool {
  from = if @is_fresh { first_read } else { first_read - longest_pause }
  @since < from and if @until is some(end) { to < end } else { true }
}

// What the survey at `at` saw of a file. Nothing read the file after `unread_since`. Until
// `unwatched_until` its path was out of the menu, led elsewhere, or was on a disk that showed no
// reads.
//
// A file is fresh from its ctime, when it was copied in or changed, until it's next read. Even
// relatime records that read.
type Look {
  at: Moment,
  inode: Int,
  accessed: Moment,
  lag: Duration,
  unread_since: Moment,
  unwatched_until: Moment?,
  is_fresh: Bool,
}

fn Look.new(
  survey: Survey,
  file: FileState,
  before: Look?,
  previous_start: Moment?,
  was_fresh: Bool,
) -> Look {
  was_watched = if before is some(look) {
    look.at == previous_start and look.inode == file.id.inode
  } else {
    previous_start is none
  }

  unwatched_until = if was_watched { before?.unwatched_until } else { survey.finished }
  var hidden_until = file.accessed + file.recording.lag
  if unwatched_until is some(end) { hidden_until = max(hidden_until, end) }

  // The disk may have been remounted since the read, or the access time may have been set back.
  if before is some(look) {
    has_advanced = file.accessed > look.accessed
    earlier_limit = if has_advanced { file.accessed + look.lag } else { look.unread_since }
    hidden_until = max(hidden_until, earlier_limit)
  } else {
    hidden_until = max(hidden_until, min(file.accessed + Recording.daily.lag, survey.finished))
  }

  unread_since = max(hidden_until, file.changed)
  Look {
    at: survey.started,
    inode: file.id.inode,
    accessed: file.accessed,
    lag: file.recording.lag,
    unread_since,
    unwatched_until,
    is_fresh: was_fresh and file.accessed <= file.changed,
  }
}

// Returns a time up to the file's latest read in which it had no other. relatime records one read
// in a day, so one that comes this soon can't have overwritten another.
fn Look.unread_before(
  self,
  source: Size,
  changed: Moment,
  before: Look?,
  was_fresh: Bool,
) -> Unread? {
  lag = min(@lag, before?.lag else @lag)
  if was_fresh and @accessed < max(changed, before?.at else changed) + lag {
    return Unread { source, since: changed, until: @accessed, is_fresh: true }
  }

  earlier = try before
  if @accessed >= earlier.at + lag { return none }
  since = max(earlier.unread_since, max(changed, @unwatched_until else changed))
  Unread { source, since, until: @accessed }
}

// A new file's access time is when it was made, which isn't a read, and isn't after its ctime. But
// a file that was there before may have been read and then changed, as by a scanner that tags it.
fn shows_new_read(file: FileState, before: Look?) -> Bool {
  if before?.accessed == file.accessed { return false }
  if file.changed < file.accessed { return true }
  before is some(look) and look.inode == file.id.inode and look.at <= file.accessed < file.changed
}

pub type ReadLog {
  sources: List<Source> = [],
  positions: Map<Source, Size> = Map(),
  last_looks: Map<Text, Look> = Map(),
  last_reads: Map<FileId, Moment> = Map(),
  unread: List<List<Unread>> = [],  // by survey
  starts: List<Moment> = [],        // by survey
  pub readonly reads: List<Read> = [],
  outages: Outages = Outages(),
}

pub fn ReadLog.new() -> ReadLog { ReadLog {} }

fn ReadLog.position_of(edit self, source: Source) -> Size {
  position = @positions.get_or_insert(source, @sources.size)
  if position == @sources.size { @sources.push(source) }
  position
}

// Whether the file was in place and unread since its ctime, for all that earlier surveys show.
fn ReadLog.was_fresh(self, path: Str, file: FileState, before: Look?) -> Bool {
  if @outages.any_since(path, file.changed) { return false }
  look = before else return true
  look.at <= file.changed or (look.is_fresh and look.inode == file.id.inode)
}

// This also keeps reads that prove no visit, such as those from before the first survey, since they
// can still give a sweep away.
pub fn ReadLog.add(edit self, survey: Survey) {
  previous_start: Moment? = @starts.last()
  @outages.add(survey)
  var unread = List<Unread>()
  for file in roles.assign(survey) {
    state = file.state else continue
    if not state.recording.shows_reads { continue }

    last_look = @last_looks.get(file.path)
    if last_look?.at == survey.started { continue }  // The menu lists it more than once.

    is_dependable = state.recording.shows_absence
    source = @position_of(Source { path: file.path, role: file.role, is_dependable })
    was_fresh = @was_fresh(file.path, state, last_look)
    look = Look(survey, state, last_look, previous_start, was_fresh)
    since = if look.is_fresh { state.changed } else { look.unread_since }

    // Backups skip an empty file too, so it never counts as left alone.
    if not state.is_empty {
      unread.push(Unread { source, since, is_fresh: look.is_fresh })
    }

    // A file that gets a new name brings its last read with it, which mustn't count again.
    at = state.accessed
    is_repeat = last_look?.inode != state.id.inode and @last_reads.get(state.id) == at
    if at <= survey.finished and shows_new_read(state, last_look) and not is_repeat {
      @reads.push(Read { at, source })
      @last_reads[state.id] = at
      if not state.is_empty
          and look.unread_before(source, state.changed, last_look, was_fresh) is some(gap) {
        unread.push(gap)
      }
    }

    @last_looks[file.path] = look
  }

  @unread.push(unread)
  @starts.push(survey.started)
}

pub fn ReadLog.role_of(self, source: Size) -> read Role { @sources[source].role }
pub fn ReadLog.is_story(self, source: Size) -> Bool { @sources[source].role is :story(_) }
pub fn ReadLog.is_decoy(self, source: Size) -> Bool { @sources[source].role == :decoy }
fn ReadLog.is_dependable(self, source: Size) -> Bool { @sources[source].is_dependable }

// Returns the sources that a run surely left alone. That excludes any whose trace a later read may
// have overwritten, or relatime may have hidden, which for a nightly backup can be nearly all.
pub fn ReadLog.untouched_by(self, run: [Read]) -> List<Size> {
  // The run may have ended with reads that left no trace, so a survey that was taken before it was
  // over can't vouch for a file. The latest has to do until there's another.
  (start, end) = (run[0].at, run[run.size - 1].at + longest_pause)
  survey = @starts.find_where(started => started > end) else (@starts.size - 1)
  gaps = @unread[survey].filter(gap => gap.covers(start, end))
  untouched = Set.of(gaps.map(gap => gap.source)).keys()

  // A disk that may lose access times is believed only about a run that read no story on a better
  // one. Without that much, every visit to its stories would be a sweep.
  if not run.any(read => @is_story(read.source) and @is_dependable(read.source)) {
    return untouched
  }

  untouched.filter(source => @is_dependable(source))
}

pub fn ReadLog.reads_in_order(self) -> List<Read> {
  claim is_permutation(result, @reads)
  claim every at in 1..result.size { result[at - 1].at <= result[at].at }

  @reads.sorted_by(read => read.at)
}

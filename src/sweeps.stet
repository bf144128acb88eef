// Finds the reads that a backup or a scan made, and no visitor.
//
// Reads are split into runs wherever the kiosk fell quiet. A sign anywhere in a run condemns all of
// it, so a sweep is caught whole even if it slows down or carries on past midnight or a survey.
import ./findings { Span }
import ./read_log { Read, ReadLog, longest_pause }
import ./roles { Role }

const blanket_percent = 90

// The surest sign comes first.
pub table Sign | description: Str {
  decoy        | "a decoy was read"
  burst        | "many stories were read in quick succession"
  blanket      | "nearly every file seems to have been read"
}

pub data Sweep { span: Span, sign: Sign }

fn count_stories(log: ReadLog, sources: [Size]) -> Int {
  Set.of(sources.filter(source => log.is_story(source)).map(source => log.role_of(source))).size
}

// Returns the most stories that were read in any stretch of this length.
fn most_stories_within(log: ReadLog, run: [Read], length: Duration) -> Int {
  var inside = Map<Role, Int>(), oldest = 0, most = 0
  reads = run.filter(read => log.is_story(read.source))
  for read in reads {
    inside.increment(log.role_of(read.source))
    while read.at - reads[oldest].at > length {
      leaving = log.role_of(reads[oldest].source)
      remaining = (inside.swap_remove(leaving) else panic("it was counted as it came in")) - 1
      if remaining > 0 { inside[leaving] = remaining }
      oldest += 1
    }

    most = max(most, inside.size)
  }

  most
}

// Nobody opens three stories in two seconds, or twenty in ten minutes. Half of those that could
// show a read, in ten minutes, may be an eager visitor at a small kiosk, but it can't be trusted.
fn is_burst(log: ReadLog, run: [Read], stories: Int) -> Bool {
  most_stories_within(log, run, 2s) >= 3
    or most_stories_within(log, run, 10m) >= stories.ceil_div(2).clamp(3, 20)
}

fn sign_in(log: ReadLog, run: [Read]) -> Sign? {
  touched = Set.of(run.map(read => read.source)).keys()
  if touched.any(source => log.is_decoy(source)) { return :decoy }
  if not touched.any(source => log.is_story(source)) { return none }

  left_alone = log.left_alone_by(run)
  if is_burst(log, run, stories: count_stories(log, touched + left_alone)) { return :burst }

  // Only a decoy that was left alone tells a very busy day from a slow sweep.
  if left_alone.any(source => log.is_decoy(source)) { return none }
  if touched.size * 100 >= (touched.size + left_alone.size) * blanket_percent { return :blanket }
  none
}

// Whether the kiosk fell quiet just before `reads[at]`. Both ends of the list count as quiet.
spec fn is_break(reads: [Read], at: Int) -> Bool {
  not (0 < at < reads.size) or reads[at].at - reads[at - 1].at > 1h
}

spec fn is_run(reads: [Read], first: Int, last: Int) -> Bool {
  is_break(reads, first)
    and is_break(reads, last + 1)
    and every at in first + 1..=last { not is_break(reads, at) }
}

// Whether each run that has a sign, and ends before `end`, is a sweep from its first read to its
// last.
spec fn are_runs_caught(log: ReadLog, reads: [Read], end: Int, sweeps: [Sweep]) -> Bool {
  every last in 0..min(end, reads.size) {
    every first in 0..=last {
      if is_run(reads, first, last) and sign_in(log, reads[first..last + 1]) is not none {
        any sweep in sweeps {
          sweep.span.from == reads[first].at and sweep.span.to == reads[last].at
        }
      }
    }
  }
}

pub fn find(log: ReadLog) -> List<Sweep> {
  // A sign anywhere in a run of reads makes a sweep of the whole run.
  claim are_runs_caught(log, log.reads_in_order(), log.reads.size, result)

  reads = log.reads_in_order()
  var sweeps = List<Sweep>(), first = 0
  for last, read in reads {
    invariant 0 <= first <= last and is_break(reads, first)
    invariant every at in first + 1..=last { not is_break(reads, at) }
    invariant are_runs_caught(log, reads, last, sweeps)

    if reads.get(last + 1) is some(next) and next.at - read.at <= longest_pause { continue }
    if sign_in(log, reads[first..last + 1]) is some(sign) {
      sweeps.push(Sweep { span: Span { from: reads[first].at, to: read.at }, sign })
    }

    first = last + 1
  }

  sweeps
}

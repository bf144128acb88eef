// The report that curators read.
import time { Date }
import unicode
import ./diaries { Verdict }
import ./findings { Doubt }
import ./history { History }
import ./mounts
import ./report { QuietDays, Row, Standing }

const most_paths_named = 5

table heading_for(standing: Standing) -> Str {
  :opened    => "Opened"
  :neglected => "Seem neglected"
  :unjudged  => "Can't be judged"
}

table mark_for(verdict: Verdict) -> Str {
  :opened     => "X"
  :unopened   => "."
  :unknown(_) => "?"
  :closed     => "-"
}

fn section(heading: Str, lines: [Text]) -> Text {
  if lines.is_empty() { return "" }
  "\n{heading}\n" + lines.map(line => "  {line}\n").join("")
}

fn unexamined_lines(paths: [(Text, Date)]) -> List<Text> {
  var lines = paths.first_items(most_paths_named).map(((path, day)) => {
    "{path} couldn't be examined, most recently on {day}, so no story could be judged then."
  })

  more = paths.size - lines.size
  if more > 0 {
    lines.push("{more.with_noun("more path")} couldn't be examined.")
  }

  lines
}

fn evidence_lines(history: History, rows: [Row], days: [Date]) -> List<Text> {
  var lines = history.latest.recordings()
    .map(recording => "At the latest survey, access times were {mounts.describe(recording)}.")
  for day in days {
    if history.swept_days.get(day) is some(sign) {
      lines.push("{day} looks swept by a backup or a scan: {sign.description}.")
    }
  }

  set_aside = Set.of(rows.flat_map(row => row.set_aside)).keys()
  if set_aside.max() is some(latest) {
    lines.push(
      "Stories' files were read outside opening hours on {set_aside.size.with_noun("day")}, "
        + "most recently on {latest}."
    )
  }

  still = days.count(day => {
    history.is_still(day) and not history.swept_days.has(day) and not history.is_closed(day)
  })

  if still > 0 {
    lines.push(
      "No read at all is on record for {still.with_noun("day", "days")}. "
        + "The kiosk may have been off, or its times frozen."
    )
  }

  lines + unexamined_lines(report.unexamined_paths(history, days))
}

fn why_unjudged(verdicts: [Verdict], quiet_days: QuietDays) -> Text {
  if verdicts.all(verdict => verdict == :closed) { return "the museum was closed" }

  judged = verdicts.count(verdict => verdict == :unopened)
  if judged > 0 {
    return "no sign of use, but only {judged} of the {quiet_days} days needed could be judged"
  }

  // The first and last days are never covered in full, which is seldom the reason that matters.
  commonest = Doubt.all
    .filter(doubt => doubt != :not_surveyed and verdicts.has(:unknown(doubt)))
    .max_by(doubt => verdicts.count(verdict => verdict == :unknown(doubt)))
  (commonest else Doubt.not_surveyed).reason
}

// What a neglected story's quiet days are counted out of.
fn period_size(history: History, days: [Date]) -> Text {
  if history.hours == :always { return "{days.size}" }
  open = days.count(day => not history.is_closed(day))
  if open == 1 { "1 open day" } else { "{open} open days" }
}

fn last_opened_note(row: Row) -> Text {
  day = row.last_opened else return ""
  "; last opened before this period on {day}"
}

fn maybe_opened_note(row: Row) -> Text {
  day = row.maybe_opened else return ""
  "; may have been opened on {day}"
}

fn explain(row: Row, days: [Date], out_of: Str, quiet_days: QuietDays) -> Text {
  match row.standing {
    :opened => {
      last = row.verdicts.find_last_where(verdict => verdict == :opened)
        else panic("an opened story has a day on which it was opened")
      "most recently on {days[last]}"
    }
    :neglected => {
      judged = row.verdicts.count(verdict => verdict == :unopened)
      "no sign of use on any day that could be judged ({judged} of {out_of})"
        + last_opened_note(row)
        + maybe_opened_note(row)
    }
    :unjudged => why_unjudged(row.verdicts, quiet_days)
  }
}

fn set_aside_note(row: Row) -> Text {
  if row.standing == :opened { return "" }
  latest = row.set_aside.last() else return ""
  "; last read outside opening hours on {latest}"
}

// Lays out the menu tree. Each line has its indented title, and a story's has its row's position.
fn tree_lines(rows: [Row]) -> List<(Text, Size?)> {
  var lines = List<(Text, Size?)>(), open_menus = List<Text>()
  for position, row in rows {
    for depth, title in row.trail {
      is_story = depth == row.trail.size - 1
      if not is_story and open_menus.get(depth) == title { continue }

      open_menus.truncate(depth)
      if not is_story { open_menus.push(title) }
      lines.push(("  ".repeat(depth) + title, if is_story { position } else { none }))
    }
  }

  lines
}

fn calendar_line(label: Str, width: Int, cells: [Text]) -> Text {
  if cells.is_empty() { return label }
  unicode.pad_end(label, width) + cells.map(cell => cell.pad_start(3)).join("")
}

fn calendars(rows: [Row], days: [Date]) -> Text {
  tree = tree_lines(rows)
  width = tree.map(((label, _)) => unicode.display_width(label)).max() else 0

  var text = "", first = 0
  for month in days.chunks_by(day => day.year_month()) {
    var lines: List<Text> = [calendar_line("", width, month.map(day => "{day.day}"))]
    for (label, position) in tree {
      verdicts = if position is some(at) {
        rows[at].verdicts[first..first + month.size]
      } else {
        []
      }

      lines.push(calendar_line(label, width, verdicts.map(verdict => "{mark_for(verdict)}")))
    }

    text.add(section("{time.month_names[month[0].month - 1]} {month[0].year}", lines))
    first += month.size
  }

  text
}

fn legend(history: History) -> Text {
  closed = if history.hours == :always { "" } else { "    - closed" }
  "\nX opened    . no sign of use    ? unknown{closed}\n"
}

pub fn render(history: History, days: [Date], quiet_days: QuietDays) -> Text {
  require not days.is_empty()

  rows = report.rows(history, days, quiet_days)
  var text = "Kiosk stories, {days[0]} to {days[days.size - 1]}\n"
  text.add("These are days on which a story's files were read. They aren't visitor counts.\n")
  text.add(section("Evidence", evidence_lines(history, rows, days)))

  out_of = period_size(history, days)
  for standing in Standing.all {
    lines = rows.filter(row => row.standing == standing).map(row => {
      note = if row.is_in_menu { "" } else { " (no longer in the menu)" }
      "{row.name()}{note}: {explain(row, days, out_of, quiet_days)}{set_aside_note(row)}"
    })

    text.add(section(heading_for(standing), lines))
  }

  text + calendars(rows, days) + legend(history)
}

// The report for a spreadsheet, with a row for each story and day.
import csv
import time { Date }
import ./diaries { Verdict }
import ./report { Row }

fn cells_for(verdict: Verdict) -> List<Text> {
  match verdict {
    :opened => ["opened", ""]
    :unopened => ["no sign of use", ""]
    :unknown(doubt) => ["unknown", doubt.reason]
    :closed => ["closed", ""]
  }
}

pub fn render(rows: [Row], days: [Date]) -> Text {
  var writer = csv.Writer.for_people(',')
  writer.write_row(["story", "day", "finding (not a visitor count)", "why unknown"])
  for row in rows {
    for at, day in days {
      writer.write_row([row.name(), "{day}"] + cells_for(row.verdicts[at]))
    }
  }

  "\u{feff}" + writer.take_text()  // Excel needs this mark to read the titles as UTF-8.
}

import ./findings { BlindSpot, Doubt }
import ./kiosk { Kiosk, on }

const outline = "Ferry\n - film\nMill\n - map"

// Returns what's found about the story Ferry, if `events` happen between two surveys.
fn ferry_findings(first_outline: Str, events: fn(edit Kiosk)) -> List<Finding> {
  var kiosk = Kiosk(first_outline)
  earlier = kiosk.survey(on(1))
  events(edit kiosk)
  between(earlier, kiosk.survey(on(2)))
    .filter(clue => clue.role == :story(["Ferry"]))
    .map(clue => clue.finding)
}

fn blind(doubt: Doubt) -> Finding { Finding.blind_during(Span { from: on(1), to: on(2) }, doubt) }

test "a story keeps its own reads when the menu is reordered" {
  found = ferry_findings(outline, kiosk => {
    kiosk.read("film", on(1, 9h))
    kiosk.read("map", on(1, 10h))
    kiosk.outline = "Mill\n - map\nFerry\n - film"
  })

  expect found.map(finding => finding.read_at) == [on(1, 9h)]
}

test "a file that was shared at either survey proves no visit" {
  (first, second) = each((outline, outline + "\n - film"), (outline + "\n - film", outline))
  found = ferry_findings(first, kiosk => {
    kiosk.read("film", on(1, 9h))
    kiosk.outline = second
  })

  expect found.has(blind(:changed)) and found.all(finding => finding.read_at is none)
}

test "a file that's dropped from the menu leaves a doubt" {
  expect ferry_findings("Ferry\n - film\n - map", kiosk => kiosk.outline = "Ferry\n - film")
    == [Finding {}, blind(:changed)]
}

test "a file that has gone missing leaves a doubt" {
  expect ferry_findings(outline, kiosk => _ = kiosk.files.swap_remove("film")) == [blind(:missing)]
}

test "a story with no file of its own is always in doubt" {
  expect ferry_findings(each("Ferry", "- map\nFerry\n - map"), _ => {}) == [blind(:no_own_file)]
}

test "a story with no file of its own leaves a doubt when it leaves the menu" {
  expect ferry_findings("Ferry\nMill", kiosk => kiosk.outline = "Mill") == [blind(:changed)]
}

test "a read while either survey was running proves no visit, and rules none out" {
  var kiosk = Kiosk("Ferry\n - film")
  earlier = Survey { ..kiosk.survey(on(1)), finished: on(1, 2m) }
  at = each(on(1, 1m), on(2) - 1m)
  kiosk.read("film", at)
  later = Survey { ..kiosk.survey(on(2)), started: on(2) - 2m }
  spot = BlindSpot { span: Span { from: on(1), to: on(2) }, doubt: :hidden, hidden_by: at }
  expect between(earlier, later).map(clue => clue.finding) == [Finding { blind: spot }]
}

// The kiosk's menu tree, read from an indented outline:
//
//     ! decoy.bin
//     The harbor
//       - harbor/background.jpg
//       The last ferry
//         - harbor/ferry.mp4
//
// A title with other titles below it is a menu, and any other title is a story.

// The titles that lead from the home screen to a story, which identify it from survey to survey.
pub type Trail = List<Text> where it.size > 0

// What a file belongs to. A story is given by its position among the menu's stories. A decoy is a
// file that the kiosk never reads.
pub type Owner = story(Size) | menu | decoy

pub data Entry { path: Text, owner: Owner }
pub data Menu { stories: List<Trail> = [], entries: List<Entry> = [] }

pub table Mistake   | message: LogLine {
  control_character | "has a tab or another control character. Indent with spaces"
  special_space     | "is indented with a special space, such as a no-break one. Use plain spaces"
  unclear_comment   | "could be a comment or a title. Put a space after its #, or reword the title"
  uneven_indent     | "isn't lined up with the others at its level"
  below_file        | "is indented below a file, and not below a title"
  bad_path          | "needs a path inside the media folder, such as harbor/ferry.mp4"
  repeated_title    | "repeats a title in the same menu"
}

pub type MenuError = at_line(Int, Mistake) | no_stories

MenuError is Shown {
  fn text(self) -> LogLine {
    match self {
      :at_line(number, mistake) => "line {number} of the menu {mistake.message}"
      :no_stories => "the menu has no stories"
    }
  }
}

type LineKind = title | file | decoy | comment
type Line { number: Int, indent: Int, kind: LineKind, text: Text }

fn is_plain_path(path: Str) -> Bool {
  path.split('/').all(name => name != "" and name != "." and name != "..")
}

// Returns none for a blank line, or a comment that can't be meant as a title like "#1 Dock".
fn parse_line(number: Int, source: Str) -> Line? {
  content = source.trim()
  first = try content.char_list().first()
  indent = source.size - source.trim_start().size
  if first == '#' {
    if (try content.get(1)) is ' ' | '\t' | '#' | '-' | '!' { return none }
    return Line { number, indent, kind: :comment, text: content }
  }

  if source.trim_end().char_list().any(c => Int(c) < 0x20 or 0x7f <= Int(c) <= 0x9f) {
    fail MenuError.at_line(number, :control_character)
  }

  if first.is_space() { fail MenuError.at_line(number, :special_space) }

  (kind, text) = if content.strip_prefix("-") is some(path) {
    (LineKind.file, path.trim())
  } else if content.strip_prefix("!") is some(path) {
    (LineKind.decoy, path.trim())
  } else {
    (LineKind.title, content)
  }

  if kind != :title and not is_plain_path(text) { fail MenuError.at_line(number, :bad_path) }
  Line { number, indent, kind, text }
}

// Drops lines from the end of `above` until it holds just those that `line` is indented below.
fn climb_to_parent(edit above: List<Line>, line: Line) {
  var sibling_indent = line.indent
  while above.last() is some(last) and last.indent >= line.indent {
    sibling_indent = last.indent
    _ = above.pop()
  }

  if sibling_indent != line.indent { fail MenuError.at_line(line.number, :uneven_indent) }
  if above.last() is some(parent) and parent.kind != :title {
    fail MenuError.at_line(line.number, :below_file)
  }
}

// Returns each line with the titles that it's below.
fn nest_lines(outline: Str) -> List<(List<Text>, Line)> {
  var nested = List<(List<Text>, Line)>(), above = List<Line>(), comment: Line? = none
  for index, source in outline.trim_prefix("\u{feff}").lines() {
    line = parse_line(index + 1, source) else continue
    if comment.take() is some(previous) and previous.indent < line.indent {
      fail MenuError.at_line(previous.number, :unclear_comment)
    }

    if line.kind == :comment {
      comment = line
      continue
    }

    climb_to_parent(edit above, line)
    nested.push((above.map(title => title.text), line))
    above.push(line)
  }

  nested
}

pub fn parse(outline: Str) -> Menu {
  lines = nest_lines(outline)
  menus = Set.of(lines.filter(((_, line)) => line.kind == :title).map(((titles, _)) => titles))

  var menu = Menu {}, owners = Map<List<Text>, Owner>()
  for (titles, line) in lines {
    match line.kind {
      :title => {
        trail = titles + [line.text]
        if owners.has(trail) { fail MenuError.at_line(line.number, :repeated_title) }
        if menus.has(trail) {
          owners[trail] = :menu
        } else {
          owners[trail] = :story(menu.stories.size)
          menu.stories.push(trail)
        }
      }
      // A file that's below no title belongs to the home screen.
      :file => menu.entries.push(Entry { path: line.text, owner: owners.get(titles) else :menu })
      :decoy => menu.entries.push(Entry { path: line.text, owner: :decoy })
      :comment => panic("comments aren't nested")
    }
  }

  if menu.stories.is_empty() { fail MenuError.no_stories }
  menu
}

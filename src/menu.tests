test "titles with no titles below them are stories" {
  menu = parse("""
    # The kiosk in the east hall
    - home.jpg
    The harbor
      The last ferry
        - harbor/last ferry.mp4
        ! harbor/decoy.bin

      Net menders
      - harbor/background.jpg
    Credits
        - credits.txt
    """)
  expect menu.stories.map(trail => trail.join("/"))
    == ["The harbor/The last ferry", "The harbor/Net menders", "Credits"]
  expect menu.entries == [
    Entry { path: "home.jpg", owner: :menu },
    Entry { path: "harbor/last ferry.mp4", owner: :story(0) },
    Entry { path: "harbor/decoy.bin", owner: :decoy },
    Entry { path: "harbor/background.jpg", owner: :menu },
    Entry { path: "credits.txt", owner: :story(2) },
  ]
}

test "an outline that was saved on Windows reads the same" {
  expect parse("\u{feff}Ferry\r\n  - a.mp4\r\n") == parse("Ferry\n  - a.mp4")
}

test "a title can be repeated only in another menu" {
  expect parse("Mill\n  Intro\nHarbor\n  Intro").stories.size == 2
  expect parse("Mill\n  Intro\n  Intro") fails MenuError.at_line(3, :repeated_title)
}

test "unclear indentation is refused, since it could give a file to the wrong story" {
  expect parse("Ferry\n\t- a.mp4") fails MenuError.at_line(2, :control_character)
  expect parse("Harbor\n    Ferry\n  - a.mp4") fails MenuError.at_line(3, :uneven_indent)
  expect parse("Ferry\n  - a.mp4\n    - b.mp4") fails MenuError.at_line(3, :below_file)
}

test "a path has to stay inside the media folder" {
  path = each("", "/etc/passwd", "../a", "a/../b", "./a", "a//b", "a/")
  expect parse("Ferry\n  - {path}") fails MenuError.at_line(2, :bad_path)
}

test "a menu needs a story" {
  expect parse(each("", "# none", "- home.jpg")) fails :no_stories
}

table Content | text: Str {
  ferry       | "Ferry"
  mill        | "Mill"
  file        | "- a.mp4"
  decoy       | "! b.bin"
}

type Indent = Int where 0 <= it <= 3

test "an outline that's accepted loses no file" (lines: List<(Indent, Content)>) {
  var outline = "Intro\n", files = 0
  for (indent, content) in lines {
    longer = outline + " ".repeat(indent) + "{content.text}\n"
    _ = parse(longer) catch _ { continue }
    outline = longer
    if content is :file | :decoy { files += 1 }
  }

  menu = parse(outline)
  expect menu.entries.size == files
  for entry in menu.entries {
    if entry.owner is :story(index) { expect index < menu.stories.size }
  }
}

test "a title that starts with # doesn't give its files to the story above it" {
  expect parse("Ferry\n  - ferry.mp4\n#1 Dock\n  - dock.mp4") fails MenuError.at_line(3, _)
}

test "a file that's indented with no-break spaces isn't taken for a story" {
  expect parse("Ferry\n  - map.png\nMill\n\u{a0} - map.png") fails MenuError.at_line(4, _)
}

test "no title gives its file to the story above it" (start: Char, rest: Text) {
  title = (each("{start}", "#", "-", "!") + "1" + rest).replace("\n", "")
  menu = parse("Ferry\n  - ferry.mp4\n{title}\n\n# Its film\n  - dock.mp4") catch e {
    expect e is :at_line(3 | 6, _)
    return
  }

  expect menu.entries.map(entry => entry.owner) == [:story(0), :story(1)]
}

test "an indent is refused unless it's all plain spaces" (before: Indent, after: Indent) {
  for code in 0..=0x3000 {
    space = Char.of(u32(code)) else panic("it's below the surrogates")
    if not space.is_space() or space is ' ' | '\n' { continue }

    indent = "{" ".repeat(before)}{space}{" ".repeat(after)}"
    expect parse("Mill\n{indent}- map.png") fails MenuError.at_line(2, _)
  }
}

test "a comment that can't be a title may stand anywhere" {
  comment = each("#", "# Dock", "## Dock", "#- dock.mp4", "#  - dock.mp4", "#! decoy", "  #Dock")
  expect parse("Ferry\n{comment}\n  - a.mp4\n#Dock") == parse("Ferry\n  - a.mp4")
}

// Pairs up the files of two surveys in a row.
import ./evidence
import ./findings { Doubt, Finding, Span }
import ./roles { File, Role, is_own }
import ./survey { Survey }
import ./menu { Trail }

pub data Clue { role: Role, finding: Finding }

pub spec fn Clue.is_blind_to(self, story: Trail, at: Moment) -> Bool {
  @role == :story(story) and @finding.blind is some(spot) and spot.span.has(at)
}

pub spec fn any_is_blind(clues: [Clue], story: Trail, at: Moment) -> Bool {
  any clue in clues { clue.is_blind_to(story, at) }
}

// `span` includes the two surveys, and `gap` is just the time between them.
fn compare_files(before: read File?, after: File, span: Span, gap: Span) -> Finding {
  earlier = before else return Finding.blind_during(span, :changed)
  if earlier.state is some(old_state) and after.state is some(new_state) {
    finding = findings.compare(old_state, new_state, span)

    // A link can change while a survey runs, so it can't say whose a file was during that time.
    if finding.read_at is some(at) and gap.has(at) {
      finding
    } else {
      Finding { blind: finding.blind }
    }
  } else {
    Finding.blind_during(span, :missing)
  }
}

// The role is part of the key, since a file that was shared for part of the time proves nothing.
type Files = Map<(Str, Role), File>

// Whether the files that speak for stories are just the survey's own files.
spec fn are_from(files: Files, survey: Survey) -> Bool {
  (every seen in survey.sightings {
    every story: Trail {
      if is_own(survey, seen, story) { files.has((seen.path, :story(story))) }
    }
  })
    and (every key, file in files {
      key.1 == file.role
        and if file.role is :story(story) {
          any seen in survey.sightings {
            is_own(survey, seen, story) and seen.path == key.0 and seen.state == file.state
          }
        } else {
          true
        }
    })
}

fn files_in(survey: Survey) -> Files {
  claim are_from(result, survey)

  Map.of(roles.assign(survey), file => ((file.path, file.role), file))
}

fn compare_all(old_files: Files, new_files: Files, span: Span, gap: Span) -> List<Clue> {
  claim every clue in result {
    clue.finding.read_at is none or any key, file in new_files {
      clue.role == file.role and clue.finding == compare_files(old_files.get(key), file, span, gap)
    }
  }

  claim every key, file in new_files {
    any clue in result {
      clue.role == file.role and clue.finding == compare_files(old_files.get(key), file, span, gap)
    }
  }

  claim every key, file in old_files {
    new_files.has(key) or any clue in result {
      clue.role == file.role and clue.finding == Finding.blind_during(span, :changed)
    }
  }

  var clues = List<Clue>()
  for key, file in new_files {
    clues.push(Clue {
      role: file.role,
      finding: compare_files(old_files.get(key), file, span, gap),
    })
  }

  // A file that a story has lost may have taken the only trace of a visit with it.
  for key, file in old_files {
    if new_files.has(key) { continue }
    clues.push(Clue { role: file.role, finding: Finding.blind_during(span, :changed) })
  }

  clues
}

fn stories_without_files(stories: [Trail], files: Files) -> List<Trail> {
  claim every story in stories {
    result.has(story) or any _, file in files { file.role == :story(story) }
  }

  var represented = Set<Role>()
  for _, file in files { represented.add(file.role) }
  stories.filter(trail => not represented.has(:story(trail)))
}

fn stories_removed(earlier: Survey, later: Survey) -> List<Trail> {
  remaining = Set.of(later.stories)
  earlier.stories.filter(trail => not remaining.has(trail))
}

fn doubt_each(stories: [Trail], span: Span, doubt: Doubt) -> List<Clue> {
  claim every story in stories {
    every at: Moment {
      if span.has(at) { any_is_blind(result, story, at) }
    }
  }

  stories.map(trail => Clue { role: :story(trail), finding: Finding.blind_during(span, doubt) })
}

pub fn between(earlier: Survey, later: Survey) -> List<Clue> {
  claim every clue in result {
    if clue.role is :story(trail) and clue.finding.read_at is some(at) {
      evidence.shows_read(earlier, later, trail, at)
    }
  }

  claim every story: Trail {
    every at: Moment {
      if evidence.could_hide_visit(earlier, later, story, at) { any_is_blind(result, story, at) }
    }
  }

  span = Span { from: earlier.started, to: later.finished }
  gap = Span { from: earlier.finished, to: later.started }
  (old_files, new_files) = (files_in(earlier), files_in(later))

  compared = compare_all(old_files, new_files, span, gap)
  prove every clue in compared {
    if clue.role is :story(trail) and clue.finding.read_at is some(at) {
      evidence.shows_read(earlier, later, trail, at)
    }
  }

  why_fileless: Doubt = if later.unidentified.is_empty() { :no_own_file } else { :unidentified }
  fileless = doubt_each(stories_without_files(later.stories, new_files), span, why_fileless)
  removed = doubt_each(stories_removed(earlier, later), span, :changed)

  // If none of a story's files is blind to a moment, they all rule out a read then. So a visit
  // could be hidden only if it has no files, or has left the menu.
  prove every story: Trail {
    every at: Moment {
      if evidence.could_hide_visit(earlier, later, story, at) {
        any_is_blind(compared, story, at)
          or any_is_blind(fileless, story, at)
          or any_is_blind(removed, story, at)
      }
    }
  } by {
    if evidence.could_hide_visit(earlier, later, story, at)
        and not any_is_blind(compared, story, at) {
      prove every path: Text {
        if new_files.has((path, :story(story))) or old_files.has((path, :story(story))) {
          evidence.is_unread(earlier, later, story, path, at)
        }
      }
    }
  }

  compared + fileless + removed
}

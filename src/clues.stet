// Pairs up the files of two surveys in a row.
import ./evidence
import ./findings { Finding, Span }
import ./roles { File, Role }
import ./survey { Survey }

pub data Clue { role: Role, finding: Finding }

fn compare_files(before: read File?, after: File, span: Span) -> Finding {
  earlier = before else return Finding.blind_during(span, :changed)
  if earlier.state is some(old_state) and after.state is some(new_state) {
    findings.compare(old_state, new_state, span)
  } else {
    Finding.blind_during(span, :missing)
  }
}

pub fn between(earlier: Survey, later: Survey) -> List<Clue> {
  claim every clue in result {
    if clue.role is :story(trail) and clue.finding.read_at is some(at) {
      evidence.shows_read(earlier, later, trail, at)
    }
  }

  span = Span { from: earlier.started, to: later.finished }

  // The role is part of the key, since a file that was shared for part of the time proves nothing.
  old_files = Map.of(roles.assign(earlier), file => ((file.path, file.role), file))
  new_files = Map.of(roles.assign(later), file => ((file.path, file.role), file))

  var clues = List<Clue>()
  for key, file in new_files {
    clues.push(Clue { role: file.role, finding: compare_files(old_files.get(key), file, span) })
  }

  // A file that a story has lost may have taken the only trace of a visit with it.
  for key, file in old_files {
    if new_files.has(key) { continue }
    clues.push(Clue { role: file.role, finding: Finding.blind_during(span, :changed) })
  }

  represented = Set.of(new_files.map((_, file) => file.role))
  for trail in later.stories {
    if represented.has(:story(trail)) { continue }
    clues.push(Clue { role: :story(trail), finding: Finding.blind_during(span, :no_own_file) })
  }

  clues
}

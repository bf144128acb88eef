// Decides what a read of each file could prove.
import ./menu { Owner, Trail }
import ./survey { FileId, FileState, Sighting, Survey }

// A file speaks for a story only if nothing else uses it. A common file belongs to a menu screen
// or may have several owners.
pub type Role = story(Trail) | decoy | common

pub data File { path: Str, role: Role, state: FileState? }

spec fn is_same_file(a: Sighting, b: Sighting) -> Bool {
  a.path == b.path or (a.state is some(state) and b.state?.id == state.id)
}

// Whether the menu is known to list the file for this story alone, under any of its names.
pub spec fn is_own(survey: Survey, file: Sighting, story: Trail) -> Bool {
  survey.unidentified.is_empty()
    and file.owner is :story(index)
    and survey.stories.get(index) == story
    and every other in survey.sightings {
      if is_same_file(file, other) { other.owner == file.owner }
    }
}

fn find_shared<K: Key + Copy>(sightings: [Sighting], key_of: fn(Sighting) -> K) -> Set<K> {
  claim every a in sightings {
    result.has(key_of(a)) == any b in sightings { key_of(a) == key_of(b) and a.owner != b.owner }
  }

  var first_owners = Map<K, Owner>(), shared = Set<K>()
  first_owners.reserve(sightings.size)
  for at, file in sightings {
    invariant every seen in sightings[..at] {
      shared.has(key_of(seen)) or first_owners.get(key_of(seen)) == seen.owner
    }

    invariant every key, owner in first_owners {
      any seen in sightings { key_of(seen) == key and seen.owner == owner }
    }

    invariant every a in sightings {
      if shared.has(key_of(a)) {
        any b in sightings { key_of(a) == key_of(b) and a.owner != b.owner }
      }
    }

    key = key_of(file)
    if first_owners.get_or_insert(key, file.owner) != file.owner { shared.add(key) }
  }

  shared
}

fn role_of(owner: Owner, survey: Survey) -> Role {
  match owner {
    :story(index) if survey.unidentified.is_empty() => :story(survey.stories[index])
    :decoy => :decoy
    :story(_) | :menu => :common
  }
}

pub fn assign(survey: Survey) -> List<File> {
  // Each of a story's own files speaks for it, and no other does.
  claim result.size == survey.sightings.size
  claim every at, file in survey.sightings {
    result[at].path == file.path and result[at].state == file.state and every story: Trail {
      (result[at].role == :story(story)) == is_own(survey, file, story)
    }
  }

  // Paths count too, since a file can be replaced or removed between two of one survey's looks.
  shared_paths = find_shared(survey.sightings, file => file.path[..])
  shared_ids = find_shared(survey.sightings, file => file.state?.id)
  survey.sightings.map(file => {
    is_shared =
      shared_paths.has(file.path) or (file.state is some(state) and shared_ids.has(state.id))
    role = if is_shared { Role.common } else { role_of(file.owner, survey) }
    File { path: file.path, role, state: file.state }
  })
}

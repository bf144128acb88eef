// Decides what a read of each file could prove.
import ./menu { Owner, Trail }
import ./survey { FileId, FileState, Sighting, Survey }

// A file speaks for a story only if nothing else uses it. A common file belongs to a menu screen
// or has several owners.
pub type Role = story(Trail) | decoy | common

pub data File { path: Text, role: Role, state: FileState? }

type Identity = found(FileId) | unseen(path: Text)

fn identity_of(file: Sighting) -> Identity {
  if file.state is some(state) { :found(state.id) } else { :unseen(file.path) }
}

fn find_shared(sightings: [Sighting]) -> Set<Identity> {
  claim every a in sightings {
    every b in sightings {
      if identity_of(a) == identity_of(b) and a.owner != b.owner { result.has(identity_of(a)) }
    }
  }

  var first_owners = Map<Identity, Owner>(), shared = Set<Identity>()
  for at, file in sightings {
    invariant every seen in sightings[..at] {
      shared.has(identity_of(seen)) or first_owners.get(identity_of(seen)) == seen.owner
    }

    identity = identity_of(file)
    if first_owners.get_or_insert(identity, file.owner) != file.owner { shared.add(identity) }
  }

  shared
}

fn role_of(owner: Owner, stories: [Trail]) -> Role {
  match owner {
    :story(index) => :story(stories[index])
    :decoy => :decoy
    :menu => :common
  }
}

pub fn assign(survey: Survey) -> List<File> {
  // If a file speaks for a story, nothing but that story uses it, under any of its names.
  claim every file in result {
    every other in survey.sightings {
      if file.role is :story(trail) and file.state is some(state) and other.state?.id == state.id {
        other.owner is :story(index) and survey.stories[index] == trail
      }
    }
  }

  shared = find_shared(survey.sightings)
  survey.sightings.map(file => File {
    path: file.path,
    role: if shared.has(identity_of(file)) { :common } else { role_of(file.owner, survey.stories) },
    state: file.state,
  })
}

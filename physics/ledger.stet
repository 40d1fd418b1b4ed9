// What a caller knows of a body if it starts from the bodies that it had, and then only listens to
// the mergers. The claims say that this always matches the run.

import ./collisions { Collision }
import ./matter { Body }
import ./population { Population }

pub spec type Entry =
  | present(mass: F64, radius: F64)
  | absent
  // A merger had a parent that was already gone, or never was, or had another mass or radius.
  | contradicted

pub spec fn entry_of(body: Body?) -> Entry {
  if body is some(it) { :present(it.mass, it.radius) } else { :absent }
}

// Returns what becomes of an id's entry, after hearing of these collisions in turn.
pub spec fn replay(entry: Entry, id: Int, collisions: [Collision]) -> Entry {
  last = collisions.last() else return entry
  hear(replay(entry, id, collisions[..collisions.size - 1]), id, last)
}

pub spec fn hear(entry: Entry, id: Int, collision: Collision) -> Entry {
  :merger(merger) = collision else return entry
  if not merger.parents.any(parent => parent.id == id) {
    entry
  } else if merger.parents.any(
    parent => parent.id == id and not identical(entry, entry_of(parent))
  ) {
    :contradicted
  } else if merger.child.id == id {
    entry_of(merger.child)
  } else {
    :absent
  }
}

// Whether the mergers among these are the whole story of how the first bodies became the second.
// One that was left out, repeated or made up would leave some id's entry wrong.
pub spec fn accounts_for(before: Population, collisions: [Collision], after: Population) -> Bool {
  every id: Int {
    identical(replay(entry_of(before.find(id)), id, collisions), entry_of(after.find(id)))
  }
}

// The mergers of two stretches of a run account for the two together.
pub proof fn accounts_join(
  first: Population,
  earlier: [Collision],
  middle: Population,
  later: [Collision],
  last: Population,
) {
  require accounts_for(first, earlier, middle), accounts_for(middle, later, last)

  claim accounts_for(first, earlier + later, last)
}

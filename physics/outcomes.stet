// What happens in a step, besides bodies going in straight lines.

import ./collisions { Collision }
import ./ledger { Entry, accounts_for, entry_of, replay }
import ./lists { are_rising }
import ./matter { Body }
import ./population { Population }

// Where a body that may have left its line is at the end of the step.
pub data Detour { index: Size, body: Body, shell_radius: F64 }

pub data Outcome {
  // In order of time.
  collisions: List<Collision> = [],
  detours: List<Detour> = [],
  // The indexes of the bodies that are gone, in order.
  absorbed: List<Size> = [],
}

// Puts each body where its detour ends, and removes those that were absorbed.
pub fn Outcome.apply(self, edit members: Population) {
  proved require @fits(members)

  claim accounts_for(old members, @collisions, members)
  claim every detour in @detours { identical(members.find(detour.body.id), detour.body) }

  for done, detour in @detours {
    invariant every i in 0..members.traits.size {
      @detours[..done].any(one => one.index == i) or identical(members.at(i), (old members).at(i))
    }

    invariant every one in @detours[..done] { identical(members.at(one.index), one.body) }

    members.set(detour.index, detour.body, detour.shell_radius)
  }

  members.remove(@absorbed)
}

// Whether the detours and the absorbed are just what the mergers make of these bodies.
pub spec fn Outcome.fits(self, members: Population) -> Bool {
  size = members.traits.size
  are_rising(@absorbed, size)
    and (every index in @absorbed { fate(members, index, @collisions) is :absent })
    and (every i, detour in @detours {
      detour.index < size
        and detour.body.id == members.traits[detour.index].id
        and identical(fate(members, detour.index, @collisions), entry_of(detour.body))
        and every earlier in 0..i { @detours[earlier].index != detour.index }
    })
    and (every index in 0..size {
      @absorbed.any(gone => gone == index)
        or @detours.any(detour => detour.index == index)
        or identical(fate(members, index, @collisions), entry_of(members.at(index)))
    })
    and has_no_strangers(members, @collisions)
}

// Returns the entry of the body at this index, after some collisions.
pub spec fn fate(members: Population, index: Int, collisions: [Collision]) -> Entry {
  require 0 <= index < members.traits.size

  replay(entry_of(members.at(index)), members.traits[index].id, collisions)
}

// Whether the mergers say nothing of any id but those of these bodies.
pub spec fn has_no_strangers(members: Population, collisions: [Collision]) -> Bool {
  every id: Int {
    members.traits.any(traits => traits.id == id) or replay(:absent, id, collisions) is :absent
  }
}

// What happens in a step, besides bodies going in straight lines.

import ./matter { Body }
import ./merging { Merger }
import ./population { Population }

// Where a body that may have left its line is at the end of the step.
pub data Detour { index: Size, body: Body, shell_radius: F64 }

pub data Outcome {
  // In order of time.
  mergers: List<Merger> = [],
  detours: List<Detour> = [],
  // The indexes of the bodies that are gone, in order.
  absorbed: List<Size> = [],
}

// Puts each body where its detour ends, and removes those that were absorbed.
pub fn Outcome.apply(self, edit members: Population) {
  for detour in @detours { members.set(detour.index, detour.body, detour.shell_radius) }
  members.remove(@absorbed)
}

// What the caller hears of bodies that touch.

import ./contact { are_in_contact }
import ./matter { Body }
import ./merging { Merger }

pub type Collision = bounce(Bounce) | merger(Merger)

// Two bodies that touched, and rebounded too fast to stick.
pub data Bounce {
  // The moment that they touched, which is usually between two steps.
  time: F64,
  // The bodies just before that moment, in order of id.
  before: [Body; 2],
  // The same bodies just after it. Only their velocities differ.
  after: [Body; 2],
}

pub fn Collision.time(self) -> F64 {
  match self {
    :bounce(bounce) => bounce.time
    :merger(merger) => merger.time
  }
}

pub spec fn Collision.is_sound(self, step: F64) -> Bool {
  match self {
    :bounce(bounce) => bounce.is_sound(step)
    :merger(merger) => merger.is_sound(step)
  }
}

// Whether it's two different bodies that are touching, and changes nothing but their velocities.
pub spec fn Bounce.is_sound(self, step: F64) -> Bool {
  @before[0].id < @before[1].id
    and are_in_contact(@before[0], @before[1], step)
    and identical(@after[0], Body { ..@before[0], velocity: @after[0].velocity })
    and identical(@after[1], Body { ..@before[1], velocity: @after[1].velocity })
}

// Whether they're in order of time, and all between these two times.
pub spec fn are_in_order(collisions: [Collision], start: F64, end: F64) -> Bool {
  every i, collision in collisions {
    start <= collision.time() <= end
      and every earlier in 0..i { collisions[earlier].time() <= collision.time() }
  }
}

// Hands collisions to the caller one at a time, so that a pause can leave the rest waiting.

import /physics/collisions { Collision }

// What the callback of `advance_with_pauses` answers.
pub type Reply = go_on | pause

pub type Backlog {
  // The last step's collisions, and how many of them have been reported.
  collisions: List<Collision> = [],
  heard: Size = 0,
  // Every collision that has happened, and those that have been reported. These cost nothing, and
  // are only for the claims.
  pub readonly history: ProofOnly<List<Collision>> = proof_only([]),
  reported: ProofOnly<List<Collision>> = proof_only([]),
}
  claim @heard <= @collisions.size
  // Each collision has been reported once, or is waiting its turn.
  claim identical(@history, @reported + @collisions[@heard..])

pub fn Backlog.new() -> Backlog { Backlog {} }

pub spec fn Backlog.is_empty(self) -> Bool { @heard == @collisions.size }

// Takes a step's collisions, once all the earlier ones have been reported.
pub fn Backlog.refill(edit self, take collisions: List<Collision>) {
  proved require @is_empty()

  @history = proof_only(@history + collisions)
  @collisions = collisions
  @heard = 0
}

// Reports the collisions that are waiting, until the callback answers `pause`.
pub fn Backlog.report(edit self, on_collision: fn(Collision) -> Reply) -> Reply {
  while @heard < @collisions.size {
    if @report_next(on_collision) is :pause { return :pause }
  }

  @collisions = []  // The next step may need the memory.
  @heard = 0
  :go_on
}

// The callback mustn't be called anywhere else, or the claims wouldn't know of it.
fn Backlog.report_next(edit self, on_collision: fn(Collision) -> Reply) -> Reply {
  proved require @heard < @collisions.size

  collision = @collisions[@heard]
  reply = on_collision(collision)
  @reported = proof_only(@reported + [collision])
  @heard += 1
  reply
}

// Foresees the next kick or touch of two bodies, from the lines that they're on.

import ../lines { Approach }
import ../neighbors { Slot }
import ../shells { Kick }
import ../tracks { Track, TrackId, Tracks }

pub type Action = kick(Kick) | touch

// The next thing that will happen to two tracks, unless either one's line changes first.
pub data Event { at: F64, action: Action, pair: (TrackId, TrackId), versions: (Int, Int) }

pub fn Event.is_current(self, tracks: Tracks) -> Bool {
  (a, b) = (tracks.all[@pair.0], tracks.all[@pair.1])
  @versions == (a.version, b.version) and not a.is_absorbed and not b.is_absorbed
}

pub spec fn Event.is_ahead_of(self, now: F64) -> Bool { now <= @at <= 1.0 and @pair.0 != @pair.1 }

// Returns the events that a step begins with. The pairs are a forecast's.
pub fn first_events(edit tracks: Tracks, pairs: [(Slot, Slot)]) -> List<Event> {
  var found = List<Event>()
  for (slot, other_slot) in pairs {
    (one, other) = (tracks.track_of(slot), tracks.track_of(other_slot))
    if not tracks.all[one].box.overlaps(tracks.all[other].box) { continue }
    if next_event(tracks, one, other) is some(event) { found.push(event) }
  }

  found
}

pub fn next_event(tracks: Tracks, one: TrackId, other: TrackId) -> Event? {
  claim if result is some(event) {
    event.pair == (one, other) and event.is_current(tracks) and event.is_ahead_of(tracks.now)
  }

  // If their lines touch during the step, they meet then, unless a kick bends those lines first.
  claim if touch_moment(tracks, one, other) is some(moment) and moment <= 1.0 {
    result is some(event) and event.at <= moment
  }

  claim if result is some(event) and event.action is :touch {
    identical(touch_moment(tracks, one, other), event.at)
  }

  (a, b, now) = (tracks.all[one], tracks.all[other], tracks.now)
  if one == other or a.is_absorbed or b.is_absorbed { return none }
  approach = approach_of(tracks, one, other)
  pair = (one, other)
  versions = (a.version, b.version)
  kick = next_kick(tracks, a, b, approach)
  if approach.within(a.body.radius + b.body.radius) is some(touching) {
    at = now + touching.start
    if at <= 1.0 and at < (kick?.at else F64.infinity()) {
      return Event { at, action: :touch, pair, versions }
    }
  }

  kick.map(next => Event { at: next.at, action: :kick(next), pair, versions })
}

// Returns the kick that a pair's touch came before, if they'd have had one.
pub fn kick_after(tracks: Tracks, touch: Event) -> Event? {
  (one, other) = touch.pair
  approach = approach_of(tracks, one, other)
  kick = try next_kick(tracks, tracks.all[one], tracks.all[other], approach)
  Event { ..touch, at: kick.at, action: :kick(kick) }
}

inline fn approach_of(tracks: Tracks, one: TrackId, other: TrackId) -> Approach {
  velocity = tracks.all[other].body.velocity - tracks.all[one].body.velocity
  Approach.new(tracks.offset(one, other), velocity * tracks.period.step)
}

inline fn next_kick(tracks: Tracks, a: Track, b: Track, approach: Approach) -> Kick? {
  shell = max(a.shell_radius, b.shell_radius)
  if tracks.gravity > 0.0 { shells.next_kick(approach, shell, tracks.now) } else { none }
}

// Returns when two bodies would first touch, if they kept to their present lines.
pub spec fn touch_moment(tracks: Tracks, one: TrackId, other: TrackId) -> F64? {
  if one == other or not tracks.is_live(one) or not tracks.is_live(other) { return none }
  (a, b, now) = (tracks.all[one], tracks.all[other], tracks.now)
  offset = b.body_at(now, tracks.period.step).position - a.body_at(now, tracks.period.step).position
  motion = (b.body.velocity - a.body.velocity) * tracks.period.step
  Approach.new(offset, motion).within(a.body.radius + b.body.radius).map(times => now + times.start)
}

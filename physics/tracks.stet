// The lines that bodies follow during one step, and the mergers among them. Bodies are only merged
// here, so this is all that has to be right for every body to be accounted for.
//
// A moment here is a fraction of the step, from 0 to 1.

import ./boxes { Bounds }
import ./forecast { Launch, reach_of }
import ./matter { Body, Vector }
import ./merging { Merger }
import ./outcomes { Detour, Outcome }
import ./population { vector_of }
import ./setup { Period }
import ./shells

// A body's present line.
pub data Track {
  // Where the body is in the population, and in the tree's order.
  index: Size,
  slot: Size,
  // The body as it was at the moment `since`.
  body: Body,
  shell_radius: F64,
  since: F64 = 0.0,
  // Its path, as of when it was last planned.
  box: Bounds,
  // Goes up when the line changes, which cancels the events that were planned from the old one.
  version: Int = 0,
  is_absorbed: Bool = false,
}

pub fn Track.position_at(self, moment: F64, step: F64) -> Vector {
  @body.position + @body.velocity * ((moment - @since) * step)
}

pub fn Track.body_at(self, moment: F64, step: F64) -> Body {
  Body { ..@body, position: @position_at(moment, step) }
}

// Returns a box around all that the body can reach in the rest of the step.
fn Track.path(self, step: F64) -> Bounds {
  Bounds.swept(@body.position, @position_at(1.0, step), reach_of(@body.radius, @shell_radius))
}

pub type Tracks {
  launch: Launch,
  period: Period,
  gravity: F64,
  // Few bodies come near another in a step, and only those get a track.
  pub readonly all: List<Track> = [],
  // Where each body's track is in `all`, or -1.
  places: List<Int>,
  mergers: List<Merger> = [],
}

pub fn Tracks.new(launch: Launch, period: Period, gravity: F64) -> Tracks {
  Tracks { launch, period, gravity, places: List.filled(launch.members.traits.size, -1) }
}

// Returns where a slot's track is, after making one if it has none.
pub inline fn Tracks.place_of(edit self, slot: Size) -> Size {
  index = @launch.order[slot]
  if @places[index] < 0 { @add(index, slot) }
  @places[index]
}

fn Tracks.add(edit self, index: Size, slot: Size) {
  body = Body { ..@launch.members.body(index), velocity: vector_of(@launch.velocity(index)) }
  shell_radius = @launch.members.traits[index].shell_radius
  var track = Track { index, slot, body, shell_radius, box: Bounds.at(body.position) }
  track.box = track.path(@period.step)
  @places[index] = @all.size
  @all.push(track)
}

// Changes a body's velocity. Its plans stand until it's renewed.
pub inline fn Tracks.push(edit self, one: Size, change: Vector, now: F64) {
  edit track = @all[one]
  track.body.position = track.position_at(now, @period.step)
  track.body.velocity += change
  track.since = now
}

// Cancels a body's plans, and gives it the box of its present line.
pub inline fn Tracks.renew(edit self, one: Size) {
  edit track = @all[one]
  track.version += 1
  track.box = track.path(@period.step)
}

// Makes one body of several, and returns its track. That needs to be renewed.
pub fn Tracks.merge(edit self, take clump: List<Size>, now: F64) -> Size {
  clump.sort_by_int(one => @all[one].body.id)
  parents = clump.map(one => @all[one].body_at(now, @period.step))
  child = merging.merge(parents)
  heir = clump.first_where(one => @all[one].body.id == child.id) else panic("a parent gave its id")
  for one in clump { @all[one].is_absorbed = one != heir }
  @all[heir].body = child
  @all[heir].shell_radius = shells.first_radius(child.mass, @gravity, @period.step)
  @all[heir].since = now
  @mergers.push(Merger { time: @period.time_at(now), parents, child })
  heir
}

// Carries each track to the end of the step.
pub fn Tracks.finish(take self) -> Outcome {
  var detours = List<Detour>(), absorbed = List<Size>()
  for track in @all {
    if track.is_absorbed {
      absorbed.push(track.index)
    } else {
      body = track.body_at(1.0, @period.step)
      detours.push(Detour { index: track.index, body, shell_radius: track.shell_radius })
    }
  }

  absorbed.sort()
  Outcome { mergers: take @mergers, detours, absorbed }
}

// The lines that bodies follow during one step, and the collisions among them. Bodies are only
// merged here, so this is all that has to be right for every body to be accounted for.
//
// A moment here is a fraction of the step, from 0 to 1.

part proofs/tracks

import ./boxes { Bounds }
import ./collisions { Bounce, Collision, are_in_order }
import ./contact { are_joined }
import ./forecast { Launch, reach_of }
import ./ledger { Entry, entry_of }
import ./matter { Body, Vector }
import ./merging { Merger }
import ./neighbors { Slot }
import ./outcomes { Detour, Outcome, fate, has_no_strangers }
import ./periods { Period }
import ./quads { vector_of }
import ./shells

// Where a track is among a step's tracks. A body also has a `Slot`, and an index in the population,
// and only that index is a plain number.
pub type TrackId = index of Tracks.all

// A body's present line.
pub data Track {
  index: Size,
  slot: Slot,
  // The body as it was at the moment `since`.
  body: Body,
  shell_radius: F64,
  since: F64 = 0.0,
  // Its path, as of when it was last planned.
  box: Bounds,
  // Goes up when the line changes, which cancels the events that were planned from the old one.
  version: Int = 0,
  is_absorbed: Bool = false,
}

pub fn Track.position_at(self, moment: F64, step: F64) -> Vector {
  @body.position + @body.velocity * ((moment - @since) * step)
}

pub fn Track.body_at(self, moment: F64, step: F64) -> Body {
  Body { ..@body, position: @position_at(moment, step) }
}

// Returns a box around all that the body can reach in the rest of the step.
fn Track.path(self, step: F64) -> Bounds {
  Bounds.swept(@body.position, @position_at(1.0, step), reach_of(@body.radius, @shell_radius))
}

pub type Tracks {
  pub readonly launch: Launch,
  pub readonly period: Period,
  pub readonly gravity: F64,
  // The moment that the step has reached.
  pub readonly now: F64 = 0.0,
  // Few bodies come near another in a step, and only those get a track.
  pub readonly all: List<Track> = [],
  // Where each body's track is in `all`, or -1.
  places: List<Int>,
  pub readonly collisions: List<Collision> = [],
}
  claim @places.size == @launch.members.traits.size
  // Each track is of a different body, and has what the mergers so far have made of it.
  claim every place, track in @all {
    track.index < @places.size
      and @places[track.index] == place
      and track.body.id == @launch.members.traits[track.index].id
      and identical(fate(@launch.members, track.index, @collisions), track.entry())
  }
  // They've left alone any body that has no track.
  claim every index, place in @places {
    if place < 0 {
      identical(fate(@launch.members, index, @collisions), entry_of(@launch.members.at(index)))
    } else {
      place < @all.size and @all[place].index == index
    }
  }
  claim has_no_strangers(@launch.members, @collisions)
  claim every collision in @collisions { collision.is_sound(@period.step) }
  claim 0.0 <= @now <= 1.0 and are_in_order(@collisions, @period.start, @period.time_at(@now))

spec fn Track.entry(self) -> Entry {
  if @is_absorbed { :absent } else { entry_of(@body) }
}

pub fn Tracks.new(launch: Launch, period: Period, gravity: F64) -> Tracks {
  Tracks { launch, period, gravity, places: List.filled(launch.members.traits.size, -1) }
}

// Returns the track of the body in a slot, after making one if it has none.
pub inline fn Tracks.track_of(edit self, slot: Slot) -> TrackId {
  index = @launch.index_of(slot)
  if @places[index] < 0 { @add(index, slot) }
  TrackId(@places[index])
}

fn Tracks.add(edit self, index: Size, slot: Slot) {
  proved require index < @places.size and @places[index] < 0

  body = Body { ..@launch.members.body(index), velocity: vector_of(@launch.velocity(index)) }
  shell_radius = @launch.members.traits[index].shell_radius
  var track = Track { index, slot, body, shell_radius, box: Bounds.at(body.position) }
  track.box = track.path(@period.step)
  @places[index] = @all.size
  @all.push(track)
}

pub inline fn Tracks.move_on(edit self, moment: F64) {
  proved require @now <= moment <= 1.0

  proof periods.time_goes_forward(@period, @now, moment)
  @now = moment
}

// Adds to a body's velocity. Its plans stand until it's renewed.
pub inline fn Tracks.kick(edit self, one: TrackId, change: Vector) {
  edit track = @all[one]
  track.body.position = track.position_at(@now, @period.step)
  track.body.velocity += change
  track.since = @now
}

// Cancels a body's plans, and gives it the box of its present line.
pub inline fn Tracks.renew(edit self, one: TrackId) {
  edit track = @all[one]
  track.version += 1
  track.box = track.path(@period.step)
}

// Returns where one body is now, as seen from another.
pub fn Tracks.offset(self, from: TrackId, to: TrackId) -> Vector {
  @all[to].position_at(@now, @period.step) - @all[from].position_at(@now, @period.step)
}

pub spec fn Tracks.is_live(self, one: TrackId) -> Bool {
  Int(one) < @all.size and not @all[one].is_absorbed
}

// Whether two bodies are touching now, by contact.stet.
pub fn Tracks.are_in_contact(self, one: TrackId, other: TrackId) -> Bool {
  step = @period.step
  contact.are_in_contact(@all[one].body_at(@now, step), @all[other].body_at(@now, step), step)
}

// Whether each track after the first is touching one before it.
pub spec fn Tracks.is_chain(self, clump: [TrackId]) -> Bool {
  (every one in clump { Int(one) < @all.size }) and every later in 1..clump.size {
    any earlier in 0..later { @are_in_contact(clump[earlier], clump[later]) }
  }
}

// Makes one body of several, and returns its track. That needs to be renewed.
pub fn Tracks.merge(edit self, take clump: List<TrackId>) -> TrackId {
  proved require clump.size >= 2
  proved require every i, one in clump {
    Int(one) < @all.size
      and not @all[one].is_absorbed
      and every earlier in 0..i { clump[earlier] != one }
  }

  proved require @is_chain(clump)

  // The parents are these bodies as they are now, so the child has the momentum that they had.
  spec before = old @all
  spec step = old @period.step
  claim @collisions.last() is some(:merger(last))
    and is_permutation(last.parents, (old clump).map(one => before[Int(one)].body_at(@now, step)))

  // The child goes on from there, and no other body is disturbed.
  claim @collisions.last() is some(:merger(last)) and identical(@all[result].body, last.child)
  claim identical(@all[result].since, @now) and not @all[result].is_absorbed
  claim every place, track in before {
    (old clump).any(one => Int(one) == place) or identical(@all[place], track)
  }

  spec found = clump
  clump.sort_by_int(one => @all[one].body.id)
  prove every one in clump { Int(one) < @all.size and not @all[one].is_absorbed }
  prove every i in 1..clump.size { clump[i - 1] != clump[i] }
  parents = clump.map(one => @all[one].body_at(@now, @period.step))
  prove every i in 1..parents.size { parents[i - 1].id < parents[i].id }
  proof chain_is_joined(self, found, clump, parents)
  child = merging.merge(parents)
  heir = clump.first_where(one => @all[one].body.id == child.id) else panic("a parent gave its id")
  merger = Merger { time: @period.time_at(@now), parents, child }
  proof periods.time_goes_forward(@period, @now, @now)
  proof hearing_is_true(self, clump, merger)
  for done, one in clump {
    invariant identical(self, Tracks { ..old self, all: @all }) and @all.size == old @all.size
    invariant every place, track in @all {
      is_absorbed = if clump[..done].any(it => Int(it) == place) {
        place != Int(heir)
      } else {
        (old @all)[place].is_absorbed
      }

      identical(track, Track { ..(old @all)[place], is_absorbed })
    }

    @all[one].is_absorbed = one != heir
  }

  @all[heir].body = child
  @all[heir].shell_radius = shells.first_radius(child.mass, @gravity, @period.step)
  @all[heir].since = @now
  @collisions.push(:merger(merger))
  heir
}

// Gives two bodies new velocities. Both need to be renewed.
pub fn Tracks.bounce(edit self, one: TrackId, other: TrackId, velocities: [Vector; 2]) {
  proved require Int(one) < @all.size and Int(other) < @all.size
  proved require not @all[one].is_absorbed and not @all[other].is_absorbed
  proved require @all[one].body.id < @all[other].body.id and @are_in_contact(one, other)

  // The report has where their old lines end and their new ones begin, and no other is disturbed.
  claim @collisions.last() is some(:bounce(last))
    and identical(@collisions, old @collisions + [Collision.bounce(last)])
    and identical(last.before[0], (old self).all[one].body_at(@now, @period.step))
    and identical(last.before[1], (old self).all[other].body_at(@now, @period.step))
    and identical(last.after, [@all[one].body, @all[other].body])
  claim identical(@all[one].since, @now) and identical(@all[other].since, @now)
  claim every place, track in old @all {
    place == Int(one) or place == Int(other) or identical(@all[place], track)
  }

  before = [@all[one].body_at(@now, @period.step), @all[other].body_at(@now, @period.step)]
  @redirect(one, velocities[0])
  @redirect(other, velocities[1])
  after = [@all[one].body, @all[other].body]
  @collisions.push(:bounce(Bounce { time: @period.time_at(@now), before, after }))
}

fn Tracks.redirect(edit self, one: TrackId, velocity: Vector) {
  edit track = @all[one]
  track.body = Body { ..track.body_at(@now, @period.step), velocity }
  track.since = @now
}

// Carries each track to the end of the step.
pub fn Tracks.finish(take self) -> Outcome {
  claim result.fits(old @launch.members)
  claim every collision in result.collisions { collision.is_sound(old @period.step) }
  claim every track in old @all {
    track.is_absorbed
      or result.detours.any(detour => identical(detour.body, track.body_at(1.0, old @period.step)))
  }

  claim are_in_order(result.collisions, old @period.start, old @period.end)

  var detours = List<Detour>(), absorbed = List<Size>()
  for done, track in @all {
    invariant every i, index in absorbed {
      index < @places.size
        and 0 <= @places[index] < done
        and @all[@places[index]].is_absorbed
        and every earlier in 0..i { absorbed[earlier] != index }
    }

    invariant every i, detour in detours {
      detour.index < @places.size
        and 0 <= @places[detour.index] < done
        and not @all[@places[detour.index]].is_absorbed
        and identical(detour.body, @all[@places[detour.index]].body_at(1.0, @period.step))
        and every earlier in 0..i { detours[earlier].index != detour.index }
    }

    invariant every one in @all[..done] {
      absorbed.any(index => index == one.index) or detours.any(detour => detour.index == one.index)
    }

    if track.is_absorbed {
      absorbed.push(track.index)
    } else {
      body = track.body_at(1.0, @period.step)
      detours.push(Detour { index: track.index, body, shell_radius: track.shell_radius })
    }
  }

  absorbed.sort()
  Outcome { collisions: take @collisions, detours, absorbed }
}

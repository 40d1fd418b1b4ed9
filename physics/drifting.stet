// Carries the bodies through one step, between its two kicks.
//
// Each body moves in a straight line until a merger or a close pair's kick changes it. Events are
// handled in order of time, and after each one, those of the bodies that it changed are worked out
// again. So a merged body can hit a third in the same step, and a body that's knocked aside misses
// what it would have hit.
//
// A moment here is a fraction of the step, from 0 to 1.

import ./boxes { Bounds }
import ./forecast { Forecast, Launch, reach_of, rounding_allowance }
import ./lines { Approach }
import ./matter { Body, Vector }
import ./merging { Merger }
import ./neighbors { Paths }
import ./population { vector_of }
import ./setup { Period, Settings }
import ./shells { Kick }

// A body's present line.
data Track {
  slot: Size,
  // The body as it was at the moment `since`.
  body: Body,
  shell_radius: F64,
  since: F64 = 0.0,
  // Its path, as of when it was last planned.
  box: Bounds,
  // Goes up when the line changes, which cancels the events that were planned from the old one.
  version: Int = 0,
  is_absorbed: Bool = false,
}

// Up to this many bodies, trying them all is quicker than keeping `paths` up to date.
const too_few_to_search = 6

type Action = kick(Kick) | touch

// The next thing that will happen to two tracks, unless either one's line changes first.
data Event { at: F64, action: Action, pair: (Size, Size), versions: (Int, Int) }

// A step needed more than `max_checks`, and these two bodies were being kicked when it ran out.
pub data TooManyChecks { ids: (Int, Int) }

type Drift {
  launch: Launch,
  period: Period,
  step: F64,
  gravity: F64,
  checks_left: Int,
  // Few bodies come near another in a step, and only those get a track.
  tracks: List<Track> = [],
  // Where each slot's track is in `tracks`, or -1.
  places: List<Int>,
  paths: Paths = Paths.new(),
  events: Heap<Event> = Heap(),
  // The size at which `events` is next cleared of those that were canceled.
  events_limit: Int = 0,
  mergers: List<Merger> = [],
  // Room for the results of searches.
  nearby: List<Size> = [],
  neighbors: List<Size> = [],
  kicked: List<Size> = [],
}

// Where a body that may have left its line is at the end of the step.
pub data Detour { index: Size, body: Body, shell_radius: F64 }

// What happens in a step, besides bodies going in straight lines.
pub data Outcome {
  // In order of time.
  mergers: List<Merger> = [],
  detours: List<Detour> = [],
  // The indexes of the bodies that are gone, in order.
  absorbed: List<Size> = [],
}

// Works out a step, from a forecast that holds for it.
pub fn follow(launch: Launch, forecast: Forecast, settings: Settings, period: Period) -> Outcome {
  if forecast.pairs.is_empty() { return Outcome {} }

  var state = Drift {
    launch,
    period,
    step: settings.step,
    gravity: settings.gravity,
    checks_left: settings.max_checks,
    places: List.filled(launch.order.size, -1),
  }

  state.events = Heap.of(state.first_events(forecast.pairs), is_sooner)
  if state.events.is_empty() { return Outcome {} }

  if launch.order.size > too_few_to_search { state.paths = forecast.paths }
  while state.events.pop(is_sooner) is some(event) {
    if not event.is_current(state.tracks) { continue }
    match event.action {
      :kick(kick) => state.kick_all(event, kick)
      :touch => state.collide(event)
    }

    state.drop_canceled_events()
  }

  var outcome = Outcome { mergers: take state.mergers }
  for track in state.tracks {
    index = launch.order[track.slot]
    if track.is_absorbed {
      outcome.absorbed.push(index)
    } else {
      body = track.body_at(1.0, settings.step)
      outcome.detours.push(Detour { index, body, shell_radius: track.shell_radius })
    }
  }

  outcome.absorbed.sort()
  outcome
}

fn Track.position_at(self, moment: F64, step: F64) -> Vector {
  @body.position + @body.velocity * ((moment - @since) * step)
}

fn Track.body_at(self, moment: F64, step: F64) -> Body {
  Body { ..@body, position: @position_at(moment, step) }
}

// Returns a box around all that the body can reach in the rest of the step.
fn Track.path(self, step: F64) -> Bounds {
  Bounds.swept(@body.position, @position_at(1.0, step), reach_of(@body.radius, @shell_radius))
}

fn Track.push(edit self, change: Vector, now: F64, step: F64) {
  @body.position = @position_at(now, step)
  @body.velocity += change
  @since = now
}

// Kicks come before a merger at the same moment, since planning again only finds later ones.
fn is_sooner(a: Event, b: Event) -> Bool {
  a.at < b.at or (a.at == b.at and a.action is :kick(_) and b.action is :touch)
}

fn Event.is_current(self, tracks: [Track]) -> Bool {
  @versions == (tracks[@pair.0].version, tracks[@pair.1].version)
}

// Returns where a slot's track is, after making one if it has none.
inline fn Drift.place_of(edit self, slot: Size) -> Size {
  if @places[slot] < 0 { @add_track(slot) }
  @places[slot]
}

fn Drift.add_track(edit self, slot: Size) {
  index = @launch.order[slot]
  body = Body { ..@launch.members.body(index), velocity: vector_of(@launch.velocity(index)) }
  var track = Track {
    slot,
    body,
    shell_radius: @launch.members.traits[index].shell_radius,
    box: Bounds.at(body.position),
  }

  track.box = track.path(@step)
  @places[slot] = @tracks.size
  @tracks.push(track)
}

fn Drift.first_events(edit self, pairs: [(Size, Size)]) -> List<Event> {
  var events = List<Event>()
  for (slot, other_slot) in pairs {
    (one, other) = (@place_of(slot), @place_of(other_slot))
    if not @tracks[one].box.overlaps(@tracks[other].box) { continue }
    if @next_event(one, other, 0.0) is some(event) { events.push(event) }
  }

  events
}

// Sets `neighbors` to the tracks whose paths overlap this one's, in the order of their slots.
fn Drift.find_neighbors(edit self, one: Size) {
  @neighbors.clear()
  if @places.size <= too_few_to_search {
    for slot in 0..@places.size { @try_neighbor(one, slot) }
  } else {
    @paths.find_neighbors(@tracks[one].slot, edit @nearby)
    for i in 0..@nearby.size { @try_neighbor(one, @nearby[i]) }
  }
}

inline fn Drift.try_neighbor(edit self, one: Size, slot: Size) {
  other = @place_of(slot)
  if other != one and @tracks[one].box.overlaps(@tracks[other].box) { @neighbors.push(other) }
}

fn Drift.next_event(self, one: Size, other: Size, now: F64) -> Event? {
  (a, b) = (@tracks[one], @tracks[other])
  if b.is_absorbed { return none }
  approach = Approach.new(@offset(one, other, now), (b.body.velocity - a.body.velocity) * @step)
  pair = (one, other)
  versions = (a.version, b.version)
  shell = max(a.shell_radius, b.shell_radius)
  kick = if @gravity > 0.0 { shells.next_kick(approach, shell, now) } else { none }
  if approach.within(a.body.radius + b.body.radius) is some(touching) {
    at = now + touching.start
    if at <= 1.0 and at < (kick?.at else F64.infinity()) {
      return Event { at, action: :touch, pair, versions }
    }
  }

  kick.map(next => Event { at: next.at, action: :kick(next), pair, versions })
}

fn Drift.offset(self, from: Size, to: Size, now: F64) -> Vector {
  @tracks[to].position_at(now, @step) - @tracks[from].position_at(now, @step)
}

// Plans again for a body whose line has just changed, and returns how many neighbors it checked.
fn Drift.replan(edit self, one: Size) -> Int {
  @tracks[one].version += 1
  @tracks[one].box = @tracks[one].path(@step)
  if @places.size > too_few_to_search { @paths.reroute(@tracks[one].slot, @tracks[one].box) }
  @find_neighbors(one)
  for other in @neighbors {
    if @next_event(one, other, @tracks[one].since) is some(event) { @events.push(event, is_sooner) }
  }

  @neighbors.size
}

// A tight pair can cancel its neighbors' events millions of times in a step, which would fill
// memory.
fn Drift.drop_canceled_events(edit self) {
  if @events.size <= @events_limit { return }
  @events.retain(event => event.is_current(@tracks), is_sooner)
  @events_limit = 2 * @events.size + @places.size
}

// Kicks every pair that's due at this moment. No body is planned again until they're all done,
// since that would cancel its kicks with other partners.
fn Drift.kick_all(edit self, first: Event, kick: Kick) {
  @kicked.clear()
  @kick_pair(first.pair, kick)
  while @events.peek() is some(next) and next.action == :kick(kick) {
    event = @events.pop(is_sooner) else panic("an event was just seen")
    if event.is_current(@tracks) { @kick_pair(event.pair, kick) }
  }

  // Each body's plan cancels what the earlier ones made with it, so a pair is left with one event.
  @kicked.sort()
  @kicked.dedup()
  for i in 0..@kicked.size {
    checks = @replan(@places[@kicked[i]])
    @checks_left -= checks
  }

  if @checks_left < 0 {
    fail TooManyChecks { ids: (@tracks[first.pair.0].body.id, @tracks[first.pair.1].body.id) }
  }
}

fn Drift.kick_pair(edit self, pair: (Size, Size), kick: Kick) {
  (a, b) = pair
  @kicked.extend([@tracks[a].slot, @tracks[b].slot])
  offset = @offset(a, b, kick.at)
  squared = offset.length_squared()
  shell = max(@tracks[a].shell_radius, @tracks[b].shell_radius)
  weight = kick.weight(squared / (shell * shell))
  scale = if weight > 0.0 { weight * @gravity * @step / (squared * squared.sqrt()) } else { 0.0 }
  @tracks[a].push(offset * (scale * @tracks[b].body.mass), kick.at, @step)
  @tracks[b].push(offset * (-scale * @tracks[a].body.mass), kick.at, @step)
}

// Merges the two bodies, along with all that they're touching.
fn Drift.collide(edit self, event: Event) {
  var clump = @clump(event)
  clump.sort_by_int(one => @tracks[one].body.id)
  parents = clump.map(one => @tracks[one].body_at(event.at, @step))
  child = merging.merge(parents)
  for one in clump {
    @tracks[one].is_absorbed = @tracks[one].body.id != child.id
    @tracks[one].version += 1
  }

  heir = clump.first_where(one => not @tracks[one].is_absorbed) else panic("a parent gave its id")
  @tracks[heir].body = child
  @tracks[heir].shell_radius = shells.first_radius(child.mass, @gravity, @step)
  @tracks[heir].since = event.at
  _ = @replan(heir)  // Mergers need no limit, since they run out by themselves.
  @mergers.push(Merger { time: @period.time_at(event.at), parents, child })
}

// Returns the event's two tracks, and all that are joined to them by a chain of touches. Merging
// those by pairs could pull the first pair's surface away from a third that it was touching.
fn Drift.clump(edit self, event: Event) -> List<Size> {
  var found: List<Size> = [event.pair.0, event.pair.1], is_found = Set.of(found), done: Size = 0
  while done < found.size {
    one = found[done]
    @find_neighbors(one)
    for other in @neighbors {
      if @are_touching(one, other, event.at) and is_found.add(other) { found.push(other) }
    }

    done += 1
  }

  found
}

fn Drift.are_touching(self, one: Size, other: Size, now: F64) -> Bool {
  reach = (@tracks[one].body.radius + @tracks[other].body.radius) * rounding_allowance
  not @tracks[other].is_absorbed and lines.length_of(@offset(one, other, now)) <= reach
}

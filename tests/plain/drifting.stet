// The plain version of physics/drifting.stet, physics/drifting/ and physics/tracks.stet.

import /physics/boxes { Bounds }
import /physics/collisions { Bounce, Collision }
import ./gravity { Field }
import /physics/lines { Approach }
import /physics/matter { Body, Vector }
import /physics/merging { Merger }
import ./neighbors { Paths }
import /physics/rebounds { Pair, Verdict }
import /physics/setup { Bouncing, Settings }
import /physics/shells { Kick }

// Bodies that meet at once reach each other at moments that differ by rounding. So when two touch,
// any other that's within this multiple of the touching distance joins them.
const rounding_allowance = 1.0 + 1e-9

// What a bounce counts as against `max_checks`, besides its neighbors.
const checks_per_bounce = 64

// A body's present line.
data Track {
  // The body as it was at the moment `since`.
  body: Body,
  shell_radius: F64,
  since: F64 = 0.0,
  // Goes up when the line changes, which cancels the events that were planned from the old one.
  version: Int = 0,
  is_absorbed: Bool = false,
}

type Action = kick(Kick) | touch

// The next thing that will happen to a pair, unless either one's line changes first.
data Event { at: F64, action: Action, slots: (Size, Size), versions: (Int, Int) }

// A step needed more than `max_checks`, and these two bodies were being kicked or bounced when it
// ran out.
pub data TooManyChecks { ids: (Int, Int) }

type Drift {
  start_time: F64,
  end_time: F64,
  step: F64,
  gravity: F64,
  bouncing: Bouncing?,
  checks_left: Int,
  // In the tree's order, as `paths` is.
  tracks: List<Track>,
  paths: Paths,
  events: Heap<Event> = Heap(),
  // The size at which `events` is next cleared of those that were canceled.
  events_limit: Int = 0,
  collisions: List<Collision> = [],
}

// Moves the bodies on by a step, and returns their collisions in order of time. Those that are left
// keep their order. `field` must be of their present positions.
pub fn drift(
  edit bodies: List<Body>,
  field: Field,
  settings: Settings,
  steps_taken: Int,
) -> List<Collision> {
  tree = field.tree
  step = settings.step
  tracks =
    tree.order.map(index => Track { body: bodies[index], shell_radius: field.shell_radii[index] })
  paths = Paths.new(tree, tracks.map(track => track.path(step)))
  var state = Drift {
    start_time: F64(steps_taken) * step,
    end_time: F64(steps_taken + 1) * step,
    step,
    gravity: settings.gravity,
    bouncing: settings.bouncing,
    checks_left: settings.max_checks,
    tracks,
    paths,
  }

  state.events = Heap.of(state.first_events(), is_sooner)
  while state.events.pop(is_sooner) is some(event) {
    if not event.is_current(state.tracks) { continue }
    match event.action {
      :kick(kick) => state.kick_all(event, kick)
      :touch => state.collide(event)
    }

    state.drop_canceled_events()
  }

  var survivors = List<Body?>.filled(bodies.size, none)
  for slot, track in state.tracks {
    if not track.is_absorbed { survivors[tree.order[slot]] = track.body_at(1.0, step) }
  }

  bodies = survivors.filter_map(survivor => survivor)
  take state.collisions
}

fn Track.position_at(self, moment: F64, step: F64) -> Vector {
  @body.position + @body.velocity * ((moment - @since) * step)
}

fn Track.body_at(self, moment: F64, step: F64) -> Body {
  Body { ..@body, position: @position_at(moment, step) }
}

// Returns a box around all that the body can reach in the rest of the step.
fn Track.path(self, step: F64) -> Bounds {
  reach = max(@body.radius * rounding_allowance, @shell_radius)
  Bounds.swept(@body.position, @position_at(1.0, step), reach)
}

fn Track.kick(edit self, change: Vector, now: F64, step: F64) {
  @body.position = @position_at(now, step)
  @body.velocity += change
  @since = now
}

// Kicks come before a touch at the same moment, since planning again only finds later ones.
fn is_sooner(a: Event, b: Event) -> Bool {
  a.at < b.at or (a.at == b.at and a.action is :kick(_) and b.action is :touch)
}

fn Event.is_current(self, tracks: [Track]) -> Bool {
  @versions == (tracks[@slots.0].version, tracks[@slots.1].version)
}

fn Drift.first_events(self) -> List<Event> {
  var events = List<Event>()
  for slot in 0..@tracks.size { _ = @find_events(slot, slot + 1, 0.0, edit events) }
  events
}

// Adds a body's next event with each of its neighbors, from the slot `first` on. Returns how many
// neighbors it checked.
fn Drift.find_events(self, slot: Size, first: Size, now: F64, edit events: List<Event>) -> Int {
  var checks = 0
  @paths.each_neighbor(slot, first, other => {
    checks += 1
    if @next_event(slot, other, now) is some(event) { events.push(event) }
  })

  checks
}

fn Drift.next_event(self, slot: Size, other: Size, now: F64) -> Event? {
  (a, b) = (@tracks[slot], @tracks[other])
  if b.is_absorbed { return none }
  approach = Approach.new(@offset(slot, other, now), (b.body.velocity - a.body.velocity) * @step)
  slots = (slot, other)
  versions = (a.version, b.version)
  shell = max(a.shell_radius, b.shell_radius)
  kick = if @gravity > 0.0 { shells.next_kick(approach, shell, now) } else { none }
  if approach.within(a.body.radius + b.body.radius) is some(touching) {
    at = now + touching.start
    if at <= 1.0 and at < (kick?.at else F64.infinity()) {
      return Event { at, action: :touch, slots, versions }
    }
  }

  kick.map(next => Event { at: next.at, action: :kick(next), slots, versions })
}

fn Drift.offset(self, from: Size, to: Size, now: F64) -> Vector {
  @tracks[to].position_at(now, @step) - @tracks[from].position_at(now, @step)
}

// Plans again for a body whose line has just changed, and returns how many neighbors it checked.
fn Drift.replan(edit self, slot: Size) -> Int {
  @tracks[slot].version += 1
  @paths.reroute(slot, @tracks[slot].path(@step))
  var events = List<Event>()
  checks = @find_events(slot, 0, @tracks[slot].since, edit events)
  for event in events { @events.push(event, is_sooner) }
  checks
}

// A tight pair can cancel its neighbors' events millions of times in a step, which would fill
// memory.
fn Drift.drop_canceled_events(edit self) {
  if @events.size <= @events_limit { return }
  @events.retain(event => event.is_current(@tracks), is_sooner)
  @events_limit = 2 * @events.size + @tracks.size
}

// Kicks every pair that's due at this moment. No body is planned again until they're all done,
// since that would cancel its kicks with other partners.
fn Drift.kick_all(edit self, first: Event, kick: Kick) {
  var kicked: List<Size> = [first.slots.0, first.slots.1]
  @kick_pair(first.slots, kick)
  while @events.peek() is some(next) and next.action == :kick(kick) {
    event = @events.pop(is_sooner) else panic("an event was just seen")
    if not event.is_current(@tracks) { continue }
    @kick_pair(event.slots, kick)
    kicked.extend([event.slots.0, event.slots.1])
  }

  // Each body's plan cancels what the earlier ones made with it, so a pair is left with one event.
  kicked.sort()
  kicked.dedup()
  for slot in kicked { @checks_left -= @replan(slot) }
  @check_limit(first.slots)
}

fn Drift.check_limit(self, slots: (Size, Size)) {
  if @checks_left < 0 {
    fail TooManyChecks { ids: (@tracks[slots.0].body.id, @tracks[slots.1].body.id) }
  }
}

fn Drift.kick_pair(edit self, slots: (Size, Size), kick: Kick) {
  (a, b) = slots
  offset = @offset(a, b, kick.at)
  squared = offset.length_squared()
  shell = max(@tracks[a].shell_radius, @tracks[b].shell_radius)
  weight = kick.weight(squared / (shell * shell))
  scale = if weight > 0.0 { weight * @gravity * @step / (squared * squared.sqrt()) } else { 0.0 }
  @tracks[a].kick(offset * (scale * @tracks[b].body.mass), kick.at, @step)
  @tracks[b].kick(offset * (-scale * @tracks[a].body.mass), kick.at, @step)
}

fn Drift.collide(edit self, event: Event) {
  match @judge(event) {
    :merge => @merge(event)
    :bounce(after) => @bounce(event, after)
    :go_on => @plan_kick(event)
  }
}

fn Drift.judge(self, event: Event) -> Verdict {
  bouncing = @bouncing else return :merge
  if @clump(event).size > 2 { return :merge }
  (a, b) = (@tracks[event.slots.0], @tracks[event.slots.1])
  pair = Pair { a: a.body_at(event.at, @step), b: b.body_at(event.at, @step) }
  pair.judge(bouncing, @gravity, if event.at > max(a.since, b.since) { :met } else { :overlapped })
}

fn Drift.bounce(edit self, event: Event, after: Pair) {
  (a, b) = event.slots
  var bounce = Bounce {
    time: @time_of(event),
    before: [@tracks[a].body_at(event.at, @step), @tracks[b].body_at(event.at, @step)],
    after: [after.a, after.b],
  }

  bounce.before.sort_by_int(body => body.id)
  bounce.after.sort_by_int(body => body.id)
  @collisions.push(:bounce(bounce))
  @tracks[a] = Track { ..@tracks[a], body: after.a, since: event.at }
  @tracks[b] = Track { ..@tracks[b], body: after.b, since: event.at }
  for slot in [a, b] { @checks_left -= @replan(slot) }
  @checks_left -= checks_per_bounce
  @check_limit(event.slots)
}

fn Drift.plan_kick(edit self, touch: Event) {
  (a, b) = (@tracks[touch.slots.0], @tracks[touch.slots.1])
  offset = @offset(touch.slots.0, touch.slots.1, touch.at)
  approach = Approach.new(offset, (b.body.velocity - a.body.velocity) * @step)
  shell = max(a.shell_radius, b.shell_radius)
  if @gravity > 0.0 and shells.next_kick(approach, shell, touch.at) is some(kick) {
    @events.push(Event { ..touch, at: kick.at, action: :kick(kick) }, is_sooner)
  }
}

// Merges the two bodies, along with all that they're touching.
fn Drift.merge(edit self, event: Event) {
  var slots = @clump(event)
  slots.sort_by_int(slot => @tracks[slot].body.id)
  parents = slots.map(slot => @tracks[slot].body_at(event.at, @step))
  child = merging.merge(parents)
  for slot in slots {
    @tracks[slot].is_absorbed = @tracks[slot].body.id != child.id
    @tracks[slot].version += 1
  }

  heir = slots.first_where(slot => not @tracks[slot].is_absorbed) else panic("a parent gave its id")
  @tracks[heir].body = child
  @tracks[heir].shell_radius = shells.first_radius(child.mass, @gravity, @step)
  @tracks[heir].since = event.at
  _ = @replan(heir)  // Mergers need no limit, since they run out by themselves.
  @collisions.push(:merger(Merger { time: @time_of(event), parents, child }))
}

fn Drift.time_of(self, event: Event) -> F64 { min(@start_time + event.at * @step, @end_time) }

// Returns the event's two bodies, and all that are joined to them by a chain of touches. Merging
// those by pairs could pull the first pair's surface away from a third that it was touching.
fn Drift.clump(self, event: Event) -> List<Size> {
  var found: List<Size> = [event.slots.0, event.slots.1], is_found = Set.of(found), done: Size = 0
  while done < found.size {
    slot = found[done]
    @paths.each_neighbor(slot, 0, other => {
      if @are_touching(slot, other, event.at) and is_found.add(other) { found.push(other) }
    })

    done += 1
  }

  found
}

fn Drift.are_touching(self, slot: Size, other: Size, now: F64) -> Bool {
  reach = (@tracks[slot].body.radius + @tracks[other].body.radius) * rounding_allowance
  not @tracks[other].is_absorbed and lines.length_of(@offset(slot, other, now)) <= reach
}

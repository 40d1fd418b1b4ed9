// Carries the bodies through one step, between its two kicks.
//
// Each body moves in a straight line until a collision or a close pair's kick turns it. Events are
// handled in order of time, and after each one, those of the bodies that it changed are worked out
// again. So a merged body can hit a third in the same step, and a body that's knocked aside misses
// what it would have hit.
//
// A moment here is a fraction of the step, from 0 to 1.

import ./collisions { are_in_order }
import ./drifting/events { Event, next_event, touch_moment }
import ./drifting/queue { Queue }
import ./drifting/search { Search }
import ./forecast { Forecast, Launch, rounding_allowance }
import ./lines
import ./outcomes { Outcome }
import ./rebounds { Pair, Verdict }
import ./setup { Bouncing, Period, Settings }
import ./shells { Kick }
import ./tracks { Tracks }

// What a bounce counts as, besides its neighbors. Each takes 300 bytes until its step is over, so
// at one check apiece, endless rattling would take gigabytes to reach the default limit.
const checks_per_bounce = 64

// A step needed more than `max_checks`, and these two bodies were being kicked or bounced when it
// ran out.
pub data TooManyChecks { ids: (Int, Int) }

type Drift {
  bouncing: Bouncing?,
  checks_left: Int,
  tracks: Tracks,
  search: Search,
  queue: Queue,
  // Room for the bodies that are kicked at one moment.
  kicked: List<Size> = [],
}
  claim every event in @queue.events() { event.is_ahead_of(@tracks.now) }

// Works out a step, from a forecast that holds for it.
pub fn follow(launch: Launch, forecast: Forecast, settings: Settings, period: Period) -> Outcome {
  claim if succeeds { result.fits(launch.members) }
  claim if succeeds { are_in_order(result.collisions, period.start, period.end) }
  claim if succeeds {
    every collision in result.collisions { collision.is_sound(period.step) }
  }

  if forecast.pairs.is_empty() { return Outcome {} }

  var tracks = Tracks.new(launch, period, settings.gravity)
  first = events.first_events(edit tracks, forecast.pairs)
  if first.is_empty() { return Outcome {} }

  var state = Drift {
    bouncing: settings.bouncing,
    checks_left: settings.max_checks,
    tracks,
    search: Search.new(forecast.paths, launch.order.size),
    queue: Queue.new(first),
  }

  while state.move_on() is some(event) {
    if not event.is_current(state.tracks.all) { continue }
    match event.action {
      :kick(kick) => state.kick_all(event, kick)
      :touch => state.collide(event)
    }

    state.queue.drop_canceled(state.tracks)
  }

  state.tracks.finish()
}

// Takes the next event, and moves on to its moment.
inline fn Drift.move_on(edit self) -> Event? {
  claim if result is some(event) { event.pair.0 != event.pair.1 }

  event = try @queue.pop()
  @tracks.move_on(event.at)
  event
}

// Whether any touch of theirs in this step has an event that's still current, and is no later.
spec fn Drift.has_plan_for(self, one: Size, other: Size) -> Bool {
  if touch_moment(@tracks, one, other) is some(moment) and moment <= 1.0 {
    @queue.events().any(
      event => event.pair == (one, other) and event.at <= moment and event.is_current(@tracks.all)
    )
  }
}

// Plans again for a body whose line has just changed, and returns how many neighbors it checked.
fn Drift.replan(edit self, one: Size) -> Int {
  claim every other in @search.neighbors { @has_plan_for(one, other) }

  @tracks.renew(one)
  @search.reroute(@tracks.all[one])
  @search.find_neighbors(edit @tracks, one)
  for done, other in @search.neighbors {
    invariant every it in @search.neighbors[..done] { @has_plan_for(one, it) }

    if next_event(@tracks, one, other) is some(event) { @queue.push(event) }
  }

  @search.neighbors.size
}

// Kicks every pair that's due at this moment. No body is planned again until they're all done,
// since that would cancel its kicks with other partners.
fn Drift.kick_all(edit self, first: Event, kick: Kick) {
  @kicked.clear()
  @kick_pair(first.pair, kick)
  while @queue.pop_kick(kick) is some(event) {
    if event.is_current(@tracks.all) { @kick_pair(event.pair, kick) }
  }

  // Each body's plan cancels what the earlier ones made with it, so a pair is left with one event.
  @kicked.sort()
  @kicked.dedup()
  for i in 0..@kicked.size {
    checks = @replan(@tracks.place_of(@kicked[i]))
    @checks_left -= checks
  }

  @check_limit(first.pair)
}

fn Drift.check_limit(self, pair: (Size, Size)) {
  if @checks_left < 0 {
    fail TooManyChecks { ids: (@tracks.all[pair.0].body.id, @tracks.all[pair.1].body.id) }
  }
}

fn Drift.kick_pair(edit self, pair: (Size, Size), kick: Kick) {
  (a, b) = pair
  @kicked.extend([@tracks.all[a].slot, @tracks.all[b].slot])
  offset = @tracks.offset(a, b)
  squared = offset.length_squared()
  shell = max(@tracks.all[a].shell_radius, @tracks.all[b].shell_radius)
  weight = kick.weight(squared / (shell * shell))
  scale = if weight > 0.0 {
    weight * @tracks.gravity * @tracks.period.step / (squared * squared.sqrt())
  } else {
    0.0
  }

  @tracks.push(a, offset * (scale * @tracks.all[b].body.mass))
  @tracks.push(b, offset * (-scale * @tracks.all[a].body.mass))
}

// Merges the two bodies, along with all that they're touching, unless they bounce or go on.
fn Drift.collide(edit self, event: Event) {
  proved require event.pair.0 != event.pair.1
    and @tracks.is_live(event.pair.0)
    and @tracks.is_live(event.pair.1)

  // The child can hit something else in the same step.
  claim after Tracks.merge(_, _) returned child { Drift.replan(one: child) called }

  clump = @clump(event)
  match @judge(clump) {
    :merge => {
      heir = @tracks.merge(clump)
      _ = @replan(heir)  // Mergers need no limit, since they run out by themselves.
    }
    :bounce(after) => @bounce(event.pair, after)
    :go_on => @plan_kick(event)
  }
}

fn Drift.judge(self, clump: [Size]) -> Verdict {
  claim if @bouncing is none or clump.size > 2 { result is :merge }

  bouncing = @bouncing else return :merge
  [one, other] = clump else return :merge
  (a, b, now) = (@tracks.all[one], @tracks.all[other], @tracks.now)

  // A pair that overlaps is judged as soon as either line begins.
  pair = Pair { a: a.body_at(now, @tracks.period.step), b: b.body_at(now, @tracks.period.step) }
  pair.judge(bouncing, @tracks.gravity, were_apart: now > max(a.since, b.since))
}

fn Drift.bounce(edit self, pair: (Size, Size), after: Pair) {
  proved require pair.0 != pair.1 and @tracks.is_live(pair.0) and @tracks.is_live(pair.1)

  // Either can hit something else in the same step.
  claim after Tracks.bounce(_, a, b, _) returned _ {
    Drift.replan(one: a) called and Drift.replan(one: b) called
  }

  (one, other, velocities) = if @tracks.all[pair.0].body.id < @tracks.all[pair.1].body.id {
    (pair.0, pair.1, [after.a.velocity, after.b.velocity])
  } else {
    (pair.1, pair.0, [after.b.velocity, after.a.velocity])
  }

  @confirm_contact(one, other)
  @tracks.bounce(one, other, velocities)
  checks = @replan(pair.0) + @replan(pair.1)
  @checks_left -= checks + checks_per_bounce
  @check_limit(pair)
}

// A pair that goes on isn't judged again until either line changes, but still needs the kick that
// their touch came before.
fn Drift.plan_kick(edit self, touch: Event) {
  proved require touch.pair.0 != touch.pair.1

  if events.kick_after(@tracks, touch) is some(kick) { @queue.push(kick) }
}

// Returns the event's two tracks, and all that are joined to them by a chain of touches. Merging
// those by pairs could pull the first pair's surface away from a third that it was touching.
fn Drift.clump(edit self, event: Event) -> List<Size> {
  proved require event.pair.0 != event.pair.1
    and @tracks.is_live(event.pair.0)
    and @tracks.is_live(event.pair.1)

  claim result.size >= 2 and @tracks.is_chain(result)
  claim every i, one in result {
    @tracks.is_live(one) and every earlier in 0..i { result[earlier] != one }
  }

  @confirm_contact(event.pair.0, event.pair.1)
  var found: List<Size> = [event.pair.0, event.pair.1], is_found = Set.of(found), done: Size = 0
  while done < found.size {
    invariant every i, one in found {
      @tracks.is_live(one) and is_found.has(one) and every earlier in 0..i { found[earlier] != one }
    }

    invariant @tracks.is_chain(found)

    one = found[done]
    @search.find_neighbors(edit @tracks, one)
    for other in @search.neighbors {
      invariant every i, it in found {
        @tracks.is_live(it) and is_found.has(it) and every earlier in 0..i { found[earlier] != it }
      }

      invariant @tracks.is_chain(found) and done < found.size and found[done] == one

      if @are_touching(one, other) and is_found.add(other) {
        @confirm_contact(one, other)
        found.push(other)
      }
    }

    done += 1
  }

  found
}

// A collision can't be undone, so it's better to stop than to make a false one.
fn Drift.confirm_contact(self, one: Size, other: Size) {
  if not @tracks.are_in_contact(one, other) { panic("bodies that aren't touching would collide") }
}

fn Drift.are_touching(self, one: Size, other: Size) -> Bool {
  reach = (@tracks.all[one].body.radius + @tracks.all[other].body.radius) * rounding_allowance
  not @tracks.all[other].is_absorbed and lines.length_of(@tracks.offset(one, other)) <= reach
}

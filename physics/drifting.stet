// Carries the bodies through one step, between its two kicks.
//
// Each body moves in a straight line until a collision or a close pair's kick turns it. Events are
// handled in order of time, and after each one, those of the bodies that it changed are worked out
// again. So a merged body can hit a third in the same step, and a body that's knocked aside misses
// what it would have hit.
//
// In drifting/, events.stet foresees what's next for a pair, queue.stet keeps that in order, and
// search.stet finds a body's neighbors. kicks.stet and touches.stet carry the events out.
//
// A moment here is a fraction of the step, from 0 to 1.

part drifting/kicks, drifting/touches

import ./collisions { are_in_order }
import ./drifting/events { Event, next_event, touch_moment }
import ./drifting/queue { Queue }
import ./drifting/search { Search }
import ./forecast { Forecast, Launch }
import ./lines
import ./merging { rounding_allowance }
import ./neighbors { Slot }
import ./outcomes { Outcome }
import ./periods { Period }
import ./rebounds { Onset, Pair, Verdict }
import ./setup { Bouncing, Settings }
import ./shells { Kick }
import ./tracks { TrackId, Tracks }

// A step needed more than `max_checks`, and these two bodies were being kicked or bounced when it
// ran out.
pub data TooManyChecks { ids: (Int, Int) }

type Drift {
  bouncing: Bouncing?,
  checks_left: Int,
  tracks: Tracks,
  search: Search,
  queue: Queue,
  // Room for the bodies that are kicked at one moment.
  kicked: List<Slot> = [],
}
  // No event is in the past.
  claim every event in @queue.events() { @tracks.now <= event.at }

// Works out a step, from a forecast that holds for it.
pub fn follow(launch: Launch, forecast: Forecast, settings: Settings, period: Period) -> Outcome {
  claim if succeeds { result.fits(launch.members) }
  claim if succeeds { are_in_order(result.collisions, period.start, period.end) }
  claim if succeeds {
    every collision in result.collisions { collision.is_sound(period.step) }
  }

  if forecast.pairs.is_empty() { return Outcome {} }

  var tracks = Tracks.new(launch, period, settings.gravity)
  first = events.first_events(edit tracks, forecast.pairs)
  if first.is_empty() { return Outcome {} }

  var state = Drift {
    bouncing: settings.bouncing,
    checks_left: settings.max_checks,
    tracks,
    search: Search.new(forecast.paths, launch.order.size),
    queue: Queue.new(first),
  }

  while state.move_on() is some(event) {
    if not event.is_current(state.tracks) { continue }
    match event.action {
      :kick(kick) => state.kick_all(event, kick)
      :touch => state.collide(event)
    }

    state.drop_canceled_events()
  }

  state.tracks.finish()
}

// Takes the next event, and moves on to its moment.
inline fn Drift.move_on(edit self) -> Event? {
  claim if result is some(event) { event.pair.0 != event.pair.1 }

  event = try @queue.pop()
  @tracks.move_on(event.at)
  event
}

// As a method, this has to keep Drift's claim by itself, which keeps the proof of `follow` short.
fn Drift.drop_canceled_events(edit self) { @queue.drop_canceled(@tracks) }

// Whether any touch of theirs in this step has an event that's still current, and is no later.
spec fn Drift.has_plan_for(self, one: TrackId, other: TrackId) -> Bool {
  if touch_moment(@tracks, one, other) is some(moment) and moment <= 1.0 {
    @queue.events()
      .any(event => event.pair == (one, other) and event.at <= moment and event.is_current(@tracks))
  }
}

// Plans again for a body whose line has just changed, and returns how many neighbors it checked.
fn Drift.replan(edit self, one: TrackId) -> Int {
  claim every other in @search.neighbors { @has_plan_for(one, other) }

  @tracks.renew(one)
  @search.reroute(@tracks.all[one])
  @search.find_neighbors(edit @tracks, one)
  for done, other in @search.neighbors {
    invariant every it in @search.neighbors[..done] { @has_plan_for(one, it) }

    if next_event(@tracks, one, other) is some(event) { @queue.push(event) }
  }

  @search.neighbors.size
}

fn Drift.check_limit(self, pair: (TrackId, TrackId)) {
  if @checks_left < 0 {
    fail TooManyChecks { ids: (@tracks.all[pair.0].body.id, @tracks.all[pair.1].body.id) }
  }
}

// Carries out a touch, which ends in a merger, a bounce or the two bodies going on.

part of drifting

// What a bounce counts as, besides its neighbors. Each takes 300 bytes until its step is over, so
// at one check apiece, endless rattling would take gigabytes to reach the default limit.
const checks_per_bounce = 64

// Merges the two bodies, along with all that they're touching, unless they bounce or go on.
fn Drift.collide(edit self, event: Event) {
  proved require event.pair.0 != event.pair.1
    and @tracks.is_live(event.pair.0)
    and @tracks.is_live(event.pair.1)

  // The child can hit something else in the same step.
  claim after Tracks.merge(_, _) returned child { Drift.replan(one: child) called }

  clump = @clump(event)
  match @judge(event.pair, clump_size: clump.size) {
    :merge => {
      heir = @tracks.merge(clump)
      _ = @replan(heir)  // Mergers need no limit, since they run out by themselves.
    }
    :bounce(after) => @bounce(event.pair, after)
    :go_on => @plan_kick(event)
  }
}

// `clump_size` counts these two, and all that they're touching. A bounce keeps the pair's order.
fn Drift.judge(self, pair: (TrackId, TrackId), clump_size: Size) -> Verdict {
  claim if @bouncing is none or clump_size > 2 { result is :merge }

  bouncing = @bouncing else return :merge
  if clump_size > 2 { return :merge }
  (a, b) = (@tracks.all[pair.0], @tracks.all[pair.1])
  (now, step) = (@tracks.now, @tracks.period.step)

  // A pair that overlaps is judged as soon as either line begins.
  onset: Onset = if now > max(a.since, b.since) { :met } else { :overlapped }
  Pair { a: a.body_at(now, step), b: b.body_at(now, step) }.judge(bouncing, @tracks.gravity, onset)
}

// `after` is what `judge` made of this same pair.
fn Drift.bounce(edit self, pair: (TrackId, TrackId), after: Pair) {
  proved require pair.0 != pair.1 and @tracks.is_live(pair.0) and @tracks.is_live(pair.1)

  // Either can hit something else in the same step.
  claim after Tracks.bounce(_, a, b, _) returned _ {
    Drift.replan(one: a) called and Drift.replan(one: b) called
  }

  (one, other, velocities) = if @tracks.all[pair.0].body.id < @tracks.all[pair.1].body.id {
    (pair.0, pair.1, [after.a.velocity, after.b.velocity])
  } else {
    (pair.1, pair.0, [after.b.velocity, after.a.velocity])
  }

  @confirm_contact(one, other)
  @tracks.bounce(one, other, velocities)
  checks = @replan(pair.0) + @replan(pair.1)
  @checks_left -= checks + checks_per_bounce
  @check_limit(pair)
}

// A pair that goes on isn't judged again until either line changes, but still needs the kick that
// their touch came before.
fn Drift.plan_kick(edit self, touch: Event) {
  proved require touch.pair.0 != touch.pair.1

  if events.kick_after(@tracks, touch) is some(kick) { @queue.push(kick) }
}

// Returns the event's two tracks, and all that are joined to them by a chain of touches. Merging
// those by pairs could pull the first pair's surface away from a third that it was touching.
fn Drift.clump(edit self, event: Event) -> List<TrackId> {
  proved require event.pair.0 != event.pair.1
    and @tracks.is_live(event.pair.0)
    and @tracks.is_live(event.pair.1)

  claim result.size >= 2 and @tracks.is_chain(result)
  claim every i, one in result {
    @tracks.is_live(one) and every earlier in 0..i { result[earlier] != one }
  }

  @confirm_contact(event.pair.0, event.pair.1)
  var found: List<TrackId> = [event.pair.0, event.pair.1], is_found = Set.of(found), done: Size = 0
  while done < found.size {
    invariant every i, one in found {
      @tracks.is_live(one) and is_found.has(one) and every earlier in 0..i { found[earlier] != one }
    }

    invariant @tracks.is_chain(found)

    one = found[done]
    @search.find_neighbors(edit @tracks, one)
    for other in @search.neighbors {
      invariant every i, it in found {
        @tracks.is_live(it) and is_found.has(it) and every earlier in 0..i { found[earlier] != it }
      }

      invariant @tracks.is_chain(found) and done < found.size and found[done] == one

      if @are_touching(one, other) and is_found.add(other) {
        @confirm_contact(one, other)
        found.push(other)
      }
    }

    done += 1
  }

  found
}

// A collision can't be undone, so it's better to stop than to make a false one.
fn Drift.confirm_contact(self, one: TrackId, other: TrackId) {
  if not @tracks.are_in_contact(one, other) { panic("bodies that aren't touching would collide") }
}

fn Drift.are_touching(self, one: TrackId, other: TrackId) -> Bool {
  reach = (@tracks.all[one].body.radius + @tracks.all[other].body.radius) * rounding_allowance
  not @tracks.all[other].is_absorbed and lines.length_of(@tracks.offset(one, other)) <= reach
}

// Advances bodies under their own gravity, and merges or bounces those that collide.

part simulation/promises

import ./physics/collisions { Collision, are_in_order }
import ./physics/direct { ForceError }
import ./physics/ledger { accounts_for }
import ./physics/matter { Body }
import ./physics/merging { Merger }
import ./physics/population { Population }
import ./physics/setup { Settings }
import ./physics/stepping { Run }
import ./simulation/backlog { Backlog, Reply }
import ./simulation/inputs { are_usable, check_bodies, check_settings, is_usable }
import ./simulation/problems { Problem }

// How a call of `advance_with_pauses` ended.
pub type Ending = finished | paused

// A star and the bodies around it, at one moment.
pub type Simulation {
  run: Run,
  time_asked: F64 = 0.0,
  backlog: Backlog = Backlog.new(),
  // The bodies at time 0. These cost nothing, and are only for the claims.
  founders: ProofOnly<Population>,
}
  claim is_usable(@run.settings)
  claim every pub method {
    identical(@run.settings, old @run.settings)
      and identical(@founders, old @founders)
      and if (old self).is_accounted_for() { @is_accounted_for() }
  }

// Begins a run at time 0. The star is one of the bodies.
export fn Simulation.new(settings: Settings, bodies: [Body]) -> Simulation fails Problem {
  claim succeeds == (is_usable(settings) and are_usable(bodies))
  claim if succeeds {
    result.run.members.has_just(bodies) and identical(result.run.settings, settings)
  }

  claim if succeeds { result.run.steps_taken == 0 and result.time_asked == 0.0 }
  claim if succeeds {
    result.founders.has_just(bodies) and result.is_accounted_for() and result.backlog.is_empty()
  }

  check_settings(settings)
  check_bodies(bodies)
  run = Run.new(settings, bodies)
  Simulation { founders: proof_only(run.members), run }
}

// Returns the bodies that are left, in the order that they were given.
export fn Simulation.bodies(self) -> List<Body> {
  claim @run.members.has_just(result)

  @run.members.bodies()
}

// Returns the time that the bodies have reached, which is a whole number of steps.
export fn Simulation.time(self) -> F64 { @run.time() }

// Moves time forward by the duration, to the nearest whole step, and carries the difference into
// the next call. So it makes no difference how a run is divided into calls. A pause or a step that
// fails drops what was carried, and the next duration then counts from `time()`.
//
// `on_merger` is called with each merger, in order of time. If it returns an error or panics, the
// simulation is closed, so a callback that can fail should keep its error for after the call.
export fn Simulation.advance(edit self, duration: F64, on_merger: fn(Merger)) fails Problem {
  claim if succeeds { @has_advanced(old self, duration, :finished) }
  claim if fails problem { @has_failed(old self, duration, problem) }

  @advance_with_bounces(duration, collision => {
    if collision is :merger(merger) { on_merger(merger) }
  })
}

// Does what `advance` does, but calls `on_collision` with each bounce as well as each merger, in
// the order that they happened. It's `Settings.bouncing` that decides whether bodies bounce, so the
// two calls take the same steps, and a run can mix them.
export fn Simulation.advance_with_bounces(edit self, duration: F64, on_collision: fn(Collision))
    fails Problem {
  claim if succeeds { @has_advanced(old self, duration, :finished) }
  claim if fails problem { @has_failed(old self, duration, problem) }

  ending = @advance_with_pauses(duration, collision => {
    on_collision(collision)
    :go_on
  })

  prove ending is :finished
}

// Does what `advance_with_bounces` does, until `on_collision` answers `pause`. It then stops at the
// end of that collision's step, and the next duration counts from there.
//
// Any later collisions in that step have happened too. The next call to advance, of any kind,
// reports them before it takes a step, so a duration of 0 hears of just those.
export fn Simulation.advance_with_pauses(
  edit self,
  duration: F64,
  on_collision: fn(Collision) -> Reply,
) -> Ending fails Problem {
  claim if succeeds { @has_advanced(old self, duration, result) }
  claim if fails problem { @has_failed(old self, duration, problem) }

  // Once the callback has answered `pause`, nothing more happens, and the caller is told.
  claim before Backlog.report_next { not Backlog.report_next returned :pause }
  claim before Run.take_step { not Backlog.report_next returned :pause }
  claim (succeeds and result is :paused) == (Backlog.report_next returned :pause)

  if not duration >= 0.0 { fail :bad_duration }
  time_asked = @time_asked + duration
  last_step = (time_asked / @run.settings.step).round().to_int() else fail :bad_duration
  loop {
    invariant @run.steps_taken == old @run.steps_taken
      or old @run.steps_taken < @run.steps_taken <= last_step
    invariant @moves_only_by_steps(old self)
    invariant if (old self).is_accounted_for() { @is_accounted_for() }

    // If the call pauses or the step fails, any time that was asked for beyond here is dropped.
    @time_asked = @time()
    if @backlog.report(on_collision) is :pause { return :paused }
    if @run.steps_taken >= last_step { break }
    spec before = self
    step_collisions = @run.take_step() catch e {
      fail :step_too_long(min(e.ids.0, e.ids.1), max(e.ids.0, e.ids.1))
    }

    // The history accounted for the bodies before this step, and its collisions do for the rest.
    proof if before.is_accounted_for() {
      ledger.accounts_join(
        @founders, @backlog.history, before.run.members, step_collisions, @run.members,
      )
    }

    @backlog.refill(step_collisions)
  }

  @time_asked = time_asked
  :finished
}

// Checks the tree against direct summation, for the bodies as they are now. It visits every pair,
// so it costs as much as dozens of steps.
export fn Simulation.force_error(self) -> ForceError { @run.force_error() }

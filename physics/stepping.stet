// Takes the bodies through one step after another. tests/plain/stepping.stet does the same plainly.

import ./collisions { Collision, are_in_order }
import ./direct { ForceError }
import ./drifting
import ./gravity { Field }
import ./ledger { accounts_for }
import ./matter { Body }
import ./periods { Period }
import ./population { Population }
import ./quads { vector_of }
import ./setup { Settings }

// The bodies after a whole number of steps.
pub type Run {
  pub readonly settings: Settings,
  pub readonly members: Population,
  // The gravity of the members where they are now. One step's last kick and the next one's first
  // share it.
  field: Field,
  pub readonly steps_taken: Int = 0,
}
  claim 1e-50 <= @settings.step <= 1e50 and @steps_taken >= 0

pub fn Run.new(settings: Settings, bodies: [Body]) -> Run {
  proved require 1e-50 <= settings.step <= 1e50
  proved require every i, body in bodies {
    every earlier in 0..i { bodies[earlier].id != body.id }
  }

  members = Population.new(bodies, settings)
  Run { settings, field: Field.new(members, settings), members }
}

pub fn Run.time(self) -> F64 { @settings.time_after(@steps_taken) }

// Leapfrog, as kick, drift, kick. Its errors in energy cancel over a lap as long as every step is
// the same length, which is why there's no short step to reach an exact time.
pub fn Run.take_step(edit self) -> List<Collision> {
  claim if fails { identical(self, old self) }
  claim if succeeds { @steps_taken == old @steps_taken + 1 }
  claim identical(@settings, old @settings)
  claim if succeeds { accounts_for(old @members, result, @members) }
  claim if succeeds { 0.0 <= (old self).time() <= @time() }
  claim if succeeds { are_in_order(result, (old self).time(), @time()) }
  claim if succeeds {
    every collision in result { collision.is_sound(@settings.step) }
  }

  launch = @field.launch(@members, @settings)
  outcome = @field.with_forecast(launch, forecast => {
    drifting.follow(launch, forecast, @settings, Period.after(@steps_taken, @settings))
  })

  @members.kick_and_drift(@field.pulls, @settings.half_kick(), @settings.step)
  outcome.apply(edit @members)
  @field.update(@members, outcome.absorbed, @settings)
  @members.kick(@field.pulls, @settings.half_kick())
  @field.confirm_forecast(@members, @settings)
  @steps_taken += 1
  take outcome.collisions
}

pub fn Run.force_error(self) -> ForceError {
  direct.measure_error(@members.bodies(), @settings, @field.pulls.map(vector_of))
}

// The plain version of physics/stepping.stet. The library has to give the same answers, to the bit.

import /physics/collisions { Collision }
import /physics/matter { Body }
import /physics/setup { Settings }
import ./drifting
import ./gravity { Field }

pub type Run {
  settings: Settings,
  pub readonly bodies: List<Body>,
  pub readonly field: Field,
  steps_taken: Int = 0,
}

pub fn Run.new(settings: Settings, bodies: [Body]) -> Run {
  Run { settings, bodies, field: Field.new(bodies, settings) }
}

pub fn Run.take_step(edit self) -> List<Collision> {
  var bodies = @bodies
  kick_half_step(edit bodies, @field, @settings)
  collisions = drifting.drift(edit bodies, @field, @settings, @steps_taken)
  @field = Field.new(bodies, @settings)
  kick_half_step(edit bodies, @field, @settings)
  @bodies = bodies
  @steps_taken += 1
  collisions
}

fn kick_half_step(edit bodies: [Body], field: Field, settings: Settings) {
  scale = settings.gravity * settings.step / 2.0
  for i, pull in field.pulls { bodies[i].velocity += pull * scale }
}

// Checks the settings and bodies that a run begins with. The first bad number is the one named.

import /physics/matter { Body, Vector, largest, smallest }
import /physics/setup { Bouncing, Settings }
import ./problems { Problem }

pub fn check_settings(settings: Settings) fails Problem {
  if not (settings.gravity == 0.0 or smallest <= settings.gravity <= largest) { fail :bad_gravity }
  if not smallest <= settings.step <= largest { fail :bad_step }
  if not 0.0 <= settings.opening_angle <= largest { fail :bad_opening_angle }
  if settings.bouncing is some(bouncing) { check_bouncing(bouncing) }
}

fn check_bouncing(bouncing: Bouncing) fails Problem {
  if not 0.0 <= bouncing.restitution <= 1.0 { fail :bad_restitution }
  if not 0.0 <= bouncing.sticking_speed <= largest { fail :bad_sticking_speed }
  if not 1.0 <= bouncing.grip <= largest { fail :bad_grip }
  if not smallest <= bouncing.swallowing_mass <= largest { fail :bad_swallowing_mass }
}

pub fn check_bodies(bodies: [Body]) fails Problem {
  claim succeeds == are_usable(bodies)

  var ids = Set<Int>()
  for at, body in bodies {
    invariant are_usable(bodies[..at])
    invariant every id: Int {
      ids.has(id) == any i in 0..at { bodies[i].id == id }
    }

    check_body(body)
    if not ids.add(body.id) { fail :repeated_id(body.id) }
  }
}

fn check_body(body: Body) fails Problem {
  if not smallest <= body.mass <= largest { fail :bad_body(body.id, :mass) }
  if not 0.0 <= body.radius <= largest { fail :bad_body(body.id, :radius) }
  if not is_in_range(body.position) { fail :bad_body(body.id, :position) }
  if not is_in_range(body.velocity) { fail :bad_body(body.id, :velocity) }
}

fn is_in_range(vector: Vector) -> Bool {
  vector.x.abs() <= largest and vector.y.abs() <= largest and vector.z.abs() <= largest
}

// The specs below spell the limits out again, so that a slip in the checks can't change them too.
pub spec fn is_usable(settings: Settings) -> Bool {
  (settings.gravity == 0.0 or 1e-50 <= settings.gravity <= 1e50)
    and 1e-50 <= settings.step <= 1e50
    and 0.0 <= settings.opening_angle <= 1e50
    and if settings.bouncing is some(bouncing) {
      0.0 <= bouncing.restitution <= 1.0
        and 0.0 <= bouncing.sticking_speed <= 1e50
        and 1.0 <= bouncing.grip <= 1e50
        and 1e-50 <= bouncing.swallowing_mass <= 1e50
    }
}

pub spec fn are_usable(bodies: [Body]) -> Bool {
  every i, body in bodies {
    1e-50 <= body.mass <= 1e50
      and 0.0 <= body.radius <= 1e50
      and is_usable_vector(body.position)
      and is_usable_vector(body.velocity)
      and every earlier in 0..i { bodies[earlier].id != body.id }
  }
}

spec fn is_usable_vector(v: Vector) -> Bool {
  -1e50 <= v.x <= 1e50 and -1e50 <= v.y <= 1e50 and -1e50 <= v.z <= 1e50
}

// The ways that a call can fail, and what the caller is told of each.

import /physics/matter { largest, smallest }

// One of a body's numbers.
pub type Quantity = mass | radius | position | velocity

// Why a call failed. All but `step_too_long` leave the simulation as it was.
pub type Problem =
  | bad_gravity
  | bad_step
  | bad_opening_angle
  | bad_restitution
  | bad_sticking_speed
  | bad_grip
  | bad_swallowing_mass
  | bad_body(id: Int, quantity: Quantity)
  | repeated_id(Int)
  | bad_duration
  // A step needed more than `max_checks` to follow these two bodies and any other close pairs. The
  // simulation stays at the last whole step, and a new one with a shorter step can go on from
  // there.
  | step_too_long(Int, Int)

Problem is Shown {
  fn text(self) -> Text {
    match self {
      :bad_gravity => "gravity must be 0, or from {smallest} to {largest}"
      :bad_step => "the step must be from {smallest} to {largest}"
      :bad_opening_angle => "the opening angle must be from 0 to {largest}"
      :bad_restitution => "the restitution must be from 0 to 1"
      :bad_sticking_speed => "the sticking speed must be from 0 to {largest}"
      :bad_grip => "the grip must be from 1 to {largest}"
      :bad_swallowing_mass => "the swallowing mass must be from {smallest} to {largest}"
      :bad_body(id, :mass) => "body {id}'s mass must be from {smallest} to {largest}"
      :bad_body(id, :radius) => "body {id}'s radius must be from 0 to {largest}"
      :bad_body(id, quantity) => "body {id}'s {quantity.name} must be within ±{largest}"
      :repeated_id(id) => "two bodies have the id {id}"
      :bad_duration => "a duration must be at least 0, and a run must be under 2^63 steps"
      :step_too_long(a, b) =>
        "following bodies {a} and {b} needs a shorter step, or a higher max_checks"
    }
  }
}

// Runs that pause, whose right answers can be worked out by hand.

import math { tau }
import /physics/collisions { Collision }
import /physics/matter { Body }
import /physics/samples { coasting, rock, sticky, xy }
import /physics/setup { Bouncing, Settings }
import /rubble { Ending, Simulation }
import ./reports { Report, Way, advance }

const swallowing = Bouncing { ..sticky, swallowing_mass: 9.0 }

// Makes a call that pauses at the first collision that it hears of.
fn pause_within(edit simulation: Simulation, duration: F64) -> Report {
  advance(edit simulation, duration, :pauses(0))
}

const never_pauses = Way.pauses(Int.max_value())

fn Report.is_quiet(self) -> Bool { @collisions.is_empty() and @ending is :finished }

fn Report.paused_at(self, time: F64) -> Bool {
  @collisions is [collision] and collision.time().is_near(time, 1e-12) and @ending is :paused
}

fn are_at(bodies: [Body], places: [F64]) -> Bool {
  bodies.map(body => body.position.x.to_fixed(9)) == places.map(x => x.to_fixed(9))
}

fn chase() -> Simulation {
  Simulation.new(coasting(), [rock(1, x: 0.0, speed: 4.0), rock(2, x: 12.0)])
}

test "a run pauses at the end of a merger's step, and goes on from there" {
  var simulation = chase()
  report = pause_within(edit simulation, 10.0)
  expect report.paused_at(2.5) and report.collisions is [:merger(_)] and simulation.time() == 3.0
  expect simulation.bodies()
    == [Body { ..rock(1, x: 12.0, speed: 2.0, mass: 2.0), radius: F64(2).cbrt() }]
  expect pause_within(edit simulation, 1.0).is_quiet()
  expect simulation.time() == 4.0 and are_at(simulation.bodies(), [14.0])
}

test "a callback that goes on isn't paused" {
  var simulation = chase()
  report = advance(edit simulation, 10.0, never_pauses)
  expect report.collisions is [:merger(merger)]
    and merger.time == 2.5
    and report.ending is :finished
  expect simulation.time() == 10.0 and are_at(simulation.bodies(), [26.0])
}

test "a pause in the last step is still a pause, and drops the difference that's carried" {
  (way, ending, end) =
    each((Way.pauses(0), Ending.paused, 4.0), (never_pauses, Ending.finished, 3.0))
  var simulation = chase()
  expect advance(edit simulation, 2.6, way).ending == ending and simulation.time() == 3.0
  expect advance(edit simulation, 0.6, way).is_quiet() and simulation.time() == end
}

fn knock_on(step: F64) -> Simulation {
  bodies = [rock(1, x: 0.0, speed: 1000.0), rock(2, x: 252.0), rock(3, x: 629.0, mass: 9.0)]
  Simulation.new(coasting(swallowing, step), bodies)
}

test "a run pauses for a bounce and then a merger, and goes on in either other way" {
  var simulation = knock_on(0.1)
  first = pause_within(edit simulation, 1.0)
  expect first.paused_at(0.25) and first.collisions is [:bounce(_)]
  expect simulation.time().is_near(0.3, 1e-12)
  expect are_at(simulation.bodies(), [262.5, 289.5, 629.0])

  second = pause_within(edit simulation, 1.0)
  expect second.paused_at(0.75) and second.collisions is [:merger(_)]
  expect simulation.time() == 0.8 and are_at(simulation.bodies(), [387.5, 632.55])

  if each(false, true) {
    simulation.advance(0.2, _ => panic("it reported"))
  } else {
    simulation.advance_with_bounces(0.2, _ => panic("it reported"))
  }

  expect are_at(simulation.bodies(), [437.5, 647.55])
}

test "a callback that pauses only for mergers hears of a bounce on the way" {
  var simulation = knock_on(0.1), heard = List<Collision>()
  ending = simulation.advance_with_pauses(1.0, collision => {
    heard.push(collision)
    if collision is :merger(_) { :pause } else { :go_on }
  })

  expect heard is [:bounce(_), :merger(_)] and ending is :paused and simulation.time() == 0.8
}

test "bodies that overlap at the start pause the run after its first step" {
  var simulation =
    Simulation.new(coasting(), [rock(1, x: 0.0, speed: 2.0), rock(2, x: 1.0, speed: 2.0)])
  expect pause_within(edit simulation, 0.0).is_quiet()
  expect pause_within(edit simulation, 5.0).paused_at(0.0)
  expect simulation.time() == 1.0 and are_at(simulation.bodies(), [2.5])
}

test "a bad duration after a pause is refused, and changes nothing" {
  var simulation = chase()
  expect pause_within(edit simulation, 10.0).paused_at(2.5)
  expect pause_within(edit simulation, each(-1.0, F64.nan(), 1e30)) fails :bad_duration
  expect simulation.time() == 3.0 and are_at(simulation.bodies(), [12.0])
  expect pause_within(edit simulation, 1.0).is_quiet() and simulation.time() == 4.0
}

test "planets that pause as they merge around a star end just where they would have" {
  settings = Settings { gravity: tau * tau, step: 0.005 }
  bodies = [
    Body { ..rock(0, x: 0.0), radius: 0.005 },
    Body { ..rock(1, x: 1.0, mass: 3e-6), radius: 0.001, velocity: xy(0.0, tau) },
    Body { ..rock(2, x: -1.0, mass: 1e-6), radius: 0.001, velocity: xy(0.0, tau) },
  ]

  var paused = Simulation.new(settings, bodies), unbroken = Simulation.new(settings, bodies)
  expect pause_within(edit paused, 1.0) is Report { collisions: [:merger(_)], ending: :paused, .. }
  expect paused.time() == 0.25 and paused.bodies().size == 2
  expect pause_within(edit paused, 0.75).is_quiet()
  if each(false, true) {
    unbroken.advance(1.0, _ => {})
  } else {
    unbroken.advance_with_bounces(1.0, _ => {})
  }

  expect paused.time() == 1.0 and paused.bodies() == unbroken.bodies()
}

// Returns a run that has paused for a merger at 0.25, with two more at 0.5 and one at 1.5 to come.
fn paused_in_a_busy_step() -> Simulation {
  var bodies = List<Body>()
  for i, gap in [1.0, 2.0, 2.0, 6.0] {
    bodies += [
      rock(2 * i, x: 100.0 * F64(i), speed: 4.0),
      rock(2 * i + 1, x: 100.0 * F64(i) + 2.0 + gap),
    ]
  }

  var simulation = Simulation.new(coasting(), bodies)
  expect pause_within(edit simulation, 10.0).paused_at(0.25)
  expect simulation.time() == 1.0 and simulation.bodies().size == 5
  simulation
}

test "the rest of a paused step's collisions are heard first, and can pause without a step" {
  var simulation = paused_in_a_busy_step()
  (first, second) =
    (pause_within(edit simulation, each(0.0, 0.4, 10.0)), pause_within(edit simulation, 0.4))
  expect first.paused_at(0.5) and second.paused_at(0.5) and first.collisions != second.collisions
  expect simulation.time() == 1.0

  // Those pauses dropped their durations too.
  expect pause_within(edit simulation, 0.4).is_quiet() and simulation.time() == 1.0
  expect pause_within(edit simulation, 0.2).paused_at(1.5) and simulation.time() == 2.0
}

test "either other way hears of waiting collisions too, even after a bad duration" {
  var simulation = paused_in_a_busy_step(), times = List<F64>()
  expect simulation.advance(-1.0, _ => panic("it reported")) fails :bad_duration
  duration = each(0.0, 1.0)
  if each(false, true) {
    simulation.advance(duration, merger => times.push(merger.time))
  } else {
    simulation.advance_with_bounces(duration, collision => times.push(collision.time()))
  }

  expect times == if duration == 0.0 { [0.5, 0.5] } else { [0.5, 0.5, 1.5] }
  expect pause_within(edit simulation, 0.0).is_quiet()
}

test "a call that only reports mergers passes over a bounce that's waiting" {
  bodies = [rock(1, x: 0.0), rock(2, x: 1.0), rock(3, x: 50.0, speed: 8.0), rock(4, x: 56.0)]
  var simulation = Simulation.new(coasting(swallowing), bodies)
  expect pause_within(edit simulation, 1.0).paused_at(0.0)
  is_passed_over = each(false, true)
  if is_passed_over { simulation.advance(0.0, _ => panic("it reported")) }
  report = pause_within(edit simulation, 0.0)
  expect if is_passed_over { report.is_quiet() } else { report.paused_at(0.5) }
}

test "waiting collisions are heard even if the next step is too long" {
  // Two pairs merge in the first step, and a bounce in the second is one check too many.
  bodies = [
    rock(1, x: 0.0),
    rock(2, x: 1.0),
    rock(3, x: 50.0),
    rock(4, x: 51.0),
    rock(5, x: 92.0, speed: 8.0),
    rock(6, x: 106.0),
  ]
  var simulation = Simulation.new(Settings { ..coasting(swallowing), max_checks: 65 }, bodies)
  var heard = 0
  expect pause_within(edit simulation, 5.0).paused_at(0.0)
  expect simulation.advance(5.0, _ => { heard += 1 }) fails :step_too_long(5, 6)
  expect pause_within(edit simulation, 5.0) fails :step_too_long(5, 6)
  expect heard == 1 and simulation.time() == 1.0
}

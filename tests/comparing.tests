import /physics/collisions { Collision }
import ./reports { Way }

type Count = Int where 0 <= it <= 90

test "every answer is the plain version's, to the bit" (shape: Shape, count: Count, seed: u32) {
  expect Trial.new(shape, count, seed).difference(2, 3) is none
}

test "so it is with a tree of several levels" {
  set_time_limit(120s)
  expect Trial.new(each(Shape.disk, Shape.cloud), 600, 1).difference(1, 3) is none
}

test "so it is with bouncing on" (shape: Shape, count: Count, seed: u32) {
  expect Trial.new(shape, count, seed).with_bouncing(seed).difference(2, 3) is none
}

// The duration is in tenths of a step, and is refused if it's negative.
data Call { way: Way, tenths: Int }

fn Call.duration(self, step: F64) -> F64 { F64(@tenths) / 10.0 * step }

fn any_call(edit rng: Rng) -> Call {
  ways: [Way; 6] = [:mergers, :bounces, :pauses(0), :pauses(0), :pauses(1), :pauses(3)]
  Call { way: ways[rng.below(6)], tenths: rng.below(27) - 1 }
}

// A plain run that's worked out beforehand, with no pause. Calls only move along its record.
data Replay {
  step: F64,
  // The bodies after each number of steps, and each collision with the number of its step.
  frames: List<List<Body>>,
  collisions: List<(Int, Collision)> = [],
  // Why the record ends early, if it does.
  problem: Problem? = none,
  frame: Int = 0,
  next_collision: Int = 0,
  time_asked: F64 = 0.0,
}

fn Replay.new(trial: Trial, steps: Size) -> Replay {
  var run = Run.new(trial.settings, trial.bodies)
  var replay = Replay { step: trial.settings.step, frames: [trial.bodies] }
  while replay.frames.size <= steps and replay.problem is none {
    report = attempt_plainly(edit run, 1)
    for found in report.collisions { replay.collisions.push((replay.frames.size, found)) }
    if report.problem is none { replay.frames.push(report.bodies) }
    replay.problem = report.problem
  }

  replay
}

fn Replay.attempt(edit self, call: Call) -> Report {
  if call.tenths < 0 {
    return Report { problem: Problem.bad_duration, bodies: @frames[@frame] }
  }

  @time_asked += call.duration(@step)
  goal = (@time_asked / @step).round().to_int() else panic("these runs are short")
  var heard = List<Collision>()
  while @collisions.get(@next_collision) is some((frame, found)) and frame <= goal {
    @next_collision += 1
    if found is :merger(_) or call.way is not :mergers { heard.push(found) }
    if call.way is :pauses(patience) and heard.size > patience {
      @stop_at(frame)
      return Report { collisions: heard, ending: :paused, bodies: @frames[@frame] }
    }
  }

  if goal >= @frames.size {
    @stop_at(@frames.size - 1)
    return Report { collisions: heard, problem: @problem, bodies: @frames[@frame] }
  }

  @frame = goal
  Report { collisions: heard, bodies: @frames[@frame] }
}

fn Replay.stop_at(edit self, frame: Int) {
  @frame = frame
  @time_asked = F64(frame) * @step
}

test "any mix of calls and pauses follows the plain run that never paused" (seed: u32) {
  var rng = random.new(seed)
  plain = Trial.new(Shape.all[rng.below(Shape.all.size)], rng.below(30), seed)
  trial = if rng.below(2) == 0 { plain.with_bouncing(seed) } else { plain }
  calls = List.filled_by(8, _ => any_call(edit rng))
  var simulation = Simulation.new(trial.settings, trial.bodies)
  var replay = Replay.new(trial, 3 * calls.size)
  for call in calls {
    expect attempt(edit simulation, call.duration(replay.step), call.way) == replay.attempt(call)
    expect simulation.time() == F64(replay.frame) * replay.step
  }
}

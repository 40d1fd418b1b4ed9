// Gathers what a run tells its caller, for the tests to judge. This isn't a .tests file, since
// comparing.stet is built with it.

import /physics/collisions { Bounce, Collision }
import /physics/matter { Body }
import /physics/merging { Merger }
import /physics/setup { Settings }
import /rubble { Ending, Simulation }
import /simulation/problems { Problem }

// Which of the three calls advances a run. The one that can pause first answers `go_on` so many
// times.
pub type Way = mergers | bounces | pauses(patience: Int)

// What was heard during one call, how it ended, and the bodies after it.
pub data Report {
  collisions: List<Collision> = [],
  ending: Ending = :finished,
  problem: Problem? = none,
  bodies: List<Body> = [],
}

pub fn Report.mergers(self) -> List<Merger> {
  @collisions.filter_map(found => if found is :merger(merger) { merger } else { none })
}

pub fn Report.bounces(self) -> List<Bounce> {
  @collisions.filter_map(found => if found is :bounce(bounce) { bounce } else { none })
}

// Returns the ids of each merger's parents.
pub fn Report.families(self) -> List<List<Int>> {
  @mergers().map(merger => merger.parents.map(parent => parent.id))
}

// Makes a new simulation, and advances it once.
pub fn run(settings: Settings, bodies: [Body], duration: F64 = 1.0, way: Way = :bounces) -> Report {
  var simulation = Simulation.new(settings, bodies)
  advance(edit simulation, duration, way)
}

// Makes one call, and fails if it does.
pub fn advance(edit simulation: Simulation, duration: F64, way: Way = :bounces) -> Report {
  report = attempt(edit simulation, duration, way)
  if report.problem is some(problem) { fail problem }
  report
}

// Makes one call, and puts any failure in the report.
pub fn attempt(edit simulation: Simulation, duration: F64, way: Way = :bounces) -> Report {
  var report = Report {}
  {
    match way {
      :mergers => simulation.advance(duration, merger => report.collisions.push(:merger(merger)))
      :bounces => simulation.advance_with_bounces(duration, found => report.collisions.push(found))
      :pauses(patience) => {
        report.ending = simulation.advance_with_pauses(duration, found => {
          report.collisions.push(found)
          if report.collisions.size > patience { :pause } else { :go_on }
        })
      }
    }
  } catch e {
    report.problem = e
  }

  report.bodies = simulation.bodies()
  report
}

// What the claims in rubble.stet mean. `earlier` is the simulation as it was before a call.

part of rubble

// What each of the three calls that advance promises when it returns.
spec fn Simulation.has_advanced(self, earlier: Simulation, duration: F64, ending: Ending) -> Bool {
  duration >= 0.0 and @moves_only_by_steps(earlier) and match ending {
    :finished => identical(@time_asked, earlier.time_asked + duration)
      and earlier.nearest_step_after(duration) is some(nearest)
      and @run.steps_taken == max(nearest, earlier.run.steps_taken)
      and @backlog.is_empty()
    :paused => @counts_from_last_step()
  }
}

// What each of them promises when it fails.
spec fn Simulation.has_failed(self, earlier: Simulation, duration: F64, problem: Problem) -> Bool {
  match problem {
    // A duration of 0 or more is only refused if there would be too many steps to count.
    :bad_duration => identical(self, earlier)
      and if duration >= 0.0 { earlier.nearest_step_after(duration) is none }
    :step_too_long(_, _) => duration >= 0.0
      and @moves_only_by_steps(earlier)
      and @counts_from_last_step()
      and @backlog.is_empty()
    else => false
  }
}

spec fn Simulation.nearest_step_after(self, duration: F64) -> Int? {
  ((@time_asked + duration) / @run.settings.step).round().to_int()
}

// Whether the next call's duration will count from the last whole step.
spec fn Simulation.counts_from_last_step(self) -> Bool { identical(@time_asked, @time()) }

spec fn Simulation.moves_only_by_steps(self, earlier: Simulation) -> Bool {
  if @run.steps_taken == earlier.run.steps_taken { @is_unmoved_since(earlier) }
}

// Whether all that has changed is the time asked for, and how much of the history is reported.
spec fn Simulation.is_unmoved_since(self, earlier: Simulation) -> Bool {
  identical(self, Simulation { ..earlier, time_asked: @time_asked, backlog: @backlog })
    and identical(@backlog.history, earlier.backlog.history)
}

// Whether the history's mergers account for every body, and its collisions are in order of time.
spec fn Simulation.is_accounted_for(self) -> Bool {
  accounts_for(@founders, @backlog.history, @run.members)
    and are_in_order(@backlog.history, 0.0, @time())
    and every collision in @backlog.history { collision.is_sound(@run.settings.step) }
}

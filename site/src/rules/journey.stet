// A way across one desert, from a fresh start, and the latest waypoint that was reached on it.
import ./desert { Desert }
import ./run { Run }
import ./runner { Controls }

pub type Journey {
  pub readonly run: Run,
  // This is the whole run, as it was when the latest waypoint was reached.
  pub readonly waypoint: Run? = none,
}
  // A waypoint is never from another desert.
  claim if @waypoint is some(kept) {
    identical(kept.wave.course, @run.wave.course) and identical(kept.devils, @run.devils)
  }
  // Nobody is put back in the air, or into a run that's already lost.
  claim if @waypoint is some(kept) { is_on_waypoint(kept) }

spec fn is_on_waypoint(run: Run) -> Bool {
  run.ending is none
    and run.runner.flight is none
    and run.wave.course.dominoes[run.runner.index].behind.size >= 2
}

pub fn Journey.new(desert: Desert) -> Journey {
  claim result.waypoint is none and identical(result.run, Run(desert))

  Journey { run: Run(desert) }
}

pub fn Journey.advance(edit self, controls: Controls) {
  // The waypoint changes just when the runner first stands where the branches of a later fork meet.
  claim if is_on_waypoint(@run)
      and (if old @waypoint is some(kept) { kept.runner.index < @run.runner.index }) {
    identical(@waypoint, some(@run))
  } else {
    identical(@waypoint, old @waypoint)
  }

  @run.advance(controls)
  if @is_at_new_waypoint() { @waypoint = @run }
}

fn Journey.is_at_new_waypoint(self) -> Bool {
  index = @run.runner.index
  @run.ending is none
    and @run.runner.flight is none
    and @run.wave.course.dominoes[index].is_meeting()
    and index > (@waypoint?.runner.index else 0)
}

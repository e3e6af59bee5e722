// A way across one desert from a fresh start, which takes another run each time that the player
// goes back to a waypoint.
import ./desert { Desert }
import ./run { Run }
import ./runner { Controls }

pub type Journey {
  pub readonly run: Run,
  // This is the whole run, as it was when the latest waypoint was reached.
  pub readonly waypoint: Run? = none,
  // After going back, the run keeps still until the player is ready.
  pub readonly is_waiting: Bool = false,
}
  // A waypoint is never from another desert.
  claim if @waypoint is some(kept) {
    identical(kept.wave.course, @run.wave.course) and identical(kept.devils, @run.devils)
  }
  // Nobody is put back in the air, or into a run that's already lost.
  claim if @waypoint is some(kept) { is_on_waypoint(kept) }

spec fn is_on_waypoint(run: Run) -> Bool {
  run.ending is none
    and run.runner.flight is none
    and run.wave.course.dominoes.get(run.runner.index) is some(domino)
    and domino.behind.size >= 2
}

pub fn Journey.new(desert: Desert) -> Journey {
  claim result.waypoint is none and identical(result.run, Run(desert)) and not result.is_waiting

  Journey { run: Run(desert) }
}

pub fn Journey.advance(edit self, controls: Controls) {
  // The waypoint changes just when the runner first stands where the branches of a later fork meet.
  claim if not @is_waiting
      and is_on_waypoint(@run)
      and (if old @waypoint is some(kept) { kept.runner.index < @run.runner.index }) {
    identical(@waypoint, some(@run))
  } else {
    identical(@waypoint, old @waypoint)
  }

  // A wait stops everything, and nothing else does.
  claim if old @is_waiting { identical(self, old self) } else { @run.tick == old @run.tick + 1 }
  claim @is_waiting == old @is_waiting and @run.is_from_waypoint == old @run.is_from_waypoint

  if @is_waiting { return }
  @run.advance(controls)
  if @is_at_new_waypoint() { @waypoint = @run }
}

fn Journey.is_at_new_waypoint(self) -> Bool {
  index = @run.runner.index
  @run.ending is none
    and @run.runner.flight is none
    and @run.wave.course.dominoes[index].is_meeting()
    and not (@waypoint is some(kept) and kept.runner.index >= index)
}

pub fn Journey.can_go_back(self) -> Bool {
  claim result
    == (@waypoint is not none
      and @run.ending?.fate is some(:overbalanced | :swallowed | :blown_away))

  @waypoint is not none and @run.ending is some(ending) and ending.fate != :arrived
}

pub fn Journey.go_back(edit self) {
  require @can_go_back()

  // The new run owes nothing to what happened after the waypoint, and the waypoint is there still.
  claim old @waypoint is some(kept) and identical(@run, kept.picked_up())
  claim identical(@waypoint, old @waypoint) and @is_waiting

  kept = @waypoint else panic("there's no waypoint")
  @run = kept.picked_up()
  @is_waiting = true
}

pub fn Journey.go_on(edit self) {
  claim identical(self, Journey { ..old self, is_waiting: false })

  @is_waiting = false
}

// Which sounds a tick of the game calls for.
import ./rules/run { Run }

pub type Cue = clack(count: Int) | water | collapse | leap | fanfare | downfall

// What's worth hearing about a run at one moment.
pub data Tally { toppled: Int, water: Int, flattened: Int }

pub fn Tally.new(run: Run) -> Tally {
  Tally { toppled: run.toppled(), water: run.water.size, flattened: run.flattened.size }
}

pub fn cues(before: Tally, run: Run) -> List<Cue> {
  var found = List<Cue>()
  if run.toppled() > before.toppled { found.push(:clack(run.toppled())) }
  if run.water.size > before.water { found.push(:water) }
  if run.flattened.size > before.flattened { found.push(:collapse) }
  if run.ending is some(ending) {
    if ending.tick == run.tick {
      found.push(if ending.fate == :arrived { :fanfare } else { :downfall })
    }
  } else if run.runner.flight is some(flight) and flight.jump == :leap and flight.ticks == 0 {
    found.push(:leap)
  }

  found
}

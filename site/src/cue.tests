import ./level { Crossing }
import ./rules/guide

test "each drop, flattened camp, leap and ending is heard once" {
  var run = Run(Crossing.broken_road.desert()), heard = List<Cue>()
  for _ in 0..6000 {
    before = Tally(run)
    run.advance(guide.controls(run, :steer_to_side_branch))
    heard.append(cues(before, run))
  }

  expect heard.first() == Cue.clack(1)
  expect heard.filter(cue => cue is not :clack(_))
    == [:water, :water, :leap, :water, :collapse, :water, :leap, :water, :fanfare]
}

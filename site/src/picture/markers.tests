import ../level { Crossing }
import ../rules/guide { Tactic }
import ../rules/outlook { is_dead_end }
import ./camera { followed, running_lead }

test "the ring is purple just while it's on a camp's domino that's standing" {
  var run = Run(Crossing.broken_road.desert()), seen = Set<(Bool, Bool)>()
  tactic = each(Tactic.spare_camps, Tactic.topple_both)
  while run.ending is none {
    run.advance(guide.controls(run, tactic))
    shown = ring(Camera(Vector {}, 660.0, 400.0), run) else continue
    target = run.runner.leap_target(run.wave)
    (is_camp, is_standing) = (target is some(14 | 47), not run.wave.toppled.has(target else 0))
    expect (shown.color == Glaze.purple.body) == (is_camp and is_standing)
    seen.add((is_camp, is_standing))
  }

  expect seen.has((true, tactic == :spare_camps)) and seen.has((false, true))
}

test "the ring stays on a phone's screen, and is at least 44 pixels wide" {
  var run = Run(each(Crossing.all).desert()), focus = Vector {}
  tactic = each(Tactic.spare_camps, Tactic.steer_to_sure_branch)
  while run.ending is none {
    run.advance(guide.controls(run, tactic))
    focus = followed(focus, run.feet(), running_lead)
    target = run.runner.leap_target(run.wave) else continue
    domino = run.wave.course.dominoes[target]
    for (width, height) in [(320.0, 568.0), (390.0, 844.0), (568.0, 320.0)] {
      Ring { at, size, .. } = ring(Camera(focus, width, height), run) else panic("there's no ring")
      expect 0.0 < at.y < height and size >= 22.0

      // The whole of it shows at a camp or at water. It can trail off the edge on a dead end.
      margin = if domino.has_camp or domino.has_water { size } else { 0.0 }
      if is_dead_end(run.wave, target) {
        expect -size / 2.0 < at.x < width
      } else {
        expect margin < at.x < width - margin
      }
    }
  }
}

// Draws the runner, both on the dominoes and after the run has ended.
import browser
import math { tau }
import ../rules/run { Ending, Run }
import ../rules/weight { ticks_per_second }
import ./brush { Brush }
import ./camera { Pixel, Vector, place }
import ./oasis
import ./stance { Limb, Stance }

const leg_bone = 0.66
const arm_bone = 0.52
const torso = 1.0
const scarf_color = "#e8324a"

pub data Figure { feet: Vector, stance: Stance, turn: F64 = 0.0 }

pub fn Figure.new(run: Run) -> Figure {
  seconds = F64(run.tick) / F64(ticks_per_second)
  if run.ending is some(ending) { return aftermath(run, ending, seconds) }
  Figure {
    feet: place(run.feet()),
    stance: stance.of(run.runner, seconds),
    turn: -0.16 * F64(run.runner.steer),
  }
}

fn aftermath(run: Run, ending: Ending, seconds: F64) -> Figure {
  since = F64(run.tick - ending.tick) / F64(ticks_per_second)
  start = place(ending.place)
  waving = stance.waving(seconds)
  match ending.fate {
    :arrived => {
      share = min(since / 0.7, 1.0)
      feet =
        (start + (oasis.shore(run.wave.course) - start) * share).raised(9.0 * share * (1.0 - share))
      Figure { feet, stance: if share < 1.0 { stance.jumping() } else { waving } }
    }
    :overbalanced => {
      share = min(since, 1.0)
      z = start.z * (1.0 - share * share) - 1.6 * max(since - 0.8, 0.0)
      Figure {
        feet: Vector { x: start.x + 2.0 * share, y: start.y - 4.5 * share, z },
        stance: waving,
        turn: tau * share,
      }
    }
    :swallowed => Figure { feet: start.raised(-1.5 * since), stance: waving }
    :blown_away => {
      whirl = Vector { x: (since * 9.0).sin(), y: (since * 9.0).cos() } * min(since * 3.0, 2.0)
      Figure {
        feet: (start + whirl).raised(9.0 * since * since),
        stance: waving,
        turn: since * 10.0,
      }
    }
  }
}

pub fn draw(brush: Brush, figure: Figure) {
  pen = brush.pen
  feet = brush.camera.project(figure.feet)
  pen.save()
  if figure.feet.z < 0.0 {
    pen.begin_path()
    pen.rect(0, 0, brush.camera.width, brush.camera.project(figure.feet.on_ground()).y)
    pen.clip()
  }

  // From here the pen works in meters, with the origin at the hips.
  height = figure.stance.legs.map(leg => bones(Pixel { x: 0.0, y: 0.0 }, leg, leg_bone)[2].y).max()
    else 0.0
  pen.translate(feet.x, feet.y - height * feet.scale)
  pen.scale(feet.scale, feet.scale)
  pen.rotate(figure.turn)
  draw_body(brush, figure.stance)
  pen.restore()
}

fn draw_body(brush: Brush, pose: Stance) {
  hips = Pixel { x: 0.0, y: 0.0 }
  spine = (pose.lean.sin(), -pose.lean.cos())
  neck = Pixel { x: spine.0 * torso, y: spine.1 * torso }
  head = Pixel { x: spine.0 * (torso + 0.45), y: spine.1 * (torso + 0.45) }
  (cloth, shaded_cloth) = if brush.hour == :night {
    ("#ffc857", "#d99a35")
  } else {
    ("#25306b", "#161c47")
  }

  draw_scarf(brush, neck, pose.wind)
  brush.stroke(
    [bones(hips, pose.legs[0], leg_bone), bones(neck, pose.arms[0], arm_bone)],
    0.25,
    shaded_cloth,
  )
  brush.stroke([bones(hips, pose.legs[1], leg_bone)], 0.29, cloth)
  brush.stroke([[hips, neck]], 0.54, cloth)
  brush.stroke([bones(neck, pose.arms[1], arm_bone)], 0.24, cloth)
  brush.disc(neck.x, neck.y - 0.05, 0.29, scarf_color)
  brush.disc(head.x, head.y, 0.37, "#fff8ec")
  brush.disc(head.x + 0.13, head.y + 0.07, 0.24, "#a9653c")
  brush.disc(head.x + 0.22, head.y + 0.02, 0.045, "#1b1430")
}

// The three joints of an arm or a leg.
fn bones(root: Pixel, limb: Limb, length: F64) -> List<Pixel> {
  joint = Pixel { x: root.x + limb.upper.sin() * length, y: root.y + limb.upper.cos() * length }
  [
    root,
    joint,
    Pixel { x: joint.x + limb.lower.sin() * length, y: joint.y + limb.lower.cos() * length },
  ]
}

fn draw_scarf(brush: Brush, neck: Pixel, wind: F64) {
  line = List.filled_by(11, step => {
    along = F64(step) / 10.0
    flutter = 0.26 * along * (brush.seconds * 13.0 - along * 7.0).sin()
    Pixel {
      x: neck.x - along * (1.6 + 1.2 * wind),
      y: neck.y + flutter + along * along * (0.9 - wind),
    }
  })

  brush.stroke([line], 0.24, scarf_color)
}

// Draws the dominoes.
import browser
import math { tau }
import ../rules/angle { degree }
import ../rules/domino { thickness }
import ../rules/outlook { is_dead_end }
import ../rules/wave { Wave }
import ./brush { Brush, noise }
import ./camera { Vector, meters }
import ./light { rgb }
import ./solid { Face }

// A fork, a dead end and a camp each have a color that can be seen from a long way off.
pub table Glaze | body: Int | pips: Int {
  ivory         | 0xfffaf0  | 0x33283f
  teal          | 0x2fc4bd  | 0xffffff
  red           | 0xee4b3c  | 0xffffff
  purple        | 0xa445ff  | 0xffffff
}

// A domino as a box: the middle of its pivot, and its three edges.
pub data Tile { index: Int, pivot: Vector, up: Vector, back: Vector, across: Vector }

pub fn Tile.new(wave: Wave, index: Int) -> Tile {
  body = wave.body(index)
  tilt = (F64(body.pose.tilt) / F64(degree)).to_radians()
  Tile {
    index,
    pivot: Vector {
      x: meters(body.domino.x),
      y: meters(body.domino.y + body.pose.veer),
      z: -meters(body.pose.sunk),
    },
    up: Vector { x: tilt.sin(), z: tilt.cos() } * meters(body.domino.height),
    back: Vector { x: -tilt.cos(), z: tilt.sin() } * meters(thickness),
    across: Vector { y: meters(body.domino.width) },
  }
}

// Each share runs from 0 to 1: from front to back, from the near side to the far, and upward.
pub fn Tile.at(self, back: F64, across: F64, up: F64) -> Vector {
  @pivot + @back * back + @across * (across - 0.5) + @up * up
}

pub fn Tile.faces(self) -> List<Face> {
  [
    Face {
      corners: [@at(1.0, 1.0, 0.0), @at(1.0, 0.0, 0.0), @at(1.0, 0.0, 1.0), @at(1.0, 1.0, 1.0)],
      sunlight: @back_light(),
    },
    Face {
      corners: [@at(0.0, 0.0, 0.0), @at(0.0, 1.0, 0.0), @at(0.0, 1.0, 1.0), @at(0.0, 0.0, 1.0)],
      sunlight: 0.4,
    },
    Face {
      corners: [@at(1.0, 0.0, 0.0), @at(0.0, 0.0, 0.0), @at(0.0, 0.0, 1.0), @at(1.0, 0.0, 1.0)],
      sunlight: 0.42,
    },
    Face {
      corners: [@at(0.0, 1.0, 0.0), @at(1.0, 1.0, 0.0), @at(1.0, 1.0, 1.0), @at(0.0, 1.0, 1.0)],
      sunlight: 0.9,
    },
    Face {
      corners: [@at(1.0, 0.0, 1.0), @at(0.0, 0.0, 1.0), @at(0.0, 1.0, 1.0), @at(1.0, 1.0, 1.0)],
      sunlight: 1.0,
    },
    Face {
      corners: [@at(1.0, 1.0, 0.0), @at(0.0, 1.0, 0.0), @at(0.0, 0.0, 0.0), @at(1.0, 0.0, 0.0)],
      sunlight: 0.25,
    },
  ]
}

// The back catches more light as it turns toward the sky.
fn Tile.back_light(self) -> F64 { 0.74 + 0.2 * @back.z / meters(thickness) }

fn glaze_of(wave: Wave, index: Int) -> Glaze {
  if wave.course.dominoes[index].lane == :fork { return :teal }
  if wave.course.dominoes[index].has_camp { return :purple }
  if is_dead_end(wave, index) { :red } else { :ivory }
}

pub fn draw(brush: Brush, wave: Wave, tile: Tile) {
  glaze = glaze_of(wave, tile.index)
  faces = tile.faces()
  solid.draw(brush, faces, rgb(glaze.body))
  shows_back = solid.is_counterclockwise(brush.projected(faces[0].corners))
  if not shows_back or brush.camera.depth(tile.pivot) > 170.0 { return }

  brush.pen.begin_path()
  trace_pips(brush, tile, 0.26, pip_count(tile.index))
  trace_pips(brush, tile, 0.74, pip_count(tile.index + 1))
  bar = [
    tile.at(1.0, 0.1, 0.493), tile.at(1.0, 0.9, 0.493), tile.at(1.0, 0.9, 0.507),
    tile.at(1.0, 0.1, 0.507),
  ]
  if bar[0].z > 0.0 { brush.trace(brush.projected(bar)) }
  brush.pen.fill_style = brush.paint(rgb(glaze.pips), tile.pivot)
  brush.pen.fill()
}

// The top of each domino matches the bottom of the next, as in a game.
fn pip_count(index: Int) -> Int { 1 + (noise(index, 3) * 6.0).to_int_clamped(0, 5) }

fn trace_pips(brush: Brush, tile: Tile, middle: F64, count: Int) {
  for row in -1..=1 {
    for column in -1..=1 {
      if has_pip(count, row, column) {
        trace_pip(brush, tile, tile.at(1.0, 0.5 + 0.26 * F64(column), middle + 0.13 * F64(row)))
      }
    }
  }
}

fn has_pip(count: Int, row: Int, column: Int) -> Bool {
  if column == 0 { return row == 0 and count % 2 == 1 }
  if row == 0 { return count == 6 }
  count >= (if row == column { 2 } else { 4 })
}

expect [1, 2, 3, 4, 5, 6].all(
  count => count == [0, 1, 2, 3, 4, 5, 6, 7, 8].count(at => has_pip(count, at / 3 - 1, at % 3 - 1))
)

// A pip is a circle in the plane of the domino's back.
fn trace_pip(brush: Brush, tile: Tile, center: Vector) {
  if center.z < 0.15 { return }
  middle = brush.camera.project(center)
  side = brush.camera.project(center + Vector { y: 0.34 })
  top = brush.camera.project(center + tile.up * 0.044)
  brush.pen.save()
  brush.pen.transform(
    side.x - middle.x,
    side.y - middle.y,
    top.x - middle.x,
    top.y - middle.y,
    middle.x,
    middle.y,
  )
  brush.pen.move_to(1, 0)
  brush.pen.arc(0, 0, 1, 0, tau)
  brush.pen.restore()
}

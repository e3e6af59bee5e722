// Puts the picture together, from the back to the front.
import browser
import ../rules/contact { buried_depth, widest_veer }
import ../rules/course { Course }
import ../rules/desert { Desert }
import ../rules/run { Run }
import ../rules/wave { Wave, last_steering_tilt }
import ./brush { Brush }
import ./camera { Vector }
import ./camp { Camp }
import ./dust
import ./figure { Figure }
import ./light { rgb }
import ./markers
import ./oasis
import ./sand
import ./sky
import ./solid { Face }
import ./stones
import ./tiles { Tile }
import ./track

type Shape = tile(Tile) | stone(faces: List<Face>, color: Int) | tents(Camp) | campers(Camp) | devil

// Something that stands on the sand. A higher `layer` is further from the viewer.
data Prop { shape: Shape, foot: Vector, layer: Int = 0 }

pub fn draw(brush: Brush, desert: Desert, run: Run) {
  brush.pen.line_join = :round
  brush.pen.line_cap = :round
  sky.draw(brush)
  sand.draw(brush)
  oasis.draw(brush, desert.course)

  props = props_in_view(brush, desert, run)
  draw_shadows(brush, props)
  for devil in desert.devils { track.draw(brush, devil) }
  for prop in props { draw_prop(brush, run, prop) }

  // No rock or devil hides a banner, and no banner hides the water.
  for index in desert.course.camps().reversed() { camp.draw_banner(brush, run.wave, index) }
  for prop in props {
    if prop.shape is :tile(tile) { markers.draw_water(brush, run, tile.index) }
  }

  // The runner goes on top, with the ring, so that no rock or nearer domino hides either.
  if run.ending is none {
    markers.draw_leap_target(brush, run)
    markers.draw_wobble(brush, run)
  }

  figure.draw(brush, Figure(run))
}

// They're in the order to draw them in. That's from the oasis back, since each domino leans on the
// one after it, but between a fork and its meeting the far branch comes first and the near one
// last.
fn props_in_view(brush: Brush, desert: Desert, run: Run) -> List<Prop> {
  var props = List<Prop>()
  for index, piece in run.wave.pieces {
    if not piece.is_buried() { props.push(tile_prop(run.wave, index)) }
  }

  for index in desert.course.camps() {
    pitched = Camp(run.wave, index)
    foot = pitched.foot
    props.push(Prop { shape: :tents(pitched), foot, layer: side_of(foot) })
    props.push(Prop { shape: :campers(pitched), foot, layer: 2 * side_of(foot) })
  }

  for spot in desert.rocks {
    props.push(Prop { shape: :stone(stones.rock(spot), 0xb98a68), foot: stones.foot(spot) })
  }

  for spot in desert.rubble {
    foot = stones.foot(spot)
    props.push(Prop { shape: :stone(stones.rubble(spot), 0xfffaf0), foot, layer: side_of(foot) })
  }

  for devil in desert.devils {
    props.push(Prop { shape: :devil, foot: dust.devil_foot(devil, run.tick) })
  }

  props.retain(prop => brush.camera.sees(prop.foot, 16.0))
  props.sort_by(
    prop => (-stretch_of(desert.course, prop.foot), -prop.layer, -prop.foot.x.to_int_clamped())
  )
  props
}

fn tile_prop(wave: Wave, index: Int) -> Prop {
  tile = Tile(wave, index)
  foot = tile.pivot.on_ground()
  if wave.course.dominoes[index].lane.is_branch() {
    return Prop { shape: :tile(tile), foot, layer: side_of(foot) }
  }

  // A fork that has been steered far comes down behind the near branch, as if it were in the far
  // one.
  pose = wave.pieces[index].pose
  if pose.veer >= widest_veer / 2 and pose.tilt > last_steering_tilt {
    return Prop { shape: :tile(tile), foot: foot + Vector { x: 1.0 }, layer: 1 }
  }

  Prop { shape: :tile(tile), foot }
}

fn side_of(foot: Vector) -> Int {
  if foot.y > 0.0 { 1 } else { -1 }
}

// How far along the course something is. All that's between a fork and its meeting counts as being
// just past the fork.
fn stretch_of(course: Course, foot: Vector) -> Int {
  x = (foot.x * 1000.0).round().to_int_clamped()
  trunk = course.dominoes.last_where(domino => domino.x <= x and not domino.lane.is_branch())
    else return x
  if trunk.lane == :fork and trunk.x < x { trunk.x + 1 } else { x }
}

fn draw_shadows(brush: Brush, props: [Prop]) {
  brush.pen.begin_path()
  for prop in props {
    match prop.shape {
      :tile(tile) => solid.trace_shadow(brush, tile.faces())
      :stone(faces, _) => solid.trace_shadow(brush, faces)
      :tents(pitched) => for faces in pitched.tents() { solid.trace_shadow(brush, faces) }
      :campers(_) | :devil => {}
    }
  }

  brush.pen.fill_style = rgb(brush.hour.shade).css(alpha: 0.3)
  brush.pen.fill()
}

fn draw_prop(brush: Brush, run: Run, prop: Prop) {
  match prop.shape {
    :tile(tile) => {
      tiles.draw(brush, run.wave, tile)
      dust.draw_puffs(brush, tile, F64(run.wave.pieces[tile.index].pose.sunk) / F64(buried_depth))
    }
    :stone(faces, color) => solid.draw(brush, faces, rgb(color))
    :tents(pitched) => camp.draw_tents(brush, pitched)
    :campers(pitched) => camp.draw_campers(brush, pitched)
    :devil => dust.draw_devil(brush, prop.foot)
  }
}

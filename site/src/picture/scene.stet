// Puts the picture together, from the back to the front.
import browser
import ../rules/desert { Desert }
import ../rules/run { Run }
import ./brush { Brush }
import ./light { rgb }
import ./sand
import ./sky
import ./solid
import ./tiles { Tile }

pub fn draw(brush: Brush, desert: Desert, run: Run) {
  brush.pen.line_join = :round
  brush.pen.line_cap = :round
  sky.draw(brush)
  sand.draw(brush)

  in_view = tiles_in_view(brush, run)
  brush.pen.begin_path()
  for tile in in_view { solid.trace_shadow(brush, tile.faces()) }

  brush.pen.fill_style = rgb(brush.hour.shade).css(alpha: 0.3)
  brush.pen.fill()
  for tile in in_view { tiles.draw(brush, run.wave, tile) }
}

// They're in the order to draw them in, since each leans on the one after it.
fn tiles_in_view(brush: Brush, run: Run) -> List<Tile> {
  var found = List<Tile>()
  for index, piece in reverse run.wave.pieces {
    if piece.is_buried() { continue }
    tile = Tile(run.wave, index)
    if brush.camera.sees(tile.pivot, 12.0) { found.push(tile) }
  }

  found
}

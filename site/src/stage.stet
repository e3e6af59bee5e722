// The canvas, which fills the window and is drawn again for every frame.
import browser
import ./game
import ./picture/brush { Brush }
import ./picture/camera { Camera }
import ./picture/scene
import ./rules/weight { ticks_per_second }

pub view Stage() {
  <canvas
    role="img"
    aria-label="A row of giant dominoes across a desert"
    on.mount={await animate(element)}
  ></canvas>
}

fn animate(canvas: HTMLCanvasElement) {
  pen = canvas.get_context("2d") else return
  loop {
    _ = await Window.next_frame()
    (width, height) = Window.size()
    if width == 0 or height == 0 { continue }
    fit(canvas, pen, F64(width), F64(height))
    camera = Camera(game.focus, F64(width), F64(height), has_menu: game.screen == :menu)
    seconds = F64(game.run.tick) / F64(ticks_per_second)
    scene.draw(Brush { pen, camera, hour: game.level.hour(), seconds }, game.desert, game.run)
  }
}

// Gives the canvas the screen's own pixels, up to a point, and lets the pen work in CSS pixels.
fn fit(canvas: HTMLCanvasElement, pen: CanvasRenderingContext2D, width: F64, height: F64) {
  ratio = min(window.device_pixel_ratio, 2.0)
  (columns, rows) =
    ((width * ratio).to_int_clamped(1, 16_000), (height * ratio).to_int_clamped(1, 16_000))
  if canvas.width != columns { canvas.width = columns }
  if canvas.height != rows { canvas.height = rows }
  pen.set_transform(F64(columns) / width, 0, 0, F64(rows) / height, 0, 0)
}

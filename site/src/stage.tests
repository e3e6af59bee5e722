import test_tabs { BrowserTab, TestColor, css, open_blank_tab, wait }
import ./helpers { hold, open_game, start_crossing }
import ./level { Level }
import ./picture/camera { Vector }
import ./picture/tiles { Tile }
import ./rules/desert { Desert }
import ./rules/wave { Wave }

with test_tabs

// The color at a point in the world, when the camera has settled on the runner at the start.
fn color_at(tab: BrowserTab, point: Vector) -> TestColor {
  pixel = Camera(Vector { x: 1.35 }, 660.0, 400.0).project(point)
  tab.color_at(css("canvas"), pixel.x, pixel.y)
}

// These are the middle of the first domino's near side, and the runner's chest.
const first_domino = Vector { x: -0.65, y: -1.7, z: 5.0 }
const runner = Vector { x: -0.6, z: 8.7 }

fn is_sand(color: TestColor) -> Bool { color.r - color.b > 70 }

fn is_navy(color: TestColor) -> Bool { color.r < 60 and color.b > color.r + 30 }

test "the runner is drawn on top of the first domino, and both are gone once it has sunk" {
  tab = start_crossing()
  wait(3s)
  expect is_navy(color_at(tab, runner)) and not is_sand(color_at(tab, first_domino))
  hold(tab, "right", 200ms)
  wait(9s)
  expect is_sand(color_at(tab, runner)) and is_sand(color_at(tab, first_domino))
}

fn is_purple(color: TestColor) -> Bool { color.r > color.g + 60 and color.b > color.r + 60 }

// These have each hour in turn, and first camps on both branches.
test "a banner flies over the first camp in full color, whatever the hour" {
  seed = each(1, 2, 3, 4, 5, 6)
  tab = open_game("/?seed={seed}")
  wait(2s)
  wave = Wave(Desert(Level.wild(seed).recipe()).course)
  top = Tile(wave, wave.course.camps()[0]).at(0.5, 0.5, 1.0)
  pole = Camera(Vector { x: 1.35 }, 660.0, 400.0).project(top)
  expect is_purple(
    tab.color_at(css("canvas"), pole.x - 2.5 * pole.scale, pole.y - 5.6 * pole.scale)
  )
}

test "the desert behind the menu keeps still for someone who asks for less motion" {
  is_reduced = each(true, false)
  tab = open_blank_tab()
  tab.set_reduced_motion(is_reduced)
  tab.resize(660, 400)
  tab.visit("/")
  wait(3s)
  before = List.filled_by(8, step => tab.color_at(css("canvas"), 480.0 + 20.0 * F64(step), 240.0))
  wait(1s)
  after = List.filled_by(8, step => tab.color_at(css("canvas"), 480.0 + 20.0 * F64(step), 240.0))
  expect (before == after) == is_reduced
}

test "the pads and the figures fit a small phone without overlapping" {
  tab = start_crossing("Moon Run")
  (width, height) = each((340, 640), (640, 340))
  tab.resize(width, height)
  boxes = tab.bounding_boxes(css(".pad, .hud dl, .hud button, .chart, .hints p"))
  expect boxes.size == 10
  for index, box in boxes {
    expect box.x >= 0.0 and box.x + box.width <= F64(width) and box.y + box.height <= F64(height)
    expect boxes[..index].all(other => not other.overlaps(box))
  }
}

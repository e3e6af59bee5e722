import test_tabs { BrowserTab, TestColor, css, open_blank_tab, wait }
import ./helpers { figures, hold, open_game, start_crossing }
import ./level { Level }
import ./picture/camera { Vector, meters }
import ./picture/markers
import ./picture/tiles { Tile }
import ./rules/runner { Controls }
import ./rules/wave { Wave }
import ./twin { Twin, human_controls, sparing }

with test_tabs

// The color at a point in the world, when the camera has settled on the runner at the start.
fn color_at(tab: BrowserTab, point: Vector) -> TestColor {
  pixel = Camera(Vector { x: 1.35 }, 660.0, 400.0).project(point)
  tab.color_at(css("canvas"), pixel.x, pixel.y)
}

// These are the middle of the first domino's near side, and the runner's chest.
const first_domino = Vector { x: -0.65, y: -1.7, z: 5.0 }
const chest = Vector { x: -0.6, z: 8.7 }

fn is_sand(color: TestColor) -> Bool { color.r - color.b > 70 }

fn is_navy(color: TestColor) -> Bool { color.r < 60 and color.b > color.r + 30 }

test "the runner is drawn on top of the first domino, and both are gone once it has sunk" {
  tab = start_crossing()
  wait(3s)
  expect is_navy(color_at(tab, chest)) and not is_sand(color_at(tab, first_domino))
  hold(tab, "right", 200ms)
  wait(9s)
  expect is_sand(color_at(tab, chest)) and is_sand(color_at(tab, first_domino))
}

fn is_purple(color: TestColor) -> Bool { color.r > color.g + 60 and color.b > color.r + 60 }

// These have each hour in turn, and first camps on both branches.
test "a banner flies over the first camp in full color, whatever the hour" {
  seed = each(1, 2, 3, 4, 5, 6)
  tab = open_game("/?seed={seed}")
  wait(2s)
  wave = Wave(Level.wild(seed).desert().course)
  top = Tile(wave, wave.course.camps()[0]).at(0.5, 0.5, 1.0)
  pole = Camera(Vector { x: 1.35 }, 660.0, 400.0).project(top)
  expect is_purple(
    tab.color_at(css("canvas"), pole.x - 2.5 * pole.scale, pole.y - 5.6 * pole.scale)
  )
}

// The colors on a line across the ring's left side, from the outside in.
fn across_the_ring(tab: BrowserTab, twin: Twin) -> List<TestColor> {
  ring = markers.ring(Camera(twin.focus, 660.0, 400.0), twin.run()) else panic("there's no ring")
  List.filled_by(
    12,
    step => tab.color_at(css("canvas"), ring.at.x - ring.size * (1.6 - 0.1 * F64(step)), ring.at.y),
  )
}

const ring_purple = TestColor { r: 0xa4, g: 0x45, b: 0xff, a: 255 }
const ring_teal = TestColor { r: 0x2f, g: 0xe8, b: 0xd6, a: 255 }

test "the ring is purple on a camp, which is spared by hanging back there and not by running" {
  set_time_limit(300s)
  tab = start_crossing("Broken Road")
  var twin = Twin(:broken_road)
  while twin.run().runner.leap_target(twin.run().wave) != 47 {
    twin.play_a_beat(tab, sparing(twin.run()))
  }

  expect across_the_ring(tab, twin).has(ring_purple)
  twin.play_a_beat(tab, Controls { pace: :back, leap: true })
  hold(tab, "left", 4s)
  expect figures(tab).camps == "2 of 2"
  hold(tab, "right", 200ms)
  expect figures(tab).camps == "1 of 2"
}

fn is_rock(color: TestColor) -> Bool { color.r < 190 and color.r > color.g + 25 > color.b + 35 }

test "the ring shows through rock, and a devil's track is dark on the sand" {
  set_time_limit(300s)
  tab = start_crossing("Devil’s Noon")
  var twin = Twin(:devils_noon), beats_on_rock = 0
  devil = copy twin.run().devils[0]
  while twin.run().feet().x < devil.x - 20_000 {
    twin.play_a_beat(tab, human_controls(twin.run(), :topple_both))
    if twin.run().runner.leap_target(twin.run().wave) is none { continue }
    colors = across_the_ring(tab, twin)
    expect colors.has(ring_teal) or colors.has(ring_purple)
    if is_rock(colors[0]) or is_rock(colors[11]) { beats_on_rock += 1 }
  }

  expect beats_on_rock > 0
  camera = Camera(twin.focus, 660.0, 400.0)
  reds = [0.0, 6.0].map(offset => {
    pixel = camera.project(Vector { x: meters(devil.x) + offset, y: meters(devil.y) - 10.0 })
    tab.color_at(css("canvas"), pixel.x, pixel.y).r
  })

  expect reds[0] < reds[1] - 60
}

test "at night a devil's track is dark in the middle, and has pale sand on both sides" {
  set_time_limit(300s)
  tab = start_crossing("Moon Run")
  var twin = Twin(:moon_run)
  devil = copy twin.run().devils[0]
  while twin.run().feet().x < devil.x - 20_000 {
    twin.play_a_beat(tab, human_controls(twin.run(), :topple_both))
  }

  // These go from 3.5 m before the track's middle to 6 m past it, where the sand is plain.
  camera = Camera(twin.focus, 660.0, 400.0)
  blues = List.filled_by(20, step => {
    x = meters(devil.x) - 3.5 + 0.5 * F64(step)
    pixel = camera.project(Vector { x, y: meters(devil.y) - 10.0 })
    tab.color_at(css("canvas"), pixel.x, pixel.y).b
  })

  expect blues[6..9].any(blue => blue < blues[19] - 50)
  expect blues[..5].any(blue => blue > blues[19] + 50)
  expect blues[10..15].any(blue => blue > blues[19] + 50)
}

test "the desert behind the menu keeps still for someone who asks for less motion" {
  is_reduced = each(true, false)
  tab = open_blank_tab()
  tab.set_reduced_motion(is_reduced)
  tab.resize(660, 400)
  tab.visit("/")
  wait(3s)
  before = List.filled_by(8, step => tab.color_at(css("canvas"), 480.0 + 20.0 * F64(step), 240.0))
  wait(1s)
  after = List.filled_by(8, step => tab.color_at(css("canvas"), 480.0 + 20.0 * F64(step), 240.0))
  expect (before == after) == is_reduced
}

import test_tabs { css, wait }
import ./helpers { figures, is_lit, start_crossing }

with test_tabs

test "a pad works for as long as a finger is on it, even if the touch is canceled" {
  tab = start_crossing()
  tab.finger_down("Run", 10.0, 10.0)
  wait(550ms)
  expect is_lit(tab, "Run") and figures(tab).toppled == "1"
  if each(true, false) { tab.finger_up() } else { tab.cancel_touch() }
  expect not is_lit(tab, "Run")
}

test "a pad that the mouse has slid off is held until the button is let go" {
  tab = start_crossing()
  tab.point_at("Run", 10.0, 10.0)
  tab.pointer_down()
  tab.point_at(css("canvas"), 330.0, 200.0)
  expect is_lit(tab, "Run")
  tab.pointer_up()
  expect not is_lit(tab, "Run")
}

test "the pads and the figures fit a small phone without overlapping" {
  tab = start_crossing("Moon Run")
  (width, height) = each((340, 640), (640, 340))
  tab.resize(width, height)
  boxes = tab.bounding_boxes(css(".pad, .hud dl, .hud button, .chart, .hints p"))
  expect boxes.size == 10
  for index, box in boxes {
    expect box.x >= 0.0 and box.x + box.width <= F64(width) and box.y + box.height <= F64(height)
    expect boxes[..index].all(other => not other.overlaps(box))
  }
}

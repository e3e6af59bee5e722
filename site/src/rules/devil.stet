// Dust devils sweep back and forth across the trunk. They can blow the runner away, but have no
// effect on a domino, so the way past is to hurry the wave or to stall it.
import ./angle { degree, times_sine }
import ./footing { Point }

pub const sweep_ticks = 720
pub const sweep_width = 11_000
pub const radius = 1900

// `x` and `y` are where its path crosses the row.
pub data Devil { x: Int, y: Int, head_start: Int }

pub fn Devil.y_at(self, tick: Int) -> Int {
  // This folds a whole turn into an angle from -90 to 90 degrees that has the same sine.
  turn = (tick + @head_start) * 360 * degree / sweep_ticks
  angle = ((turn + 270 * degree).floor_mod(360 * degree) - 180 * degree).abs() - 90 * degree
  @y + times_sine(sweep_width, angle)
}

pub fn Devil.catches(self, feet: Point, tick: Int) -> Bool {
  (feet.x - @x).abs() < radius and (feet.y - @y_at(tick)).abs() < radius
}

test "a devil crosses the row every three seconds" {
  devil = Devil { x: 0, y: 500, head_start: 0 }
  expect [0, 60, 180, 360, 540, 720].map(tick => devil.y_at(tick))
    == [500, 6000, 11_500, 500, -10_500, 500]
  expect devil.catches(Point { x: 1800, y: 0, z: 7000 }, 360)
  expect not devil.catches(Point { x: 1900, y: 0, z: 7000 }, 360)
  expect not devil.catches(Point { x: 0, y: 0, z: 7000 }, 180)
}

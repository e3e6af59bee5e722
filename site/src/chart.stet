// A map of the whole course, which shows its forks and breaks, how far the runner has got, and
// their latest waypoint.
import ./game
import ./rules/course { Course }
import ./rules/domino { carries }

const chart_width = 400.0

fn across(course: Course, x: Int) -> F64 { chart_width * F64(x) / F64(course.length()) }

// The far side is at the top.
fn down(y: Int) -> F64 { F64(-y) / 600.0 }

// An SVG path with a line for each gap that carries the wave.
fn links(course: Course) -> Text {
  var path = ""
  for to in course.dominoes {
    for before in to.behind {
      from = course.dominoes[before]
      if carries(from, to) {
        path.add("M{across(course, from.x).round_to(1)} {down(from.y).round_to(1)}")
        path.add("L{across(course, to.x).round_to(1)} {down(to.y).round_to(1)}")
      }
    }
  }

  path
}

// The corners of a tent, which is just outside its branch so as to leave room for the water.
fn tent(course: Course, index: Int, is_flattened: Bool) -> Text {
  domino = course.dominoes[index]
  x = across(course, domino.x).round() - 3.0
  ground = if domino.lane == :far { -9 } else { 18 }
  ridge = ground - (if is_flattened { 2 } else { 9 })
  "{x - 6.0},{ground} {x},{ridge} {x + 6.0},{ground}"
}

// The corners of a flag, whose pole is tall enough to show above the runner's dot.
fn flag(course: Course, index: Int) -> Text {
  domino = course.dominoes[index]
  x = across(course, domino.x).round()
  "{x},{down(domino.y).round()} {x},-18 {x + 13.0},-13 {x},-8"
}

pub view Chart() {
  live path = links(game.desert.course)
  live place = game.run.place()
  live x = across(game.desert.course, @place.x).clamp(0.0, chart_width).round_to(1)
  live percent = (100.0 * @x / chart_width).to_int_clamped()
  live water = game.run.water
  live flattened = game.run.flattened
  live waypoint = game.journey.waypoint?.runner.index

  <svg class="chart" viewBox="-8 -19 422 38" role="img" aria-label="Map, {@percent}% of the way">
    <path d={@path}/>
    for index in game.desert.course.camps() {
      is_flattened = @flattened.has(index)
      <polygon
        class="chart-camp"
        class.flattened={is_flattened}
        points={tent(game.desert.course, index, is_flattened)}
      />
    }
    for index, domino in game.desert.course.dominoes key index {
      if domino.has_water and not @water.has(index) {
        <circle
          class="chart-water"
          cx={across(game.desert.course, domino.x)}
          cy={down(domino.y)}
          r="3.5"
        />
      }
    }
    if @waypoint is some(index) {
      <polygon class="chart-waypoint" points={flag(game.desert.course, index)}/>
    }
    <circle class="chart-oasis" cx={chart_width + 5.0} cy="0" r="6"/>
    <circle class="chart-runner" cx={@x} cy={down(@place.y).round_to(1)} r="5"/>
  </svg>
}

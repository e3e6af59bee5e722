// What the hints and the guide both look out for: dead ends, forks, water and devils.
import ./devil { Devil, radius }
import ./domino { Lane, gap }
import ./run { Run }
import ./wave { Wave }

// Whether the wave dies with this domino, because the next is out of its reach.
pub fn is_dead_end(wave: Wave, index: Int) -> Bool {
  domino = wave.course.dominoes[index]
  wave.course.ahead_of(index).any(next => gap(domino, wave.course.dominoes[next]) >= domino.height)
}

// The fork that the runner is on, or is within two dominoes of.
pub fn next_fork(run: Run) -> Int? {
  next_where(run, index => run.wave.course.dominoes[index].lane == :fork)
}

// The first that's wanted, of the runner's domino and the next two.
pub fn next_where(run: Run, is_wanted: fn(Int) -> Bool) -> Int? {
  var index = run.runner.index
  for _ in 0..3 {
    if is_wanted(index) { return index }
    index = try run.wave.course.ahead_of(index).first()
  }

  none
}

// The branch of a fork that has its camp.
pub fn camp_lane(wave: Wave, fork: Int) -> Lane {
  camp = wave.course.dominoes[fork..].first_where(domino => domino.has_camp)
    else panic("a fork has no camp")
  camp.lane
}

// Whether a domino is standing, with water to collect, ahead of the runner on their fork's other
// branch.
pub spec fn is_water_across(run: Run, other: Int) -> Bool {
  (dominoes, index) = (run.wave.course.dominoes, run.runner.index)
  ((dominoes[index].lane, dominoes[other].lane) is (:far, :near) | (:near, :far))
    and (every between in min(index, other)..max(index, other) {
      dominoes[between].lane is :far | :near
    })
    and dominoes[other].has_water
    and not run.water.has(other)
    and not run.wave.toppled.has(other)
    and dominoes[other].x > run.feet().x
}

pub fn water_across(run: Run) -> Int? {
  claim if result is some(found) {
    0 <= found < run.wave.pieces.size and is_water_across(run, found)
  } else {
    every other in 0..run.wave.pieces.size { not is_water_across(run, other) }
  }

  (wave, index) = (run.wave, run.runner.index)
  lane = try wave.course.dominoes[index].lane.opposite()
  for other, domino in wave.course.dominoes {
    if not domino.has_water or domino.lane != lane or domino.x <= run.feet().x { continue }
    if run.water.has(other) or wave.toppled.has(other) { continue }
    if wave.course.share_a_fork(index, other) { return other }
  }

  none
}

// The devil whose path the runner has yet to enter, if that's within `distance`.
pub fn next_devil(run: Run, distance: Int) -> Devil? {
  x = run.feet().x
  run.devils.first_where(devil => radius <= devil.x - x < distance)
}

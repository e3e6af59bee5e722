// Turns a seed into a desert: rows that swell and dip, fork around rocks and meet again.
import math { pi }
import random { Rng }
import ./course { Beside, Course, Rank, Slab, Spacing }
import ./devil { Devil, sweep_ticks }
import ./domino { Height, Lane }

pub type ForkCount = Int where 1 <= it <= 6

pub data Recipe {
  seed: u32,
  forks: ForkCount,
  widest_spacing: Spacing = 60,
  has_devils: Bool = false,
  // Whether the first fork's camp is on the branch with water. From there the forks alternate.
  has_first_camp_by_water: Bool = false,
}

// A round thing on the sand.
pub data Spot { x: Int, y: Int, radius: Int }

pub data Desert {
  course: Course,
  rocks: List<Spot> = [],
  rubble: List<Spot> = [],
  devils: List<Devil> = [],
}

const fork_width = 5000
const branch_offset = 3300
const branch_bulge = 4200

// A camp is at the second domino of its branch, which is before any water or break.
const camp_step = 1

// A domino that was much shorter than the one before would be passed over and not pushed.
const height_step = 450

pub fn Desert.new(recipe: Recipe) -> Desert {
  var plan = Plan { rng: random.new(recipe.seed), widest_spacing: recipe.widest_spacing }
  for fork in 0..recipe.forks {
    plan.add_trunk()
    plan.add_fork(recipe.has_first_camp_by_water == (fork % 2 == 0))
  }

  plan.add_trunk()

  var desert = Desert { course: Course(plan.ranks) }
  for index, rank in plan.ranks { desert.scatter_stones(index, rank) }

  if recipe.has_devils { desert.release_devils(edit plan.rng) }
  desert
}

// Each devil sweeps the trunk a little way past where two branches meet.
fn Desert.release_devils(edit self, edit rng: Rng) {
  for index, meeting in @course.dominoes {
    if not meeting.is_meeting() { continue }
    swept = @course.dominoes[index + rng.between(4, 6)]
    @devils.push(Devil { x: swept.x, y: swept.y, head_start: rng.below(sweep_ticks) })
  }
}

// Puts a rock between the branches wherever there's room, and marks where a domino has crumbled.
fn Desert.scatter_stones(edit self, index: Int, rank: Rank) {
  x = @course.dominoes[@course.route[index + 1]].x
  room = rank.main.y.abs() - rank.main.width / 2
  if room > 4200 { @rocks.push(Spot { x, y: 0, radius: room - 2200 }) }
  if rank.beside is :rubble(y) { @rubble.push(Spot { x, y, radius: 1500 }) }
}

type Plan {
  rng: Rng,
  widest_spacing: Spacing,
  ranks: List<Rank> = [],
  height: Height = 7000,
  wanted_height: Height = 7000,
}

fn Plan.add_trunk(edit self) {
  length = @rng.between(7, 9)
  bend = @rng.between(-2200, 2200)
  water_at = @rng.between(3, length - 1)
  for step in 0..length {
    y = arch(bend, step, length)
    @add(Slab { y, height: @next_height(), has_water: step == water_at }, :nothing)
  }
}

fn Plan.add_fork(edit self, is_camp_by_water: Bool) {
  @add(Slab { height: @next_height(), width: fork_width, lane: :fork }, :nothing)
  @add_branches(is_camp_by_water)
  @add(Slab { height: @next_height(), width: fork_width }, :nothing)
}

// The side branch is often broken. It has the water either way, so that it's worth the risk.
fn Plan.add_branches(edit self, is_camp_by_water: Bool) {
  length = @rng.between(10, 13)
  (main_lane, side_lane) = if @rng.chance(0.5) {
    (Lane.far, Lane.near)
  } else {
    (Lane.near, Lane.far)
  }

  break_at = if @rng.chance(0.7) { some(@rng.between(5, length - 5)) } else { none }
  water_at = @rng.between(2, 3)
  side_growth = @rng.between(-8, 14)

  for step in 0..length {
    offset = branch_offset + arch(branch_bulge, step, length)
    y = if main_lane == :far { offset } else { -offset }
    height = @next_height()
    side_height = (height + arch(height * side_growth / 100, step, length)).clamp(6000, 9600)
    beside = if break_at is some(at) and at <= step <= at + 1 {
      Beside.rubble(-y)
    } else {
      Beside.slab(Slab {
        y: -y,
        height: side_height,
        lane: side_lane,
        has_water: step == water_at,
        has_camp: step == camp_step and is_camp_by_water,
      })
    }

    has_camp = step == camp_step and not is_camp_by_water
    @add(Slab { y, height, lane: main_lane, has_camp }, beside)
  }
}

fn Plan.add(edit self, main: Slab, beside: Beside) {
  @ranks.push(Rank { spacing: @rng.between(40, @widest_spacing), main, beside })
}

// The height drifts toward a goal, and picks another when it gets there.
fn Plan.next_height(edit self) -> Height {
  if @height == @wanted_height { @wanted_height = @rng.between(6000, 9600) }
  @height += (@wanted_height - @height).clamp(-height_step, height_step)
  @height
}

// A curve that's 0 at the first and last of `length` steps, and `peak` in the middle.
fn arch(peak: Int, step: Int, length: Int) -> Int {
  (F64(peak) * (pi * F64(step) / F64(length - 1)).sin()).round().to_int_clamped()
}

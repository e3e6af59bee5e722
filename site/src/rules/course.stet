// A course is built from a list of ranks, which say roughly what should stand where. Whatever they
// ask for, the course that comes out keeps the promises on its type.
import ./contact { Veer, widest_veer }
import ./domino { Domino, Height, Lane, Offset, Width, carries, gap, stride, thickness }

// The gap before a rank, as a percentage of the height of the domino that has to bridge it.
pub type Spacing = Int where 40 <= it <= 64

// A domino that hasn't been given its place along the row yet.
pub data Slab {
  y: Offset = 0,
  height: Height = 7000,
  width: Width = 3400,
  lane: Lane = :trunk,
  has_water: Bool = false,
  has_camp: Bool = false,
}

// What's on the other branch. Rubble leaves a hole in it, and `nothing` ends it.
pub type Beside = nothing | rubble(y: Int) | slab(Slab)

// One step along the course. Its `main` slab is on the route that is sure to carry the wave.
pub data Rank { spacing: Spacing = 50, main: Slab = Slab {}, beside: Beside = :nothing }

pub type Course {
  pub readonly dominoes: List<Domino>,
  // These are the indexes of a chain of neighbors from the first domino to the last.
  pub readonly route: List<Int>,
}
  // Standing neighbors are too far apart to cross.
  claim every index, domino in @dominoes {
    every before in domino.behind {
      0 <= before < index and gap(@dominoes[before], domino) > stride
    }
  }
  // There's a route from end to end whose gaps are all short enough to carry the wave.
  claim @route.first() == 0 and @route.last() == @dominoes.size - 1
  claim every index in @route { 0 <= index < @dominoes.size }
  claim every step in 1..@route.size {
    @dominoes[@route[step]].behind.has(@route[step - 1])
      and carries(@dominoes[@route[step - 1]], @dominoes[@route[step]])
  }
  // However a fork on that route is steered, the gap to one of its branches carries the wave. A
  // side branch's domino is listed just before the route's.
  claim every step in 1..@route.size {
    @dominoes[@route[step - 1]].lane != :fork or every veer: Veer {
      leads_to(@dominoes, @route[step - 1], @route[step], veer)
        or leads_to(@dominoes, @route[step - 1], @route[step] - 1, veer)
    }
  }
  claim every domino in @dominoes { domino.x <= @dominoes[@dominoes.size - 1].x }

// Whether one domino falls toward another, across a gap that carries the wave when it's steered so.
pub spec fn leads_to(dominoes: [Domino], from: Int, to: Int, veer: Veer) -> Bool {
  0 <= from < to < dominoes.size
    and dominoes[to].behind.has(from)
    and carries(dominoes[from], dominoes[to], veer: veer)
}

pub fn Course.new(ranks: [Rank]) -> Course {
  claim result.route.size == ranks.size + 1

  var course = Course { dominoes: [Slab {}.placed(0, 0, [])], route: [0] }
  var branch_end: Int? = none
  for rank in ranks { branch_end = course.add(rank, branch_end) }

  course
}

// Takes the index of the last domino on the side branch, if one is open, and returns the new one.
fn Course.add(edit self, rank: Rank, branch_end: Int?) -> Int? {
  require if branch_end is some(end) { 0 <= end < @dominoes.size }
  claim if result is some(end) { 0 <= end < @dominoes.size }
  claim @route.size == old @route.size + 1

  last = @last()
  previous = copy @dominoes[last]
  wanted_gap = previous.height * rank.spacing / 100
  x = previous.x + thickness + min(wanted_gap, rank.main.height * 9 / 10)

  var behind: List<Int> = [last]
  var new_end = branch_end
  match rank.beside {
    :slab(slab) => {
      new_end = @dominoes.size
      @dominoes.push(slab.placed(x, slab.y, [branch_end else last]))
    }
    :rubble(_) => {}
    :nothing => {
      if branch_end is some(end) { behind.push(end) }
      new_end = none
    }
  }

  // The route may swerve, but never so far that one domino would miss the next.
  swerve = (previous.width + rank.main.width) / 2 - 500
  var main =
    rank.main.placed(x, rank.main.y.clamp(previous.y - swerve, previous.y + swerve), behind)

  // If a fork could be steered past both branches, the route comes in to where it can't miss.
  side = @dominoes[@dominoes.size - 1]
  if previous.lane == :fork
      and not (side.behind.has(last) and are_unmissable(previous, main, side)) {
    main.y = main.y.clamp(previous.y - swerve + widest_veer, previous.y + swerve - widest_veer)
  }

  @route.push(@dominoes.size)
  @dominoes.push(main)
  new_end
}

fn are_unmissable(fork: Domino, one: Domino, other: Domino) -> Bool {
  claim if result {
    every veer: Veer {
      carries(fork, one, veer: veer) or carries(fork, other, veer: veer)
    }
  }

  carries(fork, one)
    and carries(fork, other)
    and (carries(fork, one, veer: widest_veer) or carries(fork, other, veer: widest_veer))
    and (carries(fork, one, veer: -widest_veer) or carries(fork, other, veer: -widest_veer))
}

fn Slab.placed(self, x: Int, y: Offset, take behind: List<Int>) -> Domino {
  Domino {
    x,
    y,
    height: @height,
    width: @width,
    lane: @lane,
    behind,
    has_water: @has_water,
    has_camp: @has_camp,
  }
}

// The index of the domino that falls into the oasis.
pub fn Course.last(self) -> Int { @dominoes.size - 1 }

pub fn Course.length(self) -> Int { @dominoes[@last()].x }

// The neighbors that a domino falls toward. A fork has two.
pub fn Course.ahead_of(self, index: Int) -> List<Int> {
  claim every next in result {
    0 <= next < @dominoes.size and @dominoes[next].behind.has(index)
  }

  var found = List<Int>()
  for next, domino in @dominoes {
    if domino.behind.has(index) { found.push(next) }
  }

  found
}

// The dominoes that have camps, in order along the course.
pub fn Course.camps(self) -> List<Int> {
  claim result == range_list(0, @dominoes.size).filter(index => @dominoes[index].has_camp)
  claim every index, domino in @dominoes { result.has(index) == domino.has_camp }

  var found = List<Int>()
  for index, domino in @dominoes {
    if domino.has_camp { found.push(index) }
  }

  found
}

// Whether two dominoes on branches have none of the trunk between them.
pub fn Course.share_a_fork(self, one: Int, other: Int) -> Bool {
  @dominoes[min(one, other)..max(one, other)].all(domino => domino.lane.is_branch())
}

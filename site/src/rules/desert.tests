import ./domino { carries, gap, lines_up }

test "a seed always gives the same desert, and the next seed gives another" (seed: u16) {
  recipe = Recipe { seed, forks: 2 }
  expect Desert(recipe) == Desert(recipe)
  expect Desert(recipe) != Desert(Recipe { ..recipe, seed: recipe.seed + 1 })
}

test "heights and gaps vary" (recipe: Recipe) {
  course = Desert(recipe).course
  row = course.route.map(index => course.dominoes[index])
  expect Set.of(row.map(domino => domino.height)).size >= 4
  expect Set.of(List.filled_by(row.size - 1, at => gap(row[at], row[at + 1]))).size >= 4
}

test "every fork has two branches, which pass a rock and meet again" (recipe: Recipe) {
  Desert { course, rocks, .. } = Desert(recipe)
  var forks = 0
  for index, fork in course.dominoes {
    if fork.lane != :fork { continue }
    forks += 1
    expect course.route.has(index) and index != course.last()
    [one, other] = course.ahead_of(index) else panic("a fork should have two branches")
    expect course.dominoes[one].lane.opposite() == course.dominoes[other].lane
    meeting = end_of_branch(course, one)
    expect meeting == end_of_branch(course, other)
    expect rocks.any(rock => fork.x < rock.x < course.dominoes[meeting].x)
  }

  expect forks == recipe.forks
}

test "every fork has one camp, at the second domino of a branch, and there are no others" (
  recipe: Recipe,
) {
  course = Desert(recipe).course
  for index, fork in course.dominoes {
    if fork.lane != :fork { continue }
    seconds = course.ahead_of(index).map(first => course.ahead_of(first)[0])
    expect seconds.count(second => course.dominoes[second].has_camp) == 1
  }

  expect course.dominoes.count(domino => domino.has_camp) == recipe.forks
}

fn end_of_branch(course: Course, start: Int) -> Int {
  var index = start
  while course.dominoes[index].lane != :trunk { index = course.ahead_of(index)[0] }

  index
}

test "a gap either carries the wave, or is marked by rubble and out of all reach" (recipe: Recipe) {
  Desert { course, rubble, .. } = Desert(recipe)
  for to in course.dominoes {
    for before in to.behind {
      from = course.dominoes[before]
      expect lines_up(from, to)
      if rubble.any(heap => from.x < heap.x < to.x) {
        expect gap(from, to) > from.height
      } else {
        expect carries(from, to)
      }
    }
  }
}

test "no domino stands in a rock" (recipe: Recipe) {
  Desert { course, rocks, .. } = Desert(recipe)
  for rock in rocks {
    expect course.dominoes.all(
      domino => (domino.x - rock.x).abs() > rock.radius
        or (domino.y - rock.y).abs() > rock.radius + domino.width / 2
    )
  }
}

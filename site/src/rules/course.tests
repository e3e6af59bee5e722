import ./samples { branches, broken, forked_course, whole }

test "a gap is a share of the height of the domino before it" {
  course = Course([Rank { spacing: 40, main: Slab { height: 9000 } }, Rank { spacing: 60 }])
  expect course.dominoes.map(domino => domino.x) == [0, 4100, 10_800]
}

test "a branch leaves the fork, skips its rubble and meets the trunk again" {
  course = forked_course([whole, broken, whole, Rank { main: Slab { width: 5000, lane: :fork } }])
  expect course.route == [0, 1, 3, 4, 6, 7]
  expect course.ahead_of(1) == [2, 3]
  expect course.ahead_of(2) == [5] and not carries(course.dominoes[2], course.dominoes[5])
  expect course.dominoes[7].behind == [6, 5]
  expect course.ahead_of(7).is_empty()
}

test "a rank that's far out of line is pulled back to where the wave can reach it" {
  course = Course([Rank { main: Slab { y: 50_000 } }])
  expect course.dominoes[1].y == 2900
}

test "a short domino is brought near enough for a tall one to come down on it" {
  course = Course([
    Rank { main: Slab { height: 9600 } },
    Rank { spacing: 64, main: Slab { height: 6000 } },
  ])
  expect gap(course.dominoes[1], course.dominoes[2]) == 5400
}

test "a fork's route comes in line, unless a side branch catches what's steered past it" {
  (beside, y) = each(
    (Beside.slab(Slab { y: 3300 }), -3300),
    (Beside.slab(Slab { y: 4200 }), -1900),
    (Beside.slab(Slab { y: -3300 }), -1900),
    (Beside.rubble(3300), -1900),
    (Beside.nothing, -1900),
  )
  course = forked_course([branches(beside)])
  expect course.dominoes[course.last()].y == y
}

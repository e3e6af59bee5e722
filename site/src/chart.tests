import ./rules/course { Beside, Rank, Slab }

test "the map leaves a hole where a branch is broken" {
  far = Beside.slab(Slab { y: 3000, lane: :far })
  near = Slab { y: -2400, lane: :near }
  course = Course([
    Rank { main: near, beside: far },
    Rank { main: near, beside: :rubble(3000) },
    Rank { main: near, beside: far },
    Rank {},
  ])
  expect links(course).split('M').list()[1..]
    == ["0 0L100 -5", "0 0L100 4", "100 4L200 4", "200 4L300 4", "300 4L400 0", "300 -5L400 0"]
}

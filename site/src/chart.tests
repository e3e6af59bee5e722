import ./rules/course { Beside, Rank, Slab }

test "the map leaves a hole where a branch is broken" {
  far = Beside.slab(Slab { y: 3000, lane: :far })
  near = Slab { y: -2400, lane: :near }
  course = Course([
    Rank { main: near, beside: far },
    Rank { main: near, beside: :rubble(3000) },
    Rank { main: near, beside: far },
    Rank {},
  ])
  expect links(course).split('M').list()[1..]
    == ["0 0L100 -5", "0 0L100 4", "100 4L200 4", "200 4L300 4", "300 4L400 0", "300 -5L400 0"]
}

test "a tent is on its branch's side of the map, and lies flat once it's flattened" {
  course =
    Course([Rank { main: Slab { lane: :near }, beside: :slab(Slab { lane: :far }) }, Rank {}])
  expect tent(course, 1, false) == "191,-9 197,-18 203,-9"
  expect tent(course, 2, false) == "191,18 197,9 203,18"
  expect tent(course, 2, true) == "191,18 197,16 203,18"
}

test "the flag stands on its domino" {
  course = Course([Rank { main: Slab { y: -1200 } }, Rank {}])
  expect flag(course, 1) == "200,2 200,-18 213,-13 200,-8"
}

import ./course { Rank, Slab }

test "a star is won on the mark, and lost just past it" {
  goals = Goals { par_seconds: 30, water: 3, camps: 2 }
  expect goals.stars(Score { tenths: 300, water: 3, toppled: 9, camps: 2 }) == 4
  expect goals.stars(Score { tenths: 300, water: 3, toppled: 9, camps: 1 }) == 3
  expect goals.stars(Score { tenths: 301, water: 3, toppled: 9 }) == 2
  expect goals.stars(Score { tenths: 301, water: 2, toppled: 9 }) == 1
}

test "the goals come from the course" {
  course = Course(List.filled_by(9, index => Rank {
    main: Slab { has_water: index < 2, has_camp: index > 5 },
  }))

  expect Goals(course) == Goals { par_seconds: 7, water: 2, camps: 3 }
}

expect Score { tenths: 5, water: 1, toppled: 9 }.best_with(Score {
  tenths: 7,
  water: 2,
  toppled: 8,
}) == Score { tenths: 5, water: 2, toppled: 9 }

expect seconds_text(5) == "0.5 s" and seconds_text(1234) == "123.4 s"

// Small courses that the tests of the rules and the picture share.
import ./course { Beside, Course, Rank, Slab }
import ./wave { Wave }

// A rank of the near branch, with whatever is beside it on the far one.
pub fn branches(beside: Beside) -> Rank { Rank { main: Slab { y: -3300, lane: :near }, beside } }

pub const whole = branches(:slab(Slab { y: 3300, lane: :far }))
pub const broken = branches(:rubble(3300))

// The fork is domino 1, and these ranks follow it. In each, the far domino is numbered first.
pub fn forked_course(ranks: [Rank]) -> Course {
  Course([Rank { main: Slab { width: 5000, lane: :fork } }] + ranks)
}

// Each branch has `length` dominoes. The far one's are 2, 4 and so on, and the near one's 3, 5.
pub fn forked_row(length: Int) -> Wave { Wave(forked_course(List.filled(length, whole))) }

pub fn first_fork(course: Course) -> Int {
  course.dominoes.find_where(domino => domino.lane == :fork) else panic("there's no fork")
}

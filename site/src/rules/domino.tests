fn sample(x: Int, y: Int) -> Domino { Domino { x, y, height: 6000, width: 3000 } }

expect gap(sample(0, 0), sample(5000, 0)) == 3700
expect carries(sample(0, 0), sample(5500, 0)) and not carries(sample(0, 0), sample(5501, 0))
expect carries(sample(0, 0), sample(5000, -2999)) and not carries(sample(0, 0), sample(5000, 3000))
expect lines_up(sample(0, 0), sample(5000, 3000), veer: 1)
expect carries(Domino { ..sample(0, 0), height: 9600 }, sample(6700, 0))
expect not carries(Domino { ..sample(0, 0), height: 9600 }, sample(6701, 0))

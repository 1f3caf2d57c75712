// Each row is an angle, with its cosine and sine as mpmath gives them at 300 bits.
const known: List<(Int, Int, Int)> = [
  (1, 4_611_686_018_427_387_904, 80_489_105),
  (-1, 4_611_686_018_427_387_904, -80_489_105),
  (30_000_000_000, 3_993_837_246_235_628_775, 2_305_843_009_213_693_952),
  (45_000_000_000, 3_260_954_456_333_195_553, 3_260_954_456_333_195_553),
  (89_999_999_999, 80_489_105, 4_611_686_018_427_387_904),
  (102_937_681_930, -1_032_515_651_655_523_569, 4_494_614_484_207_185_424),
  (200_000_000_007, -4_333_567_320_705_060_859, -1_577_289_513_524_962_916),
  (-73_503_168_500, 1_309_545_064_649_657_047, -4_421_847_991_079_112_108),
  (Int.max_value(), 3_364_790_959_610_440_948, -3_153_700_957_713_413_563),
  (Int.min_value(), 3_364_790_959_665_483_413, 3_153_700_957_654_686_882),
]

test "cosines and sines are within two units of mpmath's" {
  for (billionths, cos, sin) in known {
    expect (unit_vector_at(billionths).x - cos).abs() <= 2
    expect (unit_vector_at(billionths).y - sin).abs() <= 2
  }
}

// Where the point (3, 4) goes, for angles in degrees.
fn turned(inclination: Int, node: Int, argument: Int) -> (i128, i128, i128) {
  Orientation { x, y, z } = Orientation(inclination * degree, node * degree, argument * degree)
  (x.coordinate(3, 4), y.coordinate(3, 4), z.coordinate(3, 4))
}

test turned {
  0, 0, 0    => (3, 4, 0)
  90, 0, 0   => (3, 0, 4)
  180, 0, 0  => (3, -4, 0)
  0, 90, 0   => (-4, 3, 0)
  0, 0, 90   => (-4, 3, 0)
  0, 0, -90  => (4, -3, 0)
  90, 90, 0  => (0, 3, 4)
  90, 0, 90  => (-4, 0, 3)
  90, 90, 90 => (0, -4, 3)
}

test "with no angles, every bit of a point is kept" (x: Fixed, y: Fixed) {
  flat = Orientation(0, 0, 0)
  expect flat.x.coordinate(x, y) == x
  expect flat.y.coordinate(x, y) == y
  expect flat.z.coordinate(x, y) == 0
}

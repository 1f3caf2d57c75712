// Each row is an angle, with the sine and cosine of its half as mpmath gives them at 300 bits.
const known: List<(Int, Int, Int)> = [
  (1, 2, 4_611_686_018_427_387_904),
  (1_073_741_824, 1_686_629_713, 4_611_686_018_427_387_904),
  (4_503_599_627_370_495, 7_074_234_977_634_092, 4_611_680_592_556_051_597),
  (4_503_599_627_370_496, 7_074_234_977_634_094, 4_611_680_592_556_051_597),
  (2_305_843_009_213_693_952, 3_260_954_456_333_195_553, 3_260_954_456_333_195_553),
  (2_310_346_608_841_064_447, 3_265_952_859_187_171_936, 3_255_948_380_138_387_674),
  (1_537_228_672_809_129_301, 2_305_843_009_213_693_952, 3_993_837_246_235_628_776),
  (4_607_182_418_800_017_407, 4_611_680_592_556_051_597, 7_074_234_977_634_095),
  (4_611_686_018_427_387_903, 4_611_686_018_427_387_904, 2),
  (582_057_716_445_789_124, 908_316_431_095_382_771, 4_521_350_372_793_597_239),
  (1_087_608_058_291_172_412, 1_669_602_349_805_033_789, 4_298_845_883_034_673_709),
  (4_355_693_531_291_048_099, 4_594_166_212_371_963_687, 401_602_721_179_151_143),
]

test "sines and cosines are within a unit of mpmath's" {
  for (angle, sin, cos) in known {
    expect (halves(angle).sin - sin).abs() <= 1
    expect (halves(angle).cos - cos).abs() <= 1
  }
}

test "both ends are exact" {
  expect halves(0) == Halves { sin: 0, cos: one }
  expect halves(half_turn) == Halves { sin: one, cos: 0 }
}

test "the squares add up to one" (angle: Angle) {
  Halves { sin, cos } = halves(angle)
  expect (fixed.mul(sin, sin) + fixed.mul(cos, cos) - one).abs() <= 3
}

test "neighboring cells of the table meet" {
  for cell in 0..cells {
    edge = (cell << cell_bits) + (1 << (cell_bits - 1))
    (before, after) = (halves(edge - 1), halves(edge))
    expect -1 <= after.sin - before.sin <= 3
    expect -1 <= before.cos - after.cos <= 3
  }
}

test "doubling an angle gives its whole sine and cosine" (angle: Angle) {
  (single, double) = (halves(angle / 2), halves(angle / 2 * 2))
  expect (single.whole_sin() - double.sin).abs() <= 4
  expect (single.whole_cos() - double.cos).abs() <= 6
}

test "from_haversine undoes haversine" (haversine: Fraction) {
  for wanted in [haversine, one - haversine, one / 2] {
    expect (halves(from_haversine(wanted)).haversine() - wanted).abs() <= 4
  }
}

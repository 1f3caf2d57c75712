// Why `halves` stays between 0 and 1 and near the unit circle, and is exact at both ends.

part of angle

// These are the steps of `halves`, which claims to equal them. Here they have names, so that a
// lemma can be about one of them.
spec fn cell_of(angle: Int) -> Int { (angle + (1 << (cell_bits - 1))) >> cell_bits }
spec fn rest_of(angle: Int) -> Int { angle - (cell_of(angle) << cell_bits) }
spec fn high(a: Int, b: Int) -> Int { (a * b) >> 64 }
spec fn offset_of(rest: Int) -> Int { high(rest << 10, half_pi) }
spec fn cube_factor_of(square: Int) -> Int { Int.max_value() / 3 - high(square, (1 << 52) / 120) }

spec fn sine_of(offset: Int) -> Int {
  opaque
  square = high(offset, offset)
  offset - (high(high(offset, square), cube_factor_of(square)) >> 12)
}

spec fn versine_of(offset: Int) -> Int {
  opaque
  square = high(offset, offset)
  ((square >> 1) - high(square, high(square, (1 << 52) / 24))) >> 6
}

spec fn turned_sin(sin: Int, cos: Int, offset: Int) -> Int {
  sin + ((high(cos, sine_of(offset)) - high(sin, versine_of(offset)) + 32) >> 6)
}

spec fn turned_cos(sin: Int, cos: Int, offset: Int) -> Int {
  cos - ((high(sin, sine_of(offset)) + high(cos, versine_of(offset)) + 32) >> 6)
}

spec fn sin_at(angle: Angle) -> Int {
  opaque
  turned_sin(
    half_sines[cell_of(angle)],
    half_sines[cells - cell_of(angle)],
    offset_of(rest_of(angle)),
  )
}

spec fn cos_at(angle: Angle) -> Int {
  opaque
  turned_cos(
    half_sines[cell_of(angle)],
    half_sines[cells - cell_of(angle)],
    offset_of(rest_of(angle)),
  )
}

const max_offset = half_pi / 4 + 1
const max_square = max_offset / 10
const max_cube = max_offset / 100

// The sine and cosine of an eighth of a turn, which is the middle entry of the table.
const root_half = 3_260_954_456_333_195_553

// What the proofs need of an entry. The last line says that its tangent stays under 1 for half a
// cell.
fn is_sound_cell(cell: Int, sin: Fraction, cos: Fraction) -> Bool {
  if cell == 0 { return sin == 0 and cos == one }
  if cell == cells { return sin == one and cos == 0 }

  sin >= one / 400
    and (sin <= root_half) == (cell <= cells / 2)
    and (sin >= root_half) == (cell >= cells / 2)
    and (i128(cos) * max_offset) >> 70 <= one - sin - 8
}

fn is_sound_table() -> Bool {
  every cell in 0..=cells {
    is_sound_cell(cell, half_sines[cell], half_sines[cells - cell])
  }
}

// The build works this out, so the proofs don't have to follow Taylor's series.
const table_is_sound: Bool = is_sound_table()

proof fn cell_is_sound(cell: Int) {
  require 0 <= cell <= cells
  claim is_sound_cell(cell, half_sines[cell], half_sines[cells - cell])
  claim is_sound_cell(cells - cell, half_sines[cells - cell], half_sines[cell])

  prove table_is_sound
}

proof fn product_is_within(a: Int, b: Int, most_a: Int, most_b: Int) {
  require a.abs() <= most_a, b.abs() <= most_b
  claim (a * b).abs() <= most_a * most_b
}

proof fn series_are_small(offset: Int) {
  spec square = high(offset, offset)

  require offset.abs() <= max_offset

  claim 0 <= square <= max_square and high(offset, square).abs() <= max_cube
  claim min(offset, 0) <= sine_of(offset) <= max(offset, 0)
  claim 0 <= versine_of(offset) <= max_offset / 1_000

  product_grows(offset.abs(), offset.abs(), max_offset, max_offset)
  product_grows(offset.abs(), square, offset.abs(), max_square)
  cube = high(offset, square)
  product_grows(cube.abs(), cube_factor_of(square), cube.abs(), one)
}

proof fn halves_are_fractions(angle: Angle) {
  claim 0 <= sin_at(angle) <= one and 0 <= cos_at(angle) <= one
  claim min(sin_at(angle), cos_at(angle)) <= one / 100 * 71

  cell = cell_of(angle)
  offset = offset_of(rest_of(angle))
  cell_is_sound(cell)
  series_are_small(offset)
  (sin, cos) = (half_sines[cell], half_sines[cells - cell])
  product_is_within(cos, sine_of(offset), cos, max_offset)
  product_is_within(sin, sine_of(offset), sin, max_offset)
  product_grows(sin, versine_of(offset), one, max_offset / 1_000)
  product_grows(cos, versine_of(offset), one, max_offset / 1_000)
}

// Neither half is more than this above its entry in the table.
const max_gain = one / 500

fn is_short_cell(sin: Fraction, cos: Fraction) -> Bool {
  (most_sin, most_cos) = (i128(sin + max_gain), i128(cos + max_gain))
  most_sin * most_sin + most_cos * most_cos <= i128(one / 100 * 101) * one
}

const cells_are_short: Bool = every cell in 0..=cells {
  is_short_cell(half_sines[cell], half_sines[cells - cell])
}

// Turning a point by these can hardly stretch it.
pub proof fn halves_are_short(angle: Angle) {
  spec sin = halves(angle).sin
  spec cos = halves(angle).cos

  claim sin * sin + cos * cos <= one / 100 * 101 * one

  cell = cell_of(angle)
  offset = offset_of(rest_of(angle))
  (entry_sin, entry_cos) = (half_sines[cell], half_sines[cells - cell])
  prove cells_are_short
  prove is_short_cell(entry_sin, entry_cos)
  turns_gain_little(entry_sin, entry_cos, offset)
  prove sin <= entry_sin + max_gain and cos <= entry_cos + max_gain
}

proof fn turns_gain_little(sin: Fraction, cos: Fraction, offset: Int) {
  require offset.abs() <= max_offset
  claim turned_sin(sin, cos, offset) <= sin + max_gain
  claim turned_cos(sin, cos, offset) <= cos + max_gain

  series_are_small(offset)
  product_is_within(cos, sine_of(offset), one, max_offset)
}

const ends_are_on_axis: Bool = halves(0).whole_sin() == 0 and halves(half_turn).whole_sin() == 0

pub proof fn ends_are_exact() {
  claim halves(0).whole_sin() == 0 and halves(half_turn).whole_sin() == 0

  prove ends_are_on_axis
}

// Why the rounded sine and cosine move as the true ones do, give or take a few units.
//
// It's shown within a cell of the table, by following each product. The build checks the step
// across each edge, and induction joins the cells.

part of angle

// From one angle to a later one, the sine changes no faster than pi / 2, the cosine doesn't rise,
// and the smaller of the two changes at least as fast as the angle. The most stretched orbit is
// one part in 10^9 from standing still, so pi / 2 needs ten decimal places.
spec fn moves_smoothly(from: Angle, to: Angle, error: Int) -> Bool {
  turn = to - from
  gain = sin_at(to) - sin_at(from)
  loss = cos_at(from) - cos_at(to)
  10_000_000_000 * (gain - error) <= 15_707_963_271 * turn
    and 2 * (gain + error) >= (if to <= quarter_turn { 2 * turn } else { -turn })
    and loss - error <= 2 * turn
    and loss + error >= (if from >= quarter_turn { turn } else { 0 })
}

// A product changes by no more than each factor's change times the other factor's limit.
proof fn product_moves(a: Int, b: Int, next_a: Int, next_b: Int, most_a: Int, most_b: Int) {
  require a.abs() <= most_a, next_b.abs() <= most_b
  claim (next_a * next_b - a * b).abs() <= (next_a - a).abs() * most_b + most_a * (next_b - b).abs()

  product_is_within(next_a - a, next_b, (next_a - a).abs(), most_b)
}

proof fn square_moves(from: Int, to: Int) {
  spec change = high(to, to) - high(from, from)

  require -max_offset <= from <= to <= max_offset

  claim (change.abs() - 1) * 2 * one <= (to - from) * max_offset
  claim if from >= 0 { change >= 0 }
  claim if to <= 0 { change <= 0 }

  product_is_within(to - from, to + from, to - from, 2 * max_offset)
}

proof fn versine_moves(from: Int, to: Int) {
  spec change = versine_of(to) - versine_of(from)

  require -max_offset <= from <= to <= max_offset

  claim 65_189 * (change.abs() - 2) <= 100 * (to - from)
  claim if from >= 0 { change >= -2 }

  square_moves(from, to)
  (square, next) = (high(from, from), high(to, to))
  (part, next_part) = (high(square, (1 << 52) / 24), high(next, (1 << 52) / 24))
  prove 65_536 * ((next_part - part).abs() - 1) <= (next - square).abs()
  product_moves(square, part, next, next_part, max_square, 1 << 41)
}

proof fn cube_moves(from: Int, to: Int) {
  spec change = high(to, high(to, to)) - high(from, high(from, from))

  require -max_offset <= from <= to <= max_offset

  claim 0 <= change <= to - from + 2

  square_moves(from, to)
  (square, next) = (high(from, from), high(to, to))
  product_moves(from, square, to, next, max_offset, max_square)
}

proof fn sine_moves(from: Int, to: Int) {
  spec change = sine_of(to) - sine_of(from)

  require -max_offset <= from <= to <= max_offset

  claim 1_000 * (change + 2) >= 999 * (to - from)
  claim 1_000_000_000_000 * (change - 2) <= 1_000_000_000_001 * (to - from)

  series_are_small(from)
  square_moves(from, to)
  cube_moves(from, to)
  (square, next) = (high(from, from), high(to, to))
  (cube, next_cube) = (high(from, square), high(to, next))
  (factor, next_factor) = (cube_factor_of(square), cube_factor_of(next))
  product_grows(next_cube - cube, next_factor, next_cube - cube, one)
  product_is_within(cube, next_factor - factor, max_cube, (next_factor - factor).abs())
}

// The change in `a * sine_of(offset) + b * versine_of(offset)`, where the offset grows by `turn`.
proof fn mixture_moves(a: Int, b: Int, sine_change: Int, versine_change: Int, turn: Int) {
  spec change = a * sine_change + b * versine_change

  require 0 <= a <= one, b.abs() <= one, turn >= 0
  require 1_000 * (sine_change + 2) >= 999 * turn
  require 1_000_000_000_000 * (sine_change - 2) <= 1_000_000_000_001 * turn
  require 65_189 * (versine_change.abs() - 2) <= 100 * turn
  require 65_189 * a + 100 * b.abs() <= 65_189 * (one + one / 10_000_000_000)

  claim change - 4 * one <= turn * (one + one / 9_000_000_000)
  claim change + 4 * one >= -turn * (one / 600)
  claim if a >= one / 400 { change + 4 * one >= 0 }
  claim if a >= root_half { change + 4 * one >= turn * (one / 10 * 7) }

  product_is_within(b, versine_change, b.abs(), versine_change.abs())
  mul_monotonic(65_189 * a + 100 * b.abs(), 65_189 * (one + one / 10_000_000_000), turn)
  product_grows(b.abs(), turn, one, turn)
}

proof fn smooth_within_cell(from: Angle, to: Angle) {
  require from <= to, cell_of(from) == cell_of(to)
  claim moves_smoothly(from, to, 2)

  cell = cell_of(from)
  (sin, cos) = (half_sines[cell], half_sines[cells - cell])
  (offset, next) = (offset_of(rest_of(from)), offset_of(rest_of(to)))
  cell_is_sound(cell)
  sine_moves(offset, next)
  versine_moves(offset, next)
  sine_change = sine_of(next) - sine_of(offset)
  versine_change = versine_of(next) - versine_of(offset)
  mixture_moves(cos, -sin, sine_change, versine_change, next - offset)
  mixture_moves(sin, cos, sine_change, versine_change, next - offset)

  prove (((sin_at(to) - sin_at(from)) << 70) - (cos * sine_change - sin * versine_change)).abs()
    <= 33 << 65

  prove (((cos_at(from) - cos_at(to)) << 70) - (sin * sine_change + cos * versine_change)).abs()
    <= 33 << 65

  prove sin * sine_change + cos * versine_change + 4 * one >= 0
}

// The first angle of the cell after this one.
fn edge_after(cell: Int) -> Angle {
  require 0 <= cell < cells

  (cell << cell_bits) + (1 << (cell_bits - 1))
}

fn is_smooth_edge(cell: Int) -> Bool {
  require 0 <= cell < cells

  (before, after) = (halves(edge_after(cell) - 1), halves(edge_after(cell)))
  -1 <= after.sin - before.sin <= 3 and -1 <= before.cos - after.cos <= 3
}

const edges_are_smooth: Bool = every cell in 0..cells { is_smooth_edge(cell) }

proof fn smooth_across_edge(cell: Int) {
  require 0 <= cell < cells
  claim moves_smoothly(edge_after(cell) - 1, edge_after(cell), 2)

  prove edges_are_smooth
  prove is_smooth_edge(cell)
}

proof fn smooth_across_cells(from: Angle, to: Angle) {
  require from <= to
  decreases cell_of(to)
  claim moves_smoothly(from, to, 2 + 4 * (cell_of(to) - cell_of(from)))

  if cell_of(from) == cell_of(to) {
    smooth_within_cell(from, to)
  } else {
    edge = edge_after(cell_of(to) - 1)
    smooth_across_cells(from, edge - 1)
    smooth_across_edge(cell_of(to) - 1)
    smooth_within_cell(edge, to)
  }
}

// The whole angle's sine changes no faster than pi, to nine decimal places.
pub proof fn whole_sin_moves(from: Angle, to: Angle) {
  spec change = halves(to).whole_sin() - halves(from).whole_sin()

  require from <= to

  claim 1_000_000_000 * (change - 26) <= 3_141_592_655 * (to - from)
  claim change + 26 >= -7 * (to - from)

  smooth_across_cells(from, to)
  error = 2 + 4 * (cell_of(to) - cell_of(from))
  prove (error - 6) << 51 <= to - from
  (before, after) = (halves(from), halves(to))
  (gain, loss) = (after.sin - before.sin, before.cos - after.cos)
  product_grows(gain.abs(), after.cos, gain.abs(), one)
  product_grows(before.sin, loss.abs(), one, loss.abs())
  prove (change * one - 2 * (gain * after.cos - before.sin * loss)).abs() <= one
}

// Rounding could blur which half is smaller near a quarter turn, so the build tries every angle
// there.
fn is_sharp(angle: Angle) -> Bool {
  Halves { sin, cos } = halves(angle)
  if angle < quarter_turn { return sin < cos and sin <= root_half }
  if angle > quarter_turn { return cos <= sin and cos <= root_half }
  sin == root_half and cos == root_half
}

const middle_is_sharp: Bool = every angle in quarter_turn - 16..=quarter_turn + 16 {
  is_sharp(angle)
}

// The haversine squares the sine up to a quarter turn, and the cosine from there on.
proof fn haversine_squares_smaller_half(angle: Angle) {
  spec here = halves(angle)

  claim if angle <= quarter_turn {
    here.sin <= root_half
      and here.cos >= one / 10 * 7
      and here.haversine() == fixed.mul(here.sin, here.sin)
  }

  claim if angle >= quarter_turn {
    here.cos <= root_half and here.haversine() == one - fixed.mul(here.cos, here.cos)
  }

  prove middle_is_sharp
  prove is_sharp(quarter_turn)
  prove sin_at(quarter_turn) == root_half and cos_at(quarter_turn) == root_half
  if angle <= quarter_turn {
    smooth_across_cells(angle, quarter_turn)
    prove cos_at(angle) >= one / 10 * 7
  } else {
    smooth_across_cells(quarter_turn, angle)
  }

  if (angle - quarter_turn).abs() <= 16 { prove is_sharp(angle) }
}

// Rounding can't make the haversine fall between two angles that are a few units apart.
pub proof fn haversine_rises(from: Angle, to: Angle) {
  require to - from >= 8
  claim halves(from).haversine() <= halves(to).haversine()

  smooth_across_cells(from, to)
  haversine_squares_smaller_half(from)
  haversine_squares_smaller_half(to)
  (before, after) = (halves(from), halves(to))
  if to <= quarter_turn {
    product_grows(before.sin, before.sin, after.sin, after.sin)
  } else if from >= quarter_turn {
    product_grows(after.cos, after.cos, before.cos, before.cos)
  } else {
    // The haversine is at most a half before a quarter turn, and at least a half after it.
    product_grows(before.sin, before.sin, root_half, root_half)
    product_grows(after.cos, after.cos, root_half, root_half)
  }
}

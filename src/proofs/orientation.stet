// Why turning a point can hardly stretch it, despite rounding. The bounds are loose, since they
// only have to show that a system's distances fit in an Int.

part of orientation

// The dot and cross products of two vectors make a third, whose length is the product of theirs.
proof fn lengths_multiply(a: Int, b: Int, x: Int, y: Int, most_ab: Int, most_xy: Int) {
  spec dot = a * x + b * y
  spec cross = a * y - b * x

  require square_length(a, b) <= most_ab, square_length(x, y) <= most_xy

  claim square_length(dot, cross) <= most_ab * most_xy
}

proof fn parts_are_within(x: Int, y: Int, most: Int) {
  require most >= 0, square_length(x, y) <= most * most
  claim x.abs() <= most and y.abs() <= most
}

pub proof fn length_is_within(x: Int, y: Int, most_x: Int, most_y: Int) {
  require x.abs() <= most_x, y.abs() <= most_y
  claim square_length(x, y) <= square_length(most_x, most_y)
}

proof fn shadow_is_short(a: Int, b: Int, x: Int, y: Int) {
  require square_length(a, b) <= percent(104), x.abs() <= 2 * one, y.abs() <= 2 * one
  claim (a * x + b * y).abs() <= 3 * one * one
  claim if square_length(x, y) <= 5 * one * one { (a * x + b * y).abs() <= one / 10 * 23 * one }

  length_is_within(x, y, 2 * one, 2 * one)
  lengths_multiply(a, b, x, y, percent(104), 8 * one * one)
  parts_are_within(a * x + b * y, a * y - b * x, 3 * one * one)
  if square_length(x, y) <= 5 * one * one {
    lengths_multiply(a, b, x, y, percent(104), 5 * one * one)
    parts_are_within(a * x + b * y, a * y - b * x, one / 10 * 23 * one)
  }
}

proof fn turning_keeps_length(x: Int, y: Int, cos: Int, sin: Int, new_x: Int, new_y: Int) {
  spec dot = cos * x + sin * y
  spec cross = cos * y - sin * x

  require square_length(x, y) <= percent(101), square_length(cos, sin) <= percent(101)
  require (new_x * one - dot).abs() <= one, (new_y * one - cross).abs() <= one

  claim square_length(new_x, new_y) <= percent(104)
  claim new_x.abs() <= one / 8 * 9 and new_y.abs() <= one / 8 * 9

  lengths_multiply(cos, sin, x, y, percent(101), percent(101))
  rounding_keeps_length(dot, cross, new_x, new_y)
  parts_are_within(new_x, new_y, one / 8 * 9)
}

proof fn rounding_keeps_length(x: Int, y: Int, new_x: Int, new_y: Int) {
  require square_length(x, y) <= percent(101) * percent(101)
  require (new_x * one - x).abs() <= one, (new_y * one - y).abs() <= one
  claim square_length(new_x, new_y) <= percent(104)

  parts_are_within(x, y, 2 * one * one)
  length_is_within(new_x * one, new_y * one, x.abs() + one, y.abs() + one)
}

const flat = Orientation {
  x: Axis { x: one, y: 0 },
  y: Axis { x: 0, y: one },
  z: Axis { x: 0, y: 0 },
}

const zero_is_flat: Bool = Orientation(0, 0, 0) == flat

pub proof fn no_angles_keep_a_point(x: Fixed, y: Fixed) {
  spec axes = Orientation(0, 0, 0)

  require -2 * one <= x < 2 * one, -2 * one <= y < 2 * one

  claim axes.x.coordinate(x, y) == x
    and axes.y.coordinate(x, y) == y
    and axes.z.coordinate(x, y) == 0

  prove zero_is_flat
}

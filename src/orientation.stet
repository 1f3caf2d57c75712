// How an orbit's plane lies in space.

must not panic

part proofs/orientation

import ./angle
import ./fixed { Fixed, one }

// Angles are given in billionths of a degree.
pub const degree = 1_000_000_000
const right_angle = 90 * degree

// A Fixed from -1 to 1, with room for rounding.
type Cosine = Int where -one / 8 * 9 <= it <= one / 8 * 9

// The shadow that a unit vector casts on a plane.
pub type Axis { x: Cosine, y: Cosine }
  claim square_length(@x, @y) <= percent(104)

// A vector that's at most about 1 long, and has been rounded less than an Axis. It's either an axis
// before its last turn, or an angle, with the cosine in x and the sine in y. A second type for
// angles would make a game's proofs longer, and some of those are near the prover's limit.
type ShortVector { x: Cosine, y: Cosine }
  claim @x.abs() <= one and @y.abs() <= one and square_length(@x, @y) <= percent(101)

// The three axes of space, as seen in an orbit's plane.
pub data Orientation { x: Axis, y: Axis, z: Axis }

// The orbit is turned about z by the argument, about x by the inclination, and about z by the node.
// So each axis is taken back through those turns, starting with the last.
pub fn Orientation.new(inclination: Int, node: Int, argument: Int) -> Orientation {
  (tilt, swing, spin) =
    (unit_vector_at(inclination), unit_vector_at(node), unit_vector_at(argument))
  Orientation {
    x: ShortVector { x: swing.x, y: -swing.y }.foreshortened(tilt).turned_back(spin),
    y: ShortVector { x: swing.y, y: swing.x }.foreshortened(tilt).turned_back(spin),
    z: ShortVector { x: 0, y: tilt.y }.turned_back(spin),
  }
}

// How far a point of the plane lies along this axis, with 62 bits after the point.
pub fn Axis.coordinate(self, x: Fixed, y: Fixed) -> i128 {
  // These are a little over the square roots of 8 and 5.
  claim result.abs() <= 3 * one
  claim if square_length(x, y) <= 5 * one * one { result.abs() <= one / 10 * 23 }

  proof shadow_is_short(@x, @y, x, y)
  (i128(@x) * x + i128(@y) * y + one / 2) >> fixed.fraction_bits
}

// The cosine and sine are exact at every right angle.
fn unit_vector_at(billionths: Int) -> ShortVector {
  in_turn = billionths.floor_mod(4 * right_angle)
  (quarters, rest) = (in_turn / right_angle, in_turn % right_angle)

  // A share of a right angle is half of the same share of a half turn.
  halves = angle.halves(fixed.div(rest, right_angle))
  proof angle.halves_are_short(fixed.div(rest, right_angle))
  match quarters {
    0 => ShortVector { x: halves.cos, y: halves.sin }
    1 => ShortVector { x: -halves.sin, y: halves.cos }
    2 => ShortVector { x: -halves.cos, y: -halves.sin }
    else => ShortVector { x: halves.sin, y: -halves.cos }
  }
}

fn ShortVector.axis(self) -> Axis { Axis { x: @x, y: @y } }

// The shadow on a plane that's tilted about x.
fn ShortVector.foreshortened(self, tilt: ShortVector) -> ShortVector {
  y = tilt.axis().coordinate(@y, 0)
  proof product_grows(tilt.x.abs(), @y.abs(), one, @y.abs())
  proof product_grows(y.abs(), y.abs(), @y.abs(), @y.abs())
  ShortVector { x: @x, y: Int(y) }
}

fn ShortVector.turned_back(self, spin: ShortVector) -> Axis {
  turn = spin.axis()
  proof turning_keeps_length(
    @x,
    @y,
    turn.x,
    turn.y,
    turn.coordinate(@x, @y),
    turn.coordinate(@y, -@x),
  )
  Axis { x: Int(turn.coordinate(@x, @y)), y: Int(turn.coordinate(@y, -@x)) }
}

pub spec fn square_length(x: Int, y: Int) -> Int { x * x + y * y }

// A share of a unit vector's square length.
spec fn percent(count: Int) -> Int { one / 100 * count * one }

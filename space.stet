// Positions and velocities in three dimensions.

part of orbits

pub data Vector3 { x: Int, y: Int, z: Int }

pub data State3 { position: Vector3, velocity: Vector3, distance: Int }

// The parts of a state that can be added up.
data Motion { position: Vector3, velocity: Vector3 }

const zero = Vector3 { x: 0, y: 0, z: 0 }
const at_rest = Motion { position: zero, velocity: zero }

// The shares are turned before they're scaled, so that each part is rounded to a unit only once.
fn Orbit.turned_at(self, time: Int, axes: Orientation) -> Motion {
  require @elements.semi_major_axis <= max_total_size, @top_speed <= max_total_speed * one
  claim result.is_within(1, @elements.semi_major_axis, @top_speed)
  claim never panics
  claim terminates

  place = @place(@phase_at(time))
  Motion { position: @turned_position(place, axes), velocity: @turned_velocity(place, axes) }
}

// A flat orbit rounds y before it mirrors it. To give the same bits, ties in y go away from zero.
fn Orbit.turned_position(self, place: Place, axes: Orientation) -> Vector3 {
  require @elements.semi_major_axis <= max_total_size
  claim result.is_within_size(1, @elements.semi_major_axis)

  (x, across) = @position_shares(place.halves)
  y = if place.is_returning { -across } else { across }
  size = i128(@elements.semi_major_axis) * one
  proof position_shares_are_short(self, place.halves)
  proof scaled_coordinates_are_within(size, axes, x, y, one / 10 * 23)
  Vector3 {
    x: fixed.mul_wide_by_wide(size, axes.x.coordinate(x, y)),
    y: fixed.mul_wide_by_wide_symmetric(size, axes.y.coordinate(x, y)),
    z: fixed.mul_wide_by_wide_symmetric(size, axes.z.coordinate(x, y)),
  }
}

// Here it's x that a flat orbit mirrors.
fn Orbit.turned_velocity(self, place: Place, axes: Orientation) -> Vector3 {
  require @top_speed <= max_total_speed * one
  claim result.is_within_speed(1, @top_speed)

  (leftward, y) = @velocity_shares(place.halves)
  x = if place.is_returning { leftward } else { -leftward }
  proof scaled_coordinates_are_within(@top_speed, axes, x, y, 3 * one)
  Vector3 {
    x: fixed.mul_wide_by_wide_symmetric(@top_speed, axes.x.coordinate(x, y)),
    y: fixed.mul_wide_by_wide(@top_speed, axes.y.coordinate(x, y)),
    z: fixed.mul_wide_by_wide(@top_speed, axes.z.coordinate(x, y)),
  }
}

fn Motion.plus(self, other: Motion) -> Motion {
  proved require @position.has_room_for(other.position), @velocity.has_room_for(other.velocity)

  Motion { position: @position.plus(other.position), velocity: @velocity.plus(other.velocity) }
}

fn Motion.minus(self, other: Motion) -> Motion {
  proved require @position.has_room_for(other.position), @velocity.has_room_for(other.velocity)

  Motion { position: @position.minus(other.position), velocity: @velocity.minus(other.velocity) }
}

fn Vector3.plus(self, other: Vector3) -> Vector3 {
  proved require @has_room_for(other)

  Vector3 { x: @x + other.x, y: @y + other.y, z: @z + other.z }
}

fn Vector3.minus(self, other: Vector3) -> Vector3 {
  proved require @has_room_for(other)

  Vector3 { x: @x - other.x, y: @y - other.y, z: @z - other.z }
}

fn Vector3.length(self) -> Int {
  proved require @is_within_size(2 * max_levels, 2 * max_total_size)
  claim @has_nearest_length(result)

  proof square_length_fits(self)
  fixed.nearest_sqrt(i128(@x) * @x + i128(@y) * @y + i128(@z) * @z)
}

// Why turned positions and velocities are small enough to add up. No coordinate is truly over twice
// the size, and 2.3 times is about the most that still lets the longest distance fit in an Int.

part of orbits

spec fn Vector3.largest_part(self) -> Int { max(@x.abs(), max(@y.abs(), @z.abs())) }

spec fn Vector3.has_room_for(self, other: Vector3) -> Bool {
  @largest_part() + other.largest_part() <= Int.max_value()
}

// For a sum over this many orbits, each of which may have been rounded up.
spec fn Motion.is_within(self, count: Int, size: Int, speed: Int) -> Bool {
  @position.is_within_size(count, size) and @velocity.is_within_speed(count, speed)
}

spec fn Vector3.is_within_size(self, count: Int, size: Int) -> Bool {
  @is_within_limit(10, 10 * count + 23 * size)
}

spec fn Vector3.is_within_speed(self, count: Int, speed: Int) -> Bool {
  @is_within_limit(one, one * count + 3 * speed)
}

// This has no `abs` or `max`, whose cases would make a game's proof of `never panics` run out.
spec fn Vector3.is_within_limit(self, scale: Int, limit: Int) -> Bool {
  -limit <= scale * @x <= limit and -limit <= scale * @y <= limit and -limit <= scale * @z <= limit
}

// Either the sine is at most 1, or the cosine is at least -1/2.
proof fn position_shares_are_short(orbit: Orbit, halves: Halves) {
  spec shares = orbit.position_shares(halves)

  claim orientation.square_length(shares.0, shares.1) <= 5 * one * one

  smaller = min(halves.sin, halves.cos)
  if smaller <= one / 2 {
    orientation.length_is_within(shares.0, shares.1, 2 * one, one)
  } else {
    product_grows(smaller, smaller, one / 100 * 71, one / 100 * 71)

    // Here neither share is over one and a half.
    orientation.length_is_within(shares.0, shares.1, one / 2 * 3, one / 2 * 3)
  }
}

proof fn scaled_coordinates_are_within(wide: Int, axes: Orientation, x: Int, y: Int, most: Int) {
  spec along_x = axes.x.coordinate(x, y).abs()
  spec along_y = axes.y.coordinate(x, y).abs()
  spec along_z = axes.z.coordinate(x, y).abs()

  require wide >= 0, -2 * one <= x < 2 * one, -2 * one <= y < 2 * one
  require along_x <= most, along_y <= most, along_z <= most

  claim max(wide * along_x, max(wide * along_y, wide * along_z)) <= wide * most
}

proof fn square_length_fits(vector: Vector3) {
  spec most = max_total_size / 100 * 461

  require vector.largest_part() <= most

  claim 0 <= vector.x * vector.x <= most * most
  claim 0 <= vector.y * vector.y <= most * most
  claim 0 <= vector.z * vector.z <= most * most

  // Each part is bounded in the same way.
  product_grows(vector.x.abs(), vector.x.abs(), most, most)
  product_grows(vector.y.abs(), vector.y.abs(), most, most)
  product_grows(vector.z.abs(), vector.z.abs(), most, most)
}

proof fn no_angles_keep_position(orbit: Orbit, place: Place) {
  spec turned = orbit.turned_position(place, Orientation(0, 0, 0))
  spec flat = orbit.position_of(place)

  require orbit.elements.semi_major_axis <= max_total_size

  claim turned.x == flat.x and turned.y == flat.y and turned.z == 0

  (x, across) = orbit.position_shares(place.halves)
  size = orbit.elements.semi_major_axis
  orientation.no_angles_keep_a_point(x, if place.is_returning { -across } else { across })
  prove fixed.wide_product(size * one, x) == fixed.mul(x, size)
  prove fixed.wide_product(size * one, across) == fixed.mul(across, size)
}

proof fn no_angles_keep_velocity(orbit: Orbit, place: Place) {
  spec turned = orbit.turned_velocity(place, Orientation(0, 0, 0))
  spec flat = orbit.velocity_of(place)

  require orbit.top_speed <= max_total_speed * one

  claim turned.x == flat.x and turned.y == flat.y and turned.z == 0

  (leftward, y) = orbit.velocity_shares(place.halves)
  prove leftward >= 0
  orientation.no_angles_keep_a_point(if place.is_returning { leftward } else { -leftward }, y)
  fixed.fixed_factor_gives_wide_product(orbit.top_speed, leftward)
  fixed.fixed_factor_gives_wide_product(orbit.top_speed, y)
}

// The terms in which the claims and laws about a change are written.

part of orbits

// Whether a body is the one with this number, or goes round it at any remove.
pub spec fn System.goes_with(self, body: Int, number: Int) -> Bool {
  require 0 <= body < @count()
  decreases @level_of(body)

  body == number or (body != 0 and @goes_with(@satellites[body - 1].body.parent, number))
}

// It has just the bodies of the earlier system, and all but this one are as they were.
pub spec fn System.differs_only_in(self, number: Int, earlier: System) -> Bool {
  @count() == earlier.count() and every index, satellite in earlier.satellites {
    index + 1 == number or identical(@satellites[index].body, satellite.body)
  }
}

// README.md's refusals of a change, in the order of its table.
spec fn System.first_change_refusal(
  self,
  number: Int,
  parent: Int,
  orbit: Orbit,
) -> ChangeRefused? {
  if number <= 0 or number >= @count() { return :number }
  if 0 <= parent < @count() and @goes_with(parent, number) { return :cycle }
  if @first_refusal(parent, orbit) is some(reason) { return :place(reason) }

  top = @lineage(parent) + [orbit]
  if @would_carry_past(:depth, number, top) { return :carried(:depth) }
  if @would_carry_past(:size, number, top) { return :carried(:size) }
  if @would_carry_past(:speed, number, top) { return :carried(:speed) }
  none
}

spec fn System.would_carry_past(self, limit: Refused, number: Int, top: [Orbit]) -> Bool {
  any body in 1..@count() {
    body != number
      and @goes_with(body, number)
      and is_past(limit, @lineage_after(body, number, top))
  }
}

spec fn is_past(limit: Refused, chain: [Orbit]) -> Bool {
  match limit {
    :depth => chain.size > 8
    :size => total_size(chain) > 1 << 60
    :speed => total_speed(chain) > (1 << 60) * one
    :parent | :velocity_ticks => false
  }
}

// The orbits that would lead from the star down to a body, if `top` led down to body `number`.
spec fn System.lineage_after(self, body: Int, number: Int, top: [Orbit]) -> [Orbit] {
  require 0 <= body < @count()
  decreases @level_of(body)

  if body == number { return top }
  if body == 0 { return [] }
  given = @satellites[body - 1].body
  @lineage_after(given.parent, number, top) + [given.orbit]
}

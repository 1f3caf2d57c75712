// Which bodies go round which, so that a body's moons can be found without looking at any others.
//
// Each body's moons form a doubly linked list. So a body joins or leaves one in a few steps,
// however long it is, and adding a first moon allocates no list.

must not panic

part proofs/moons

// The star is body 0 and is nobody's moon, so its number can end a list.
const nobody = 0

data Links {
  first_moon: Int = nobody,
  // These are the body's neighbors among its parent's moons. Before the first comes the parent.
  previous: Int = nobody,
  next: Int = nobody,
}

// Body n is at index n.
pub type Moons { links: List<Links>, seats: ProofOnly<List<Seat>> }
  claim @seats.size == @links.size and @links.size >= 1
  claim every body in 0..@links.size { is_in_range(@links, @seats, body) }
  claim every body in 0..@links.size { is_linked(@links, @seats, body) }
  claim every body in 1..@links.size {
    every other in 1..@links.size { skips_no_sibling(@links, @seats, body, other) }
  }

// A plain `require` may run, so it can't call this, and says `@links.size` instead. As an ordinary
// function, this would make a game's proofs longer.
pub spec fn Moons.count(self) -> Int { @links.size }

pub spec fn Moons.parent_of(self, number: Int) -> Int {
  require 0 <= number < @count()

  @seats[number].parent
}

// There's only the star at first.
pub fn Moons.new() -> Moons {
  claim result.count() == 1

  Moons { links: [Links {}], seats: proof_only([Seat { parent: 0, rank: 0 }]) }
}

// Adds a body, which gets the next number.
pub fn Moons.add(edit self, parent: Int) {
  require 0 <= parent < @links.size
  claim @count() == (old self).count() + 1 and @parent_of(@count() - 1) == parent
  claim every other in 1..(old self).count() { @parent_of(other) == (old self).parent_of(other) }

  number = @links.size
  @seats = proof_only(@seats + [front_seat(@links, @seats, parent)])
  @links.push(Links {})
  join(edit @links, number, parent)
}

// Gives a body another parent. It keeps its own moons.
pub fn Moons.move(edit self, number: Int, parent: Int) {
  require 0 < number < @links.size, 0 <= parent < @links.size, parent != number
  claim @count() == (old self).count() and @parent_of(number) == parent
  claim every other in 1..@count() {
    other == number or @parent_of(other) == (old self).parent_of(other)
  }

  @seats =
    proof_only(@seats[..number] + [front_seat(@links, @seats, parent)] + @seats[number + 1..])
  leave(edit @links, number)
  join(edit @links, number, parent)
}

// The bodies that go directly round any of these.
pub fn Moons.of(self, parents: [Int]) -> List<Int> {
  proved require every parent in parents { 0 <= parent < @count() }
  claim every moon in result { 0 < moon < @count() }
  claim every moon in 1..@count() { result.has(moon) == parents.has(@parent_of(moon)) }
  claim terminates

  var found = List<Int>()
  for index, parent in parents {
    var moon = @links[parent].first_moon
    for passed in 0..@links.size {
      invariant 0 <= moon < @count() and (moon == nobody or @parent_of(moon) == parent)
      invariant every body in 1..@count() {
        found.has(body)
          == (parents[..index].has(@parent_of(body))
            or (@parent_of(body) == parent and @seats[body].rank > @seats[moon].rank))
      }

      // No list is longer than the system, so it ends before the passes run out.
      invariant moon == nobody
        or 1 <= ranked_up_to(@seats, @seats[moon].rank) <= @links.size - passed

      if moon == nobody { break }
      proof ranks_run_out(@seats, moon, @links[moon].next)
      found.push(moon)
      moon = @links[moon].next
    }
  }

  found
}

fn join(edit links: [Links], number: Int, parent: Int) {
  proved require 0 <= number < links.size, 0 <= parent < links.size
  proved require 0 <= links[parent].first_moon < links.size

  next = links[parent].first_moon
  links[number].previous = parent
  links[number].next = next
  links[parent].first_moon = number
  if next != nobody { links[next].previous = number }
}

fn leave(edit links: [Links], number: Int) {
  proved require 0 <= number < links.size
  proved require 0 <= links[number].previous < links.size, 0 <= links[number].next < links.size

  Links { previous, next, .. } = links[number]
  if links[previous].first_moon == number {
    links[previous].first_moon = next
  } else {
    links[previous].next = next
  }

  if next != nobody { links[next].previous = previous }
}

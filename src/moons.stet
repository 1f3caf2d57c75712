// Which bodies go round which, so that a body's moons can be found without looking at any others.
//
// Each body's moons form a doubly linked list. So a body joins or leaves one in a few steps,
// however long it is, and adding a first moon allocates no list.

must not panic

// The star is body 0 and is nobody's moon, so its number can end a list.
const nobody = 0

data Links {
  first_moon: Int = nobody,
  // These are the body's neighbors among its parent's moons. Before the first comes the parent.
  previous: Int = nobody,
  next: Int = nobody,
}

// Body n is at index n.
pub type Moons { links: List<Links> }

// There's only the star at first.
pub fn Moons.new() -> Moons { Moons { links: [Links {}] } }

// Adds a body, which gets the next number.
pub fn Moons.add(edit self, parent: Int) {
  number = @links.size
  @links.push(Links {})
  join(edit @links, number, parent)
}

// Gives a body another parent. It keeps its own moons.
pub fn Moons.move(edit self, number: Int, parent: Int) {
  leave(edit @links, number)
  join(edit @links, number, parent)
}

// The bodies that go directly round any of these.
pub fn Moons.of(self, parents: [Int]) -> List<Int> {
  var found = List<Int>()
  for parent in parents {
    var moon = @links[parent].first_moon
    while moon != nobody {
      found.push(moon)
      moon = @links[moon].next
    }
  }

  found
}

fn join(edit links: [Links], number: Int, parent: Int) {
  next = links[parent].first_moon
  links[number].previous = parent
  links[number].next = next
  links[parent].first_moon = number
  if next != nobody { links[next].previous = number }
}

fn leave(edit links: [Links], number: Int) {
  Links { previous, next, .. } = links[number]
  if links[previous].first_moon == number {
    links[previous].first_moon = next
  } else {
    links[previous].next = next
  }

  if next != nobody { links[next].previous = previous }
}

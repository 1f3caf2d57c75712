// Why following the links from a parent meets each of its moons, and then ends.

part of moons

// Whose list a body is in, and where. Ranks fall along a list, and only `nobody` has the rank 0.
spec data Seat { parent: Int, rank: Int }

spec fn front_seat(links: [Links], seats: [Seat], parent: Int) -> Seat {
  require 0 <= parent < links.size, 0 <= links[parent].first_moon < seats.size

  Seat { parent, rank: seats[links[parent].first_moon].rank + 1 }
}

spec fn is_in_range(links: [Links], seats: [Seat], body: Int) -> Bool {
  require 0 <= body < links.size, seats.size == links.size

  0 <= links[body].first_moon < links.size
    and 0 <= links[body].previous < links.size
    and 0 <= links[body].next < links.size
    and 0 <= seats[body].parent < links.size
    and (if body == nobody { seats[body].rank == 0 } else { seats[body].rank > 0 })
}

// Each link has one that points back, and stays among one parent's moons.
spec fn is_linked(links: [Links], seats: [Seat], body: Int) -> Bool {
  require 0 <= body < links.size, seats.size == links.size, is_in_range(links, seats, body)

  Links { first_moon, previous, next } = links[body]
  Seat { parent, rank } = seats[body]
  (first_moon == nobody
      or (seats[first_moon].parent == body and links[first_moon].previous == body))
    and (body == nobody
      or ((links[previous].first_moon == body
          or (previous != nobody and links[previous].next == body))
        and seats[next].rank < rank
        and rank <= (seats.get(links[parent].first_moon)?.rank else 0)
        and (next == nobody or (seats[next].parent == parent and links[next].previous == body))))
}

// No two of a parent's moons have the same rank, and none comes between a body and the next.
spec fn skips_no_sibling(links: [Links], seats: [Seat], body: Int, other: Int) -> Bool {
  require 0 <= body < links.size, 0 <= other < links.size, seats.size == links.size
  require is_in_range(links, seats, body)

  other == body
    or seats[other].parent != seats[body].parent
    or seats[other].rank > seats[body].rank
    or seats[other].rank <= seats[links[body].next].rank
}

spec fn ranked_up_to(seats: [Seat], rank: Int) -> Int { seats.count(seat => seat.rank <= rank) }

proof fn ranks_run_out(seats: [Seat], body: Int, next: Int) {
  require 0 <= body < seats.size, 0 <= next < seats.size, seats[next].rank < seats[body].rank
  claim ranked_up_to(seats, seats[next].rank) < ranked_up_to(seats, seats[body].rank)
}

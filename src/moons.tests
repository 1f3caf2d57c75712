test "a body can leave the front, the middle or the end of its parent's moons" {
  var moons = Moons()
  for parent in [0, 1, 1, 1] { moons.add(parent) }
  expect moons.of([1]).sorted() == [2, 3, 4]

  leaver = each(2, 3, 4)
  moons.move(leaver, 0)
  expect moons.of([1]).sorted() == [2, 3, 4].filter(moon => moon != leaver)
  expect moons.of([0]).sorted() == [1, leaver]
  expect moons.of([0, 1]).sorted() == [1, 2, 3, 4]
}

test "the links agree with a plain list of parents" (added: [u8; 7], moves: List<(u8, u8)>) {
  var moons = Moons(), parents: List<Int> = [-1]
  for drawn in added {
    parent = Int(drawn) % parents.size
    moons.add(parent)
    parents.push(parent)
  }

  for (drawn, drawn_parent) in moves {
    (number, parent) = (1 + Int(drawn) % 7, Int(drawn_parent) % 8)
    if parent == number { continue }
    moons.move(number, parent)
    parents[number] = parent
    for body in 0..8 {
      expect moons.of([body]).sorted() == List.filled_by(8, n => n).filter(n => parents[n] == body)
    }
  }
}

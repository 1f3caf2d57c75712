// Saved games and multiplayer peers rely on the exact bits, which a change could alter while
// staying within the model's bounds. If this fails, the new version can't be mixed with the old
// one.
import orbits { Orbit }
import ./samples { corners, earth, halley }

fn mix(hash: u64, number: Int) -> u64 {
  (hash ^ u64.wrap(number)).rotate_left(23) *% 0x100_0000_01b3
}

test "the answers are the same bits as ever" {
  var hash: u64 = 0
  for elements in corners() + [earth, halley] {
    orbit = Orbit(elements)
    for bits in 0..62 {
      time = (1 << bits) / 3 * 5 - 1_000
      state = orbit.state_at(time)
      crossing = orbit.next_crossing(state.distance, time)
      for vector in [state.position, state.velocity] { hash = mix(mix(hash, vector.x), vector.y) }
      hash = mix(mix(hash, state.distance), crossing?.time else time)
    }
  }

  expect hash.hex(16) == "2e4739c643dbb9fc"
}

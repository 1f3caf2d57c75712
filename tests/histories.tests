// Runs additions and changes on a System and on a slow model, which only knows each body's parent,
// orbit and angles.
import orbits { Body, ChangeRefused, Elements, Orbit, Refused, System, star }
import random
import ./helpers { reloaded }
import ./samples { circle, degrees, per_two_ticks, small_circle, top_speed }

// Body n is at index n - 1.
data Model { bodies: List<Body> = [] }

fn Model.has(self, number: Int) -> Bool { 0 <= number <= @bodies.size }

// A body and its ancestors, without the star.
fn Model.path(self, number: Int) -> List<Int> {
  if number == star { [] } else { [number] + @path(@bodies[number - 1].parent) }
}

// Lists each of these bodies' reasons for not fitting, and returns the first in README.md's table.
fn Model.misfit(self, numbers: [Int], velocity_ticks: Int) -> Refused? {
  var reasons = List<Refused>()
  for number in numbers {
    chain = @path(number).map(each => @bodies[each - 1].orbit.elements)
    if chain.size > 8 { reasons.push(:depth) }
    if chain[0].velocity_ticks != velocity_ticks { reasons.push(:velocity_ticks) }
    if chain.sum(elements => elements.semi_major_axis) > 1 << 60 { reasons.push(:size) }
    if chain.sum(top_speed) > F64(1 << 60) { reasons.push(:speed) }
  }

  reasons.min_by(reason => Int(reason))
}

fn Model.add(edit self, body: Body) -> Refused? {
  if not @has(body.parent) { return :parent }

  after = Model { bodies: @bodies + [body] }
  ticks = after.bodies[0].orbit.elements.velocity_ticks
  if after.misfit([after.bodies.size], ticks) is some(reason) { return reason }
  self = after
  none
}

fn Model.change(edit self, number: Int, body: Body) -> ChangeRefused? {
  if number == star or not @has(number) { return :number }
  if not @has(body.parent) { return :place(:parent) }
  if @path(body.parent).has(number) { return :cycle }

  var after = copy self
  after.bodies[number - 1] = body
  ticks = @bodies[0].orbit.elements.velocity_ticks
  everyone = List.filled_by(@bodies.size, index => index + 1)
  if after.misfit([number], ticks) is some(reason) { return :place(reason) }
  if after.misfit(everyone, ticks) is some(reason) { return :carried(reason) }
  self = after
  none
}

// The same bodies in a system that was never changed, and the number that each has there.
fn Model.rebuilt(self) -> (System, List<Int>) {
  var system = System(), numbers = List.filled(@bodies.size + 1, star)
  for level in 1..=8 {
    for index, body in @bodies {
      if @path(index + 1).size == level {
        numbers[index + 1] = system.add(numbers[body.parent], body.orbit, body.angles)
      }
    }
  }

  (system, numbers)
}

// No sum of these speeds is near the limit, so the model's floats are exact enough.
fn orbit_for(kind: Int) -> Orbit {
  match kind % 16 {
    0 => per_two_ticks(small_circle())
    1 | 2 => circle(1 << 59, 1_000)
    3 | 4 => circle(1 << 56, 1)
    5 => circle(1 << 57, 1)
    else => Orbit(Elements { semi_major_axis: 999 + kind, eccentricity: kind << 21, period: 77 })
  }
}

data Step { is_addition: Bool, number: u8, parent: u8, kind: u8 }

// Returns why the step was refused, or "accepted". Some of the numbers are no body's.
fn run(edit system: System, edit model: Model, step: Step) -> Text {
  number = Int(step.number) % (system.count() + 2) - 1
  parent = Int(step.parent) % (system.count() + 2) - 1
  kind = Int(step.kind)
  body = Body { parent, orbit: orbit_for(kind), angles: degrees(kind, 3 * kind, -kind) }
  if step.is_addition {
    wanted = model.add(body)
    _ = system.add(parent, body.orbit, body.angles) catch reason {
      expect wanted == reason
      return "addition: {reason}"
    }

    expect wanted is none
  } else {
    wanted = model.change(number, body)
    system.change(number, parent, body.orbit, body.angles) catch reason {
      expect wanted == reason
      return "change: {reason}"
    }

    expect wanted is none
  }

  "accepted"
}

fn expect_same(system: System, model: Model, time: Int) {
  expect system.count() == model.bodies.size + 1
  (rebuilt, numbers) = model.rebuilt()
  for index, wanted in model.bodies {
    got = system.body(index + 1) else panic("it was added")
    expect (got.parent, got.orbit.elements, got.angles)
      == (wanted.parent, wanted.orbit.elements, wanted.angles)
    for from in [star, wanted.parent, time.floor_mod(system.count())] {
      expect system.state_at(index + 1, time, from)
        == rebuilt.state_at(numbers[index + 1], time, numbers[from])
    }
  }
}

// It begins with a chain of eight, so that the limit on depth is soon met.
fn run_all(steps: [Step], time: Int, is_reloaded: Bool) -> List<Text> {
  var system = System(), model = Model {}, outcomes = List<Text>()
  for parent in 0..8 {
    _ = run(edit system, edit model, Step {
      is_addition: true,
      number: 0,
      parent: u8(parent + 1),
      kind: 9,
    })
  }

  for step in steps {
    outcomes.push(run(edit system, edit model, step))
    if is_reloaded { system = reloaded(system) }
    expect_same(system, model, time)
  }

  outcomes
}

test "any history agrees with the model after every step" (steps: [Step; 12], time: Int) {
  _ = run_all(steps, time, is_reloaded: false)
}

test "saving and loading after every step changes nothing" (steps: [Step; 12], time: Int) {
  _ = run_all(steps, time, is_reloaded: true)
}

test "long histories agree with the model, and meet every refusal" {
  var rng = random.new(2027), outcomes = Set<Text>()
  is_reloaded = each(false, true)
  for _ in 0..60 {
    steps = List.filled_by(50, _ => Step {
      is_addition: rng.below(6) == 0,
      number: u8(rng.below(256)),
      parent: u8(rng.below(256)),
      kind: u8(rng.below(256)),
    })

    outcomes.extend(run_all(steps, rng.below(Int.max_value()), is_reloaded))
  }

  // Besides "accepted", there are five refusals of an addition and ten of a change.
  expect outcomes.size == 16
}

// Keeps a sample for each recorded situation, and finds the one that suits a new failure.
import ./situation { Point, Situation }

// A wrong input, and what to tell someone who makes that mistake.
pub data Sample { input: Text, message: Text }

pub type Catalog { pub readonly samples: Map<Situation, Sample> }

pub fn Catalog.new() -> Catalog {
  claim result.samples.is_empty()

  Catalog { samples: Map() }
}

// Records a sample for a situation that has none. An earlier sample is never replaced.
pub fn Catalog.record(edit self, take situation: Situation, take sample: Sample) {
  if not @samples.has(situation) { @samples[situation] = sample }
}

// Returns the recorded situation that's closest to a failure's, among those at the same point.
pub fn Catalog.closest(self, failure: Situation) -> Situation? {
  claim (result is not none) == @covers(failure.point)
  claim if result is some(chosen) { @is_closest(chosen, failure) }

  if @samples.has(failure) { return failure }
  var best: read Situation? = none
  for recorded, _ in @samples {
    invariant if best is some(leader) { @samples.has(leader) and leader.point == failure.point }

    if recorded.point != failure.point { continue }
    if best is some(leader) and distance(failure, leader) <= distance(failure, recorded) {
      continue
    }

    best = recorded
  }

  best
}

pub fn Catalog.covered_points(self) -> Set<Point> {
  claim every point: Point { result.has(point) == @covers(point) }

  var points = Set<Point>()
  for recorded, _ in @samples { points.add(recorded.point) }
  points
}

pub spec fn Catalog.covers(self, point: Point) -> Bool {
  any recorded, _ in @samples { recorded.point == point }
}

pub spec fn Catalog.is_closest(self, chosen: Situation, failure: Situation) -> Bool {
  if @samples.has(failure) { return chosen == failure }
  @samples.has(chosen) and chosen.point == failure.point and every other, _ in @samples {
    if other.point == failure.point { distance(failure, chosen) <= distance(failure, other) }
  }
}

// The earlier parts matter more. The token that was found comes first, because a message is most
// often about that, as in "use = and not ==".
pub fn distance(failure: Situation, recorded: Situation) -> (Bool, Int, Int, Int) {
  shared_rules = count_shared_innermost(failure.open_rules, recorded.open_rules)
  expected = Set.of(failure.expected)
  shared_tokens = recorded.expected.count(token => expected.has(token))
  (
    failure.found != recorded.found,
    failure.open_rules.size - shared_rules,
    failure.expected.size + recorded.expected.size - 2 * shared_tokens,
    recorded.open_rules.size - shared_rules,
  )
}

fn count_shared_innermost(a: [Text], b: [Text]) -> Size {
  var shared = 0
  while shared < min(a.size, b.size) and a[a.size - 1 - shared] == b[b.size - 1 - shared] {
    shared += 1
  }

  shared
}

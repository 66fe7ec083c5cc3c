// Keeps a sample for each recorded situation, and finds the one that suits a new failure.
import ./situation { Point, Situation }
import ./tokens { Token }

// A wrong input, and what to tell someone who makes that mistake. The message may have the blanks
// <found>, <expected> and <opened>.
pub data Sample { input: Text, message: Text }

pub type Catalog { pub readonly samples: Map<Situation, Sample> }

type Distance = (Bool, Int, Int, Int)

pub fn Catalog.new() -> Catalog {
  claim result.samples.is_empty()

  Catalog { samples: Map() }
}

// Records a sample for a situation that has none. An earlier sample is never replaced.
pub fn Catalog.record(edit self, take situation: Situation, take sample: Sample) {
  if not @samples.has(situation) { @samples[situation] = sample }
}

// Returns the recorded situation that's closest to a failure's, among those at the same point.
pub fn Catalog.closest(self, failure: Situation) -> Situation? {
  claim (result is not none) == @covers(failure.point)
  claim if result is some(chosen) { @is_closest(chosen, failure) }

  if @samples.has(failure) { return failure }
  var best: Size? = none, least: Distance = (false, 0, 0, 0)
  for at in 0..@samples.size {
    invariant if best is some(leader) {
      leader < at
        and least == rank(failure, @samples.key_at(leader))
        and @leads(leader, failure, at)
    } else {
      every earlier in 0..at { @samples.key_at(earlier).point != failure.point }
    }

    if @samples.key_at(at).point != failure.point { continue }
    candidate = distance(failure, @samples.key_at(at))
    if best is none or candidate < least {
      best = at
      least = candidate
    }
  }

  @samples.key_at(try best)
}

pub fn Catalog.covered_points(self) -> Set<Point> {
  claim every point: Point { result.has(point) == @covers(point) }

  var points = Set<Point>()
  for recorded, _ in @samples { points.add(recorded.point) }
  points
}

pub spec fn Catalog.covers(self, point: Point) -> Bool {
  any recorded, _ in @samples { recorded.point == point }
}

pub spec fn Catalog.is_closest(self, chosen: Situation, failure: Situation) -> Bool {
  if @samples.has(failure) { return chosen == failure }
  @samples.position(chosen) is some(at) and @leads(at, failure, @samples.size)
}

// Whether a sample is at the failure's point, and beats the others there among the first `count`.
// A tie goes to the earlier one.
spec fn Catalog.leads(self, leader: Int, failure: Situation, count: Int) -> Bool {
  chosen = @samples.key_at(leader)
  chosen.point == failure.point and every at in 0..count {
    other = @samples.key_at(at)
    if other.point == failure.point {
      (rank(failure, chosen), leader) <= (rank(failure, other), at)
    }
  }
}

// README.md's order of closeness, in which less is closer. It shares no code with `distance`, so
// that a slip in either one shows.
spec fn rank(failure: Situation, recorded: Situation) -> (Bool, Int, Int, Int) {
  shared = common_ending(failure.open_rules, recorded.open_rules)
  (
    recorded.found != failure.found,
    -shared,
    in_just_one(recorded.expected, failure.expected),
    recorded.open_rules.size - shared,
  )
}

// How many names two lists end with alike.
spec fn common_ending(a: [Text], b: [Text]) -> Int {
  if a.is_empty() or b.is_empty() or a[a.size - 1] != b[b.size - 1] { return 0 }
  1 + common_ending(a[..a.size - 1], b[..b.size - 1])
}

spec fn in_just_one(a: [Token], b: [Token]) -> Int {
  a.count(token => not b.has(token)) + b.count(token => not a.has(token))
}

// The earlier parts matter more. The token that was found comes first, because a message is most
// often about that, as in "use = and not ==".
fn distance(failure: Situation, recorded: Situation) -> Distance {
  claim result == rank(failure, recorded)

  shared_rules = count_shared_innermost(failure.open_rules, recorded.open_rules)
  (
    failure.found != recorded.found,
    -shared_rules,
    count_missing(failure.expected, recorded.expected)
      + count_missing(recorded.expected, failure.expected),
    recorded.open_rules.size - shared_rules,
  )
}

fn count_missing(tokens: [Token], others: [Token]) -> Size {
  claim result == tokens.count(token => not others.has(token))

  present = Set.of(others)
  tokens.count(token => not present.has(token))
}

fn count_shared_innermost(a: [Text], b: [Text]) -> Size {
  claim result == common_ending(a, b)

  var shared = 0
  while shared < min(a.size, b.size) and a[a.size - 1 - shared] == b[b.size - 1 - shared] {
    invariant common_ending(a, b)
      == shared + common_ending(a[..a.size - shared], b[..b.size - shared])

    shared += 1
  }

  shared
}

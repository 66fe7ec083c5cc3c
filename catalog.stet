// Keeps the accepted samples, and finds the one that suits a new failure.
import ./situation { Point, Situation }
import ./tokens { Token }

// A wrong input, and what to tell someone who makes that mistake. The message may have the blanks
// <found>, <expected> and <opened>.
pub data Sample { input: Text, message: Text, scope: Scope = :general }

// A general sample speaks for its whole point. A narrow one speaks there for the kind of token that
// it found, and for those that it lists. Each entry is one token as an input would spell it, or is
// empty for the end of the input.
pub type Scope = general | narrow(List<Text>)

pub fn Sample.entries(self) -> [Text] {
  claim if @scope is :narrow(listed) { result == listed } else { result.is_empty() }

  match @scope {
    :general => []
    :narrow(entries) => entries
  }
}

// A sample, with the situation in which it fails and the tokens that its entries stand for.
pub data Record { sample: Sample, situation: Situation, listed: List<Token> }

pub type Catalog {
  // In the order in which they were added, which settles ties.
  pub readonly records: List<Record>,
  // For each situation, the position of its first record.
  firsts: Map<Situation, Size>,
}
  claim every situation, at in @firsts {
    at < @records.size and @records[at].situation == situation
  }

  claim every at in 0..@records.size {
    @firsts.get(@records[at].situation) is some(first) and first <= at
  }

// How a sample relates to the token that was found, with the closest first.
type Kinship = found | listed | other

type Distance = (Int, Int, Int, Int)

pub fn Catalog.new() -> Catalog {
  claim result.records.is_empty()

  Catalog { records: [], firsts: Map() }
}

pub fn Catalog.add(edit self, take record: Record) {
  claim @records == old @records + [record]

  if not @firsts.has(record.situation) { @firsts[record.situation] = @records.size }
  @records.push(record)
}

// Returns the position of the first record with just this situation.
pub fn Catalog.first_in(self, situation: Situation) -> Size? {
  claim result == @records.find_where(record => record.situation == situation)

  @firsts.get(situation)
}

// Returns the position of the record that's closest to a failure, among those that speak for it.
pub fn Catalog.closest(self, failure: Situation) -> Size? {
  claim (result is not none) == @explains(failure.point, failure.found)
  claim if result is some(chosen) { @is_closest(chosen, failure) }

  if @first_in(failure) is some(same) { return same }
  var best: Size? = none, least: Distance = (0, 0, 0, 0)
  for at, record in @records {
    invariant if best is some(leader) {
      leader < at and least == rank(failure, @records[leader]) and @leads(leader, failure, at)
    } else {
      every earlier in 0..at {
        not @records[earlier].speaks_for(failure.point, failure.found)
      }
    }

    if record.situation.point != failure.point { continue }
    if record.sample.scope != :general and record.kinship(failure.found) == :other { continue }
    candidate = distance(failure, record)
    if best is none or candidate < least {
      best = at
      least = candidate
    }
  }

  best
}

// Returns the points that have a general sample.
pub fn Catalog.covered_points(self) -> Set<Point> {
  claim every point: Point { result.has(point) == @covers(point) }

  var points = Set<Point>()
  for record in @records {
    if record.sample.scope == :general { points.add(record.situation.point) }
  }

  points
}

// Returns, for each point that has samples, the tokens that they found or list.
pub fn Catalog.tokens_by_point(self) -> Map<Point, Set<Token>> {
  claim every point: Point {
    every token: Token {
      (result.get(point) is some(tokens) and tokens.has(token)) == any record in @records {
        record.situation.point == point
          and (record.situation.found == token or record.listed.has(token))
      }
    }
  }

  var by_point = Map<Point, Set<Token>>()
  for record in @records {
    edit tokens = by_point.get_or_insert(record.situation.point, Set())
    tokens.add(record.situation.found)
    tokens.extend(record.listed)
  }

  by_point
}

fn Record.kinship(self, token: Token) -> Kinship {
  if @situation.found == token { :found } else if @listed.has(token) { :listed } else { :other }
}

pub spec fn Record.speaks_for(self, point: Point, token: Token) -> Bool {
  @situation.point == point
    and (@sample.scope == :general or @situation.found == token or @listed.has(token))
}

pub spec fn Catalog.explains(self, point: Point, token: Token) -> Bool {
  any record in @records { record.speaks_for(point, token) }
}

pub spec fn Catalog.covers(self, point: Point) -> Bool {
  any record in @records {
    record.situation.point == point and record.sample.scope == :general
  }
}

pub spec fn Catalog.is_closest(self, chosen: Int, failure: Situation) -> Bool {
  if @records.find_where(record => record.situation == failure) is some(same) {
    return chosen == same
  }

  0 <= chosen < @records.size and @leads(chosen, failure, @records.size)
}

// Whether a record speaks for the failure, and beats the others that do among the first `count`. A
// tie goes to the earlier one.
spec fn Catalog.leads(self, leader: Int, failure: Situation, count: Int) -> Bool {
  chosen = @records[leader]
  chosen.speaks_for(failure.point, failure.found) and every at in 0..count {
    other = @records[at]
    if other.speaks_for(failure.point, failure.found) {
      (rank(failure, chosen), leader) <= (rank(failure, other), at)
    }
  }
}

// README.md's order of closeness, in which less is closer. It shares no code with `distance`, so
// that a slip in either one shows.
spec fn rank(failure: Situation, record: Record) -> (Int, Int, Int, Int) {
  recorded = record.situation
  shared = common_ending(failure.open_rules, recorded.open_rules)
  (
    if recorded.found == failure.found {
      0
    } else if record.listed.has(failure.found) {
      1
    } else {
      2
    },
    -shared,
    in_just_one(recorded.expected, failure.expected),
    recorded.open_rules.size - shared,
  )
}

// How many names two lists end with alike.
spec fn common_ending(a: [Text], b: [Text]) -> Int {
  if a.is_empty() or b.is_empty() or a[a.size - 1] != b[b.size - 1] { return 0 }
  1 + common_ending(a[..a.size - 1], b[..b.size - 1])
}

spec fn in_just_one(a: [Token], b: [Token]) -> Int {
  a.count(token => not b.has(token)) + b.count(token => not a.has(token))
}

// The earlier parts matter more. The token that was found comes first, because a message is most
// often about that, as in "use = and not ==".
fn distance(failure: Situation, record: Record) -> Distance {
  claim result == rank(failure, record)

  recorded = record.situation
  shared_rules = count_shared_innermost(failure.open_rules, recorded.open_rules)
  (
    Int(record.kinship(failure.found)),
    -shared_rules,
    count_missing(failure.expected, recorded.expected)
      + count_missing(recorded.expected, failure.expected),
    recorded.open_rules.size - shared_rules,
  )
}

fn count_missing(tokens: [Token], others: [Token]) -> Size {
  claim result == tokens.count(token => not others.has(token))

  present = Set.of(others)
  tokens.count(token => not present.has(token))
}

fn count_shared_innermost(a: [Text], b: [Text]) -> Size {
  claim result == common_ending(a, b)

  var shared = 0
  while shared < min(a.size, b.size) and a[a.size - 1 - shared] == b[b.size - 1 - shared] {
    invariant common_ending(a, b)
      == shared + common_ending(a[..a.size - shared], b[..b.size - shared])

    shared += 1
  }

  shared
}

import ./tokens { Token }

// The rules and the expected tokens are separated by spaces.
fn situation(rules: Str, expected: Str, found: Str, line: Int = 1) -> Situation {
  Situation {
    point: Point { line, column: 1, rule: "r", excerpt: "" },
    open_rules: rules.words().map(rule => copy rule),
    expected: expected.words().map(word => Token.literal(word)),
    found: :literal(found),
  }
}

fn catalog_of(situations: [Situation]) -> Catalog {
  var catalog = Catalog()
  for recorded in situations { catalog.record(recorded, Sample { input: "", message: "" }) }
  catalog
}

test "closeness goes by the token found, the innermost rules, the expected tokens, then depth" {
  failure = situation("a b c", "x y", "!")
  ranking = [
    failure,
    situation("z a b c", "x y", "!"),
    situation("z z a b c", "x y", "!"),
    situation("a b c", "x", "!"),
    situation("a b c", "x w", "!"),
    situation("z b c", "x y", "!"),
    situation("a z c", "x y", "!"),
    situation("a b c", "x y", "?"),
  ]

  rest = ranking[each(0..8)..]
  expect catalog_of(rest).closest(failure) == rest[0]
  expect catalog_of(rest.reversed()).closest(failure) == rest[0]
}

test "a tie goes to the earlier sample" {
  tied = [situation("a", "x", "1"), situation("a", "x", "2")]
  expect catalog_of(tied).closest(situation("a", "x", "3")) == tied[0]
  expect catalog_of(tied.reversed()).closest(situation("a", "x", "3")) == tied[1]
}

test "a poor match at the same point beats a perfect one at another" {
  failure = situation("a", "x", "!")
  elsewhere = situation("a", "x", "!", line: 2)
  poor = situation("z", "y", "?")
  expect catalog_of([elsewhere, poor]).closest(failure) == poor
  expect catalog_of([elsewhere]).closest(failure) is none
}

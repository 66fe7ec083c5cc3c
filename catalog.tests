// The rules and the expected tokens are separated by spaces.
fn situation(rules: Str, expected: Str, found: Str, line: Int = 1) -> Situation {
  Situation {
    point: Point { line, column: 1, rule: "r", excerpt: "" },
    open_rules: rules.words().map(rule => copy rule),
    expected: expected.words().map(word => Token.literal(word)),
    found: :literal(found),
  }
}

fn general(recorded: Situation) -> Record {
  Record { sample: Sample { input: "", message: "" }, situation: recorded, listed: [] }
}

fn narrow(recorded: Situation, entries: List<Text> = []) -> Record {
  Record {
    sample: Sample { input: "", message: "", scope: :narrow(entries) },
    situation: recorded,
    listed: entries.map(entry => Token.literal(entry)),
  }
}

fn closest_of(records: [Record], failure: Situation) -> Record? {
  var catalog = Catalog()
  for record in records { catalog.add(record) }
  records[try catalog.closest(failure)]
}

fn catalog_of(situations: [Situation]) -> Catalog {
  var catalog = Catalog()
  for recorded in situations { catalog.add(general(recorded)) }
  catalog
}

fn Catalog.closest_situation(self, failure: Situation) -> Situation? {
  @records[try @closest(failure)].situation
}

test "closeness goes by the token found, the innermost rules, the expected tokens, then depth" {
  failure = situation("a b c", "x y", "!")
  ranking = [
    failure,
    situation("z a b c", "x y", "!"),
    situation("z z a b c", "x y", "!"),
    situation("a b c", "x", "!"),
    situation("a b c", "x w", "!"),
    situation("z b c", "x y", "!"),
    situation("a z c", "x y", "!"),
    situation("a b c", "x y", "?"),
  ]

  rest = ranking[each(0..8)..]
  expect catalog_of(rest).closest_situation(failure) == rest[0]
  expect catalog_of(rest.reversed()).closest_situation(failure) == rest[0]
}

test "a tie goes to the earlier sample" {
  tied = [situation("a", "x", "1"), situation("a", "x", "2")]
  expect catalog_of(tied).closest_situation(situation("a", "x", "3")) == tied[0]
  expect catalog_of(tied.reversed()).closest_situation(situation("a", "x", "3")) == tied[1]
}

test "a poor match at the same point beats a perfect one at another" {
  failure = situation("a", "x", "!")
  elsewhere = situation("a", "x", "!", line: 2)
  poor = situation("z", "y", "?")
  expect catalog_of([elsewhere, poor]).closest_situation(failure) == poor
  expect catalog_of([elsewhere]).closest_situation(failure) is none
}

test "each kind of token is found as itself" {
  kinds: List<Token> = [
    :named("A"),
    :named("B"),
    :literal("A"),
    :literal("B"),
    :stray('A'),
    :stray('B'),
    :end,
  ]
  recorded = kinds.map(found => Situation { ..situation("a", "x", ""), found })
  wanted = recorded[each(0..7)]
  expect catalog_of(recorded).closest_situation(Situation { ..wanted, open_rules: ["z"] }) == wanted
}

test "every shared rule counts, however many there are" {
  shared = "r ".repeat(each(1, 3, 4, 100))
  (nearer, farther) = (situation("z z a {shared}", "y", "!"), situation("b {shared}", "x", "!"))
  expect catalog_of([farther, nearer]).closest_situation(situation("a {shared}", "x", "!"))
    == nearer
}

test "a token that's expected by just one side counts the same on either" {
  failure = situation("a", "x y", "!")
  tied = [situation("a", "x", "!"), situation("a", "x y z", "!")]
  expect catalog_of(tied).closest_situation(failure) == tied[0]
  expect catalog_of(tied.reversed()).closest_situation(failure) == tied[1]
}

test "finding a token beats listing it, which beats a better match of the rest" {
  failure = situation("a b", "x", "!")
  ranking = [
    narrow(situation("z b", "y", "!"), ["!"]),
    general(situation("z", "y", "!")),
    narrow(situation("z b", "y", "?"), ["!"]),
    narrow(situation("z", "y", "?"), ["#", "!"]),
    general(situation("a b", "x", "?")),
  ]

  rest = ranking[each(0..5)..]
  expect closest_of(rest, failure) == rest[0] and closest_of(rest.reversed(), failure) == rest[0]
}

test "a narrow sample speaks for no other token, and at no other point" {
  silent = [
    narrow(situation("a", "x", "?"), ["#"]),
    narrow(situation("a", "x", "!", line: 2)),
    narrow(situation("a", "x", "?", line: 2), ["!"]),
  ]

  expect closest_of(silent, situation("a", "x", "!")) is none
}

test "a tie goes by when the samples were added, and not when their situations were first seen" {
  (one, other) = (situation("a", "x", "1"), situation("a", "x", "2"))
  expect closest_of([narrow(one), general(other), general(one)], situation("a", "x", "3"))
    == general(other)
}

test "each attempt gets the message that suits its mistake" {
  parser = Parser(grammar, samples)
  expect attempts.map(text => parser.check(text)?.message else "valid") == [
    "valid",
    "end the entry with a semicolon",
    "put a comma between items",
    "an amount goes before its item, as in 6 eggs",
    "close the shop's list with }",
    `expected WORD, but found ";"`,
  ]

  expect parser.audit().filter_map(gap => gap.example) == ["buy", "at", "at a", "buy 0"]
}

test "each attempt gets the message that suits its mistake" {
  parser = Parser(grammar, samples)
  expect attempts.map(text => parser.check(text)?.message else "valid") == [
    "valid",
    "end the entry with a semicolon",
    `put a comma before "plums"`,
    "an amount goes before its item, as in 6 eggs",
    "close the list at 1:1 with }",
    `expected WORD, but found ";"`,
    `expected an entry or "}", but found WORD`,
    `"at" is a keyword, so it can't be a shop's WORD`,
    `an entry begins with buy or at, not "sell"`,
  ]

  expect parser.audit().filter_map(gap => gap.example)
    == ["buy", "at", "at a", "at a \{ a", "buy 0"]
}

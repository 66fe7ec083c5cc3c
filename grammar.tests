import ./checks { read_grammar }

test "literals come before named tokens, and each is listed once" {
  (grammar, _) = read_grammar("%token NAME = [a-z]+; list = 'of' NAME (',' NAME)* 'of';")
  expect grammar.tokens == [:literal("of"), :literal(","), :named("NAME"), :end]
}

test "a rule may be used before it's defined" {
  (grammar, _) = read_grammar("a = b; b = 'x' a?;")
  expect grammar.inside(grammar.start_node()) == [0]
  expect grammar.inside(0) == [grammar.rules[1].body]
}

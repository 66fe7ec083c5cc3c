import ./checks { read_grammar }
import ./helpers { complaint }

fn conflict(column: Int, rule: Str, token: Str) -> Text {
  "1:{column} one token of lookahead isn't enough: in {rule}, {token} could mean two things"
}

test "a rule begins with whatever can come first, past its optional parts" {
  (grammar, lookahead) = read_grammar("a = b 'y'* 'z' 'w'; b = 'x' | ;")
  first = lookahead.first[grammar.start_node()].list().map(kind => "{grammar.tokens[kind]}")
  expect first.join(" ") == `"y" "z" "x"`
  expect grammar.rules.map(rule => lookahead.can_be_empty[rule.body]) == [false, true]
}

test "grammars that one token decides are accepted" {
  expect complaint(
    each(
      "a = ;",
      "a = 'x' a | ;",
      "a = '(' a* ')';",
      "a = 'x'+ 'y' 'x'*;",
      "e = t ('+' t)*; t = f ('*' f)*; f = 'n' | '(' e ')';",
    )
  ) == "accepted"
}

test "alternatives can't begin alike" {
  expect complaint("a = 'x' 'y' | b; b = 'z'? 'x';") == conflict(5, "a", `"x"`)
}

test "something optional can't begin like what follows it" {
  expect complaint(each("a = 'x'? 'x';", "a = 'x'* 'y'? 'x';", "a = 'x'+ 'x';"))
    == conflict(5, "a", `"x"`)
  expect complaint("a = ('x' 'x'?)*;") == conflict(10, "a", `"x"`)
  expect complaint("s = 'if' s ('else' s)? | 'go';") == conflict(12, "s", `"else"`)
  expect complaint("a = b ','; b = c; c = 'x' (',' 'x')*;") == conflict(27, "c", `","`)
}

test "there can only be one way to match nothing" {
  expect complaint(each("a = 'x'? | 'y'?;", "a = ()*;"))
    == "1:5 this part of a can match nothing in more than one way"
}

test "left recursion is refused, even behind something optional" {
  expect complaint("e = e '+' 'n' | 'n';") == "1:5 a rule can't begin with itself: e begins with e"
  expect complaint("a = 'x'? b | 'y'; b = a 'z';")
    == "1:10 a rule can't begin with itself: a begins with b begins with a"
}

test "a rule that never ends is refused" {
  expect complaint("a = 'x' b; b = 'y' b;") == "1:12 no input can finish b"
}

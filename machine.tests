import ./fixtures { empty_rules, statements }

fn stuck(text: Str, source: Str = statements) -> Situation {
  (Machine(source).failure(text) else panic("the text is valid")).situation
}

test "valid input has no failure" {
  expect Machine(statements).failure(each("", " # note", "let letter=1; do print f(x, (2+y)); end"))
    is none
}

test "a failure has the open rules, what was expected and what was found" {
  failure = try Machine(statements).failure("do print (x 12); end")
  expect (failure.start, failure.end) == (12, 14)
  expect failure.situation.open_rules == ["program", "statement", "statement", "sum", "term"]
  expect "{failure.situation}" == `expected "+", "(" or ")", but found NUMBER`
  expect "{failure.situation.point}"
    == `grammar line 6, in term: term      = NUMBER | NAME arguments? | "(" sum • ")";`
}

test "the point is past everything optional, whatever was found" {
  expect stuck(
    each("let a = 1", "let a = b )", "let a = f(1) + 2 let", "let a = 1 $")
  ).point.excerpt == `statement = "let" NAME "=" sum • ";"`
}

test "two uses of one token are two points" {
  situations = ["a", "a , a"].map(text => stuck(text, "r = 'a' ',' 'a' ',';"))
  expect situations[0].point != situations[1].point
  expect situations[0] == Situation { ..situations[1], point: situations[0].point }
}

test "a point has the line and the column of its item, counting characters" {
  points =
    Machine("r = 'é' 'a' ('b' 'c')+\r\n\t(('d')) ('e' | 'f') s;\ns = 'g' 'h';").points.values()
  expect points.map(point => "{point.line}:{point.column} {point.rule}")
    == ["1:1 r", "1:9 r", "1:13 r", "1:18 r", "2:4 r", "2:10 r", "2:22 r", "2:23 r", "3:9 s"]
}

test "the check of the points' order notices a shared place and a step backward" {
  at = Point { line: 2, column: 5, rule: "r", excerpt: "" }
  expect in_text_order([at, Point { ..at, column: 6 }, Point { ..at, line: 3, column: 1 }])
  expect not in_text_order([at, Point { ..at, rule: "s", excerpt: "other" }])
  expect not in_text_order([at, Point { ..at, line: 1, column: 9 }])
}

test "both ends of the input are points" {
  expect stuck("", "r = 'a';").point.excerpt == "• r = 'a';"
  expect stuck("a a", "r = 'a';").point.excerpt == "r = 'a' • ;"
  expect "{stuck("a a", "r = 'a' 'b'?;")}" == `expected "b" or the end of the input, but found "a"`
}

test "a character that begins no token is found as itself" {
  expect stuck("print é;").found == :stray('é')
  expect "{stuck("a\u{1b}", "r = 'a' 'b';")}" == `expected "b", but found the character "\u{1b}"`
}

test "a character that can't be seen, or looks like another, is given its code point" {
  expect "{stuck(" \u{feff}a", "r = 'a';")}"
    == "expected \"a\", but found the character \"\u{feff}\" (U+FEFF)"
  expect "{stuck("a\u{37e}", "r = 'a' ';';")}"
    == "expected \";\", but found the character \"\u{37e}\" (U+037E)"
}

test "an earlier mistake is reported before a later stray character" {
  expect stuck("let let $").found == :literal("let")
}

test "whitespace is skipped unless the grammar says otherwise" {
  expect Machine("r = 'a'+;").failure(" a\t\r\na ") is none
  expect stuck("a a", "r = 'a'+; %skip = ;").found == :stray(' ')
  expect stuck("a \n", `r = 'a'+; %token NEWLINE = "\n";`).found == :named("NEWLINE")
}

test "input may nest to any depth" {
  expect stuck("print {"(".repeat(50_000)}1").open_rules.size == 100_002
}

test "checking doesn't go through every use of rules that match nothing" {
  var steps = 0
  failure = try Machine("r = 'a' e0 'b'; {empty_rules}").run("a a", _ => { steps += 1 })
  expect "{failure.situation}" == `expected "b", but found "a"`
  expect steps < 10
}

test "a text that's one token is read as input is" {
  machine = Machine(statements)
  expect ["let", "letter", "12", "$", "é", ""].map(text => machine.sole_token(text))
    == [:literal("let"), :named("NAME"), :named("NUMBER"), :stray('$'), :stray('é'), :end]
  expect machine.sole_token(each("a b", "a1", "$$", " ", " a", "a ", "a# note", "# note")) is none
  expect Machine("r = 'a'; %skip = ;").sole_token(" ") == :stray(' ')
}

import ./fixtures { empty_rules, statements }
import ./lexer { Lexer }
import ./notation { read_notation }

fn stuck(text: Str, source: Str = statements) -> Situation {
  (Machine(source).failure(text) else panic("the text is valid")).situation
}

test "valid input has no failure" {
  expect Machine(statements).failure(each("", " # note", "let letter=1; do print f(x, (2+y)); end"))
    is none
}

test "a failure has the open rules, what was expected and what was found" {
  failure = try Machine(statements).failure("do print (x 12); end")
  expect (failure.start, failure.end) == (12, 14)
  expect failure.situation.open_rules == ["program", "statement", "statement", "sum", "term"]
  expect "{failure.situation}" == `expected "+", "(" or ")", but found NUMBER`
  expect "{failure.situation.point}"
    == `grammar line 6, in term: term      = NUMBER | NAME arguments? | "(" sum • ")";`
}

test "the point is past everything optional, whatever was found" {
  expect stuck(
    each("let a = 1", "let a = b )", "let a = f(1) + 2 let", "let a = 1 $")
  ).point.excerpt == `statement = "let" NAME "=" sum • ";"`
}

test "two uses of one token are two points" {
  situations = ["a", "a , a"].map(text => stuck(text, "r = 'a' ',' 'a' ',';"))
  expect situations[0].point != situations[1].point
  expect situations[0] == Situation { ..situations[1], point: situations[0].point }
}

test "a point has the line and the column of its item, counting characters" {
  points =
    Machine("r = 'é' 'a' ('b' 'c')+\r\n\t(('d')) ('e' | 'f') s;\ns = 'g' 'h';").points.values()
  expect points.map(point => "{point.line}:{point.column} {point.rule}")
    == ["1:1 r", "1:9 r", "1:13 r", "1:18 r", "2:4 r", "2:10 r", "2:22 r", "2:23 r", "3:9 s"]
}

test "the check of the points' order notices a shared place and a step backward" {
  at = Point { line: 2, column: 5, rule: "r", excerpt: "" }
  expect in_text_order([at, Point { ..at, column: 6 }, Point { ..at, line: 3, column: 1 }])
  expect not in_text_order([at, Point { ..at, rule: "s", excerpt: "other" }])
  expect not in_text_order([at, Point { ..at, line: 1, column: 9 }])
}

test "both ends of the input are points" {
  expect stuck("", "r = 'a';").point.excerpt == "• r = 'a';"
  expect stuck("a a", "r = 'a';").point.excerpt == "r = 'a' • ;"
  expect "{stuck("a a", "r = 'a' 'b'?;")}" == `expected "b" or the end of the input, but found "a"`
}

test "a character that begins no token is found as itself" {
  expect stuck("print é;").found == :stray('é')
  expect "{stuck("a\u{1b}", "r = 'a' 'b';")}" == `expected "b", but found the character "\u{1b}"`
}

test "a character that can't be seen, or looks like another, is given its code point" {
  expect "{stuck(" \u{feff}a", "r = 'a';")}"
    == "expected \"a\", but found the character \"\u{feff}\" (U+FEFF)"
  expect "{stuck("a\u{37e}", "r = 'a' ';';")}"
    == "expected \";\", but found the character \"\u{37e}\" (U+037E)"
}

test "an earlier mistake is reported before a later stray character" {
  expect stuck("let let $").found == :literal("let")
}

test "whitespace is skipped unless the grammar says otherwise" {
  expect Machine("r = 'a'+;").failure(" a\t\r\na ") is none
  expect stuck("a a", "r = 'a'+; %skip = ;").found == :stray(' ')
  expect stuck("a \n", `r = 'a'+; %token NEWLINE = "\n";`).found == :named("NEWLINE")
}

test "input may nest to any depth" {
  expect stuck("print {"(".repeat(50_000)}1").open_rules.size == 100_002
}

test "checking doesn't go through every use of rules that match nothing" {
  var steps = 0
  failure = try Machine("r = 'a' e0 'b'; {empty_rules}").run("a a", _ => { steps += 1 })
  expect "{failure.situation}" == `expected "b", but found "a"`
  expect steps < 10
}

test "a text that's one token is read as input is" {
  machine = Machine(statements)
  expect ["let", "letter", "12", "$", "é", ""].map(text => machine.sole_token(text))
    == [:literal("let"), :named("NAME"), :named("NUMBER"), :stray('$'), :stray('é'), :end]
  expect machine.sole_token(each("a b", "a1", "$$", " ", " a", "a ", "a# note", "# note")) is none
  expect Machine("r = 'a'; %skip = ;").sole_token(" ") == :stray(' ')
}

// Patterns for tokens and for %skip. Five characters are enough to show how any three overlap.
const spacing_patterns: List<Text> = [
  `'\n'`,
  `'\n' | ';'`,
  `'\r'? '\n'`,
  `'\r\n'`,
  `'\n\n'`,
  `'\n'+`,
  `'\n' [ \t]+`,
  `'\nx'`,
  `' '`,
  `' \n\t'`,
  `'\t\r\n '`,
  `[ \t\r]+`,
  `[ \t\r\n]`,
  `[ \t\r\n]+`,
  `[ \t\r]* '\n' [ \t\r\n]*`,
  `' ' | '#' [^\n]* '\n'`,
]

// Returns every text of one to five spaces, tabs, carriage returns and line feeds.
fn whitespace_runs() -> List<Text> {
  var runs = List<Text>(), longest: List<Text> = [""]
  for _ in 0..5 {
    longest = longest.flat_map(run => " \t\r\n".char_list().map(character => "{run}{character}"))
    runs.extend(longest)
  }

  runs
}

// Returns the runs that a pattern matches, when it has no other to compete with.
fn matched_by(pattern: Str, runs: [Text]) -> Set<Text> {
  lexer = Lexer([read_notation("p = {pattern};").definitions[0].parts])
  Set.of(runs.filter(run => {
    var footprints = Footprints {}
    lexer.longest_match(run, 0, edit footprints)?.end == run.size
  }))
}

// Returns the tokens with a line break that are inside a run which is skipped, and isn't a token.
fn swallowed(skipped: Set<Text>, tokens: Map<Text, Text>) -> Set<Text> {
  var names = Set<Text>()
  for run in skipped {
    if tokens.has(run) { continue }
    for end in 0..=run.size {
      for start in 0..end {
        if run[start..end].has('\n') and tokens.get(run[start..end]) is some(name) {
          names.add(name)
        }
      }
    }
  }

  names
}

test "no line break is lost in whitespace, and a grammar is refused only if one could be" {
  set_time_limit(120s)
  runs = whitespace_runs()
  matched = spacing_patterns.map(pattern => matched_by(pattern, runs))
  var tally = Map<Text, Int>()
  for a, first in spacing_patterns {
    for b, second in spacing_patterns {
      source = "r = (A | B)*; %token A = {first}; %token B = {second};"
      _ = Machine(source) catch _ { continue }
      var tokens = Map<Text, Text>()
      for run in matched[b] { tokens[run] = "B" }
      for run in matched[a] { tokens[run] = "A" }

      for c, skip in spacing_patterns {
        at_risk = swallowed(matched[c], tokens)
        machine = Machine("{source}\n  %skip = {skip};") catch error {
          expect (error.line, error.column) == (2, 3)
          expect at_risk.any(name => "{error.problem}".contains("{name} could be skipped"))
          tally.increment("refused")
          continue
        }

        // If a line break is a token by itself, then each one in a valid text is in some token.
        for run in if tokens.has("\n") { runs } else { [] } {
          var kept = 0
          failure = machine.run(run, event => {
            if event is :consumed(lexeme) { kept += run[lexeme.start..lexeme.end].count("\n") }
          })

          expect failure is not none or kept == run.count("\n")
        }

        expect at_risk.is_empty()
        tally.increment("accepted")
      }
    }
  }

  expect tally.size == 2 and tally.all((_, count) => count > 250)
}

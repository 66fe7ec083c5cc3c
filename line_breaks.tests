import ./fixtures { sums }
import ./helpers { complaint, report }
import ./lexer { Footprints }
import ./machine { Machine }
import ./notation { read_notation }
import ./syntax_errors { Parser }

const assignments = "p = (NAME '=' NAME '\\n')*;\n%token NAME = [a-z]+;"
const skip_runs = `%skip = [ \t\r\n]+;`

test "a grammar is refused if %skip could swallow a line break that's a token" {
  reason = "could be skipped, since %skip matches a longer run of whitespace that holds it"
  expect complaint("{assignments}\n{skip_runs}") == "3:1 the token \"\\n\" {reason}"
  expect complaint("{assignments.replace(`'\n'`, "NL")}\n{skip_runs}\n%token NL = '\\n' | ';';")
    == "3:1 the token NL {reason}"
}

test "the token that's named is from a shortest run, even if no rule uses it" {
  tokens = `r = "x"; %token TWO = "\n\n"; %token ONE = "\n";`
  expect complaint(tokens + "\n" + `%skip = [ \n]+;`)
    .starts_with("2:1 the token ONE could be skipped")
}

test "a line break is kept after a space or a carriage return" {
  skip = each("", `%skip = [ \t\r\n];`, `%skip = [ \t\r]+ | "\\\n" | "#" [^\n]*;`)
  parser = Parser("{assignments}\n{skip}")
  expect parser.check(each("a = b \nc = d\n", "a = b\r\nc = d\r\n")) is none
  expect report(parser, "a =\nb\n") == `1:4: expected NAME, but found "\n"`
}

test "a comment may still hold a line break, and a run of whitespace where none is a token" {
  expect Parser("{assignments} %skip = ' ' | '\{' [^}]* '}';").check("a = \{\n} b\n") is none
  expect Parser("{sums}\n{skip_runs}").check("let a = \r\n\n 1;") is none
}

// Patterns for tokens and for %skip. Five characters are enough to show how any three overlap.
const spacing_patterns: List<Text> = [
  `'\n'`,
  `'\n' | ';'`,
  `'\r'? '\n'`,
  `'\r\n'`,
  `'\n\n'`,
  `'\n'+`,
  `'\n' [ \t]+`,
  `'\nx'`,
  `' '`,
  `' \n\t'`,
  `'\t\r\n '`,
  `[ \t\r]+`,
  `[ \t\r\n]`,
  `[ \t\r\n]+`,
  `[ \t\r]* '\n' [ \t\r\n]*`,
  `' ' | '#' [^\n]* '\n'`,
]

// Returns every text of one to five spaces, tabs, carriage returns and line feeds.
fn whitespace_runs() -> List<Text> {
  var runs = List<Text>(), longest: List<Text> = [""]
  for _ in 0..5 {
    longest = longest.flat_map(run => " \t\r\n".char_list().map(character => "{run}{character}"))
    runs.extend(longest)
  }

  runs
}

// Returns the runs that a pattern matches, when it has no other to compete with.
fn matched_by(pattern: Str, runs: [Text]) -> Set<Text> {
  lexer = Lexer([read_notation("p = {pattern};").definitions[0].parts])
  Set.of(runs.filter(run => {
    var footprints = Footprints {}
    lexer.longest_match(run, 0, edit footprints)?.end == run.size
  }))
}

// Returns the tokens with a line break that are inside a run which is skipped, and isn't a token.
fn swallowed(skipped: Set<Text>, tokens: Map<Text, Text>) -> Set<Text> {
  var names = Set<Text>()
  for run in skipped {
    if tokens.has(run) { continue }
    for end in 0..=run.size {
      for start in 0..end {
        if run[start..end].has('\n') and tokens.get(run[start..end]) is some(name) {
          names.add(name)
        }
      }
    }
  }

  names
}

test "no line break is lost in whitespace, and a grammar is refused only if one could be" {
  set_time_limit(120s)
  runs = whitespace_runs()
  matched = spacing_patterns.map(pattern => matched_by(pattern, runs))
  var tally = Map<Text, Int>()
  for a, first in spacing_patterns {
    for b, second in spacing_patterns {
      source = "r = (A | B)*; %token A = {first}; %token B = {second};"
      _ = Machine(source) catch _ { continue }
      var tokens = Map<Text, Text>()
      for run in matched[b] { tokens[run] = "B" }
      for run in matched[a] { tokens[run] = "A" }

      for c, skip in spacing_patterns {
        at_risk = swallowed(matched[c], tokens)
        machine = Machine("{source}\n  %skip = {skip};") catch error {
          expect (error.line, error.column) == (2, 3)
          expect at_risk.any(name => "{error.problem}".contains("{name} could be skipped"))
          tally.increment("refused")
          continue
        }

        // If a line break is a token by itself, then each one in a valid text is in some token.
        for run in if tokens.has("\n") { runs } else { [] } {
          var kept = 0
          failure = machine.run(run, event => {
            if event is :consumed(lexeme) { kept += run[lexeme.start..lexeme.end].count("\n") }
          })

          expect failure is not none or kept == run.count("\n")
        }

        expect at_risk.is_empty()
        tally.increment("accepted")
      }
    }
  }

  expect tally.size == 2 and tally.all((_, count) => count > 250)
}

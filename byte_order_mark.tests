// The tests of a byte order mark, which touches the grammar, the machine and the samples alike.
import ./fixtures { sums }
import ./helpers { complaint, examples_of, narrow, report }
import ./models/choosing { teach }
import ./models/random_grammar { RandomGrammar }
import ./models/trial { Trial }
import ./syntax_errors { Parser, Refusal, Sample, SyntaxError }

const mark = "\u{feff}"
const no_statement = Sample { input: "x = 1;", message: "a statement begins with let or if" }

// Returns why a grammar is refused, or else its gaps.
fn review(source: Str) -> Text {
  parser = Parser(source) catch error { return "{error}" }
  "{parser.audit()}"
}

test "a byte order mark at the start of a text is passed over" {
  var parser = Parser(sums, [no_statement])
  sample = Sample { input: each("{mark}let a = 1;", "{mark}"), message: "wrong" }
  expect parser.check(sample.input) is none
  expect parser.add(sample) fails Refusal.valid(sample)
  expect parser.parse(sample.input).root().start() == 3
}

test "a byte order mark takes no column, though offsets count it" {
  parser = Parser(sums, [no_statement])
  error = try parser.check("{mark}let 1")
  expect "{error}" == "1:5: expected NAME, but found NUMBER" and (error.start, error.end) == (7, 8)
  expect report(parser, mark + each("x", mark)) == "1:1: a statement begins with let or if"
}

test "a byte order mark is still a stray character anywhere else, and in a sample's list" {
  expect report(Parser(sums), "let {mark}")
    == "1:5: expected NAME, but found the character \"{mark}\" (U+FEFF)"
  var parser = Parser(sums, [narrow("let 1", "bad name", [mark])])
  expect report(parser, "let {mark}") == "1:5: bad name"
  expect parser.add(narrow("let", "no name", ["{mark}let"])) fails :bad_entry(_)
}

test "a byte order mark that the grammar matches is read as any character is" {
  expect report(Parser(`r = "\u{feff}" "a";`), "{mark}")
    == `1:2: expected "a", but found the end of the input`
  expect report(Parser(`r = "a"; %skip = "\u{feff}";`), "{mark}")
    == `1:2: expected "a", but found the end of the input`

  parser = Parser(`r = "a" | "\u{feff}b";`)
  expect parser.parse("{mark}b").root().source() == "{mark}b"
  expect parser.parse("{mark}a").root().source() == "a"
}

test "a byte order mark at the start of a grammar is passed over" {
  sample = Sample { input: "if a \{", message: "the block at <opened> is never closed" }
  parser = Parser(mark + sums, [sample])
  expect parser.points() == Parser(sums).points()
  expect report(parser, "{mark}if b \{") == "1:7: the block at 1:6 is never closed"
  expect complaint("{mark}r = a;") == "1:5 a isn't defined"
  expect complaint("{mark}{mark}r = 'a';") == "1:1 expected a name"
}

test "a gap keeps its example if a byte order mark is the only wrong token left" {
  any = `%token ANY = [^\u{feff}];`
  expect examples_of("r = ANY*; {any}") == ["{mark}{mark}"]
  expect examples_of("r = ANY; {any}", [narrow("", "empty")])[0] == "{mark}{mark}"
}

test "on random grammars, a byte order mark in front changes nothing but the offsets" {
  set_time_limit(120s)
  var tally = Map<Text, Int>()
  for seed in 0..1000 {
    source = RandomGrammar(seed).source
    expect review(mark + source) == review(source)

    var trial = Trial.of(seed) else continue
    lessons = teach(edit trial)
    parser = trial.parser
    marked_samples =
      lessons.map(lesson => Sample { ..lesson.sample, input: mark + lesson.sample.input })
    marked = Parser(mark + source, marked_samples)
    expect marked.audit() == parser.audit()

    for text in trial.texts() {
      marked_text = mark + text
      usual = parser.check(text) else {
        (tree, marked_tree) = (parser.parse(text), parser.parse(marked_text))
        expect "{marked_tree}" == "{tree}" and marked_tree.root().start() == tree.root().start() + 3
        tally.increment("valid")
        continue
      }

      expect parser.check(marked_text)
        == SyntaxError { ..usual, start: usual.start + 3, end: usual.end + 3 }
      expect marked.check(text)?.message == usual.message
      tally.increment(if usual.line == 1 { "first line" } else { "later line" })
    }
  }

  expect tally.size == 3 and tally.all((_, count) => count > 1000)
}

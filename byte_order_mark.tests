// The tests of a byte order mark, which touches the grammar, the machine and the samples alike.
import ./models/choosing { teach }
import ./models/random_grammar { RandomGrammar }
import ./models/trial { Trial }
import ./syntax_errors { Parser, Sample, SyntaxError }

// Returns why a grammar is refused, or else its gaps.
fn review(source: Str) -> Text {
  parser = Parser(source) catch error { return "{error}" }
  "{parser.audit()}"
}

test "on random grammars, a byte order mark in front changes nothing but the offsets" {
  set_time_limit(120s)
  mark = "\u{feff}"
  var tally = Map<Text, Int>()
  for seed in 0..1000 {
    source = RandomGrammar(seed).source
    expect review(mark + source) == review(source)

    var trial = Trial.of(seed) else continue
    lessons = teach(edit trial)
    parser = trial.parser
    marked_samples =
      lessons.map(lesson => Sample { ..lesson.sample, input: mark + lesson.sample.input })
    marked = Parser(mark + source, marked_samples)
    expect marked.audit() == parser.audit()

    for text in trial.texts() {
      marked_text = mark + text
      usual = parser.check(text) else {
        (tree, marked_tree) = (parser.parse(text), parser.parse(marked_text))
        expect "{marked_tree}" == "{tree}" and marked_tree.root().start() == tree.root().start() + 3
        tally.increment("valid")
        continue
      }

      expect parser.check(marked_text)
        == SyntaxError { ..usual, start: usual.start + 3, end: usual.end + 3 }
      expect marked.check(text)?.message == usual.message
      tally.increment(if usual.line == 1 { "first line" } else { "later line" })
    }
  }

  expect tally.size == 3 and tally.all((_, count) => count > 1000)
}

// A model of how labels word a message, and the tests that give random grammars labels.
import random
import ../machine { Machine }
import ../syntax_errors { GrammarError, Parser, Sample, Situation, SyntaxError }
import ../tokens { Token }
import ./random_grammar { RandomGrammar, RandomLabel }
import ./trial { Trial }

// Starts from the tokens' own names, and rewrites the list for one label at a time.
fn wording(expected: [Token], labels: [RandomLabel]) -> Text {
  var names: List<Text?> = expected.map(token => some("{token}"))
  for RandomLabel { text, members } in labels {
    places = members.filter_map(member => expected.find(member))
    if places.size < members.size { continue }
    for at in places {
      names[at] = if at == places.min() { some(text) } else { none }
    }
  }

  left = names.filter_map(name => name)
  if left is [only] { return only }
  "{left[..left.size - 1].join(", ")} or {left[left.size - 1]}"
}

// Labels move the points in the grammar's text, so this gives an error the point that it would have
// without them, and leaves out its message.
fn unworded(error: SyntaxError, parser: Parser, plain: Parser) -> SyntaxError {
  at = parser.points().find(error.situation.point) else panic("an error is at a point")
  SyntaxError {
    ..error,
    message: "",
    situation: Situation { ..error.situation, point: plain.points()[at] },
  }
}

// Adds a sample, and says why it's refused, if it is.
fn verdict(edit parser: Parser, sample: Sample) -> Text {
  parser.add(sample) catch refusal {
    return match refusal {
      :conflict(conflict) => "conflicts with {conflict.earlier}"
      :valid(_) | :bad_entry(_) => "{refusal}"
    }
  }

  "accepted"
}

test "on random grammars, labels change the wording as the model does, and nothing else" {
  set_time_limit(120s)
  var tally = Map<Text, Int>()
  for seed in 0..2000 {
    var trial = Trial.of(seed) else continue
    var labels = trial.model.grammar.labels(edit trial.rng)

    // A member that's never expected would be refused.
    for edit label in labels {
      label.members.retain(member => trial.mistakes.any(mistake => mistake.expected.has(member)))
    }

    labels.retain(label => not label.members.is_empty())
    var labeled = Parser(trial.model.grammar.with_labels(labels, edit trial.rng))
    var plain = copy trial.parser
    texts = trial.texts()
    for _ in 0..6 {
      sample = Sample {
        input: texts[trial.rng.below(texts.size)],
        message: "{trial.rng.below(2)}: <expected>",
        scope: if trial.rng.below(4) == 0 {
          :general
        } else {
          :narrow([texts[trial.rng.below(texts.size)]])
        },
      }

      expect verdict(edit labeled, sample) == verdict(edit plain, sample)
    }

    expect labeled.audit().map(gap => (gap.example, gap.explained))
      == plain.audit().map(gap => (gap.example, gap.explained))

    for text in texts {
      usual = plain.check(text) else {
        expect labeled.check(text) is none
        tally.increment("valid")
        continue
      }

      error = try labeled.check(text)
      expect unworded(error, labeled, plain) == SyntaxError { ..usual, message: "" }

      expected = usual.situation.expected
      for (message, defined) in [(error.message, labels), (usual.message, List<RandomLabel>())] {
        expect message == match usual.sample {
          some(sample) => "{sample.message[..1]}: {wording(expected, defined)}"
          none => "expected {wording(expected, defined)}, but found {usual.situation.found}"
        }
      }

      tally.increment(if usual.sample is none { "default" } else { "sample" })
      for members in labels.map(label => label.members).filter(members => members.size > 1) {
        count = members.count(member => expected.has(member))
        if count > 0 {
          tally.increment(if count == members.size { "whole" } else { "partial" })
        }
      }
    }
  }

  expect tally.size == 5 and tally.all((_, count) => count > 1000)
}

test "a random grammar that's refused is refused with labels too" {
  set_time_limit(120s)
  for seed in 0..2000 {
    grammar = RandomGrammar(seed)
    _ = Parser(grammar.source) catch _ {
      var rng = random.new(seed)
      labels = grammar.labels(edit rng)
      expect Parser(grammar.with_labels(labels, edit rng)) fails GrammarError { .. }
      continue
    }
  }
}

test "on random grammars, a label is refused just at its first member that's never expected" {
  set_time_limit(120s)
  var tally = Map<Text, Int>()
  for seed in 0..2000 {
    var trial = Trial.of(seed) else continue
    var ever_expected = Set<Token>()
    for mistake in trial.mistakes { ever_expected.add_all(mistake.expected) }

    for label in trial.model.grammar.labels(edit trial.rng) {
      source = trial.model.grammar.with_labels([label], edit trial.rng)
      idle = label.members.first_where(member => not ever_expected.has(member))
      _ = Machine(source) catch error {
        rest = source.lines()[error.line - 1].char_list()[error.column - 1..]
        expect rest.map(character => "{character}").join("").starts_with("{try idle}")
        expect "{error.problem}".starts_with("no rule uses {try idle},")
        tally.increment("refused")
        continue
      }

      expect idle is none
      tally.increment("accepted")
    }
  }

  expect tally.size == 2 and tally.all((_, count) => count > 100)
}

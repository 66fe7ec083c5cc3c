// Compares the machine, and the examples that are written for it, with the parser's model.
import random
import ../examples { ExampleWriter }
import ../fixtures { empty_rules }
import ../machine { Machine }
import ./parser_model { Model }
import ./random_grammar { Place }
import ./trial { Trial }

test "random grammars are refused, and fail, just as the model says" {
  set_time_limit(120s)
  var tally = Map<Text, Int>()
  for seed in 0..6000 {
    model = Model(seed)
    machine = Machine(model.grammar.source) catch error {
      tally.increment(model.confirm(error))
      continue
    }

    for rule in 0..model.grammar.rules.size {
      expect model.is_used(rule) and model.can_finish(rule)
    }

    var rng = random.new(seed)
    places = Set.of(model.mistakes(machine, edit rng).map(mistake => mistake.place))
    expect places.keys().sorted()
      == machine.points.values().map(point => (point.line, point.column))
    tally.increment(
      if model.grammar.groups.is_empty() { "accepted" } else { "accepted, with groups" }
    )
  }

  // The grammars still have every outcome, and often.
  expect tally.size == 6 and tally.all((_, count) => count > 250)
}

test "every failure point of a random grammar gets an example, with the fewest tokens before it" {
  set_time_limit(120s)
  for seed in 0..6000 {
    model = Model(seed)
    machine = Machine(model.grammar.source) catch _ { continue }

    // The model's states come in order of length.
    var fewest = Map<Place, Int>()
    for state in try model.explore(150) {
      _ = fewest.get_or_insert(state.rest[model.stuck_at(state)].place, state.prefix.size)
    }

    writer = ExampleWriter(machine)
    for _, point in machine.points {
      var consumed = 0
      failure = machine.run(try writer.failing_at(point), event => {
        if event is :consumed(_) { consumed += 1 }
      })

      expect failure?.situation.point == point
      expect consumed == fewest[(point.line, point.column)]
    }
  }
}

test "wherever a grammar matches nothing, checking takes steps in proportion to the text" {
  set_time_limit(120s)
  for seed in 0..1000 {
    var trial = Trial.of(seed) else continue
    source = trial.model.grammar.source
    plain = Machine(source)
    at = plain.grammar.nodes[trial.rng.below(plain.grammar.start_node())].offset
    padded = Machine("{source[..at]} e0 {source[at..]} {empty_rules}")
    for mistake in trial.mistakes {
      var tokens = 0, rules = 0
      failure = padded.run(mistake.text, event => match event {
        :consumed(_) => tokens += 1
        :opened(_, _) => rules += 1
        :closed => {}
      })

      // Without left recursion, a token can begin each rule at most once.
      expect failure?.start == mistake.start
      expect rules <= tokens * padded.grammar.rules.size
    }
  }
}

// The setup that most tests on random grammars share.
import random
import ../machine { Machine }
import ../syntax_errors { Parser }
import ./parser_model { Mistake, Model }

// What a test of an accepted random grammar starts with: a parser with no samples, the mistakes
// that the model finds, and the numbers for any further choices.
pub data Trial { model: Model, parser: Parser, mistakes: List<Mistake>, rng: random.Rng }

// Returns none if the seed's grammar is refused.
pub fn Trial.of(seed: Int) -> Trial? {
  model = Model(seed)
  parser = Parser(model.grammar.source) catch _ { return none }
  var rng = random.new(seed)
  mistakes = model.mistakes(Machine(model.grammar.source), edit rng)
  Trial { model, parser, mistakes, rng }
}

pub fn Trial.any_mistake(edit self) -> Mistake { @mistakes[@rng.below(@mistakes.size)] }

// Returns each mistake's text, and what comes before its wrong token, which is often valid.
pub fn Trial.texts(self) -> List<Text> {
  @mistakes.flat_map(mistake => [mistake.text, copy mistake.text[..mistake.start]])
}

// Writes a short input that fails at a given point. It has a word for each token on the shortest
// route there, and may end with one wrong word.
//
// A text is exact if it reads as just those words, each in a shortest spelling. It's padded if a
// separator is read as a token or part of one, so it may show another mistake than the one meant.
import ./joiner { Joiner }
import ./machine { Machine }
import ./routes { Routes }
import ./situation { Point, Situation }
import ./tokens { Token }

pub type ExampleWriter {
  pub readonly machine: read Machine,
  nodes: Map<Point, Size>,
  // A shortest text for each of the lexer's patterns.
  spellings: Map<Size, Text>,
  routes: Routes,
  joiner: Joiner,
}

// An example has to fail at `point`, and not with one of the `avoided` tokens. The `words` lead
// there, and `is_at_end` says that they're valid input, since the point is the end of the input.
type Goal { point: Point, avoided: read Set<Token>, words: List<Str>, is_at_end: Bool }

pub fn ExampleWriter.new(machine: Machine) -> ExampleWriter {
  claim identical(result.machine, machine)

  var nodes = Map<Point, Size>()
  for node, point in machine.points { nodes[point] = node }
  ExampleWriter {
    machine,
    nodes,
    spellings: machine.grammar.lexer.spellings(),
    routes: Routes(machine.grammar),
    joiner: Joiner(machine),
  }
}

// Returns an input that fails at the point, with a wrong token that isn't one of those to avoid.
// It prefers, in this order:
// 1. The usual text, if it's exact. A narrow sample changes only its wrong token where it can, so
//    an author sees much the same example from one audit to the next.
// 2. Any other exact text.
// 3. The usual text, though it's padded. For some points, nothing else keeps the words apart.
pub fn ExampleWriter.failing_at(self, point: Point, avoided: Set<Token> = Set()) -> Text? {
  claim if result is some(text) { @fails_avoiding(text, point, avoided) }

  node = try @nodes.get(point)
  words = (try @routes.kinds_before(node)).map(kind => @spellings[kind][..])
  goal = Goal { point, avoided, words, is_at_end: node == @machine.grammar.end_node() }
  usual = @usual_text(goal)
  if usual is some(text) and @is_exact(text, goal) { return text }
  @exact_text(goal) else usual
}

pub spec fn ExampleWriter.fails_avoiding(
  self,
  text: Str,
  point: Point,
  avoided: Set<Token>,
) -> Bool {
  @machine.failure(text) is some(failure)
    and failure.situation.point == point
    and not avoided.has(failure.situation.found)
}

// Returns the first text that fails at the point, however its separators are read, with its wrong
// token changed if that's to be avoided.
fn ExampleWriter.usual_text(self, goal: Goal) -> Text? {
  claim if result is some(text) { @fails_avoiding(text, goal.point, goal.avoided) }

  // An input that just stops is wrong everywhere but at the end, where any word is wrong.
  endings: List<List<Str>> = if goal.is_at_end {
    @short_words().filter(word => not word.is_empty()).map(word => [word[..]])
  } else {
    [[]]
  }

  first = try @joiner.join(goal.words, text => @fails_at(text, goal.point), endings)
  if goal.avoided.is_empty() { return first }
  failure = @machine.failure(first) else panic("an example fails")
  if not goal.avoided.has(failure.situation.found) { return first }
  @change_wrong_token(first, failure.situation, goal)
}

// `first` is a text that was made from the goal's words, and that fails in the given situation.
fn ExampleWriter.change_wrong_token(self, first: Str, stuck: Situation, goal: Goal) -> Text? {
  claim if result is some(text) { @fails_avoiding(text, goal.point, goal.avoided) }

  var consumed_to = 0
  _ = @machine.run(first, event => if event is :consumed(lexeme) { consumed_to = lexeme.end })
  wrong_words = @words_except(goal.avoided.union(Set.of(stuck.expected)))
  for word in wrong_words {
    parts = [first[..consumed_to], word[..]].filter(part => not part.is_empty())
    changed = @joiner.join(parts, text => @fails_on(text, word, goal.point))
    if changed is not none { return changed }
  }

  // The earlier words may only have stayed apart because nothing came after them.
  for word in wrong_words {
    text = @joiner.join_apart(copy goal.words + [word]) else continue
    if @fails_on(text, word, goal.point) { return text }
  }

  none
}

// Returns the exact text of the words alone if that will do, or else with the first wrong word that
// can be kept exactly apart from them.
fn ExampleWriter.exact_text(self, goal: Goal) -> Text? {
  claim if result is some(text) { @fails_avoiding(text, goal.point, goal.avoided) }

  bare = try @joiner.join_exactly(goal.words)
  var excluded = copy goal.avoided
  if @machine.failure(bare)?.situation is some(stuck) {
    if stuck.point == goal.point and not goal.avoided.has(stuck.found) { return bare }
    excluded.extend(stuck.expected)
  }

  for word in @words_except(excluded) {
    text = @joiner.join_exactly(copy goal.words + [word]) else continue
    if @fails_on(text, word, goal.point) { return text }
  }

  none
}

fn ExampleWriter.is_exact(self, text: Str, goal: Goal) -> Bool {
  rest = @joiner.rest_after(goal.words, text) else return false

  // The words alone would be valid at the end. Elsewhere their wrong token is the end of the input,
  // so they need a wrong word after them only if that's to be avoided.
  needs_wrong_word = goal.is_at_end or goal.avoided.has(:end)
  if needs_wrong_word { @is_shortest_word(rest) } else { rest.is_empty() }
}

// No word is shorter than one character. `spellings` wouldn't show that, since it has no stray
// characters, and just one of a token's shortest spellings.
fn ExampleWriter.is_shortest_word(self, word: Str) -> Bool {
  word.char_count() == 1 or @spellings.any((_, spelling) => spelling == word)
}

fn ExampleWriter.fails_at(self, text: Str, point: Point) -> Bool {
  @machine.failure(text)?.situation.point == point
}

// Returns whether a text fails at the point because of its last token, which is the word's.
fn ExampleWriter.fails_on(self, text: Str, word: Str, point: Point) -> Bool {
  failure = @machine.failure(text) else return false
  failure.situation.point == point
    and failure.end == text.size
    and @machine.sole_token(word) == failure.situation.found
}

// Returns all that an example may end with: a spelling of each pattern, the empty word for the end
// of the input, and one of each set of characters that are read alike, apart from those excluded.
fn ExampleWriter.short_words(self, excluded: Set<Char> = Set()) -> List<Text> {
  characters = @machine.grammar.lexer.distinct_characters(excluded)
  @spellings.values() + [""] + characters.map(character => "{character}")
}

// Returns the short words that are a token other than those excluded, with stray characters last.
fn ExampleWriter.words_except(self, excluded: Set<Token>) -> List<Text> {
  claim every word in result {
    @machine.sole_token(word) is some(token) and not excluded.has(token)
  }

  var characters = Set<Char>()
  for token in excluded {
    if token is :stray(character) { characters.add(character) }
  }

  var words = List<Text>(), strays = List<Text>()
  for word in take @short_words(characters) {
    token = @machine.sole_token(word) else continue
    if excluded.has(token) { continue }
    if token is :stray(_) { strays.push(word) } else { words.push(word) }
  }

  words + strays
}

// Writes a short input that fails at a given point.
import ./joiner { Joiner }
import ./machine { Machine }
import ./routes { Routes }
import ./situation { Point, Situation }
import ./tokens { Token }

pub type ExampleWriter {
  pub readonly machine: read Machine,
  nodes: Map<Point, Size>,
  spellings: Map<Size, Text>,
  joiner: Joiner,
  routes: Routes,
}

pub fn ExampleWriter.new(machine: Machine) -> ExampleWriter {
  claim identical(result.machine, machine)

  var nodes = Map<Point, Size>()
  for node, point in machine.points { nodes[point] = node }
  ExampleWriter {
    machine,
    nodes,
    spellings: machine.grammar.lexer.spellings(),
    joiner: Joiner(machine),
    routes: Routes(machine.grammar),
  }
}

// Returns an input that fails at the point, with a wrong token that isn't one of those to avoid.
pub fn ExampleWriter.failing_at(self, point: Point, avoided: Set<Token> = Set()) -> Text? {
  claim if result is some(text) { @fails_avoiding(text, point, avoided) }

  node = try @nodes.get(point)
  words = (try @routes.kinds_before(node)).map(kind => @spellings[kind])

  // An input that just stops is wrong everywhere but at the end, which needs something extra.
  is_at_end = node == @machine.grammar.end_node()
  draft = @draft(point, words, if is_at_end { @extras() } else { [List<Text>()] }, avoided)
  if draft is some(text) and @joiner.rest_after(words, text) is some(rest) {
    is_exact = if is_at_end or avoided.has(:end) {
      @is_shortest_word(rest)
    } else {
      rest.is_empty()
    }

    if is_exact { return text }
  }

  @exactly_failing_at(point, words, avoided) else draft
}

// Returns the first input that fails as it should, however its separators are read. One may become
// a token or part of one, and for some points that's the only way to keep the words apart.
fn ExampleWriter.draft(
  self,
  point: Point,
  words: [Text],
  endings: [List<Text>],
  avoided: Set<Token>,
) -> Text? {
  claim if result is some(text) { @fails_avoiding(text, point, avoided) }

  usual = try @joiner.join(words, text => @machine.failure(text)?.situation.point == point, endings)
  if avoided.is_empty() { return usual }
  failure = @machine.failure(usual) else panic("an example fails")
  if not avoided.has(failure.situation.found) { return usual }
  @change_wrong_token(usual, words, failure.situation, avoided)
}

pub spec fn ExampleWriter.fails_avoiding(
  self,
  text: Str,
  point: Point,
  avoided: Set<Token>,
) -> Bool {
  @machine.failure(text) is some(failure)
    and failure.situation.point == point
    and not avoided.has(failure.situation.found)
}

// `usual` is an example that was made from the words, and that fails in the given situation.
fn ExampleWriter.change_wrong_token(
  self,
  usual: Str,
  words: [Text],
  stuck: Situation,
  avoided: Set<Token>,
) -> Text? {
  claim if result is some(text) { @fails_avoiding(text, stuck.point, avoided) }

  var consumed_to = 0
  _ = @machine.run(usual, event => if event is :consumed(lexeme) { consumed_to = lexeme.end })
  endings = @words_except(avoided.union(Set.of(stuck.expected)))
  for (word, token) in endings {
    parts = [copy usual[..consumed_to], word].filter(part => not part.is_empty())
    if @joiner.join(parts, text => @ends_wrongly(text, stuck.point, token)) is some(text) {
      return text
    }
  }

  // The earlier words may only have stayed apart because nothing came after them.
  for (word, token) in endings {
    text = @joiner.join_apart(copy words + [word]) else continue
    if @ends_wrongly(text, stuck.point, token) { return text }
  }

  none
}

// Returns an input that reads as just the words, and one wrong token more if it needs that.
fn ExampleWriter.exactly_failing_at(
  self,
  point: Point,
  words: [Text],
  avoided: Set<Token>,
) -> Text? {
  claim if result is some(text) { @fails_avoiding(text, point, avoided) }

  bare = try @joiner.join_exactly(words)
  var excluded = copy avoided
  if @machine.failure(bare)?.situation is some(stuck) {
    if stuck.point == point and not avoided.has(stuck.found) { return bare }
    excluded.extend(stuck.expected)
  }

  for (word, token) in @words_except(excluded) {
    text = @joiner.join_exactly(copy words + [word]) else continue
    if @ends_wrongly(text, point, token) { return text }
  }

  none
}

fn ExampleWriter.is_shortest_word(self, word: Str) -> Bool {
  word.char_count() == 1 or @spellings.any((_, spelling) => spelling == word)
}

// Returns whether a text fails at the point because of its last token, which is the given one.
fn ExampleWriter.ends_wrongly(self, text: Str, point: Point, token: Token) -> Bool {
  failure = @machine.failure(text) else return false
  failure.situation.point == point and failure.situation.found == token and failure.end == text.size
}

// Returns short spellings of every other kind of token, with the stray characters last.
fn ExampleWriter.words_except(self, excluded: Set<Token>) -> List<(Text, Token)> {
  claim every word in result { not excluded.has(word.1) }

  strays = Set.of(excluded.filter_map(token => if token is :stray(character) {
    some(character)
  } else {
    none
  }))

  characters = @machine.grammar.lexer.distinct_characters(strays).map(character => "{character}")
  var words = List<(Text, Token)>()
  for word in @spellings.values() + [""] + characters {
    if @machine.sole_token(word) is some(token) and not excluded.has(token) {
      words.push((word, token))
    }
  }

  words.sorted_by(((_, token)) => token is :stray(_))
}

fn ExampleWriter.extras(self) -> List<List<Text>> {
  characters = @machine.grammar.lexer.distinct_characters().map(character => "{character}")
  (@spellings.values() + characters).map(word => [word])
}

// Writes a short input that fails at a given point.
import ./lexer { Footprints }
import ./machine { Machine }
import ./routes { Routes }
import ./situation { Point, Situation }
import ./tokens { Token, byte_order_mark }

const usual_separators: List<Text> = [" ", "", "\n", "\t"]

pub type ExampleWriter {
  pub readonly machine: read Machine,
  nodes: Map<Point, Size>,
  spellings: Map<Size, Text>,
  // What's put between tokens. Each is tried, since a grammar may skip any whitespace, nothing, or
  // something else.
  separators: List<Text>,
  routes: Routes,
}

pub fn ExampleWriter.new(machine: Machine) -> ExampleWriter {
  claim identical(result.machine, machine)

  var nodes = Map<Point, Size>()
  for node, point in machine.points { nodes[point] = node }

  // The pattern in the place of the end of the input is the one for what's skipped.
  skipped = machine.grammar.lexer.variants(machine.grammar.end_kind())
  ExampleWriter {
    machine,
    nodes,
    spellings: machine.grammar.lexer.spellings(),
    separators: usual_separators + skipped,
    routes: Routes(machine.grammar),
  }
}

// Returns an input that fails at the point, with a wrong token that isn't one of those to avoid.
pub fn ExampleWriter.failing_at(self, point: Point, avoided: Set<Token> = Set()) -> Text? {
  claim if result is some(text) { @fails_avoiding(text, point, avoided) }

  node = try @nodes.get(point)
  words = (try @routes.kinds_before(node)).map(kind => @spellings[kind])

  // An input that just stops is wrong everywhere but at the end, which needs something extra.
  is_at_end = node == @machine.grammar.end_node()
  draft = @draft(point, words, if is_at_end { @extras() } else { [List<Text>()] }, avoided)
  if draft is some(text) and @rest_after(words, text) is some(rest) {
    is_exact = if is_at_end or avoided.has(:end) {
      @is_shortest_word(rest)
    } else {
      rest.is_empty()
    }

    if is_exact { return text }
  }

  @exactly_failing_at(point, words, avoided) else draft
}

// Returns the first input that fails as it should, however its separators are read. One may become
// a token or part of one, and for some points that's the only way to keep the words apart.
fn ExampleWriter.draft(
  self,
  point: Point,
  words: [Text],
  endings: [List<Text>],
  avoided: Set<Token>,
) -> Text? {
  claim if result is some(text) { @fails_avoiding(text, point, avoided) }

  usual = try @join_failing_at(point, words, endings)
  if avoided.is_empty() { return usual }
  failure = @machine.failure(usual) else panic("an example fails")
  if not avoided.has(failure.situation.found) { return usual }
  @change_wrong_token(usual, words, failure.situation, avoided)
}

pub spec fn ExampleWriter.fails_avoiding(
  self,
  text: Str,
  point: Point,
  avoided: Set<Token>,
) -> Bool {
  @machine.failure(text) is some(failure)
    and failure.situation.point == point
    and not avoided.has(failure.situation.found)
}

// The tokens are chosen from the grammar, but their spellings may run together, so each candidate
// is parsed to see that it does fail at the point.
fn ExampleWriter.join_failing_at(
  self,
  point: Point,
  words: [Text],
  endings: [List<Text>],
) -> Text? {
  claim if result is some(text) { @machine.failure(text)?.situation.point == point }

  for separator in @separators {
    for ending in endings {
      text = (copy words + ending).join(separator)
      if @machine.failure(text)?.situation.point == point { return text }
    }
  }

  // No one separator works throughout. Choosing each by itself is slower, and so comes last.
  for ending in endings {
    text = @join_apart(copy words + ending) else continue
    if @machine.failure(text)?.situation.point == point { return text }
  }

  none
}

// `usual` is an example that was made from the words, and that fails in the given situation.
fn ExampleWriter.change_wrong_token(
  self,
  usual: Str,
  words: [Text],
  stuck: Situation,
  avoided: Set<Token>,
) -> Text? {
  claim if result is some(text) { @fails_avoiding(text, stuck.point, avoided) }

  var consumed_to = 0
  _ = @machine.run(usual, event => if event is :consumed(lexeme) { consumed_to = lexeme.end })
  endings = @words_except(avoided.union(Set.of(stuck.expected)))
  for (word, token) in endings {
    parts = [usual[..consumed_to], word[..]].filter(part => not part.is_empty())
    for separator in @separators {
      text = parts.join(separator)
      if @ends_wrongly(text, stuck.point, token) { return text }
    }
  }

  // The earlier words may only have stayed apart because nothing came after them.
  for (word, token) in endings {
    text = @join_apart(copy words + [word]) else continue
    if @ends_wrongly(text, stuck.point, token) { return text }
  }

  none
}

// Returns an input that reads as just the words, and one wrong token more if it needs that.
fn ExampleWriter.exactly_failing_at(
  self,
  point: Point,
  words: [Text],
  avoided: Set<Token>,
) -> Text? {
  claim if result is some(text) { @fails_avoiding(text, point, avoided) }

  bare = try @join_exactly(words)
  var excluded = copy avoided
  if @machine.failure(bare)?.situation is some(stuck) {
    if stuck.point == point and not avoided.has(stuck.found) { return bare }
    excluded.extend(stuck.expected)
  }

  for (word, token) in @words_except(excluded) {
    text = @join_exactly(copy words + [word]) else continue
    if @ends_wrongly(text, point, token) { return text }
  }

  none
}

// Returns a text that reads as just the words.
fn ExampleWriter.join_exactly(self, words: [Text]) -> Text? {
  for separator in @separators {
    text = words.join(separator)
    if @rest_after(words, text) == "" { return text }
  }

  // A stray byte order mark is only found if something comes before it, even just another one.
  apart = try @join_apart(words)
  for lead in ["", byte_order_mark] + @separators {
    text = lead + apart
    if @rest_after(words, text) == "" { return text }
  }

  none
}

// If a text's first tokens are spelled just as the words are, returns it from the next token on.
fn ExampleWriter.rest_after(self, words: [Text], text: Str) -> Str? {
  var footprints = Footprints {}
  var next = @machine.lexeme_at(text, @machine.origin(text), edit footprints)
  for word in words {
    if text[next.start..next.end] != word { return none }
    next = @machine.lexeme_at(text, next.end, edit footprints)
  }

  text[next.start..]
}

fn ExampleWriter.is_shortest_word(self, word: Str) -> Bool {
  word.char_count() == 1 or @spellings.any((_, spelling) => spelling == word)
}

// Returns whether a text fails at the point because of its last token, which is the given one.
fn ExampleWriter.ends_wrongly(self, text: Str, point: Point, token: Token) -> Bool {
  failure = @machine.failure(text) else return false
  failure.situation.point == point and failure.situation.found == token and failure.end == text.size
}

// Returns short spellings of every other kind of token, with the stray characters last.
fn ExampleWriter.words_except(self, excluded: Set<Token>) -> List<(Text, Token)> {
  claim every word in result { not excluded.has(word.1) }

  strays = Set.of(excluded.filter_map(token => if token is :stray(character) {
    some(character)
  } else {
    none
  }))

  characters = @machine.grammar.lexer.distinct_characters(strays).map(character => "{character}")
  var words = List<(Text, Token)>()
  for word in @spellings.values() + [""] + characters {
    if @machine.sole_token(word) is some(token) and not excluded.has(token) {
      words.push((word, token))
    }
  }

  words.sorted_by(((_, token)) => token is :stray(_))
}

// Follows each word with the first separator that keeps it apart. It works backward, because where
// a token ends depends on all that comes after it.
fn ExampleWriter.join_apart(self, words: [Text]) -> Text? {
  var text = try words.last()
  for word in reverse words[..words.size - 1] {
    text = word + (try @separators.first_where(each => @keeps_apart(word, each, text))) + text
  }

  text
}

fn ExampleWriter.keeps_apart(self, word: Str, separator: Str, rest: Str) -> Bool {
  text = "{word}{separator}{rest}"
  var footprints = Footprints {}
  @machine.lexeme_at(text, 0, edit footprints).end == word.size
    and @machine.lexeme_at(text, word.size, edit footprints).start == text.size - rest.size
}

fn ExampleWriter.extras(self) -> List<List<Text>> {
  characters = @machine.grammar.lexer.distinct_characters().map(character => "{character}")
  (@spellings.values() + characters).map(word => [word])
}

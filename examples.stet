// Writes a short input that fails at a given point.
import ./grammar { Grammar }
import ./lexer { Footprints }
import ./machine { Machine }
import ./situation { Point, Situation }
import ./tokens { Token, byte_order_mark }

// Each rule can double the shortest input, so a small grammar can need more than memory holds.
const max_example_tokens = 10_000
const too_long = max_example_tokens + 1

const usual_separators: List<Text> = [" ", "", "\n", "\t"]

pub type ExampleWriter {
  pub readonly machine: read Machine,
  nodes: Map<Point, Size>,
  spellings: Map<Size, Text>,
  // What's put between tokens. Each is tried, since a grammar may skip any whitespace, nothing, or
  // something else.
  separators: List<Text>,
  // For each node, the fewest tokens that it can match, or `too_long`.
  shortest: List<Size>,
  // For each node but the root, the one around it on the way down that takes the fewest tokens.
  parents: Map<Size, Size>,
}

pub fn ExampleWriter.new(machine: Machine) -> ExampleWriter {
  claim identical(result.machine, machine)

  var nodes = Map<Point, Size>()
  for node, point in machine.points { nodes[point] = node }
  shortest = shortest_lengths(machine.grammar)

  // The pattern in the place of the end of the input is the one for what's skipped.
  skipped = machine.grammar.lexer.variants(machine.grammar.end_kind())
  ExampleWriter {
    machine,
    nodes,
    spellings: machine.grammar.lexer.spellings(),
    separators: usual_separators + skipped,
    parents: find_parents(machine.grammar, shortest),
    shortest,
  }
}

// Returns an input that fails at the point, with a wrong token that isn't one of those to avoid.
pub fn ExampleWriter.failing_at(self, point: Point, avoided: Set<Token> = Set()) -> Text? {
  claim if result is some(text) { @fails_avoiding(text, point, avoided) }

  node = try @nodes.get(point)
  words = try @spell(@nodes_before(node))

  // An input that just stops is wrong everywhere but at the end, which needs something extra.
  is_at_end = node == @machine.grammar.end_node()
  draft = @draft(point, words, if is_at_end { @extras() } else { [List<Text>()] }, avoided)
  if draft is some(text) and @rest_after(words, text) is some(rest) {
    is_exact = if is_at_end or avoided.has(:end) {
      @is_shortest_word(rest)
    } else {
      rest.is_empty()
    }

    if is_exact { return text }
  }

  @exactly_failing_at(point, words, avoided) else draft
}

// Returns the first input that fails as it should, however its separators are read. One may become
// a token or part of one, and for some points that's the only way to keep the words apart.
fn ExampleWriter.draft(
  self,
  point: Point,
  words: [Text],
  endings: [List<Text>],
  avoided: Set<Token>,
) -> Text? {
  claim if result is some(text) { @fails_avoiding(text, point, avoided) }

  usual = try @join_failing_at(point, words, endings)
  if avoided.is_empty() { return usual }
  failure = @machine.failure(usual) else panic("an example fails")
  if not avoided.has(failure.situation.found) { return usual }
  @change_wrong_token(usual, words, failure.situation, avoided)
}

pub spec fn ExampleWriter.fails_avoiding(
  self,
  text: Str,
  point: Point,
  avoided: Set<Token>,
) -> Bool {
  @machine.failure(text) is some(failure)
    and failure.situation.point == point
    and not avoided.has(failure.situation.found)
}

// The tokens are chosen from the grammar, but their spellings may run together, so each candidate
// is parsed to see that it does fail at the point.
fn ExampleWriter.join_failing_at(
  self,
  point: Point,
  words: [Text],
  endings: [List<Text>],
) -> Text? {
  claim if result is some(text) { @machine.failure(text)?.situation.point == point }

  for separator in @separators {
    for ending in endings {
      text = (copy words + ending).join(separator)
      if @machine.failure(text)?.situation.point == point { return text }
    }
  }

  // No one separator works throughout. Choosing each by itself is slower, and so comes last.
  for ending in endings {
    text = @join_apart(copy words + ending) else continue
    if @machine.failure(text)?.situation.point == point { return text }
  }

  none
}

// `usual` is an example that was made from the words, and that fails in the given situation.
fn ExampleWriter.change_wrong_token(
  self,
  usual: Str,
  words: [Text],
  stuck: Situation,
  avoided: Set<Token>,
) -> Text? {
  claim if result is some(text) { @fails_avoiding(text, stuck.point, avoided) }

  var consumed_to = 0
  _ = @machine.run(usual, event => if event is :consumed(lexeme) { consumed_to = lexeme.end })
  endings = @words_except(avoided.union(Set.of(stuck.expected)))
  for (word, token) in endings {
    parts = [usual[..consumed_to], word[..]].filter(part => not part.is_empty())
    for separator in @separators {
      text = parts.join(separator)
      if @ends_wrongly(text, stuck.point, token) { return text }
    }
  }

  // The earlier words may only have stayed apart because nothing came after them.
  for (word, token) in endings {
    text = @join_apart(copy words + [word]) else continue
    if @ends_wrongly(text, stuck.point, token) { return text }
  }

  none
}

// Returns an input that reads as just the words, and one wrong token more if it needs that.
fn ExampleWriter.exactly_failing_at(
  self,
  point: Point,
  words: [Text],
  avoided: Set<Token>,
) -> Text? {
  claim if result is some(text) { @fails_avoiding(text, point, avoided) }

  bare = try @join_exactly(words)
  var excluded = copy avoided
  if @machine.failure(bare)?.situation is some(stuck) {
    if stuck.point == point and not avoided.has(stuck.found) { return bare }
    excluded.extend(stuck.expected)
  }

  for (word, token) in @words_except(excluded) {
    text = @join_exactly(copy words + [word]) else continue
    if @ends_wrongly(text, point, token) { return text }
  }

  none
}

// Returns a text that reads as just the words.
fn ExampleWriter.join_exactly(self, words: [Text]) -> Text? {
  for separator in @separators {
    text = words.join(separator)
    if @rest_after(words, text) == "" { return text }
  }

  // A stray byte order mark is only found if something comes before it, even just another one.
  apart = try @join_apart(words)
  for lead in ["", byte_order_mark] + @separators {
    text = lead + apart
    if @rest_after(words, text) == "" { return text }
  }

  none
}

// If a text's first tokens are spelled just as the words are, returns it from the next token on.
fn ExampleWriter.rest_after(self, words: [Text], text: Str) -> Str? {
  var footprints = Footprints {}
  var next = @machine.lexeme_at(text, @machine.origin(text), edit footprints)
  for word in words {
    if text[next.start..next.end] != word { return none }
    next = @machine.lexeme_at(text, next.end, edit footprints)
  }

  text[next.start..]
}

fn ExampleWriter.is_shortest_word(self, word: Str) -> Bool {
  word.char_count() == 1 or @spellings.any((_, spelling) => spelling == word)
}

// Returns whether a text fails at the point because of its last token, which is the given one.
fn ExampleWriter.ends_wrongly(self, text: Str, point: Point, token: Token) -> Bool {
  failure = @machine.failure(text) else return false
  failure.situation.point == point and failure.situation.found == token and failure.end == text.size
}

// Returns short spellings of every other kind of token, with the stray characters last.
fn ExampleWriter.words_except(self, excluded: Set<Token>) -> List<(Text, Token)> {
  claim every word in result { not excluded.has(word.1) }

  strays = Set.of(excluded.filter_map(token => if token is :stray(character) {
    some(character)
  } else {
    none
  }))

  characters = @machine.grammar.lexer.distinct_characters(strays).map(character => "{character}")
  var words = List<(Text, Token)>()
  for word in @spellings.values() + [""] + characters {
    if @machine.sole_token(word) is some(token) and not excluded.has(token) {
      words.push((word, token))
    }
  }

  words.sorted_by(((_, token)) => token is :stray(_))
}

// Follows each word with the first separator that keeps it apart. It works backward, because where
// a token ends depends on all that comes after it.
fn ExampleWriter.join_apart(self, words: [Text]) -> Text? {
  var text = try words.last()
  for word in reverse words[..words.size - 1] {
    text = word + (try @separators.first_where(each => @keeps_apart(word, each, text))) + text
  }

  text
}

fn ExampleWriter.keeps_apart(self, word: Str, separator: Str, rest: Str) -> Bool {
  text = "{word}{separator}{rest}"
  var footprints = Footprints {}
  @machine.lexeme_at(text, 0, edit footprints).end == word.size
    and @machine.lexeme_at(text, word.size, edit footprints).start == text.size - rest.size
}

fn ExampleWriter.extras(self) -> List<List<Text>> {
  characters = @machine.grammar.lexer.distinct_characters().map(character => "{character}")
  (@spellings.values() + characters).map(word => [word])
}

// Returns nodes that lead up to a failure point if each is matched in turn.
fn ExampleWriter.nodes_before(self, point_node: Size) -> List<Size> {
  var backward = @earlier_siblings(point_node).reversed()

  // The point's sequence is only entered if it consumes something before the point.
  if @parents[point_node] != @machine.grammar.root_node()
      and backward.all(node => @shortest[node] == 0) {
    backward = [@required_part(backward)]
  }

  var node = @parents[point_node]
  while @parents.get(node) is some(parent) {
    backward.append(@earlier_siblings(node).reversed())
    node = parent
  }

  backward.reversed()
}

fn ExampleWriter.earlier_siblings(self, node: Size) -> [Size] {
  :sequence(items) = @machine.grammar.nodes[@parents[node]].shape else return []
  items[..items.find(node) else panic("a node is inside its parent")]
}

// Given nodes that can all be empty, returns the shortest one inside them that can't.
fn ExampleWriter.required_part(self, nodes: [Size]) -> Size {
  var seen = Set.of(nodes), pending = copy nodes, required = List<Size>()
  while pending.pop() is some(node) {
    for inner in @machine.grammar.inside(node) {
      if not seen.add(inner) { continue }
      if @shortest[inner] == 0 { pending.push(inner) } else { required.push(inner) }
    }
  }

  required.min_by(node => @shortest[node])
    else panic("something can be consumed before a failure point")
}

// Returns the words of a shortest match of the nodes, or none if there are too many.
fn ExampleWriter.spell(self, nodes: [Size]) -> List<Text>? {
  if nodes.sum(node => @shortest[node]) > max_example_tokens { return none }
  var words = List<Text>(), pending = nodes.reversed()
  while pending.pop() is some(node) {
    if @shortest[node] == 0 { continue }
    match @machine.grammar.nodes[node].shape {
      :token(kind) => words.push(try @spellings.get(kind))
      :choice(alternatives) => pending.push(try alternatives.min_by(each => @shortest[each]))
      :call(_) | :sequence(_) | :repeat(_) =>
        pending.append(@machine.grammar.inside(node).reversed())
    }
  }

  words
}

fn shortest_lengths(grammar: Grammar) -> List<Size> {
  var shortest = List<Size>.filled(grammar.nodes.size, too_long)
  grammar.settle_outward(node => {
    inner = grammar.inside(node).map(each => shortest[each])
    length = match grammar.nodes[node].shape {
      :token(_) => 1
      :call(_) | :sequence(_) => inner.sum()
      :choice(_) => inner.min() else panic("a choice has alternatives")
      :repeat(_) => 0
    }

    if length >= shortest[node] { return false }
    shortest[node] = length
    true
  })

  shortest
}

fn find_parents(grammar: Grammar, shortest: [Size]) -> Map<Size, Size> {
  var parents = Map<Size, Size>()
  var tokens_before = Map<Size, Int>.of_pairs([(grammar.root_node(), 0)])
  grammar.settle_inward(node => {
    var count = tokens_before[node], has_shrunk = false
    for inner in grammar.inside(node) {
      if count < (tokens_before.get(inner) else Int.max_value()) {
        tokens_before[inner] = count
        parents[inner] = node
        has_shrunk = true
      }

      if grammar.nodes[node].shape is :sequence(_) { count += shortest[inner] }
    }

    has_shrunk
  })

  parents
}

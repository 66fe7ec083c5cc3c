// Finds the longest match among several patterns, with one deterministic automaton for them all.
// Its states also give the short spellings that examples are made from.
import ./notation { Part, Range, last_code_point }

// No match goes on from the dead state.
pub const dead_state = 0
pub const start_state = 1

// How many bytes apart a search leaves its footprints.
const footprint_spacing = 64

// No text holds these code points, so they have a band of their own, which leads nowhere.
const surrogates = Range { low: 0xd800, high: 0xdfff }

// Examples use the earliest of these that will do.
const readable_characters = "abcdefghijklmnopqrstuvwxyz0123456789ABCDEFGHIJKLMNOPQRSTUVWXYZ_?@$ "

pub type Lexer {
  alphabet: Alphabet,
  // A row for each state, with the next state for each band of the alphabet.
  moves: List<u32>,
  // For each state, the first pattern that matches if the text stops there.
  accepted: List<Size?>,
}

pub data Match { pattern: Size, end: Size }

// The (offset, state) pairs that searches of one text have passed through. A search that meets an
// earlier one's footprint can stop, since that one found no match beyond it. Otherwise a text with
// many unclosed comments would be read to its end for each of them.
pub data Footprints { seen: Set<(Size, u32)> = Set() }

// Each pattern is a definition's parts, and has no names in it.
pub fn Lexer.new(patterns: [List<Part>]) -> Lexer {
  var automaton = Automaton {}, entries = List<Size>()
  for index, parts in patterns { entries.push(automaton.add_pattern(parts, index)) }
  var lexer = Lexer { alphabet: Alphabet(automaton), moves: [], accepted: [] }

  // Each of the lexer's states stands for a set of the automaton's nodes.
  var subsets: List<List<Size>> = [[], entries]
  var states = Map<List<Size>, u32>.of_pairs([([], dead_state)])
  while lexer.accepted.size < subsets.size {
    nodes = automaton.closure(subsets[lexer.accepted.size])
    lexer.accepted.push(nodes.filter_map(node => automaton.nodes[node].accepts).min())
    for subset in automaton.targets_by_band(nodes, lexer.alphabet) {
      if not states.has(subset) {
        states[subset] = u32(subsets.size)
        subsets.push(subset)
      }

      lexer.moves.push(states[subset])
    }
  }

  lexer
}

// Returns the longest match at `start` that isn't empty. A tie goes to the earlier pattern. The
// calls that share footprints must be for one text, and none may start inside an earlier match.
pub fn Lexer.longest_match(self, text: Str, start: Size, edit footprints: Footprints) -> Match? {
  require text.is_boundary(start)
  claim if result is some(found) { found.end > start }

  var state: u32 = start_state, offset = start, longest: Match? = none
  while offset < text.size {
    (band, width) = @alphabet.band_at(text, offset)
    state = @next_state(state, band)
    if state == dead_state { break }
    offset += width
    if offset % footprint_spacing < width and not footprints.seen.add((offset, state)) { break }
    if @accepted[state] is some(pattern) { longest = Match { pattern, end: offset } }
  }

  longest
}

// Returns the first pattern that matches the empty text.
pub fn Lexer.empty_pattern(self) -> Size? { @accepted[start_state] }

// Returns whether there's any text for which this pattern is the one that wins.
pub fn Lexer.can_find(self, pattern: Size) -> Bool { @accepted.has(pattern) }

// Returns the pattern that wins for a text which stops in this state.
pub fn Lexer.winner(self, state: u32) -> Size? { @accepted[state] }

pub fn Lexer.state_after_ascii(self, state: u32, byte: u8) -> u32 {
  @next_state(state, @alphabet.ascii_bands[byte])
}

// Returns one character for each set of characters that the patterns treat alike, leaving out
// those that are excluded.
pub fn Lexer.distinct_characters(self, excluded: Set<Char> = Set()) -> List<Char> {
  // The first character that's left in a band is at its start, or just after an excluded one.
  code_points = @alphabet.starts + excluded.map(character => Int(character) + 1)
  candidates =
    readable_characters.char_list() + code_points.filter_map(code_point => Char.of(u32(code_point)))
  var bands = Set<Size>()
  candidates.filter(
    character => not excluded.has(character)
      and bands.add(band_of(@alphabet.starts, Int(character)))
  )
}

// Returns a shortest text for each pattern that can be found.
pub fn Lexer.spellings(self) -> Map<Size, Text> {
  var spellings = Map<Size, Text>()
  @visit_matches((pattern, text) => if not spellings.has(pattern) { spellings[pattern] = text })
  spellings
}

// Returns a text for each state in which a pattern wins, with the shortest first.
pub fn Lexer.variants(self, pattern: Size) -> List<Text> {
  var variants = List<Text>()
  @visit_matches((winner, text) => if winner == pattern { variants.push(text) })
  variants
}

// Visits each state in which a pattern wins, by a breadth-first search, with a shortest text that
// leads there. Like a match, that's never empty.
fn Lexer.visit_matches(self, visit: fn(Size, Str)) {
  characters = @distinct_characters()
  var queue = Deque<(u32, Text)>(), seen = Set<u32>.of([dead_state])
  queue.push_back((start_state, ""))
  while queue.pop_front() is some((state, text)) {
    if not text.is_empty() and @accepted[state] is some(pattern) { visit(pattern, text) }
    for character in characters {
      next = @next_state(state, band_of(@alphabet.starts, Int(character)))
      if seen.add(next) { queue.push_back((next, "{text}{character}")) }
    }
  }
}

fn Lexer.next_state(self, state: u32, band: Size) -> u32 {
  @moves[Int(state) * @alphabet.starts.size + band]
}

// Splits the code points into bands, whose members no pattern tells apart.
type Alphabet { starts: List<Int>, ascii_bands: List<Size> }

fn Alphabet.new(automaton: Automaton) -> Alphabet {
  var edges = Set.of([0, surrogates.low, surrogates.high + 1])
  for node in automaton.nodes {
    for range in node.ranges { edges.extend([range.low, range.high + 1]) }
  }

  starts = edges.keys().filter(edge => edge <= last_code_point).sorted()
  Alphabet { ascii_bands: List.filled_by(128, code_point => band_of(starts, code_point)), starts }
}

fn band_of(starts: [Int], code_point: Int) -> Size {
  starts.partition_point(start => start <= code_point) - 1
}

// Returns the band of the character at an offset, and its width in bytes.
inline fn Alphabet.band_at(self, text: Str, offset: Size) -> (Size, Size) {
  if text[offset] < 128 { return (@ascii_bands[text[offset]], 1) }
  (character, width) = text.bytes.decode_char(offset) else panic("offsets are between characters")
  (band_of(@starts, Int(character)), width)
}

// A nondeterministic automaton, made by Thompson's construction.
type Automaton { nodes: List<Node> = [] }

// A character in `ranges` leads to the next node, and `jumps` are taken without reading one.
type Node { ranges: List<Range> = [], jumps: List<Size> = [], accepts: Size? = none }

type Fragment { entry: Size, exit: Size }

// Returns the node at which the pattern begins.
fn Automaton.add_pattern(edit self, parts: [Part], pattern: Size) -> Size {
  var fragments = List<Fragment>()
  for part in parts {
    entry = @nodes.size
    match part.shape {
      :literal(text) => for character in text.chars {
        @nodes.push(Node { ranges: [Range { low: Int(character), high: Int(character) }] })
      }
      :class(ranges) => @nodes.push(Node { ranges })
      :name(_) => panic("a pattern has no names")
      :sequence(_) | :choice(_) | :repeat(_) => @nodes.push(Node {})
    }

    whole = Fragment { entry, exit: @nodes.size }
    @nodes.push(Node {})
    @connect(part, whole, fragments)
    fragments.push(whole)
  }

  body = fragments[fragments.size - 1]
  @nodes[body.exit].accepts = pattern
  body.entry
}

// Adds the jumps between a part and the parts inside it. The two uses of x in `x x*` share their
// nodes, which is harmless, as either one may be followed by the same things.
fn Automaton.connect(edit self, part: Part, whole: Fragment, fragments: [Fragment]) {
  match part.shape {
    :literal(_) | :class(_) | :name(_) => {}
    :sequence(items) => {
      var previous = whole.entry
      for item in items {
        @nodes[previous].jumps.push(fragments[item].entry)
        previous = fragments[item].exit
      }

      @nodes[previous].jumps.push(whole.exit)
    }
    :choice(alternatives) => for alternative in alternatives {
      @nodes[whole.entry].jumps.push(fragments[alternative].entry)
      @nodes[fragments[alternative].exit].jumps.push(whole.exit)
    }
    :repeat(body) => {
      @nodes[whole.entry].jumps.extend([fragments[body].entry, whole.exit])
      @nodes[fragments[body].exit].jumps.push(whole.entry)
    }
  }
}

// Returns the given nodes and all that their jumps lead to, in order.
fn Automaton.closure(self, starts: [Size]) -> List<Size> {
  var found = Set.of(starts), pending = copy starts
  while pending.pop() is some(node) {
    for target in @nodes[node].jumps {
      if found.add(target) { pending.push(target) }
    }
  }

  found.keys().sorted()
}

// Returns, for each band, the nodes that one of its characters leads to from the given nodes.
fn Automaton.targets_by_band(self, nodes: [Size], alphabet: Alphabet) -> List<List<Size>> {
  var targets = List.filled(alphabet.starts.size, List<Size>())
  for node in nodes {
    for range in @nodes[node].ranges {
      for band in band_of(alphabet.starts, range.low)..=band_of(alphabet.starts, range.high) {
        if targets[band].last() != node + 1 { targets[band].push(node + 1) }
      }
    }
  }

  targets[band_of(alphabet.starts, surrogates.low)].clear()
  targets
}

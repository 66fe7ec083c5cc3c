// Makes up small grammars, each as a text for the package and as plain data for a model.
import random

pub const letters: List<Text> = ["a", "b", "c", "d", "e", "f"]

// A line and a column in the grammar's text.
pub type Place = (Int, Int)

// A model puts `close` after a rule's items, to know which rules are open.
pub type Symbol = letter(Text) | rule(Size) | group(Size) | close(Size)

pub table Suffix | mark: Str {
  once           | ""
  optional       | "?"
  any_number     | "*"
  several        | "+"
}

pub data Item { symbol: Symbol, suffix: Suffix = :once, place: Place = (0, 0) }
pub type Alternatives = List<List<Item>>

// `start` is where the rule's name is, and `end` is where its semicolon is.
pub data Rule { alternatives: Alternatives, start: Place, end: Place }

pub data RandomGrammar {
  source: Text = "",
  rules: List<Rule> = [],
  groups: List<Alternatives> = [],
}

pub fn RandomGrammar.new(seed: Int) -> RandomGrammar {
  var rng = random.new(seed)
  var author = Author { rule_count: 1 + rng.below(3), rng }
  for rule in 0..author.rule_count {
    start = author.write("r{rule} =")
    alternatives = author.write_alternatives(depth: 0)
    end = author.write(";")
    author.grammar.rules.push(Rule { alternatives, start, end })
  }

  author.grammar
}

type Author {
  rule_count: Int,
  rng: random.Rng,
  grammar: RandomGrammar = RandomGrammar {},
  called: Int = 0,
  turn: Int = 0,
}

// Writes some text and a space or a line break, and returns where the text begins.
fn Author.write(edit self, text: Str) -> Place {
  place = place_after(@grammar.source)
  @grammar.source.add(text + if @rng.below(4) == 0 { "\n" } else { " " })
  place
}

// Returns the place of whatever would come after a text.
pub fn place_after(text: Str) -> Place {
  lines = text.split('\n').list()
  (lines.size, lines[lines.size - 1].char_count() + 1)
}

fn Author.write_alternatives(edit self, depth: Int) -> Alternatives {
  var alternatives = Alternatives()
  for index in 0..1 + @rng.below(if @rng.below(4) == 0 { 3 } else { 2 }) {
    if index > 0 { _ = @write("|") }
    var items = List<Item>()
    size = if @rng.below(8) == 0 {
      0
    } else {
      1 + @rng.below(if depth == 0 { 4 } else { 2 })
    }

    for _ in 0..size { items.push(@write_item(depth)) }
    alternatives.push(items)
  }

  alternatives
}

fn Author.write_item(edit self, depth: Int) -> Item {
  suffix = Suffix.all.get(@rng.below(8)) else :once
  if depth < 2 and @rng.below(5) == 0 { return @write_group(depth + 1, suffix) }

  // Left to chance, nearly every large grammar would be refused. So a call is usually of the next
  // rule that has none, and tokens are usually taken in turn.
  if @rng.below(if @called + 1 < @rule_count { 3 } else { 8 }) == 0 {
    is_next = @called + 1 < @rule_count and @rng.below(4) > 0
    if is_next { @called += 1 }
    rule = if is_next { @called } else { @rng.below(@rule_count) }
    return Item { symbol: :rule(rule), suffix, place: @write("r{rule}{suffix.mark}") }
  }

  @turn += if @rng.below(4) == 0 { @rng.below(letters.size) } else { 1 }
  letter = letters[@turn % letters.size]
  Item { symbol: :letter(letter), suffix, place: @write("'{letter}'{suffix.mark}") }
}

fn Author.write_group(edit self, depth: Int, suffix: Suffix) -> Item {
  place = @write("(")
  alternatives = @write_alternatives(depth)
  _ = @write("){suffix.mark}")

  // Parentheses around a single item change nothing.
  if suffix == :once and alternatives is [[only]] { return only }
  @grammar.groups.push(alternatives)
  Item { symbol: :group(@grammar.groups.size - 1), suffix, place }
}

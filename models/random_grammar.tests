// Makes up small grammars, each as a text for the package and as plain data for a model.
import random
import ../tokens { Token, quoted }

// A token, and ways to spell it in an input.
pub data Word { token: Token, spellings: List<Text> }

// The tokens that a grammar may use, and its %token and %skip definitions. Any two spellings stay
// apart with any of the `gaps` between them, so a model needs no lexer. No token begins at `stray`.
pub data Vocabulary { definitions: List<Text>, words: List<Word>, gaps: List<Text>, stray: Char }

fn literals(spellings: Str) -> List<Word> {
  spellings.words().map(spelling => Word { token: :literal(spelling), spellings: [spelling] })
}

fn named(name: Str, spellings: List<Text>) -> List<Word> {
  [Word { token: :named(name), spellings }]
}

const vocabularies: List<Vocabulary> = [
  Vocabulary {
    definitions: [],
    words: literals("a b c d e f"),
    gaps: ["", " ", "\r\n\t"],
    stray: '?',
  },
  // Keywords, operators and comments that begin like other tokens.
  Vocabulary {
    definitions: [
      `%token NAME = [a-z]+;`,
      `%token STRING = '"' [^"]* '"';`,
      `%skip = [ \n] | '//' [^\n]*;`,
    ],
    words: literals("if / =")
      + named("NAME", ["i", "iffy"])
      + literals("==")
      + named("STRING", [`""`, "\"é //\nif\""]),
    gaps: [" ", "\n ", " // if é\n"],
    stray: '"',
  },
  // Nothing is skipped.
  Vocabulary {
    definitions: [`%token DIGIT = [0-9];`, `%token GREEK = [α-ω];`, `%skip = ;`],
    words: literals("é -> 😀 (") + named("DIGIT", ["0", "9"]) + named("GREEK", ["α", "ω"]),
    gaps: [""],
    stray: ' ',
  },
  // Tokens would run together, and what keeps them apart isn't whitespace.
  Vocabulary {
    definitions: [`%skip = '_'*;`, `%token NUMBER = [0-9]+;`, `%token NAME = [a-z] [a-z0-9]*;`],
    words: literals("a ab 1 +") + named("NUMBER", ["0", "11"]) + named("NAME", ["b", "ab1"]),
    gaps: ["_", "__"],
    stray: 'λ',
  },
]

// A line and a column in the grammar's text.
pub type Place = (Int, Int)

// A `group` is in parentheses. A model puts `close` after a rule's items, to know which rules are
// open.
pub type Symbol = word(Word) | rule(Size) | group(Size) | close(OpenRule)

// `first_word` is the position in the input of the word that began the rule, if that's been noted.
pub data OpenRule { rule: Size, first_word: Size? = none }

pub table Suffix | mark: Str {
  once           | ""
  optional       | "?"
  any_number     | "*"
  several        | "+"
}

pub data Item { symbol: Symbol, suffix: Suffix = :once, place: Place = (0, 0) }
pub type Alternatives = List<List<Item>>

// `start` is where the rule's name is, and `end` is where its semicolon is.
pub data Rule { alternatives: Alternatives, start: Place, end: Place }

pub data RandomGrammar {
  vocabulary: Vocabulary,
  source: Text = "",
  // The words that the grammar has: its named tokens, and the literals that a rule uses.
  words: List<Word> = [],
  rules: List<Rule> = [],
  groups: List<Alternatives> = [],
}

pub fn RandomGrammar.new(seed: Int) -> RandomGrammar {
  var rng = random.new(seed)
  vocabulary = vocabularies[rng.below(vocabularies.size)]
  words = vocabulary.words.filter(word => word.token is :named(_))
  var author = Author {
    rule_count: 1 + rng.below(3),
    rng,
    grammar: RandomGrammar { vocabulary, words },
  }

  // The other definitions stand before, between and after the rules.
  var pending = vocabulary.definitions.reversed()
  for rule in 0..author.rule_count {
    if author.rng.below(2) == 0 and pending.pop() is some(definition) {
      _ = author.write(definition)
    }

    start = author.write("r{rule} =")
    alternatives = author.write_alternatives(depth: 0)
    end = author.write(";")
    author.grammar.rules.push(Rule { alternatives, start, end })
  }

  for definition in reverse pending { _ = author.write(definition) }
  author.grammar
}

type Author {
  rule_count: Int,
  rng: random.Rng,
  grammar: RandomGrammar,
  called: Int = 0,
  turn: Int = 0,
}

// Writes some text and a space or a line break, and returns where the text begins.
fn Author.write(edit self, text: Str) -> Place {
  place = place_after(@grammar.source)
  @grammar.source.add(text + if @rng.below(4) == 0 { "\n" } else { " " })
  place
}

// Returns the place of whatever would come after a text.
pub fn place_after(text: Str) -> Place {
  lines = text.split('\n').list()
  (lines.size, lines[lines.size - 1].char_count() + 1)
}

fn Author.write_alternatives(edit self, depth: Int) -> Alternatives {
  var alternatives = Alternatives()
  for index in 0..1 + @rng.below(if @rng.below(4) == 0 { 3 } else { 2 }) {
    if index > 0 { _ = @write("|") }
    var items = List<Item>()
    size = if @rng.below(8) == 0 {
      0
    } else {
      1 + @rng.below(if depth == 0 { 4 } else { 2 })
    }

    for _ in 0..size { items.push(@write_item(depth)) }
    alternatives.push(items)
  }

  alternatives
}

fn Author.write_item(edit self, depth: Int) -> Item {
  suffix = Suffix.all.get(@rng.below(8)) else :once
  if depth < 2 and @rng.below(5) == 0 { return @write_group(depth + 1, suffix) }

  // Left to chance, nearly every large grammar would be refused. So a call is usually of the next
  // rule that has none, and tokens are usually taken in turn.
  if @rng.below(if @called + 1 < @rule_count { 3 } else { 8 }) == 0 {
    is_next = @called + 1 < @rule_count and @rng.below(4) > 0
    if is_next { @called += 1 }
    rule = if is_next { @called } else { @rng.below(@rule_count) }
    return Item { symbol: :rule(rule), suffix, place: @write("r{rule}{suffix.mark}") }
  }

  count = @grammar.vocabulary.words.size
  @turn += if @turn == 0 or @rng.below(4) == 0 { @rng.below(count) } else { 1 }
  word = @grammar.vocabulary.words[@turn % count]
  @grammar.words.push_unique(word)
  Item { symbol: :word(word), suffix, place: @write("{word.token}{suffix.mark}") }
}

fn Author.write_group(edit self, depth: Int, suffix: Suffix) -> Item {
  place = @write("(")
  alternatives = @write_alternatives(depth)
  _ = @write("){suffix.mark}")

  // Parentheses around a single item change nothing.
  if suffix == :once and alternatives is [[only]] { return only }
  @grammar.groups.push(alternatives)
  Item { symbol: :group(@grammar.groups.size - 1), suffix, place }
}

// A label, and the tokens that it stands for.
pub data RandomLabel { text: Text, members: List<Token> }

// Makes up some labels, which have no token in common. Their texts are also the grammar's names.
pub fn RandomGrammar.labels(self, edit rng: random.Rng) -> List<RandomLabel> {
  texts = ["a thing", "r0", "NAME", "\"é\""]
  var tokens = @words.map(word => word.token), by_text = Map<Text, List<Token>>()
  rng.shuffle(edit tokens)
  for token in tokens {
    if texts.get(rng.below(texts.size + 1)) is some(text) {
      by_text.get_or_insert(text, []).push(token)
    }
  }

  by_text.map((text, members) => RandomLabel { text, members })
}

// Returns the grammar's text with each label at the top, at the end or in front of a rule.
pub fn RandomGrammar.with_labels(self, labels: [RandomLabel], edit rng: random.Rng) -> Text {
  var source = copy @source
  for RandomLabel { text, members } in labels {
    at = match rng.below(3) {
      0 => 0
      1 => source.size
      else => source.find_bytes("r{rng.below(@rules.size)} =") else panic("each rule is written")
    }

    source.insert(at, "%label {quoted(text)} = {members.map(token => "{token}").join(" ")};\n")
  }

  source
}

// Returns one of a word's spellings.
pub fn Word.spell(self, edit rng: random.Rng) -> Text { @spellings[rng.below(@spellings.size)] }

// Returns something that may stand between two tokens.
pub fn RandomGrammar.gap(self, edit rng: random.Rng) -> Text {
  @vocabulary.gaps[rng.below(@vocabulary.gaps.size)]
}

// Joins words into a text, where a word is a spelling of one token. Words may run together, and a
// separator may be read as a token or part of one, so several ways are tried. The words are
// borrowed, so that making a list of them for each try doesn't copy every spelling.
import ./lexer { Footprints }
import ./machine { Machine }
import ./tokens { byte_order_mark }

const usual_separators: List<Text> = [" ", "", "\n", "\t"]

// The separators are in order of preference. The last ones are texts that the grammar skips.
pub type Joiner { machine: read Machine, separators: List<Text> }

pub fn Joiner.new(machine: Machine) -> Joiner {
  skipped = machine.grammar.lexer.variants(machine.grammar.skip_pattern)
  Joiner { machine, separators: usual_separators + skipped }
}

// Returns the first text that suits, of those that have the words and then one of the endings. One
// separator throughout is preferred, since that's easier to read and quicker to find.
pub fn Joiner.join(
  self,
  words: [Str],
  suits: pure fn(Str) -> Bool,
  endings: [List<Str>] = [[]],
) -> Text? {
  claim if result is some(text) { suits(text) }

  for separator in @separators {
    for ending in endings {
      text = (copy words + ending).join(separator)
      if suits(text) { return text }
    }
  }

  for ending in endings {
    // Two words have only one place between them, where every separator has been tried.
    if words.size + ending.size <= 2 { continue }
    text = @join_apart(copy words + ending) else continue
    if suits(text) { return text }
  }

  none
}

// Returns a text that reads as just the words.
pub fn Joiner.join_exactly(self, words: [Str]) -> Text? {
  if @join(words, text => @reads_as(words, text)) is some(text) { return text }

  // A stray byte order mark is only found if something comes before it, even just another one.
  if words != [byte_order_mark] { return none }
  texts = ([byte_order_mark] + @separators).map(lead => lead + byte_order_mark)
  try texts.first_where(text => @reads_as(words, text))
}

// Follows each word with the first separator that keeps it apart. It works backward, because where
// a token ends depends on all that comes after it.
pub fn Joiner.join_apart(self, words: [Str]) -> Text? {
  var text: Text = try words.last()
  for word in reverse words[..words.size - 1] {
    text = word + (try @separators.first_where(each => @keeps_apart(word, each, text))) + text
  }

  text
}

fn Joiner.keeps_apart(self, word: Str, separator: Str, rest: Str) -> Bool {
  text = "{word}{separator}{rest}"
  var footprints = Footprints {}
  @machine.lexeme_at(text, 0, edit footprints).end == word.size
    and @machine.lexeme_at(text, word.size, edit footprints).start == text.size - rest.size
}

fn Joiner.reads_as(self, words: [Str], text: Str) -> Bool { @rest_after(words, text) == "" }

// If a text's first tokens are spelled just as the words are, returns it from the next token on.
pub fn Joiner.rest_after(self, words: [Str], text: Str) -> Str? {
  var footprints = Footprints {}
  var next = @machine.lexeme_at(text, @machine.origin(text), edit footprints)
  for word in words {
    if text[next.start..next.end] != word { return none }
    next = @machine.lexeme_at(text, next.end, edit footprints)
  }

  text[next.start..]
}

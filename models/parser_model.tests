// A model of the parser that knows nothing of FIRST or FOLLOW sets. It tries every leftmost
// derivation, and one token of lookahead is enough if no two survive the same token.
import random
import ../machine { Machine }
import ../problems { GrammarError }
import ../tokens { Token }
import ./random_grammar { Alternatives, Item, OpenRule, Place, RandomGrammar, Symbol, Word }

const end_mark = Word { token: :end, spellings: [""] }

pub data Model { grammar: RandomGrammar }

pub fn Model.new(seed: Int) -> Model { Model { grammar: RandomGrammar(seed) } }

// Returns what an item can be rewritten as, or none for a plain word.
fn Model.rewrites(self, item: Item) -> List<List<Item>>? {
  once = Item { ..item, suffix: :once }
  more = Item { ..item, suffix: :any_number }
  match (item.suffix, item.symbol) {
    (:optional, _) => [[], [once]]
    (:any_number, _) => [[], [once, more]]
    (:several, _) => [[once, more]]
    (:once, :rule(rule)) => @grammar.rules[rule].alternatives.map(
      items => items + [Item { symbol: :close(OpenRule { rule }) }]
    )
    (:once, :group(group)) => @grammar.groups[group]
    (:once, :close(_)) => [[]]
    (:once, :word(_)) => none
  }
}

// Returns each way to rewrite the items until they begin with a word or are gone, or none if
// there's no end to that.
fn Model.openings(self, items: [Item]) -> List<List<Item>>? {
  var done = List<List<Item>>(), pending: List<List<Item>> = [items], steps = 0
  while pending.pop() is some(form) {
    steps += 1
    if steps > 300 { return none }
    if form.first() is some(head) and @rewrites(head) is some(rewrites) {
      for rewrite in rewrites { pending.push(rewrite + form[1..]) }
    } else {
      done.push(form)
    }
  }

  done
}

// Returns whether an item matches any input, or without words, the empty input. If it does, then it
// has a match in which no rule is inside itself.
fn Model.can_match(self, item: Item, allows_words: Bool, open: List<Symbol> = []) -> Bool {
  if item.suffix is :optional | :any_number { return true }
  alternatives = @rewrites(Item { symbol: item.symbol }) else return allows_words
  not open.has(item.symbol)
    and alternatives.any(
      items => items.all(inner => @can_match(inner, allows_words, open + [item.symbol]))
    )
}

fn Model.can_be_empty(self, item: Item) -> Bool { @can_match(item, allows_words: false) }

pub fn Model.can_finish(self, rule: Size) -> Bool {
  @can_match(Item { symbol: :rule(rule) }, allows_words: true)
}

// A valid beginning of an input, with the items that are left and the tokens that can come next.
pub data State { prefix: List<Word>, rest: List<Item>, next: Set<Token> = Set() }

fn Model.start(self) -> List<Item> {
  [
    Item { symbol: :rule(0), place: @grammar.rules[0].start },
    Item { symbol: :word(end_mark), place: @grammar.rules[0].end },
  ]
}

// Returns the states nearest the start, or none if a token doesn't decide what to do in one.
pub fn Model.explore(self, limit: Int) -> List<State>? {
  var queue = Deque<State>(), seen = Set<List<Item>>(), states = List<State>()
  queue.push_back(State { prefix: [], rest: @start() })
  while states.size < limit and queue.pop_front() is some(state) {
    var next = Set<Token>()
    for form in try @openings(state.rest) {
      :word(word) = form[0].symbol else panic("an opening begins with a word")
      if not next.add(word.token) { return none }
      if word != end_mark and seen.add(form[1..]) {
        queue.push_back(State { prefix: state.prefix + [word], rest: form[1..] })
      }
    }

    states.push(State { ..state, next })
  }

  states
}

// Returns the position of the first required item of those that are left.
pub fn Model.stuck_at(self, state: State) -> Size {
  state.rest.find_where(item => not @can_be_empty(item)) else panic("the end is required")
}

// Returns the position in the prefix of the word that began the innermost open rule. It derives the
// prefix again, and notes each word in the rules that it opens.
fn Model.opener(self, state: State) -> Size? {
  var rest = @start()
  for at, word in state.prefix {
    form = (try @openings(rest)).first_where(form => form[0].symbol == :word(word))
      else panic("the prefix is valid")
    rest = copy form[1..]
    for edit item in rest {
      if edit item.symbol is :close(open) and open.first_word is none { open.first_word = at }
    }
  }

  (try open_rules_in(rest[@stuck_at(state)..]).last()).first_word
}

// Returns the rules that the items close, with the outermost first.
fn open_rules_in(items: [Item]) -> List<OpenRule> {
  items.reversed().filter_map(item => if item.symbol is :close(open) { some(open) } else { none })
}

// A wrong input. `start` is the offset of its wrong token, and `opened` is where the innermost open
// rule began. The last four fields are its situation, in which `place` stands for the point.
pub data Mistake {
  text: Text,
  start: Size,
  opened: Size,
  place: Place,
  open_rules: List<Text>,
  expected: Set<Token>,
  found: Token,
}

pub fn Mistake.fails_like(self, other: Mistake) -> Bool {
  @place == other.place
    and @open_rules == other.open_rules
    and @expected == other.expected
    and @found == other.found
}

pub fn Model.all_words(self) -> List<Word> {
  stray = @grammar.vocabulary.stray
  @grammar.words + [end_mark, Word { token: :stray(stray), spellings: ["{stray}"] }]
}

// Tries every continuation of a state, and returns the wrong ones.
fn Model.compare(self, machine: Machine, state: State, edit rng: random.Rng) -> List<Mistake> {
  stuck = @stuck_at(state)
  open_rules = open_rules_in(state.rest[stuck..]).map(open => "r{open.rule}")

  var prefix = @grammar.gap(edit rng), starts = List<Size>(), mistakes = List<Mistake>()
  for word in state.prefix {
    starts.push(prefix.size)
    prefix.add(word.spell(edit rng) + @grammar.gap(edit rng))
  }

  opened = @opener(state).map(at => starts[at]) else prefix.size
  for word in @all_words() {
    text = prefix + word.spell(edit rng)
    failure = machine.failure(text)
    if state.next.has(word.token) {
      expect failure is none or (word != end_mark and failure?.start == text.size)
      continue
    }

    found = failure else panic("wrong input was accepted")
    expect (found.start, found.end) == (prefix.size, text.size)
    expect found.opened == opened
    expect found.situation.found == word.token
    expect Set.of(found.situation.expected) == state.next
    expect found.situation.expected.size == state.next.size
    expect (found.situation.point.line, found.situation.point.column) == state.rest[stuck].place
    expect found.situation.open_rules == open_rules

    mistakes.push(Mistake {
      text,
      start: prefix.size,
      opened,
      place: state.rest[stuck].place,
      open_rules,
      expected: state.next,
      found: word.token,
    })
  }

  mistakes
}

pub fn Model.mistakes(self, machine: Machine, edit rng: random.Rng) -> List<Mistake> {
  var mistakes = List<Mistake>()
  for state in @explore(150) else panic("an undecided grammar was accepted") {
    mistakes.append(@compare(machine, state, edit rng))
  }

  mistakes
}

// Returns the rules that the alternatives call, with or without a suffix.
fn Model.calls(self, alternatives: Alternatives) -> List<Size> {
  alternatives.flat_map(items => items.flat_map(item => @calls_of(item)))
}

fn Model.calls_of(self, item: Item) -> List<Size> {
  match item.symbol {
    :rule(rule) => [rule]
    :group(group) => @calls(@grammar.groups[group])
    :word(_) | :close(_) => []
  }
}

pub fn Model.is_used(self, rule: Size) -> Bool {
  var used: List<Size> = [0]
  for _ in @grammar.rules {
    used.append(used.flat_map(caller => @calls(@grammar.rules[caller].alternatives)))
  }

  used.has(rule)
}

// Returns whether a rule can come first in a symbol, past items that may match nothing.
fn Model.begins_with(self, symbol: Symbol, rule: Size, open: List<Symbol> = []) -> Bool {
  if open.has(symbol) { return false }
  for items in @rewrites(Item { symbol }) else [] {
    for item in items {
      if item.symbol == :rule(rule) or @begins_with(item.symbol, rule, open + [symbol]) {
        return true
      }

      if not @can_be_empty(item) { break }
    }
  }

  false
}

// Expects that a refusal's reason is true of the grammar, and returns its kind.
pub fn Model.confirm(self, error: GrammarError) -> Text {
  match error.problem {
    :unused_rule(name) => {
      expect not @is_used(number_of(name))
      expect (error.line, error.column) == @grammar.rules[number_of(name)].start
      "unused"
    }
    :endless_rule(name) => {
      expect not @can_finish(number_of(name))
      expect (error.line, error.column) == @grammar.rules[number_of(name)].start
      "endless"
    }
    :left_recursion(names) => {
      expect @explore(2000) is none and names.size > 1 and names.first() == names.last()
      for at in 1..names.size {
        expect @begins_with(:rule(number_of(names[at - 1])), number_of(names[at]))
      }

      "left-recursive"
    }
    :conflict(_, _) | :ambiguous_empty(_) => {
      expect @explore(2000) is none
      "undecided"
    }
    else => panic("a well-formed grammar was refused: {error}")
  }
}

fn number_of(name: Str) -> Size {
  name.trim_prefix("r").to_int() else panic("{name} isn't a rule")
}

// Compares the machine with a model that knows nothing of FIRST or FOLLOW sets. The model tries
// every leftmost derivation, and one token of lookahead is enough if no two survive the same token.
import random
import ./examples { ExampleWriter }
import ./fixtures { empty_rules }
import ./machine { Machine }
import ./problems { GrammarError }
import ./random_grammar {
  Alternatives, Item, OpenRule, Place, RandomGrammar, RandomLabel, Symbol, Word, place_after,
}
import ./syntax_errors { Parser, Sample, Situation, SyntaxError }
import ./tokens { Token, quoted }

const separators = ascii_set(" _")
const end_mark = Word { token: :end, spellings: [""] }

type Model { grammar: RandomGrammar }

fn Model.new(seed: Int) -> Model { Model { grammar: RandomGrammar(seed) } }

// Returns what an item can be rewritten as, or none for a plain word.
fn Model.rewrites(self, item: Item) -> List<List<Item>>? {
  once = Item { ..item, suffix: :once }
  more = Item { ..item, suffix: :any_number }
  match (item.suffix, item.symbol) {
    (:optional, _) => [[], [once]]
    (:any_number, _) => [[], [once, more]]
    (:several, _) => [[once, more]]
    (:once, :rule(rule)) => @grammar.rules[rule].alternatives.map(
      items => items + [Item { symbol: :close(OpenRule { rule }) }]
    )
    (:once, :group(group)) => @grammar.groups[group]
    (:once, :close(_)) => [[]]
    (:once, :word(_)) => none
  }
}

// Returns each way to rewrite the items until they begin with a word or are gone, or none if
// there's no end to that.
fn Model.openings(self, items: [Item]) -> List<List<Item>>? {
  var done = List<List<Item>>(), pending: List<List<Item>> = [items], steps = 0
  while pending.pop() is some(form) {
    steps += 1
    if steps > 300 { return none }
    if form.first() is some(head) and @rewrites(head) is some(rewrites) {
      for rewrite in rewrites { pending.push(rewrite + form[1..]) }
    } else {
      done.push(form)
    }
  }

  done
}

// Returns whether an item matches any input, or without words, the empty input. If it does, then it
// has a match in which no rule is inside itself.
fn Model.can_match(self, item: Item, allows_words: Bool, open: List<Symbol> = []) -> Bool {
  if item.suffix is :optional | :any_number { return true }
  alternatives = @rewrites(Item { symbol: item.symbol }) else return allows_words
  not open.has(item.symbol)
    and alternatives.any(
      items => items.all(inner => @can_match(inner, allows_words, open + [item.symbol]))
    )
}

fn Model.can_be_empty(self, item: Item) -> Bool { @can_match(item, allows_words: false) }

fn Model.can_finish(self, rule: Size) -> Bool {
  @can_match(Item { symbol: :rule(rule) }, allows_words: true)
}

// A valid beginning of an input, with the items that are left and the tokens that can come next.
type State { prefix: List<Word>, rest: List<Item>, next: Set<Token> = Set() }

fn Model.start(self) -> List<Item> {
  [
    Item { symbol: :rule(0), place: @grammar.rules[0].start },
    Item { symbol: :word(end_mark), place: @grammar.rules[0].end },
  ]
}

// Returns the states nearest the start, or none if a token doesn't decide what to do in one.
fn Model.explore(self, limit: Int) -> List<State>? {
  var queue = Deque<State>(), seen = Set<List<Item>>(), states = List<State>()
  queue.push_back(State { prefix: [], rest: @start() })
  while states.size < limit and queue.pop_front() is some(state) {
    var next = Set<Token>()
    for form in try @openings(state.rest) {
      :word(word) = form[0].symbol else panic("an opening begins with a word")
      if not next.add(word.token) { return none }
      if word != end_mark and seen.add(form[1..]) {
        queue.push_back(State { prefix: state.prefix + [word], rest: form[1..] })
      }
    }

    states.push(State { ..state, next })
  }

  states
}

// Returns the position of the first required item of those that are left.
fn Model.stuck_at(self, state: State) -> Size {
  state.rest.find_where(item => not @can_be_empty(item)) else panic("the end is required")
}

// Returns the position in the prefix of the word that began the innermost open rule. It derives the
// prefix again, and notes each word in the rules that it opens.
fn Model.opener(self, state: State) -> Size? {
  var rest = @start()
  for at, word in state.prefix {
    form = (try @openings(rest)).first_where(form => form[0].symbol == :word(word))
      else panic("the prefix is valid")
    rest = copy form[1..]
    for edit item in rest {
      if edit item.symbol is :close(open) and open.first_word is none { open.first_word = at }
    }
  }

  (try open_rules_in(rest[@stuck_at(state)..]).last()).first_word
}

// Returns the rules that the items close, with the outermost first.
fn open_rules_in(items: [Item]) -> List<OpenRule> {
  items.reversed().filter_map(item => if item.symbol is :close(open) { some(open) } else { none })
}

// A wrong input. `start` is the offset of its wrong token, and `opened` is where the innermost open
// rule began. The last four fields are its situation, in which `place` stands for the point.
data Mistake {
  text: Text,
  start: Size,
  opened: Size,
  place: Place,
  open_rules: List<Text>,
  expected: Set<Token>,
  found: Token,
}

fn Mistake.fails_like(self, other: Mistake) -> Bool {
  @place == other.place
    and @open_rules == other.open_rules
    and @expected == other.expected
    and @found == other.found
}

fn Model.all_words(self) -> List<Word> {
  stray = @grammar.vocabulary.stray
  @grammar.words + [end_mark, Word { token: :stray(stray), spellings: ["{stray}"] }]
}

// Tries every continuation of a state, and returns the wrong ones.
fn Model.compare(self, machine: Machine, state: State, edit rng: random.Rng) -> List<Mistake> {
  stuck = @stuck_at(state)
  open_rules = open_rules_in(state.rest[stuck..]).map(open => "r{open.rule}")

  var prefix = @grammar.gap(edit rng), starts = List<Size>(), mistakes = List<Mistake>()
  for word in state.prefix {
    starts.push(prefix.size)
    prefix.add(word.spell(edit rng) + @grammar.gap(edit rng))
  }

  opened = @opener(state).map(at => starts[at]) else prefix.size
  for word in @all_words() {
    text = prefix + word.spell(edit rng)
    failure = machine.failure(text)
    if state.next.has(word.token) {
      expect failure is none or (word != end_mark and failure?.start == text.size)
      continue
    }

    found = failure else panic("wrong input was accepted")
    expect (found.start, found.end) == (prefix.size, text.size)
    expect found.opened == opened
    expect found.situation.found == word.token
    expect Set.of(found.situation.expected) == state.next
    expect found.situation.expected.size == state.next.size
    expect (found.situation.point.line, found.situation.point.column) == state.rest[stuck].place
    expect found.situation.open_rules == open_rules

    mistakes.push(Mistake {
      text,
      start: prefix.size,
      opened,
      place: state.rest[stuck].place,
      open_rules,
      expected: state.next,
      found: word.token,
    })
  }

  mistakes
}

fn Model.mistakes(self, machine: Machine, edit rng: random.Rng) -> List<Mistake> {
  var mistakes = List<Mistake>()
  for state in @explore(150) else panic("an undecided grammar was accepted") {
    mistakes.append(@compare(machine, state, edit rng))
  }

  mistakes
}

// What a test of an accepted random grammar starts with: a parser with no samples, the mistakes
// that the model finds, and the numbers for any further choices.
data Trial { model: Model, parser: Parser, mistakes: List<Mistake>, rng: random.Rng }

// Returns none if the seed's grammar is refused.
fn Trial.of(seed: Int) -> Trial? {
  model = Model(seed)
  parser = Parser(model.grammar.source) catch _ { return none }
  var rng = random.new(seed)
  mistakes = model.mistakes(Machine(model.grammar.source), edit rng)
  Trial { model, parser, mistakes, rng }
}

fn Trial.any_mistake(edit self) -> Mistake { @mistakes[@rng.below(@mistakes.size)] }

// Returns each mistake's text, and what comes before its wrong token, which is often valid.
fn Trial.texts(self) -> List<Text> {
  @mistakes.flat_map(mistake => [mistake.text, copy mistake.text[..mistake.start]])
}

// Returns the rules that the alternatives call, with or without a suffix.
fn Model.calls(self, alternatives: Alternatives) -> List<Size> {
  alternatives.flat_map(items => items.flat_map(item => @calls_of(item)))
}

fn Model.calls_of(self, item: Item) -> List<Size> {
  match item.symbol {
    :rule(rule) => [rule]
    :group(group) => @calls(@grammar.groups[group])
    :word(_) | :close(_) => []
  }
}

fn Model.is_used(self, rule: Size) -> Bool {
  var used: List<Size> = [0]
  for _ in @grammar.rules {
    used.append(used.flat_map(caller => @calls(@grammar.rules[caller].alternatives)))
  }

  used.has(rule)
}

// Returns whether a rule can come first in a symbol, past items that may match nothing.
fn Model.begins_with(self, symbol: Symbol, rule: Size, open: List<Symbol> = []) -> Bool {
  if open.has(symbol) { return false }
  for items in @rewrites(Item { symbol }) else [] {
    for item in items {
      if item.symbol == :rule(rule) or @begins_with(item.symbol, rule, open + [symbol]) {
        return true
      }

      if not @can_be_empty(item) { break }
    }
  }

  false
}

// Expects that a refusal's reason is true of the grammar, and returns its kind.
fn Model.confirm(self, error: GrammarError) -> Text {
  match error.problem {
    :unused_rule(name) => {
      expect not @is_used(number_of(name))
      expect (error.line, error.column) == @grammar.rules[number_of(name)].start
      "unused"
    }
    :endless_rule(name) => {
      expect not @can_finish(number_of(name))
      expect (error.line, error.column) == @grammar.rules[number_of(name)].start
      "endless"
    }
    :left_recursion(names) => {
      expect @explore(2000) is none and names.size > 1 and names.first() == names.last()
      for at in 1..names.size {
        expect @begins_with(:rule(number_of(names[at - 1])), number_of(names[at]))
      }

      "left-recursive"
    }
    :conflict(_, _) | :ambiguous_empty(_) => {
      expect @explore(2000) is none
      "undecided"
    }
    else => panic("a well-formed grammar was refused: {error}")
  }
}

fn number_of(name: Str) -> Size {
  name.trim_prefix("r").to_int() else panic("{name} isn't a rule")
}

test "random grammars are refused, and fail, just as the model says" {
  set_time_limit(120s)
  var tally = Map<Text, Int>()
  for seed in 0..6000 {
    model = Model(seed)
    machine = Machine(model.grammar.source) catch error {
      tally.increment(model.confirm(error))
      continue
    }

    for rule in 0..model.grammar.rules.size {
      expect model.is_used(rule) and model.can_finish(rule)
    }

    var rng = random.new(seed)
    places = Set.of(model.mistakes(machine, edit rng).map(mistake => mistake.place))
    expect places.keys().sorted()
      == machine.points.values().map(point => (point.line, point.column))
    tally.increment(
      if model.grammar.groups.is_empty() { "accepted" } else { "accepted, with groups" }
    )
  }

  // The grammars still have every outcome, and often.
  expect tally.size == 6 and tally.all((_, count) => count > 250)
}

test "every failure point of a random grammar gets an example, with the fewest tokens before it" {
  set_time_limit(120s)
  for seed in 0..6000 {
    model = Model(seed)
    machine = Machine(model.grammar.source) catch _ { continue }

    // The model's states come in order of length.
    var fewest = Map<Place, Int>()
    for state in try model.explore(150) {
      _ = fewest.get_or_insert(state.rest[model.stuck_at(state)].place, state.prefix.size)
    }

    writer = ExampleWriter(machine)
    for _, point in machine.points {
      var consumed = 0
      failure = machine.run(try writer.failing_at(point), event => {
        if event is :consumed(_) { consumed += 1 }
      })

      expect failure?.situation.point == point
      expect consumed == fewest[(point.line, point.column)]
    }
  }
}

test "wherever a grammar matches nothing, checking takes steps in proportion to the text" {
  set_time_limit(120s)
  for seed in 0..1000 {
    var trial = Trial.of(seed) else continue
    source = trial.model.grammar.source
    plain = Machine(source)
    at = plain.grammar.nodes[trial.rng.below(plain.grammar.start_node())].offset
    padded = Machine("{source[..at]} e0 {source[at..]} {empty_rules}")
    for mistake in trial.mistakes {
      var tokens = 0, rules = 0
      failure = padded.run(mistake.text, event => match event {
        :consumed(_) => tokens += 1
        :opened(_, _) => rules += 1
        :closed => {}
      })

      // Without left recursion, a token can begin each rule at most once.
      expect failure?.start == mistake.start
      expect rules <= tokens * padded.grammar.rules.size
    }
  }
}

// This goes through the public calls alone, and the model says which failures are alike.
test "on random grammars, a message stays at the place where it was taught" {
  set_time_limit(120s)
  var conflicts = 0, lent = 0, unexplained = 0
  for seed in 0..2000 {
    var trial = Trial.of(seed) else continue
    var lessons = List<Lesson>()
    for _ in 0..8 {
      mistake = trial.any_mistake()
      sample = Sample { input: mistake.text, message: "{mistake.place}: {trial.rng.below(3)}" }
      if not offer(Lesson { sample, mistake, listed: [] }, edit trial.parser, edit lessons) {
        conflicts += 1
      }
    }

    covered = Set.of(lessons.map(lesson => lesson.mistake.place))
    for mistake in trial.mistakes {
      error = try trial.parser.check(mistake.text)
      expect trial.parser.parse(mistake.text) fails error
      expect (error.line, error.column) == place_after(mistake.text[..mistake.start])
      if twin_of(mistake, lessons) is some(twin) {
        expect error.message == twin.sample.message
      } else if covered.has(mistake.place) {
        expect error.message.starts_with("{mistake.place}: ")
        lent += 1
      } else {
        expect error.sample is none and error.message == "{error.situation}"
        unexplained += 1
      }
    }

    gaps = Set.of(trial.mistakes.map(mistake => mistake.place)).difference(covered).keys().sorted()
    expect trial.parser.audit().map(gap => (gap.point.line, gap.point.column)) == gaps
  }

  expect conflicts > 100 and lent > 1000 and unexplained > 1000
}

// An accepted sample, with the mistake that it was made from and the tokens that it lists.
data Lesson { sample: Sample, mistake: Mistake, listed: List<Token> }

fn Lesson.speaks_for(self, place: Place, token: Token) -> Bool {
  @mistake.place == place and (@sample.scope == :general or (@listed + [@mistake.found]).has(token))
}

// Narrows the lessons down, by one of README.md's steps at a time.
fn choose(lessons: [Lesson], mistake: Mistake) -> Lesson? {
  var left = lessons.filter(lesson => lesson.speaks_for(mistake.place, mistake.found))
  prefer(edit left, lesson => Int(lesson.mistake.fails_like(mistake)))
  prefer(edit left, lesson => Int(lesson.mistake.found == mistake.found))
  prefer(
    edit left,
    lesson => Int(lesson.mistake.found == mistake.found or lesson.listed.has(mistake.found)),
  )
  for depth in 1..=mistake.open_rules.size {
    innermost = mistake.open_rules.last_items(depth)
    prefer(edit left, lesson => Int(lesson.mistake.open_rules.last_items(depth) == innermost))
  }

  prefer(edit left, lesson => {
    expected = lesson.mistake.expected
    expected.intersection(mistake.expected).size - expected.union(mistake.expected).size
  })

  prefer(edit left, lesson => -lesson.mistake.open_rules.size)
  try left.first()
}

fn prefer(edit lessons: List<Lesson>, score: fn(Lesson) -> Int) {
  best = lessons.map(lesson => score(lesson)).max() else return
  lessons.retain(lesson => score(lesson) == best)
}

// Returns the first lesson that fails just as a mistake does.
fn twin_of(mistake: Mistake, lessons: [Lesson]) -> read Lesson? {
  lessons.first_where(lesson => lesson.mistake.fails_like(mistake))
}

// Expects the parser to accept a lesson's sample unless its twin has another message. Returns
// whether it was accepted, and then it's among the lessons.
fn offer(take lesson: Lesson, edit parser: Parser, edit lessons: List<Lesson>) -> Bool {
  if twin_of(lesson.mistake, lessons) is some(twin)
      and twin.sample.message != lesson.sample.message {
    expect parser.add(lesson.sample) fails :conflict(_)
    return false
  }

  parser.add(lesson.sample)
  lessons.push(lesson)
  true
}

// Tries to add some samples, most of them narrow, and returns those that are accepted.
fn teach(edit trial: Trial) -> List<Lesson> {
  words = trial.model.all_words()
  var lessons = List<Lesson>()
  for _ in 0..12 {
    mistake = trial.any_mistake()
    listed = List.filled_by(trial.rng.below(4), _ => words[trial.rng.below(words.size)])
    entries = listed.map(word => word.spell(edit trial.rng))
    is_general = trial.rng.below(5) == 0
    sample = Sample {
      input: mistake.text,
      message: "{trial.rng.below(2)}: <found> in <opened>",
      scope: if is_general { :general } else { :narrow(entries) },
    }

    tokens = if is_general { List<Token>() } else { listed.map(word => word.token) }
    _ = offer(Lesson { sample, mistake, listed: tokens }, edit trial.parser, edit lessons)
  }

  lessons
}

test "on random grammars, narrow samples and blanks give the messages that the model does" {
  set_time_limit(120s)
  var tally = Map<Text, Int>()
  for seed in 0..2000 {
    var trial = Trial.of(seed) else continue
    lessons = teach(edit trial)
    for mistake in trial.mistakes {
      error = try trial.parser.check(mistake.text)
      lesson = choose(lessons, mistake) else {
        expect error.sample is none and error.message == "{error.situation}"
        tally.increment("default")
        continue
      }

      found = match mistake.found {
        :stray(_) | :end => "{mistake.found}"
        else => quoted(mistake.text[mistake.start..])
      }

      (line, column) = place_after(mistake.text[..mistake.opened])
      expect error.sample == lesson.sample
      expect error.message == "{lesson.sample.message[..1]}: {found} in {line}:{column}"
      tally.increment(
        if lesson.mistake.found == mistake.found {
          "found"
        } else if lesson.listed.has(mistake.found) {
          "listed"
        } else {
          "general"
        }
      )
    }
  }

  expect tally.size == 4 and tally.all((_, count) => count > 1000)
}

test "on random grammars, a gap gives the tokens that have a message, and an example that has none" {
  set_time_limit(120s)
  var changed = 0
  for seed in 0..2000 {
    var trial = Trial.of(seed) else continue
    before = trial.parser.audit()
    lessons = teach(edit trial)
    covered =
      lessons.filter(lesson => lesson.sample.scope == :general).map(lesson => lesson.mistake.place)
    open = before.filter(gap => not covered.has((gap.point.line, gap.point.column)))
    gaps = trial.parser.audit()
    expect gaps.map(gap => gap.point) == open.map(gap => gap.point)

    // The model's words have the named tokens first.
    tokens =
      trial.model.all_words().map(word => word.token).sorted_by(token => token is not :literal(_))
    for at, gap in gaps {
      place = (gap.point.line, gap.point.column)
      expect gap.explained
        == tokens.filter(token => lessons.any(lesson => lesson.speaks_for(place, token)))

      (usual, example) = (try open[at].example, try gap.example)
      (usual_error, error) = (try trial.parser.check(usual), try trial.parser.check(example))
      expect error.situation.point == gap.point and error.sample is none
      if usual_error.sample is none {
        expect example == usual
      } else {
        expect example.starts_with(usual[..usual_error.start].trim_end_chars(separators))
        changed += 1
      }
    }
  }

  expect changed > 250
}

// Starts from the tokens' own names, and rewrites the list for one label at a time.
fn wording(expected: [Token], labels: [RandomLabel]) -> Text {
  var names: List<Text?> = expected.map(token => some("{token}"))
  for RandomLabel { text, members } in labels {
    places = members.filter_map(member => expected.find(member))
    if places.size < members.size { continue }
    for at in places {
      names[at] = if at == places.min() { some(text) } else { none }
    }
  }

  left = names.filter_map(name => name)
  if left is [only] { return only }
  "{left[..left.size - 1].join(", ")} or {left[left.size - 1]}"
}

// Labels move the points in the grammar's text, so this gives an error the point that it would have
// without them, and leaves out its message.
fn unworded(error: SyntaxError, parser: Parser, plain: Parser) -> SyntaxError {
  at = parser.points().find(error.situation.point) else panic("an error is at a point")
  SyntaxError {
    ..error,
    message: "",
    situation: Situation { ..error.situation, point: plain.points()[at] },
  }
}

// Adds a sample, and says why it's refused, if it is.
fn verdict(edit parser: Parser, sample: Sample) -> Text {
  parser.add(sample) catch refusal {
    return match refusal {
      :conflict(conflict) => "conflicts with {conflict.earlier}"
      :valid(_) | :bad_entry(_) => "{refusal}"
    }
  }

  "accepted"
}

test "on random grammars, labels change the wording as the model does, and nothing else" {
  set_time_limit(120s)
  var tally = Map<Text, Int>()
  for seed in 0..2000 {
    var trial = Trial.of(seed) else continue
    var labels = trial.model.grammar.labels(edit trial.rng)

    // A member that's never expected would be refused.
    for edit label in labels {
      label.members.retain(member => trial.mistakes.any(mistake => mistake.expected.has(member)))
    }

    labels.retain(label => not label.members.is_empty())
    var labeled = Parser(trial.model.grammar.with_labels(labels, edit trial.rng))
    var plain = copy trial.parser
    texts = trial.texts()
    for _ in 0..6 {
      sample = Sample {
        input: texts[trial.rng.below(texts.size)],
        message: "{trial.rng.below(2)}: <expected>",
        scope: if trial.rng.below(4) == 0 {
          :general
        } else {
          :narrow([texts[trial.rng.below(texts.size)]])
        },
      }

      expect verdict(edit labeled, sample) == verdict(edit plain, sample)
    }

    expect labeled.audit().map(gap => (gap.example, gap.explained))
      == plain.audit().map(gap => (gap.example, gap.explained))

    for text in texts {
      usual = plain.check(text) else {
        expect labeled.check(text) is none
        tally.increment("valid")
        continue
      }

      error = try labeled.check(text)
      expect unworded(error, labeled, plain) == SyntaxError { ..usual, message: "" }

      expected = usual.situation.expected
      for (message, defined) in [(error.message, labels), (usual.message, List<RandomLabel>())] {
        expect message == match usual.sample {
          some(sample) => "{sample.message[..1]}: {wording(expected, defined)}"
          none => "expected {wording(expected, defined)}, but found {usual.situation.found}"
        }
      }

      tally.increment(if usual.sample is none { "default" } else { "sample" })
      for members in labels.map(label => label.members).filter(members => members.size > 1) {
        count = members.count(member => expected.has(member))
        if count > 0 {
          tally.increment(if count == members.size { "whole" } else { "partial" })
        }
      }
    }
  }

  expect tally.size == 5 and tally.all((_, count) => count > 1000)
}

test "a random grammar that's refused is refused with labels too" {
  set_time_limit(120s)
  for seed in 0..2000 {
    grammar = RandomGrammar(seed)
    _ = Parser(grammar.source) catch _ {
      var rng = random.new(seed)
      labels = grammar.labels(edit rng)
      expect Parser(grammar.with_labels(labels, edit rng)) fails GrammarError { .. }
      continue
    }
  }
}

// Returns why a grammar is refused, or else its gaps.
fn review(source: Str) -> Text {
  parser = Parser(source) catch error { return "{error}" }
  "{parser.audit()}"
}

test "on random grammars, a byte order mark in front changes nothing but the offsets" {
  set_time_limit(120s)
  mark = "\u{feff}"
  var tally = Map<Text, Int>()
  for seed in 0..1000 {
    source = RandomGrammar(seed).source
    expect review(mark + source) == review(source)

    var trial = Trial.of(seed) else continue
    lessons = teach(edit trial)
    parser = trial.parser
    marked_samples =
      lessons.map(lesson => Sample { ..lesson.sample, input: mark + lesson.sample.input })
    marked = Parser(mark + source, marked_samples)
    expect marked.audit() == parser.audit()

    for text in trial.texts() {
      marked_text = mark + text
      usual = parser.check(text) else {
        (tree, marked_tree) = (parser.parse(text), parser.parse(marked_text))
        expect "{marked_tree}" == "{tree}" and marked_tree.root().start() == tree.root().start() + 3
        tally.increment("valid")
        continue
      }

      expect parser.check(marked_text)
        == SyntaxError { ..usual, start: usual.start + 3, end: usual.end + 3 }
      expect marked.check(text)?.message == usual.message
      tally.increment(if usual.line == 1 { "first line" } else { "later line" })
    }
  }

  expect tally.size == 3 and tally.all((_, count) => count > 1000)
}

test "on random grammars, a label is refused just at its first member that's never expected" {
  set_time_limit(120s)
  var tally = Map<Text, Int>()
  for seed in 0..2000 {
    var trial = Trial.of(seed) else continue
    var ever_expected = Set<Token>()
    for mistake in trial.mistakes { ever_expected.add_all(mistake.expected) }

    for label in trial.model.grammar.labels(edit trial.rng) {
      source = trial.model.grammar.with_labels([label], edit trial.rng)
      idle = label.members.first_where(member => not ever_expected.has(member))
      _ = Machine(source) catch error {
        rest = source.lines()[error.line - 1].char_list()[error.column - 1..]
        expect rest.map(character => "{character}").join("").starts_with("{try idle}")
        expect "{error.problem}".starts_with("no rule uses {try idle},")
        tally.increment("refused")
        continue
      }

      expect idle is none
      tally.increment("accepted")
    }
  }

  expect tally.size == 2 and tally.all((_, count) => count > 100)
}

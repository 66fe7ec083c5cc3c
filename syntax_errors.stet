// A parser whose error messages are taught by example. Give it a grammar and some wrong inputs,
// each with a message, and any input that fails the same way gets that message.
//
//     parser = Parser(`pair = "(" "a" ")";`, [Sample { input: "(a", message: "close the bracket" }])
//     if parser.check("(a a") is some(error) { Console.print("{error}") }  // 1:4: close the bracket
//
// README.md describes the notation for grammars.

pub module

import ./blanks
import ./catalog { Catalog, Record }
import ./examples { ExampleWriter }
import ./machine { Machine }
import ./problems
import ./situation
import ./tokens
import ./tree

pub type GrammarError = problems.GrammarError
pub type Problem = problems.Problem
pub type Sample = catalog.Sample
pub type Scope = catalog.Scope
pub type Situation = situation.Situation
pub type Point = situation.Point
pub type Token = tokens.Token
pub type Tree = tree.Tree
pub type Node = tree.Node

pub data SyntaxError {
  // The sample's message with its blanks filled, or if there's no sample, what was expected and
  // what was found. It calls expected tokens by their labels, which `situation` doesn't.
  message: Text,
  // The closest sample that fails at the same point and speaks for the token that was found.
  sample: Sample?,
  situation: Situation,
  // The byte offsets of the token that was found, and its line and column, which count from 1. A
  // byte order mark that was passed over counts in the offsets, but not in the column.
  start: Size,
  end: Size,
  line: Int,
  column: Int,
}

SyntaxError is Shown {
  fn text(self) -> Text { "{@line}:{@column}: {@message}" }
}

// Why a sample was refused.
pub type Refusal = valid(Sample) | conflict(Conflict) | bad_entry(BadEntry)

// `sample` fails in the same situation as `earlier`, but has another message.
pub data Conflict { sample: Sample, earlier: Sample, situation: Situation }

// `entry` is the first bad one in a narrow sample's list. Either it's neither empty nor exactly one
// token, or it's the name of one named token, and `read_as` is the other that it reads as.
pub data BadEntry { sample: Sample, entry: Text, read_as: Token? = none }

Refusal is Shown {
  fn text(self) -> Text {
    match self {
      :valid(sample) => "the sample {tokens.quoted(sample.input)} is valid input"
      :conflict(Conflict { sample, earlier, situation: shared }) => {
        inputs = "{tokens.quoted(earlier.input)} and {tokens.quoted(sample.input)}"
        "the samples {inputs} have different messages, but fail identically ({shared}) at {shared.point}"
      }
      :bad_entry(BadEntry { sample, entry, read_as }) => {
        fault = match read_as {
          some(token) => "reads as {token}: list a spelling of the token {entry}, and not its name"
          none => "isn't exactly one token"
        }

        "the sample {tokens.quoted(sample.input)} lists {tokens.quoted(entry)}, which {fault}"
      }
    }
  }
}

// A failure point with no general sample.
pub data Gap {
  point: Point,
  // A short input that fails there with the default message, ready to become a sample. It's none if
  // no such input was found, as when two tokens would always run together.
  example: Text?,
  // The tokens that have a narrow sample's message there. They're in the order of expected tokens,
  // and then come stray characters by code point.
  explained: List<Token> = [],
}

Gap is Shown {
  fn text(self) -> Text {
    var output = "{@point}"
    if not @explained.is_empty() {
      output.add("  (has a message for {situation.choices(@explained)})")
    }

    if @example is some(example) { output.add("  (try {tokens.quoted(example)})") }
    output
  }
}

pub type Parser { machine: Machine, catalog: Catalog }
  // Each sample is kept with the situation in which it really fails, and the tokens that it lists.
  claim every record in @catalog.records {
    @machine.failure(record.sample.input)?.situation == record.situation
      and record.listed.size == record.sample.entries().size
      and every at, entry in record.sample.entries() {
        @machine.sole_token(entry) == record.listed[at]
      }
  }

  // A sample that lists one named token's name never speaks for another because of it.
  claim every record in @catalog.records {
    every entry in record.sample.entries() {
      if @machine.grammar.kinds.has(:named(entry))
          and @machine.sole_token(entry) is some(:named(name)) {
        name == entry
      }
    }
  }

  // Samples that fail identically have one message.
  claim every record in @catalog.records {
    every other in @catalog.records {
      if record.situation == other.situation { record.sample.message == other.sample.message }
    }
  }

// Reads a grammar, and adds the samples in order. It fails at the first one that's refused.
pub fn Parser.new(grammar: Str, samples: [Sample] = []) -> Parser fails GrammarError | Refusal {
  claim if succeeds {
    every sample in samples { result.recorded_message(sample.input) == sample.message }
  }

  claim if succeeds { result.samples() == samples }
  claim if succeeds { identical(result.machine, Machine(grammar)) }

  // A sample is refused only if it's valid, has a bad entry, or fails like another that has a
  // different message.
  claim if Machine(grammar) returns machine and fails {
    any sample in samples {
      machine.failure(sample.input) is none
        or sample.entries().any(entry => is_bad_entry(machine, entry))
        or any other in samples {
          other.message != sample.message
            and machine.failure(other.input)?.situation == machine.failure(sample.input)?.situation
        }
    }
  }

  var parser = Parser { machine: Machine(grammar), catalog: Catalog() }
  for sample in samples { parser.add(sample) }
  parser
}

// Parses a sample, and records its message for the situation in which it fails. A sample that fails
// just like an earlier one and has the same message is kept too, and speaks for its own tokens.
pub fn Parser.add(edit self, sample: Sample) fails Refusal {
  spec is_valid = (old self).machine.failure(sample.input) is none
  spec has_conflict =
    (old self).recorded_message(sample.input) is some(message) and message != sample.message
  spec first_bad = sample.entries().find_where(entry => is_bad_entry((old self).machine, entry))

  claim fails == (is_valid or has_conflict or first_bad is not none)
  claim if fails { identical(self, old self) }
  claim identical(@machine, old @machine)
  claim if succeeds { @recorded_message(sample.input) == sample.message }
  claim every text: Text {
    if @machine.failure(text) returns _ and (old self).recorded_message(text) is some(message) {
      @recorded_message(text) == message
    }
  }

  // A refusal says what's wrong, and gives the first reason that applies.
  claim if fails :valid(refused) { refused == sample and is_valid }
  claim if fails :conflict(conflict) {
    conflict.sample == sample
      and has_conflict
      and @machine.failure(sample.input)?.situation == conflict.situation
      and @catalog.first_in(conflict.situation) is some(at)
      and @catalog.records[at].sample == conflict.earlier
  }

  claim if fails :bad_entry(bad) {
    bad.sample == sample
      and not is_valid
      and not has_conflict
      and first_bad is some(at)
      and sample.entries()[at] == bad.entry
      and bad.read_as == @machine.sole_token(bad.entry)
  }

  // Every sample is kept, in the order in which they were added, which settles ties.
  claim if succeeds { @samples() == (old self).samples() + [sample] }

  failure = @machine.failure(sample.input) else fail :valid(sample)
  if @catalog.first_in(failure.situation) is some(at) {
    earlier = @catalog.records[at].sample
    if earlier.message != sample.message {
      fail :conflict(Conflict { sample, earlier, situation: failure.situation })
    }
  }

  var listed = List<Token>()
  for index, entry in sample.entries() {
    // Without this step, the proof of Parser's first claim takes a long search.
    invariant listed.size == index
      and every at in 0..index { @machine.sole_token(sample.entries()[at]) == listed[at] }

    token = @machine.sole_token(entry) else fail :bad_entry(BadEntry { sample, entry })

    // The audit prints tokens by their names, so an author may well list one.
    if token is :named(name) and name != entry and @machine.grammar.kinds.has(:named(entry)) {
      fail :bad_entry(BadEntry { sample, entry, read_as: token })
    }

    listed.push(token)
  }

  @catalog.add(Record { sample, situation: failure.situation, listed })
}

// Returns the first syntax error in a text, or none if it's valid.
pub fn Parser.check(self, text: Str) -> SyntaxError? {
  spec labels = @machine.grammar.labels

  claim result?.situation == @machine.failure(text)?.situation
  claim result?.start == @machine.failure(text)?.start
    and result?.end == @machine.failure(text)?.end
  claim if result is some(error) { @points().has(error.situation.point) }
  claim if @recorded_message(text) is some(message) {
    @machine.failure(text) is some(failure)
      and result?.message == blanks.filled(message, text, failure, labels)
  }

  // A message comes from a sample exactly when one speaks for the token at that point.
  claim if result is some(error) {
    (error.sample is not none) == @catalog.explains(error.situation.point, error.situation.found)
  }

  claim if result is some(error) and error.sample is some(sample) {
    @machine.failure(text) is some(failure)
      and error.message == blanks.filled(sample.message, text, failure, labels)
      and @samples().has(sample)
      and @machine.failure(sample.input)?.situation.point == error.situation.point
  }

  // A narrow sample is never used for a token that it neither found nor listed.
  claim if result is some(error)
      and error.sample is some(sample)
      and sample.scope is :narrow(entries) {
    @machine.failure(sample.input)?.situation.found == error.situation.found
      or any entry in entries { @machine.sole_token(entry) == error.situation.found }
  }

  // Without one, the message only describes the situation, and so is no other point's.
  claim if result is some(error) and error.sample is none {
    error.message == situation.default_message(error.situation, labels)
      and if labels.is_empty() { error.message == "{error.situation}" }
  }

  // No sample that speaks for it is closer.
  claim if result is some(error) and error.sample is some(sample) {
    any at in 0..@catalog.records.size {
      @catalog.records[at].sample == sample and @catalog.is_closest(at, error.situation)
    }
  }

  // The proof of the claim about narrow samples needs this step: a token that a record lists comes
  // from one of its sample's entries.
  prove every record in @catalog.records {
    every token in record.listed {
      any entry in record.sample.entries() { @machine.sole_token(entry) == token }
    }
  }

  failure = try @machine.failure(text)

  // The proof of the claim about `points` needs this step. It comes before the message is worded,
  // where the prover has far fewer paths to follow.
  prove @points().has(failure.situation.point)
  sample: Sample? = @catalog.closest(failure.situation).map(at => @catalog.records[at].sample)
  position = failure.position(text, failure.start)
  SyntaxError {
    message: match sample {
      some(chosen) => blanks.filled(chosen.message, text, failure, @machine.grammar.labels)
      none => situation.default_message(failure.situation, @machine.grammar.labels)
    },
    sample,
    situation: failure.situation,
    start: failure.start,
    end: failure.end,
    line: position.line,
    column: position.column,
  }
}

// Returns the parse tree of a text, which borrows the parser and the text. It fails with the error
// that `check` returns.
pub fn Parser.parse(self, text: Str) -> Tree fails SyntaxError {
  claim if fails error { @check(text) == error }

  if tree.build(@machine, text) is some(built) { return built }
  fail @check(text) else panic("a text that has no tree has an error")
}

// Returns every point at which a parse can fail, in the order of the grammar's text.
pub fn Parser.points(self) -> List<Point> {
  claim every later in 0..result.size {
    every earlier in 0..later {
      (result[earlier].line, result[earlier].column) < (result[later].line, result[later].column)
    }
  }

  @machine.points.values()
}

// Returns the failure points that have no general sample yet, in the order of the grammar's text.
pub fn Parser.audit(self) -> List<Gap> {
  claim result.map(gap => gap.point) == @points().filter(point => not @catalog.covers(point))
  claim every gap in result {
    if gap.example is some(text) {
      @machine.failure(text) is some(failure)
        and failure.situation.point == gap.point
        and not gap.explained.has(failure.situation.found)
    }
  }

  claim every gap in result {
    every token: Token {
      gap.explained.has(token) == @catalog.explains(gap.point, token)
    }
  }

  covered = @catalog.covered_points()
  by_point = @catalog.tokens_by_point()
  writer = ExampleWriter(@machine)
  var gaps = List<Gap>()
  for point in @points() {
    if covered.has(point) { continue }
    explained = by_point.get(point) else Set()
    example = writer.failing_at(point, avoided: explained)
    gaps.push(Gap { point, example, explained: @machine.grammar.in_order(explained) })
  }

  gaps
}

// The message of the sample that fails exactly as this text does.
pub spec fn Parser.recorded_message(self, text: Str) -> Text? {
  failure = try @machine.failure(text)
  @catalog.records[try @catalog.first_in(failure.situation)].sample.message
}

// Whether an entry is no token, or is the name of one named token but reads as another.
spec fn is_bad_entry(machine: Machine, entry: Text) -> Bool {
  read_as = machine.sole_token(entry)
  read_as is none
    or (machine.grammar.kinds.has(:named(entry))
      and read_as is some(:named(name))
      and name != entry)
}

// The accepted samples, in the order in which they were added.
pub spec fn Parser.samples(self) -> [Sample] { @catalog.records.map(record => record.sample) }

// The audit can be trusted: an error goes without a sample's message exactly when it lists the
// point, and that gap doesn't give the token.
pub proof fn audit_lists_every_unexplained_error(parser: Parser, text: Str) {
  claim if parser.check(text) is some(error) and parser.audit() returns gaps {
    (error.sample is none) == gaps.any(
      gap => gap.point == error.situation.point and not gap.explained.has(error.situation.found)
    )
  }
}

// Nor does the audit offer an example that's already explained.
pub proof fn examples_are_unexplained(parser: Parser, at: Size) {
  claim if parser.audit() returns gaps
      and gaps.get(at) is some(gap)
      and gap.example is some(text)
      and parser.check(text) returns error {
    error?.situation.point == gap.point and error?.sample is none
  }
}

// Reads the text of a grammar into definitions and labels. It doesn't look up names.
import scan { Scanner }
import ./problems { GrammarError }
import ./tokens { Token }

pub const last_code_point = 0x10ffff

// Code points from `low` to `high`, including both.
pub data Range { low: Int, high: Int }

// The numbers are positions in the definition's `parts`. There are no cases for `x?` and `x+`,
// which are read as `x | ` and `x x*`. The two uses of x in the latter are the same part.
pub type Shape =
  | literal(Text)
  | class(List<Range>)
  | name(Text)
  | sequence(List<Size>)
  | choice(List<Size>)
  | repeat(Size)

// The offset is where the part begins in the grammar's text.
pub data Part { shape: Shape, offset: Size }

pub type Role = rule | token | skip

// Each part comes after the parts inside it, so the last one is the whole body, and nothing needs
// recursion. `offset` is where the definition begins, and `end` is where its semicolon is.
pub data Definition { role: Role, name: Text, parts: List<Part>, offset: Size, end: Size }

// A %label line. `offset` is where the label's opening quote is.
pub data LabelLine { text: Text, offset: Size, members: List<Member> }
pub data Member { token: Token, offset: Size }

// Labels are kept apart, since they define no name and no token.
pub data Notation { definitions: List<Definition> = [], labels: List<LabelLine> = [] }

// A body or a pair of parentheses that is still being read.
type Group { offset: Size, alternatives: List<Size> = [], items: List<Size> = [] }

const name_bytes = ascii_set_where(byte => byte.is_letter() or byte.is_digit() or byte == '_')
const hex_digits = ascii_set("0123456789abcdefABCDEF")

pub fn read_notation(source: Str) -> Notation fails GrammarError {
  var input = scan.new(source, scan.Comments { line: "#" }), written = Notation {}
  while input.skip_to_token() is not none {
    if input.eat_keyword("%label", name_bytes) {
      written.labels.push(read_label(edit input))
    } else {
      written.definitions.push(read_definition(edit input))
    }
  }

  written
}

fn mistake(input: Scanner, offset: Size, message: Str) -> GrammarError {
  GrammarError.at(input.text, offset, :notation(message))
}

fn read_definition(edit input: Scanner) -> Definition fails GrammarError {
  offset = input.offset()
  var role = Role.rule, name = "%skip"
  if input.eat_keyword("%skip", name_bytes) {
    role = :skip
  } else {
    if input.eat_keyword("%token", name_bytes) { role = :token }
    name = input.eat_word(name_bytes)
    if name.is_empty() { fail mistake(input, input.offset(), "expected a name") }
  }

  if not input.eat_token("=") {
    fail mistake(input, input.offset(), "expected = after {name}")
  }

  parts = read_body(edit input)
  Definition { role, name, parts, offset, end: input.offset() - 1 }
}

// Reads what follows %label, with its semicolon.
fn read_label(edit input: Scanner) -> LabelLine fails GrammarError {
  _ = input.skip_to_token()
  offset = input.offset()
  text = read_quoted(edit input) else fail mistake(input, offset, "expected a quoted label")
  if not input.eat_token("=") {
    fail mistake(input, input.offset(), "expected = after the label")
  }

  var members = List<Member>()
  while not input.eat_token(";") { members.push(read_member(edit input)) }
  if members.is_empty() {
    fail mistake(input, offset, "a label needs at least one token")
  }

  LabelLine { text, offset, members }
}

fn read_member(edit input: Scanner) -> Member fails GrammarError {
  _ = input.skip_to_token()
  offset = input.offset()
  if read_quoted(edit input) is some(spelling) {
    return Member { token: :literal(spelling), offset }
  }

  name = input.eat_while(name_bytes)
  if name.is_empty() { fail unexpected(input, "a name, a quoted text or ;") }
  Member { token: :named(name), offset }
}

// Reads as far as the semicolon, and consumes that too.
fn read_body(edit input: Scanner) -> List<Part> fails GrammarError {
  _ = input.skip_to_token()
  var parts = List<Part>(), outer = List<Group>(), group = Group { offset: input.offset() }
  loop {
    _ = input.skip_to_token()
    offset = input.offset()
    if input.eat(";") { break }
    if input.eat("|") {
      group.end_alternative(edit parts)
    } else if input.eat("(") {
      outer.push(replace(edit group, Group { offset }))
    } else if input.eat(")") {
      enclosing = outer.pop() else fail mistake(input, offset, "this ) has no (")
      group.finish(edit parts)
      read_suffixes(edit input, edit parts, group.offset)
      group = enclosing
      group.items.push(parts.size - 1)
    } else {
      parts.push(Part { shape: read_atom(edit input), offset })
      read_suffixes(edit input, edit parts, offset)
      group.items.push(parts.size - 1)
    }
  }

  if not outer.is_empty() { fail mistake(input, group.offset, "this ( is never closed") }
  group.finish(edit parts)
  parts
}

fn Group.end_alternative(edit self, edit parts: List<Part>) {
  items = replace(edit @items, [])
  if items.size != 1 {
    parts.push(Part { shape: :sequence(items), offset: @offset })
  }

  @alternatives.push(parts.size - 1)
}

// Leaves the whole group as the last part.
fn Group.finish(edit self, edit parts: List<Part>) {
  @end_alternative(edit parts)
  if @alternatives.size > 1 {
    parts.push(Part { shape: :choice(@alternatives), offset: @offset })
  }
}

// Applies each `?`, `*` and `+` to the last part, which began at `offset`.
fn read_suffixes(edit input: Scanner, edit parts: List<Part>, offset: Size) {
  loop {
    inner = parts.size - 1
    if input.eat_token("?") {
      parts.push(Part { shape: :sequence([]), offset })
      parts.push(Part { shape: :choice([inner, inner + 1]), offset })
    } else if input.eat_token("*") {
      parts.push(Part { shape: :repeat(inner), offset })
    } else if input.eat_token("+") {
      parts.push(Part { shape: :repeat(inner), offset })
      parts.push(Part { shape: :sequence([inner, inner + 1]), offset })
    } else {
      return
    }
  }
}

fn read_atom(edit input: Scanner) -> Shape fails GrammarError {
  offset = input.offset()
  if read_quoted(edit input) is some(spelling) { return :literal(spelling) }
  if input.eat("[") { return :class(read_class(edit input, offset)) }

  name = input.eat_while(name_bytes)
  if not name.is_empty() { return :name(name) }
  fail unexpected(input, "a name, a quoted text, a [class] or one of ( ) | ;")
}

// The mistake for when what comes next can't go on with a definition.
fn unexpected(input: Scanner, wanted: Str) -> GrammarError {
  mistake(input, input.offset(), match input.peek_byte() {
    none | some('=') | some('%') => "a definition has to end with ;"
    else => "expected {wanted}"
  })
}

// Returns none if no quote comes next.
fn read_quoted(edit input: Scanner) -> Text? fails GrammarError {
  offset = input.offset()
  if input.eat("\"") { return read_literal(edit input, "\"", offset) }
  if input.eat("'") { return read_literal(edit input, "'", offset) }
  none
}

fn read_literal(edit input: Scanner, quote: Str, opened_at: Size) -> Text fails GrammarError {
  var text = ""
  while not input.eat(quote) { text.push_char(read_character(edit input, opened_at)) }
  if text.is_empty() {
    fail mistake(input, opened_at, "a quoted text can't be empty")
  }

  text
}

fn read_class(edit input: Scanner, opened_at: Size) -> List<Range> fails GrammarError {
  is_negated = input.eat("^")
  var ranges = List<Range>()
  while not input.eat("]") {
    offset = input.offset()
    low = Int(read_character(edit input, opened_at))
    is_range = not input.rest.starts_with("-]") and input.eat("-")
    high = if is_range { Int(read_character(edit input, opened_at)) } else { low }
    if high < low { fail mistake(input, offset, "this range runs backward") }
    ranges.push(Range { low, high })
  }

  if is_negated { complement(ranges) } else { ranges }
}

fn complement(ranges: [Range]) -> List<Range> {
  var gaps = List<Range>(), low = 0
  for range in ranges.sorted_by(range => range.low) {
    if low < range.low { gaps.push(Range { low, high: range.low - 1 }) }
    low = max(low, range.high + 1)
  }

  if low <= last_code_point { gaps.push(Range { low, high: last_code_point }) }
  gaps
}

// Reads one character, or one escape, of the quoted text or class that began at `opened_at`.
fn read_character(edit input: Scanner, opened_at: Size) -> Char fails GrammarError {
  offset = input.offset()
  is_escaped = input.eat("\\")
  character = input.next() else '\n'
  if character == '\n' {
    fail mistake(input, opened_at, "this isn't closed on its line")
  }

  if not is_escaped { return character }

  escaped: Char? = match character {
    'n' => '\n'
    'r' => '\r'
    't' => '\t'
    'u' => read_code_point(edit input)
    '\\' | '"' | '\'' | '[' | ']' | '-' | '^' => character
    else => none
  }

  escaped else fail mistake(input, offset, "this isn't a valid escape")
}

// Reads the `{1f}` of `\u{1f}`.
fn read_code_point(edit input: Scanner) -> Char? {
  if not input.eat("\{") { return none }
  number = try input.eat_while(hex_digits).parse_digits(16)
  if not input.eat("}") { return none }
  Char.of(try u32.of(number))
}

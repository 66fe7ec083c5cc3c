// Runs a grammar over a text, and says in what situation it got stuck. It keeps its own stack, so
// the text can nest to any depth.
import bitset { BitSet }
import scan { LineIndex, Position }
import ./checks { read_grammar }
import ./grammar { Grammar }
import ./lexer { Footprints }
import ./lookahead { Lookahead }
import ./problems { GrammarError }
import ./situation { Point, Situation }
import ./tokens { Token, byte_order_mark }

// How many bytes of a long line an excerpt shows on each side of its point.
const excerpt_reach = 60

pub type Machine {
  pub readonly grammar: Grammar,
  pub readonly lookahead: Lookahead,
  // The nodes at which a parse can get stuck, in the order of the grammar's text.
  pub readonly points: Map<Size, Point>,
}
  // Messages are kept by point, so two nodes with one point would borrow each other's.
  claim in_text_order(@points.values())

// `start` and `end` are the offsets of the token that was found. `opened` is where the innermost
// open rule's first token starts, or `start` if no rule is open. `origin` is where reading began.
pub data Failure { situation: Situation, start: Size, end: Size, opened: Size, origin: Size }

// Returns the line and the column of an offset in the text that failed.
pub fn Failure.position(self, text: Str, offset: Size) -> Position {
  scan.position(text[@origin..], offset - @origin)
}

// A token in the text. Its kind is a position in `Grammar.tokens`, or else `Grammar.stray_kind`.
pub data Lexeme { kind: Size, start: Size, end: Size } where start <= end

// `opened` has a rule, and the offset of the next token.
pub type Event = opened(Size, Size) | consumed(Lexeme) | closed

type Task = match_node(Size) | close_rule(Size)

pub fn Machine.new(source: Str) -> Machine fails GrammarError {
  (grammar, lookahead) = read_grammar(source)
  lines = LineIndex(grammar.source)
  var points = Map<Size, Point>()
  for node in failure_nodes(grammar, lookahead).sorted_by(node => grammar.nodes[node].offset) {
    points[node] = point_at(grammar, node, lines)
  }

  if not in_text_order(points.values()) { panic("each point has a place of its own") }
  Machine { grammar, lookahead, points }
}

// Returns whether each point is further on in the grammar's text than the one before it.
fn in_text_order(points: [Point]) -> Bool {
  every i in 1..points.size {
    (points[i - 1].line, points[i - 1].column) < (points[i].line, points[i].column)
  }
}

// A node is only entered if the next token can begin it, or if it can be empty. So apart from the
// two ends of the input, a parse can only get stuck at a required item of a sequence, after an
// earlier item has consumed something.
fn failure_nodes(grammar: Grammar, lookahead: Lookahead) -> List<Size> {
  var nodes: List<Size> = [grammar.start_node(), grammar.end_node()]
  for node in grammar.nodes[..grammar.root_node()] {
    :sequence(items) = node.shape else continue
    opener = items.find_where(item => not lookahead.first[item].is_empty()) else continue
    nodes.extend(items[opener + 1..])
  }

  nodes.filter(node => not lookahead.can_be_empty[node])
}

fn point_at(grammar: Grammar, node: Size, lines: LineIndex) -> Point {
  offset = grammar.nodes[node].offset
  (earlier, later) = grammar.source[..offset].last_bytes(excerpt_reach).cut_last('\n')
  (after, _) = grammar.source[offset..].first_bytes(excerpt_reach).cut('\n')
  position = lines.position(offset)
  Point {
    line: position.line,
    column: position.column,
    rule: grammar.rules[grammar.nodes[node].rule].name,
    excerpt: "{(later else earlier).trim()} • {after.trim()}".trim(),
  }
}

// Returns how the text fails, or none if it's valid.
pub fn Machine.failure(self, text: Str) -> Failure? {
  @run(text, _ => {})
}

// Like `failure`, but also reports each rule and token along the way. Only a tree needs the rules
// that match nothing, and there can be exponentially many uses of them.
pub fn Machine.run(self, text: Str, report: fn(Event), reports_empty: Bool = false) -> Failure? {
  var footprints = Footprints {}
  origin = @origin(text)
  var next = @lexeme_at(text, origin, edit footprints)
  var tasks: List<Task> = [:match_node(@grammar.end_node()), :match_node(@grammar.start_node())]

  // The nodes that could have taken the next token, had it been another one.
  var passed = List<Size>()

  // Where each open rule's first token starts. Keeping that in `close_rule` would grow every task.
  var rule_starts = List<Size>()
  while tasks.pop() is some(task) {
    :match_node(node) = task else {
      report(:closed)
      _ = rule_starts.pop()
      continue
    }

    can_begin = @lookahead.first[node].has(next.kind)
    if not can_begin {
      passed.push(node)
      if not @lookahead.can_be_empty[node] {
        situation = @situation(node, tasks, passed, @token_of(next, text))
        opened = rule_starts.last() else next.start
        return Failure { situation, start: next.start, end: next.end, opened, origin }
      }

      if not reports_empty { continue }
    }

    match @grammar.nodes[node].shape {
      :token(kind) => {
        if kind != @grammar.end_kind() { report(:consumed(next)) }
        next = @lexeme_at(text, next.end, edit footprints)
        passed.clear()
      }
      :call(rule) => {
        report(:opened(rule, next.start))
        rule_starts.push(next.start)
        tasks.push(:close_rule(rule))
        tasks.push(:match_node(@grammar.rules[rule].body))
      }
      :sequence(items) => for item in reverse items { tasks.push(:match_node(item)) }
      :choice(alternatives) => {
        chosen = alternatives.first_where(alternative => if can_begin {
          @lookahead.first[alternative].has(next.kind)
        } else {
          @lookahead.can_be_empty[alternative]
        })

        tasks.push(:match_node(chosen else panic("a choice gets its lookahead from its options")))
      }
      :repeat(body) => if can_begin {
        tasks.push(task)
        tasks.push(:match_node(body))
      }
    }
  }

  none
}

// Returns where reading a text begins, which is after a byte order mark that would be a stray.
pub fn Machine.origin(self, text: Str) -> Size {
  if not text.starts_with(byte_order_mark) { return 0 }
  var footprints = Footprints {}
  first = @lexeme_at(text, 0, edit footprints)
  if first.start == 0 and first.kind == @grammar.stray_kind() { first.end } else { 0 }
}

// Returns the first token at or after an offset.
pub fn Machine.lexeme_at(self, text: Str, offset: Size, edit footprints: Footprints) -> Lexeme {
  var start = offset
  while @grammar.lexer.longest_match(text, start, edit footprints) is some(found) {
    if found.pattern != @grammar.skip_pattern {
      return Lexeme { kind: found.pattern, start, end: found.end }
    }

    start = found.end
  }

  match text.bytes.decode_char(start) {
    some((_, width)) => Lexeme { kind: @grammar.stray_kind(), start, end: start + width }
    none => Lexeme { kind: @grammar.end_kind(), start, end: start }
  }
}

// Returns the token that a text is, with nothing around it. The empty text is the end of the input.
pub fn Machine.sole_token(self, text: Str) -> Token? {
  var footprints = Footprints {}
  lexeme = @lexeme_at(text, 0, edit footprints)
  if lexeme.start == 0 and lexeme.end == text.size { @token_of(lexeme, text) } else { none }
}

fn Machine.token_of(self, lexeme: Lexeme, text: Str) -> Token {
  if lexeme.kind != @grammar.stray_kind() { return @grammar.tokens[lexeme.kind] }
  :stray(text[lexeme.start..lexeme.end].char_list()[0])
}

fn Machine.situation(self, node: Size, tasks: [Task], passed: [Size], found: Token) -> Situation {
  var kinds = BitSet(), open_rules = List<Text>()
  for other in passed { kinds.add_all(@lookahead.first[other]) }
  for task in tasks {
    if task is :close_rule(rule) { open_rules.push(@grammar.rules[rule].name) }
  }

  Situation {
    point: @points.get(node) else panic("failure_nodes lists every node where a parse can stop"),
    open_rules,
    expected: kinds.list().map(kind => @grammar.tokens[kind]),
    found,
  }
}

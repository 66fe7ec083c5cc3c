// Searches a lexer's states for a line break that's a token, but that %skip could swallow as part
// of a longer run of whitespace.
import ./lexer { Lexer, dead_state, start_state }

const whitespace = " \t\r\n"

// How much of a match inside a longer text has been read. `inside` has that match's own state, and
// whether it has had a line break. `after` has its pattern.
type InnerMatch = before | inside(u32, Bool) | after(Size)

// Looks at the runs of whitespace for which `skip` wins, with the shortest first. Returns another
// pattern that wins for a part of one, if that part has a line break.
pub fn swallowed_line_break(lexer: Lexer, skip: Size) -> Size? {
  var queue = Deque<(u32, InnerMatch)>(), seen = Set<(u32, InnerMatch)>()
  queue.push_back((start_state, :before))
  while queue.pop_front() is some((state, inner)) {
    if lexer.winner(state) == skip and inner is :after(pattern) and pattern != skip {
      return pattern
    }

    for byte in whitespace.bytes {
      next = lexer.state_after_ascii(state, byte)
      if next == dead_state { continue }
      for further in inner.ways_to_read(byte, lexer) {
        if seen.add((next, further)) { queue.push_back((next, further)) }
      }
    }
  }

  none
}

// Returns each way for an inner match to go on with an ASCII character. It may begin anywhere, and
// end wherever it's whole and has had a line break.
fn InnerMatch.ways_to_read(self, byte: u8, lexer: Lexer) -> List<InnerMatch> {
  (state, had_break) = match self {
    :before => (u32(start_state), false)
    :inside(reached, has_had_break) => (reached, has_had_break)
    :after(_) => return [self]
  }

  next = lexer.state_after_ascii(state, byte)
  has_break = had_break or byte == '\n'
  var ways: List<InnerMatch> = [:inside(next, has_break)]
  if has_break and lexer.winner(next) is some(pattern) { ways.push(:after(pattern)) }
  if self == :before { ways.push(:before) }
  ways
}

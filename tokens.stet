// The kinds of token, as errors name them.

// Some editors begin a file with this, and don't show it.
pub const byte_order_mark = "\u{feff}"

// A literal is quoted in a rule, and a named token is defined by %token. A stray is a character at
// which no token begins.
pub type Token = literal(Text) | named(Text) | stray(Char) | end

Token is Shown {
  fn text(self) -> Text {
    match self {
      :literal(spelling) => quoted(spelling)
      :named(name) => name
      :stray(character) => "the character {identified(character)}"
      :end => "the end of the input"
    }
  }
}

// Beyond ASCII, a character may be invisible or look just like the one that was expected.
fn identified(character: Char) -> Text {
  shown = quoted("{character}")
  if Int(character) < 128 { return shown }
  "{shown} (U+{Int(character).hex(4).upper_ascii()})"
}

// Writes text as a grammar would. That also keeps control characters away from a terminal.
pub fn quoted(text: Str) -> Text {
  var output = "\""
  for character in text.chars {
    match character {
      '"' | '\\' => output.add("\\{character}")
      '\n' => output.add("\\n")
      '\r' => output.add("\\r")
      '\t' => output.add("\\t")
      _ if character.is_unsafe_to_print() => output.add("\\u\{{Int(character).hex(1)}}")
      else => output.push_char(character)
    }
  }

  output + "\""
}

expect quoted("é \"a\\\n\u{1b}") == `"é \"a\\\n\u{1b}"`
expect quoted("\r\t") == `"\r\t"`

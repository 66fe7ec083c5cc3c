import ./fixtures { blocks }
import ./machine { Machine }

fn fill(message: Str, text: Str, source: Str = blocks) -> Text {
  machine = Machine(source)
  failure = machine.failure(text) else panic("the text is valid")
  filled(message, text, failure, machine.grammar.labels)
}

test "<found> is the token as it's spelled, and a stray or the end as it's described" {
  expect fill("<found>", "let 42 = 1;") == `"42"`
  expect fill("<found>", "let if") == `"if"`
  expect fill("<found>", "let \"a\\\t\u{1b}\" = 1;") == `"\"a\\\t\u{1b}\""`
  expect fill("<found>", "let $") == `the character "$"`
  expect fill("<found>", "let é") == `the character "é" (U+00E9)`
  expect fill("<found>", "let ") == "the end of the input"
}

test "<found> shows 40 characters, however many bytes or escapes they take" {
  (character, shown) = each(("a", "a"), ("😀", "😀"), ("\n", `\n`))
  forty = character.repeat(40)
  source = "r = ; %token ANY = [^]+;"
  expect fill("<found>", forty, source) == "\"{shown.repeat(40)}\""
  expect fill("<found>", forty + character, source) == "\"{shown.repeat(40)}\"..."
}

test "<found> cuts a long keyword short too" {
  keyword = "k".repeat(41)
  expect fill("<found>", keyword, "r = 'a' '{keyword}';") == "\"{"k".repeat(40)}\"..."
}

test "<expected> is the list in the default message" {
  expect fill("<expected>", "let") == "NAME"
  expect fill("<expected>", "if") == `"(", NAME, NUMBER or STRING`
  expect fill("<expected>", "}") == `"let", "if" or the end of the input`
}

test "<opened> is the first token of the innermost open rule" {
  expect fill("<opened>", "if a \{\n  if b \{\n    if c \{ }\n") == "2:8"
  expect fill("<opened>", "if a \{ }\n\n  let b = (1)") == "3:3"
  expect fill("<opened>", `let b = "é"; let c = ( (1) ;`) == "1:22"
}

test "<opened> passes over rules that matched nothing or could have ended" {
  source = "r = 'a' s; s = e 'b' t 'c'; t = 'x' 'y'?; e = ;"
  expect fill("<opened>", "a  b x a", source) == "1:4"
  expect fill("<opened>", " a c", source) == "1:2"
}

test "<opened> is the error's own place if no rule is open" {
  expect fill("<opened>", "let a = 1;\n }") == "2:2"
  expect fill("<opened>", "\n  ", "r = 'a';") == "2:3"
}

test "what's filled in isn't searched for blanks" {
  source = "r = '<found>' '<opened>' '<expected>';"
  expect fill("<found> <expected>", "<opened>", source) == `"<opened>" "<found>"`
  expect fill("<found> <expected>", "<found> <expected>", source) == `"<expected>" "<opened>"`
}

table Piece | written: Str  | read: Str {
  found     | "<found>"     | `"42"`
  expected  | "<expected>"  | "NAME"
  opened    | "<opened>"    | "1:2"
  open      | "<"           | "<"
  close     | ">"           | ">"
  unclosed  | "<found "     | "<found "
  unopened  | "é found>"    | "é found>"
  capital   | "<Found>"     | "<Found>"
  unknown   | "<statement>" | "<statement>"
}

test "every blank is filled, and everything else stays as written" (pieces: List<Piece>) {
  expect fill(pieces.map(piece => piece.written).join(""), " let 42")
    == pieces.map(piece => piece.read).join("")
}

test "a blank needs both of its brackets" {
  message = each("found>", "<found", "found", "<<>>", "")
  expect fill(message, "let 42") == message
}

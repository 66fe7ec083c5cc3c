// What is recorded about a failure.
import ./tokens { Token }

// A required item of the grammar that the parser can be stuck in front of. The line and the column
// are in the grammar's text, and no two points have the same ones. The excerpt is that line, with a
// • at the point.
pub data Point { line: Int, column: Int, rule: Text, excerpt: Text }

Point is Shown {
  fn text(self) -> Text { "grammar line {@line}, in {@rule}: {@excerpt}" }
}

// Two inputs fail identically if their situations are equal.
pub data Situation {
  point: Point,
  // The rules that had begun and were still missing something, with the outermost first.
  open_rules: List<Text>,
  // Every token that could have come next. The quoted ones come first and then the named ones, each
  // in the grammar's order, and last the end of the input.
  expected: List<Token>,
  found: Token,
}

Situation is Shown {
  fn text(self) -> Text { "expected {choices(@expected)}, but found {@found}" }
}

// Lists tokens as in `"(", NAME or NUMBER`.
pub fn choices(tokens: [Token]) -> Text {
  var output = ""
  for index, token in tokens {
    if index > 0 {
      output.add(if index == tokens.size - 1 { " or " } else { ", " })
    }

    output.add("{token}")
  }

  output
}

// What is recorded about a failure.
import ./labels { Label, terms }
import ./tokens { Token }

// A required item of the grammar that the parser can be stuck in front of. The line and the column
// are in the grammar's text, and no two points have the same ones. The excerpt is that line, with a
// • at the point.
pub data Point { line: Int, column: Int, rule: Text, excerpt: Text }

Point is Shown {
  fn text(self) -> Text { "grammar line {@line}, in {@rule}: {@excerpt}" }
}

// Two inputs fail identically if their situations are equal.
pub data Situation {
  point: Point,
  // The rules that had begun and were still missing something, with the outermost first.
  open_rules: List<Text>,
  // Every token that could have come next. The quoted ones come first and then the named ones, each
  // in the grammar's order, and last the end of the input.
  expected: List<Token>,
  found: Token,
}

Situation is Shown {
  fn text(self) -> Text { default_message(self, []) }
}

pub fn default_message(situation: Situation, labels: [Label]) -> Text {
  "expected {expectation(situation, labels)}, but found {situation.found}"
}

// Lists what was expected, as in `";" or an operator`.
pub fn expectation(situation: Situation, labels: [Label]) -> Text {
  // Looking for groups would add nearly half to the time of a short check.
  if labels.is_empty() { return choices(situation.expected) }
  choices(terms(situation.expected, labels))
}

// Lists tokens or terms as in `"(", NAME or NUMBER`.
pub fn choices<Item: Shown>(items: [Item]) -> Text {
  var output = ""
  for index, item in items {
    if index > 0 {
      output.add(if index == items.size - 1 { " or " } else { ", " })
    }

    output.add("{item}")
  }

  output
}

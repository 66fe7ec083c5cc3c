// The reasons why a grammar is refused.
import scan

pub type Problem = notation(Text)

Problem is Shown {
  fn text(self) -> Text {
    match self {
      :notation(message) => message
    }
  }
}

// The line and the column are in the grammar's text, and count from 1.
pub data GrammarError { problem: Problem, line: Int, column: Int }

GrammarError is Shown {
  fn text(self) -> Text { "grammar line {@line}, column {@column}: {@problem}" }
}

pub fn GrammarError.at(source: Str, offset: Size, take problem: Problem) -> GrammarError {
  position = scan.position(source, offset)
  GrammarError { problem, line: position.line, column: position.column }
}

// Helpers that the tests of several modules share. They use only what a caller could.
import ./syntax_errors { Gap, GrammarError, Parser, Sample }

pub fn narrow(input: Str, message: Str, entries: List<Text> = []) -> Sample {
  Sample { input, message, scope: :narrow(entries) }
}

// Returns a wrong text's error, as it's printed.
pub fn report(parser: Parser, text: Str) -> Text {
  "{parser.check(text) else panic("the text is valid")}"
}

// Returns why a grammar or a sample is refused, or else "accepted". A grammar's fault comes after
// its line and column, as in "1:5 b isn't defined".
pub fn complaint(source: Str, samples: [Sample] = []) -> Text {
  _ = Parser(source, samples) catch error {
    return match error {
      GrammarError(fault) => "{fault.line}:{fault.column} {fault.problem}"
      else => "{error}"
    }
  }

  "accepted"
}

// Returns the example of each gap in the audit.
pub fn examples_of(source: Str, samples: [Sample] = []) -> List<Text> {
  Parser(source, samples).audit().map(gap => gap.example else "(none)")
}

// Returns the gap at the point where a text fails.
pub fn gap_at(parser: Parser, text: Str) -> Gap? {
  point = (try parser.check(text)).situation.point
  parser.audit().first_where(gap => gap.point == point)
}

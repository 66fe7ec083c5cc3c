// The reasons why a grammar is refused.
import scan
import ./tokens { Token, quoted }

// Apart from `notation`, which holds a message, each Text is a name or a label from the grammar.
pub type Problem =
  | notation(Text)
  | no_rules
  | defined_twice(Text)
  | undefined(Text)
  | unused_rule(Text)
  | empty_token(Text)
  | hidden_token(Text)
  | endless_rule(Text)
  | left_recursion(List<Text>)
  | conflict(Text, Token)
  | ambiguous_empty(Text)
  | repeated_label(Text)
  | unknown_member(Token)
  | unused_member(Token)
  | repeated_member(Token)
  | skipped_token(Token)

Problem is Shown {
  fn text(self) -> Text {
    match self {
      :notation(message) => message
      :no_rules => "a grammar needs at least one rule"
      :defined_twice(name) => "{name} is defined twice"
      :undefined(name) => "{name} isn't defined"
      :unused_rule(name) => "{name} can't be reached from the first rule"
      :empty_token(name) => "the token {name} matches the empty text"
      :hidden_token(name) =>
        "the token {name} matches nothing that an earlier or quoted one doesn't"
      :endless_rule(name) => "no input can finish {name}"
      :left_recursion(names) => "a rule can't begin with itself: {names.join(" begins with ")}"
      :conflict(name, token) =>
        "one token of lookahead isn't enough: in {name}, {token} could mean two things"
      :ambiguous_empty(name) => "this part of {name} can match nothing in more than one way"
      :repeated_label(text) => "the label {quoted(text)} is defined twice"
      :unknown_member(token) =>
        "{token} is neither a quoted token that a rule uses nor a named token"
      :unused_member(token) =>
        "no rule uses {token}, so it's never expected, and its label could never be shown"
      :repeated_member(token) => "{token} already has a label"
      :skipped_token(token) => "the token {token} could be skipped, since %skip matches a longer run of whitespace that holds it"
    }
  }
}

// The line and the column are in the grammar's text, and count from 1.
pub data GrammarError { problem: Problem, line: Int, column: Int }

GrammarError is Shown {
  fn text(self) -> Text { "grammar line {@line}, column {@column}: {@problem}" }
}

pub fn GrammarError.at(source: Str, offset: Size, take problem: Problem) -> GrammarError {
  position = scan.position(source, offset)
  GrammarError { problem, line: position.line, column: position.column }
}

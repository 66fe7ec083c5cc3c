// Groups of tokens that a message can call by one label, such as "an operator".
import ./notation { LabelLine }
import ./problems { GrammarError }
import ./tokens { Token }

pub data Label { text: Text, members: List<Token> }

// One item of a message's list of what was expected.
pub type Term = token(Token) | label(Label)

Term is Shown {
  fn text(self) -> Text {
    match self {
      :token(token) => "{token}"
      :label(label) => label.text
    }
  }
}

// Checks a grammar's %label lines against its tokens, which are the keys of `kinds`.
pub fn resolve_labels(source: Str, lines: [LabelLine], kinds: Map<Token, Size>) -> List<Label>
    fails GrammarError {
  var texts = Set<Text>(), taken = Set<Token>()
  for line in lines {
    if not texts.add(line.text) {
      fail GrammarError.at(source, line.offset, :repeated_label(line.text))
    }

    for member in line.members {
      if not kinds.has(member.token) {
        fail GrammarError.at(source, member.offset, :unknown_member(member.token))
      }

      if not taken.add(member.token) {
        fail GrammarError.at(source, member.offset, :repeated_member(member.token))
      }
    }
  }

  lines.map(line => Label { text: line.text, members: line.members.map(member => member.token) })
}

// Puts each label in place of its tokens, where the first of them stands. A group that's only
// partly expected keeps its tokens, since its label would offer the others too, which can't come
// next.
pub fn terms(expected: [Token], labels: [Label]) -> List<Term> {
  label_of = whole_groups(expected, labels)
  var listed = List<Term>(), written = Set<Size>()
  for token in expected {
    match label_of.get(token) {
      some(at) => if written.add(at) { listed.push(:label(labels[at])) }
      none => listed.push(:token(token))
    }
  }

  listed
}

// Returns the members of the groups that are wholly expected, each with its label's position.
fn whole_groups(expected: [Token], labels: [Label]) -> Map<Token, Size> {
  var label_of = Map<Token, Size>()
  present = Set.of(expected)
  for at, label in labels {
    if label.members.all(member => present.has(member)) {
      for member in label.members { label_of[member] = at }
    }
  }

  label_of
}

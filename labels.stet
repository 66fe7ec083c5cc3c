// Groups of tokens that a message can call by one label, such as "an operator".
import ./notation { LabelLine }
import ./problems { GrammarError }
import ./tokens { Token }

pub data Label { text: Text, members: List<Token> }

// One item of a message's list of what was expected.
pub type Term = token(Token) | label(Label)

Term is Shown {
  fn text(self) -> Text {
    match self {
      :token(token) => "{token}"
      :label(label) => label.text
    }
  }
}

// Checks a grammar's %label lines against its tokens, which are the keys of `kinds`. `used` has
// those that are in a rule.
pub fn resolve_labels(
  source: Str,
  lines: [LabelLine],
  kinds: Map<Token, Size>,
  used: Set<Token>,
) -> List<Label> fails GrammarError {
  claim succeeds == every at in 0..lines.size { is_sound(lines, at, kinds, used) }

  var texts = Set<Text>(), taken = Set<Token>()
  for at, line in lines {
    invariant every earlier in 0..at { is_sound(lines, earlier, kinds, used) }
    invariant every text: Text {
      texts.has(text) == any earlier in 0..at { lines[earlier].text == text }
    }

    invariant every token: Token {
      taken.has(token) == any earlier in 0..at { lists(lines[earlier], token) }
    }

    if not texts.add(line.text) {
      fail GrammarError.at(source, line.offset, :repeated_label(line.text))
    }

    spec before = taken
    for index, member in line.members {
      invariant every token: Token {
        taken.has(token)
          == (before.has(token) or any i in 0..index { line.members[i].token == token })
      }

      invariant every i in 0..index {
        kinds.has(line.members[i].token)
          and used.has(line.members[i].token)
          and not before.has(line.members[i].token)
          and every j in 0..i { line.members[j].token != line.members[i].token }
      }

      if not kinds.has(member.token) {
        fail GrammarError.at(source, member.offset, :unknown_member(member.token))
      }

      if not used.has(member.token) {
        fail GrammarError.at(source, member.offset, :unused_member(member.token))
      }

      if not taken.add(member.token) {
        fail GrammarError.at(source, member.offset, :repeated_member(member.token))
      }
    }
  }

  lines.map(line => Label { text: line.text, members: line.members.map(member => member.token) })
}

// Whether a line has a new label, and its members are used tokens that weren't members before.
spec fn is_sound(lines: [LabelLine], at: Int, kinds: Map<Token, Size>, used: Set<Token>) -> Bool {
  members = lines[at].members
  (every earlier in 0..at { lines[earlier].text != lines[at].text })
    and every i in 0..members.size {
      kinds.has(members[i].token)
        and used.has(members[i].token)
        and (every j in 0..i { members[j].token != members[i].token })
        and every earlier in 0..at { not lists(lines[earlier], members[i].token) }
    }
}

spec fn lists(line: LabelLine, token: Token) -> Bool {
  any i in 0..line.members.size { line.members[i].token == token }
}

// Puts each label in place of its tokens, where the first of them stands. A group that's only
// partly expected keeps its tokens, since its label would offer the others too, which can't come
// next.
pub fn terms(expected: [Token], labels: [Label]) -> List<Term> {
  // Nobody is offered a token that can't come next, and none that can is left out.
  claim every token: Token {
    result.any(term => term.stands_for(token)) == expected.has(token)
  }

  // A token gives way just when all of its group is expected, and then to one of the labels.
  claim every token in expected {
    result.has(:token(token))
      == not any label in labels { label.members.has(token) and label.is_whole_in(expected) }
  }

  claim every term in result {
    if term is :label(label) { labels.has(label) }
  }

  label_of = whole_groups(expected, labels)
  var listed = List<Term>(), written = Set<Size>()
  for index, token in expected {
    invariant every at in written { at < labels.size and listed.has(:label(labels[at])) }
    invariant every done in expected[..index] {
      if label_of.get(done) is some(at) { written.has(at) } else { listed.has(:token(done)) }
    }

    invariant every term in listed {
      match term {
        :token(own) => expected.has(own) and not label_of.has(own)
        :label(label) => labels.has(label) and label.is_whole_in(expected)
      }
    }

    match label_of.get(token) {
      some(at) => if written.add(at) { listed.push(:label(labels[at])) }
      none => listed.push(:token(token))
    }
  }

  listed
}

// Returns the members of the groups that are wholly expected, each with its label's position.
fn whole_groups(expected: [Token], labels: [Label]) -> Map<Token, Size> {
  claim every token, at in result {
    at < labels.size and labels[at].members.has(token) and labels[at].is_whole_in(expected)
  }

  claim every label in labels {
    if label.is_whole_in(expected) {
      every member in label.members { result.has(member) }
    }
  }

  var label_of = Map<Token, Size>()
  present = Set.of(expected)
  for at, label in labels {
    if label.members.all(member => present.has(member)) {
      for member in label.members { label_of[member] = at }
    }
  }

  label_of
}

pub spec fn Term.stands_for(self, token: Token) -> Bool {
  match self {
    :token(own) => own == token
    :label(label) => label.members.has(token)
  }
}

pub spec fn Label.is_whole_in(self, expected: [Token]) -> Bool {
  every member in @members { expected.has(member) }
}

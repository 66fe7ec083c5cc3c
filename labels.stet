// Groups of tokens that a message can call by one label, such as "an operator".
import ./notation { LabelLine }
import ./problems { GrammarError }
import ./tokens { Token }

pub data Label { text: Text, members: List<Token> }

// Checks a grammar's %label lines against its tokens, which are the keys of `kinds`.
pub fn resolve_labels(source: Str, lines: [LabelLine], kinds: Map<Token, Size>) -> List<Label>
    fails GrammarError {
  var texts = Set<Text>(), taken = Set<Token>()
  for line in lines {
    if not texts.add(line.text) {
      fail GrammarError.at(source, line.offset, :repeated_label(line.text))
    }

    for member in line.members {
      if not kinds.has(member.token) {
        fail GrammarError.at(source, member.offset, :unknown_member(member.token))
      }

      if not taken.add(member.token) {
        fail GrammarError.at(source, member.offset, :repeated_member(member.token))
      }
    }
  }

  lines.map(line => Label { text: line.text, members: line.members.map(member => member.token) })
}

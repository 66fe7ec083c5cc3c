// Fills in the blanks of a sample's message, from the failure that's being reported.
import ./labels { Label }
import ./machine { Failure }
import ./situation { expectation }
import ./tokens

// How many characters of a token `<found>` shows.
const max_found_characters = 40

// The failure is the text's. Each blank is worked out once, however often the message has it.
pub fn filled(message: Str, text: Str, failure: Failure, labels: [Label]) -> Text {
  require text.slice(failure.start, failure.end) is not none

  var values = Map<Blank, Text>(), output = ""
  for index, piece in message.split_text("<") {
    (name, rest) = piece.cut('>')
    if index > 0 and rest is some(after) and Blank.from_name(name) is some(blank) {
      output.add(values.get_or_insert_by(blank, () => blank.value(text, failure, labels)))
      output.add(after)
    } else {
      if index > 0 { output.push('<') }
      output.add(piece)
    }
  }

  output
}

type Blank = found | expected | opened

fn Blank.value(self, text: Str, failure: Failure, labels: [Label]) -> Text {
  match self {
    :found => match failure.situation.found {
      :literal(_) | :named(_) => abridged(text[failure.start..failure.end])
      :stray(_) | :end => "{failure.situation.found}"
    }
    :expected => expectation(failure.situation, labels)
    :opened => {
      position = failure.position(text, failure.opened)
      "{position.line}:{position.column}"
    }
  }
}

fn abridged(spelling: Str) -> Text {
  shown = spelling.first_chars(max_found_characters)
  tokens.quoted(shown) + if shown.size < spelling.size { "..." } else { "" }
}

// Numbers a grammar's tokens, and gathers the patterns that find them.
import ./notation { Definition, Part, read_notation }
import ./tokens { Token }

const default_skip: List<Part> = read_notation(`%skip = [ \t\r\n];`).definitions[0].parts

// A token's kind is also the position of its pattern. The end of the input has the last kind and no
// pattern, and what's skipped has a pattern but no kind.
pub data Lexicon { kinds: Map<Token, Size>, patterns: List<List<Part>>, skip: List<Part> }

// The tokens are in the order in which they win ties, so that a keyword beats a name.
pub fn Lexicon.new(definitions: [Definition]) -> Lexicon {
  skip = definitions.first_where(definition => definition.role == :skip)?.parts else default_skip
  var lexicon = Lexicon { kinds: Map(), patterns: [], skip }
  for definition in definitions {
    if definition.role != :rule { continue }
    for part in definition.parts {
      if part.shape is :literal(spelling) { lexicon.add(:literal(spelling), [part]) }
    }
  }

  for definition in definitions {
    if definition.role == :token { lexicon.add(:named(definition.name), definition.parts) }
  }

  lexicon.kinds[:end] = lexicon.patterns.size
  lexicon
}

fn Lexicon.add(edit self, take token: Token, pattern: [Part]) {
  if @kinds.has(token) { return }
  @kinds[token] = @patterns.size
  @patterns.push(pattern)
}

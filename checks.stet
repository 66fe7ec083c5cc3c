// Reads a grammar, and refuses it if it has a fault.
import ./grammar { Grammar }
import ./labels { resolve_labels }
import ./lexicon { Lexicon }
import ./line_breaks { swallowed_line_break }
import ./lookahead { Lookahead }
import ./notation { Definition, read_notation }
import ./problems { GrammarError }
import ./tokens { Token, byte_order_mark }

// Of several faults, the one that's reported is from the earliest of these steps.
pub fn read_grammar(text: Str) -> (Grammar, Lookahead) fails GrammarError {
  source = text.trim_prefix(byte_order_mark)

  // 1. The notation.
  written = read_notation(source)
  definitions = written.definitions

  // 2. What's defined, and what the rules refer to.
  check_definitions(source, definitions)
  check_rules(source, definitions)

  // 3. The labels.
  lexicon = Lexicon(definitions)
  labels = resolve_labels(source, written.labels, lexicon.kinds, used_tokens(definitions, lexicon))

  // 4. Tokens that are never found, and then rules that are never reached.
  grammar = Grammar(source, definitions, lexicon, labels)
  check_tokens(grammar, definitions)
  check_rules_are_used(grammar)

  // 5. Endless rules, left recursion, and then steps that one token doesn't decide.
  lookahead = Lookahead(grammar)

  // 6. A line break that could be skipped.
  check_skip(grammar, definitions)
  (grammar, lookahead)
}

// Fails if a name is defined twice, or a pattern uses one.
fn check_definitions(source: Str, definitions: [Definition]) fails GrammarError {
  var names = Set<Text>()
  for definition in definitions {
    if not names.add(definition.name) {
      fail GrammarError.at(source, definition.offset, :defined_twice(definition.name))
    }

    if definition.role == :rule { continue }
    if definition.parts.first_where(part => part.shape is :name(_)) is some(part) {
      fail GrammarError.at(source, part.offset, :notation("only a rule can use a name"))
    }
  }
}

// Fails if there's no rule, or a rule has a class or a name that isn't defined.
fn check_rules(source: Str, definitions: [Definition]) fails GrammarError {
  if not definitions.any(definition => definition.role == :rule) {
    fail GrammarError.at(source, 0, :no_rules)
  }

  names = Set.of(definitions.map(definition => definition.name))
  for definition in definitions {
    if definition.role != :rule { continue }
    for part in definition.parts {
      if part.shape is :name(name) and not names.has(name) {
        fail GrammarError.at(source, part.offset, :undefined(name))
      }

      if part.shape is :class(_) {
        fail GrammarError.at(source, part.offset, :notation("a rule can't use a [class]"))
      }
    }
  }
}

// Returns the tokens that are in some rule.
fn used_tokens(definitions: [Definition], lexicon: Lexicon) -> Set<Token> {
  var used = Set<Token>()
  for definition in definitions {
    if definition.role != :rule { continue }
    for part in definition.parts {
      if part.shape is :literal(spelling) { used.add(:literal(spelling)) }
      if part.shape is :name(name) and lexicon.kinds.has(:named(name)) { used.add(:named(name)) }
    }
  }

  used
}

// A token that's never found would make the rules that need it reject input that looks valid.
fn check_tokens(grammar: Grammar, definitions: [Definition]) fails GrammarError {
  for definition in definitions {
    kind = grammar.kinds.get(:named(definition.name)) else continue
    if grammar.lexer.empty_pattern() == kind {
      fail grammar.error_at(definition.offset, :empty_token(definition.name))
    }

    if not grammar.lexer.can_find(kind) {
      fail grammar.error_at(definition.offset, :hidden_token(definition.name))
    }
  }
}

// An unused rule's literals would still be keywords, and no sample could reach its failure points.
fn check_rules_are_used(grammar: Grammar) fails GrammarError {
  // allow(slow-guard): the list has one item.
  is_reached = grammar.containment().reached([grammar.root_node()])
  if grammar.rules.first_where(rule => not is_reached[rule.body]) is some(rule) {
    fail grammar.error_at(rule.offset, :unused_rule(rule.name))
  }
}

// The longest match wins, so a line break that's a token would be lost after a trailing space.
fn check_skip(grammar: Grammar, definitions: [Definition]) fails GrammarError {
  // The default skips one character at a time, which can't hold a token without being one.
  skip = definitions.first_where(definition => definition.role == :skip) else return
  if swallowed_line_break(grammar.lexer, grammar.skip_pattern) is some(kind) {
    fail grammar.error_at(skip.offset, :skipped_token(grammar.tokens[kind]))
  }
}

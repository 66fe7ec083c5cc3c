// Turns a grammar's definitions into numbered tokens, rules and nodes, with every name looked up.
import graph { Graph }
import ./labels { Label, resolve_labels }
import ./lexer { Lexer }
import ./line_breaks { swallowed_line_break }
import ./notation { Definition, Part, read_notation }
import ./problems { GrammarError, Problem }
import ./tokens { Token, byte_order_mark }

const default_skip: List<Part> = read_notation(`%skip = [ \t\r\n];`).definitions[0].parts

// A `token` is a position in `Grammar.tokens`, which is called its kind, and a `call` is a position
// in `Grammar.rules`. The other cases hold positions in `Grammar.nodes`.
pub type Shape = token(Size) | call(Size) | sequence(List<Size>) | choice(List<Size>) | repeat(Size)

// `rule` is the rule that the node is written in. Offsets are in the grammar's text.
pub data Node { shape: Shape, rule: Size, offset: Size }
pub data Rule { name: Text, body: Size, offset: Size }

pub type Grammar {
  // The grammar's text, after any byte order mark.
  pub readonly source: Text,
  // The literals, then the named tokens, then the end of the input.
  pub readonly tokens: List<Token>,
  // Each token's position in `tokens`.
  pub readonly kinds: Map<Token, Size>,
  pub readonly labels: List<Label>,
  pub readonly rules: List<Rule>,
  // The last three are a call of the first rule, the end of the input, and those two in sequence.
  pub readonly nodes: List<Node>,
  // It reports a token by its kind, and what's skipped as `skip_pattern`.
  pub readonly lexer: Lexer,
  pub readonly skip_pattern: Size,
  // Where %skip is defined, if it is.
  skip_offset: Size?,
}

pub fn Grammar.new(text: Str) -> Grammar fails GrammarError {
  source = text.trim_prefix(byte_order_mark)
  written = read_notation(source)
  definitions = written.definitions
  check_names(source, definitions)
  rule_definitions = definitions.filter(definition => definition.role == :rule)
  first_rule = rule_definitions.first() else fail GrammarError.at(source, 0, :no_rules)

  Lexicon { kinds, patterns, skip } = Lexicon(definitions)
  var names = Names { kinds, rules: Map() }
  for index, definition in rule_definitions { names.rules[definition.name] = index }

  var rules = List<Rule>(), nodes = List<Node>()
  for rule, definition in rule_definitions {
    base = nodes.size
    for part in definition.parts {
      nodes.push(Node { shape: names.resolve(source, part, base), rule, offset: part.offset })
    }

    rules.push(Rule { name: definition.name, body: nodes.size - 1, offset: definition.offset })
  }

  start = nodes.size
  nodes.push(Node { shape: :call(0), rule: 0, offset: first_rule.offset })
  nodes.push(Node { shape: :token(names.kinds[:end]), rule: 0, offset: first_rule.end })
  nodes.push(Node { shape: :sequence([start, start + 1]), rule: 0, offset: first_rule.offset })

  tokens = names.kinds.keys()
  var used = Set<Token>()
  for node in nodes {
    if node.shape is :token(kind) { used.add(tokens[kind]) }
  }

  grammar = Grammar {
    source,
    tokens,
    labels: resolve_labels(source, written.labels, names.kinds, used),
    kinds: names.kinds,
    rules,
    nodes,
    skip_pattern: patterns.size,
    lexer: Lexer(patterns + [skip]),  // Any token beats %skip in a tie.
    skip_offset: definitions.first_where(definition => definition.role == :skip)?.offset,
  }

  grammar.check_tokens(definitions)
  grammar.check_rules_are_used()
  grammar
}

pub fn Grammar.start_node(self) -> Size { @nodes.size - 3 }
pub fn Grammar.end_node(self) -> Size { @nodes.size - 2 }
pub fn Grammar.root_node(self) -> Size { @nodes.size - 1 }

// The kind of the end of the input.
pub fn Grammar.end_kind(self) -> Size { @tokens.size - 1 }

// The kind of every stray character. It's after all of `tokens`, so no node can begin with it.
pub fn Grammar.stray_kind(self) -> Size { @tokens.size }

// Returns tokens in the order in which they're expected, and then stray characters by code point.
pub fn Grammar.in_order(self, tokens: Set<Token>) -> List<Token> {
  claim every token: Token { result.has(token) == tokens.has(token) }

  tokens.keys().sorted_by(token => match token {
    :stray(character) => @stray_kind() + Int(character)
    else => @kinds[token]
  })
}

// Returns the nodes that are directly inside a node. Inside a call is the rule's body.
pub fn Grammar.inside(self, node: Size) -> List<Size> {
  match @nodes[node].shape {
    :token(_) => []
    :call(rule) => [@rules[rule].body]
    :sequence(nodes) | :choice(nodes) => nodes
    :repeat(body) => [body]
  }
}

// Returns a graph with an edge from each node to those directly inside it.
fn Grammar.containment(self) -> Graph {
  Graph.filled_by(@nodes.size, (edit edges, node) => {
    for inner in @inside(node) { edges.add(inner) }
  })
}

// Calls `update` on every node, and again on those around a node for which it returns true.
pub fn Grammar.settle_outward(self, update: fn(Int) -> Bool) {
  edges = @containment()

  // allow(slow-guard): the list has one item.
  order = edges.postorder([@root_node()])
  edges.reversed().iterate_to_fixed_point(order, List.filled(@nodes.size, true), update)
}

// Calls `update` on every node, and again on those inside a node for which it returns true.
pub fn Grammar.settle_inward(self, update: fn(Int) -> Bool) {
  edges = @containment()

  // allow(slow-guard): the list has one item.
  order = edges.postorder([@root_node()]).reversed()
  edges.iterate_to_fixed_point(order, List.filled(@nodes.size, true), update)
}

pub fn Grammar.error_at(self, offset: Size, take problem: Problem) -> GrammarError {
  GrammarError.at(@source, offset, problem)
}

fn check_names(source: Str, definitions: [Definition]) fails GrammarError {
  var names = Set<Text>()
  for definition in definitions {
    if not names.add(definition.name) {
      fail GrammarError.at(source, definition.offset, :defined_twice(definition.name))
    }

    if definition.role == :rule { continue }
    if definition.parts.first_where(part => part.shape is :name(_)) is some(part) {
      fail GrammarError.at(source, part.offset, :notation("only a rule can use a name"))
    }
  }
}

// A grammar's tokens with their kinds, and the patterns that find them. A token's pattern has the
// number of its kind. The end of the input needs no pattern, and what's skipped is no token.
type Lexicon { kinds: Map<Token, Size>, patterns: List<List<Part>>, skip: List<Part> }

// Numbers the tokens in the order in which they win ties, so that a keyword beats a name.
fn Lexicon.new(definitions: [Definition]) -> Lexicon {
  skip = definitions.first_where(definition => definition.role == :skip)?.parts else default_skip
  var lexicon = Lexicon { kinds: Map(), patterns: [], skip }
  for definition in definitions {
    if definition.role != :rule { continue }
    for part in definition.parts {
      if part.shape is :literal(spelling) { lexicon.add(:literal(spelling), [part]) }
    }
  }

  for definition in definitions {
    if definition.role == :token { lexicon.add(:named(definition.name), definition.parts) }
  }

  lexicon.kinds[:end] = lexicon.patterns.size
  lexicon
}

fn Lexicon.add(edit self, take token: Token, pattern: [Part]) {
  if @kinds.has(token) { return }
  @kinds[token] = @patterns.size
  @patterns.push(pattern)
}

type Names { kinds: Map<Token, Size>, rules: Map<Text, Size> }

// `base` is the node that the first part of the definition became.
fn Names.resolve(self, source: Str, part: Part, base: Size) -> Shape fails GrammarError {
  match part.shape {
    :literal(spelling) => :token(@kinds[:literal(spelling)])
    :name(name) => {
      if @rules.get(name) is some(rule) { return :call(rule) }
      if @kinds.get(:named(name)) is some(kind) { return :token(kind) }
      fail GrammarError.at(source, part.offset, :undefined(name))
    }
    :class(_) => fail GrammarError.at(source, part.offset, :notation("a rule can't use a [class]"))
    :sequence(items) => :sequence(items.map(item => base + item))
    :choice(alternatives) => :choice(alternatives.map(alternative => base + alternative))
    :repeat(body) => :repeat(base + body)
  }
}

// A token that's never found would make the rules that need it reject input that looks valid.
fn Grammar.check_tokens(self, definitions: [Definition]) fails GrammarError {
  for definition in definitions {
    kind = @tokens.find(:named(definition.name)) else continue
    if @lexer.empty_pattern() == kind {
      fail @error_at(definition.offset, :empty_token(definition.name))
    }

    if not @lexer.can_find(kind) {
      fail @error_at(definition.offset, :hidden_token(definition.name))
    }
  }
}

// An unused rule's literals would still be keywords, and no sample could reach its failure points.
fn Grammar.check_rules_are_used(self) fails GrammarError {
  // allow(slow-guard): the list has one item.
  is_reached = @containment().reached([@root_node()])
  if @rules.first_where(rule => not is_reached[rule.body]) is some(rule) {
    fail @error_at(rule.offset, :unused_rule(rule.name))
  }
}

// The longest match wins, so a line break that's a token would be lost after a trailing space.
pub fn Grammar.check_skip(self) fails GrammarError {
  // The default skips one character at a time, which can't hold a token without being one.
  offset = @skip_offset else return
  if swallowed_line_break(@lexer, @skip_pattern) is some(kind) {
    fail @error_at(offset, :skipped_token(@tokens[kind]))
  }
}

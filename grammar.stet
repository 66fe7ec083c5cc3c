// Turns a grammar's definitions into numbered tokens, rules and nodes, with every name looked up.
import graph { Graph }
import ./labels { Label }
import ./lexer { Lexer }
import ./lexicon { Lexicon }
import ./notation { Definition, Part }
import ./problems { GrammarError, Problem }
import ./tokens { Token }

// A `token` is a position in `Grammar.tokens`, which is called its kind, and a `call` is a position
// in `Grammar.rules`. The other cases hold positions in `Grammar.nodes`.
pub type Shape = token(Size) | call(Size) | sequence(List<Size>) | choice(List<Size>) | repeat(Size)

// `rule` is the rule that the node is written in. Offsets are in the grammar's text.
pub data Node { shape: Shape, rule: Size, offset: Size }
pub data Rule { name: Text, body: Size, offset: Size }

pub type Grammar {
  // The grammar's text, after any byte order mark.
  pub readonly source: Text,
  // The literals, then the named tokens, then the end of the input.
  pub readonly tokens: List<Token>,
  // Each token's position in `tokens`.
  pub readonly kinds: Map<Token, Size>,
  pub readonly labels: List<Label>,
  pub readonly rules: List<Rule>,
  // The last three are a call of the first rule, the end of the input, and those two in sequence.
  pub readonly nodes: List<Node>,
  // It reports a token by its kind, and what's skipped as `skip_pattern`.
  pub readonly lexer: Lexer,
  pub readonly skip_pattern: Size,
}

// The definitions have a rule, and every name that they use is defined. checks.stet sees to that.
pub fn Grammar.new(
  source: Str,
  definitions: [Definition],
  take lexicon: Lexicon,
  take labels: List<Label>,
) -> Grammar {
  Lexicon { kinds, patterns, skip } = take lexicon
  (rules, nodes) = number_rules(definitions.filter(definition => definition.role == :rule), kinds)
  Grammar {
    source,
    tokens: kinds.keys(),
    kinds,
    labels,
    rules,
    nodes,
    skip_pattern: patterns.size,
    lexer: Lexer(patterns + [skip]),  // It's last, so that any token beats it in a tie.
  }
}

pub fn Grammar.start_node(self) -> Size { @nodes.size - 3 }
pub fn Grammar.end_node(self) -> Size { @nodes.size - 2 }
pub fn Grammar.root_node(self) -> Size { @nodes.size - 1 }

// The kind of the end of the input.
pub fn Grammar.end_kind(self) -> Size { @tokens.size - 1 }

// The kind of every stray character. It's after all of `tokens`, so no node can begin with it.
pub fn Grammar.stray_kind(self) -> Size { @tokens.size }

// Returns tokens in the order in which they're expected, and then stray characters by code point.
pub fn Grammar.in_order(self, tokens: Set<Token>) -> List<Token> {
  claim every token: Token { result.has(token) == tokens.has(token) }

  tokens.keys().sorted_by(token => match token {
    :stray(character) => @stray_kind() + Int(character)
    else => @kinds[token]
  })
}

// Returns the nodes that are directly inside a node. Inside a call is the rule's body.
pub fn Grammar.inside(self, node: Size) -> List<Size> {
  match @nodes[node].shape {
    :token(_) => []
    :call(rule) => [@rules[rule].body]
    :sequence(nodes) | :choice(nodes) => nodes
    :repeat(body) => [body]
  }
}

// Returns a graph with an edge from each node to those directly inside it.
pub fn Grammar.containment(self) -> Graph {
  Graph.filled_by(@nodes.size, (edit edges, node) => {
    for inner in @inside(node) { edges.add(inner) }
  })
}

// Calls `update` on every node, and again on those around a node for which it returns true.
pub fn Grammar.settle_outward(self, update: fn(Int) -> Bool) {
  edges = @containment()

  // allow(slow-guard): the list has one item.
  order = edges.postorder([@root_node()])
  edges.reversed().iterate_to_fixed_point(order, List.filled(@nodes.size, true), update)
}

// Calls `update` on every node, and again on those inside a node for which it returns true.
pub fn Grammar.settle_inward(self, update: fn(Int) -> Bool) {
  edges = @containment()

  // allow(slow-guard): the list has one item.
  order = edges.postorder([@root_node()]).reversed()
  edges.iterate_to_fixed_point(order, List.filled(@nodes.size, true), update)
}

pub fn Grammar.error_at(self, offset: Size, take problem: Problem) -> GrammarError {
  GrammarError.at(@source, offset, problem)
}

// Makes a node of each part of the rules, and then the three that stand for the whole input.
fn number_rules(definitions: [Definition], kinds: Map<Token, Size>) -> (List<Rule>, List<Node>) {
  var rule_numbers = Map<Text, Size>()
  for rule, definition in definitions { rule_numbers[definition.name] = rule }

  var rules = List<Rule>(), nodes = List<Node>()
  for rule, definition in definitions {
    base = nodes.size
    for part in definition.parts {
      nodes.push(Node {
        shape: resolve(part, base, kinds, rule_numbers),
        rule,
        offset: part.offset,
      })
    }

    rules.push(Rule { name: definition.name, body: nodes.size - 1, offset: definition.offset })
  }

  (first_rule, start) = (definitions[0], nodes.size)
  nodes.push(Node { shape: :call(0), rule: 0, offset: first_rule.offset })
  nodes.push(Node { shape: :token(kinds[:end]), rule: 0, offset: first_rule.end })
  nodes.push(Node { shape: :sequence([start, start + 1]), rule: 0, offset: first_rule.offset })
  (rules, nodes)
}

// `base` is the node that the first part of the definition became.
fn resolve(part: Part, base: Size, kinds: Map<Token, Size>, rules: Map<Text, Size>) -> Shape {
  match part.shape {
    :literal(spelling) => :token(kinds[:literal(spelling)])
    :name(name) => if rules.get(name) is some(rule) {
      :call(rule)
    } else {
      :token(kinds[:named(name)])
    }
    :class(_) => panic("a rule has no classes")
    :sequence(items) => :sequence(items.map(item => base + item))
    :choice(alternatives) => :choice(alternatives.map(alternative => base + alternative))
    :repeat(body) => :repeat(base + body)
  }
}

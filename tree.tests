import random
import ./fixtures { statements }
import ./models/random_grammar { Item, RandomGrammar, Symbol }

fn printed(source: Str, text: Str) -> Text? { "{try build(Machine(source), text)}" }

test "a tree has a node for each rule and token" {
  expect printed(statements, "print 1 + f(); # done")
    == `(program (statement "print" (sum (term "1") "+" (term "f" (arguments "(" ")"))) ";"))`
}

test "a printed tree escapes its tokens" {
  expect printed("r = ANY*; %token ANY = [^];", "\"\u{1b}") == `(r "\"" "\u{1b}")`
}

test "a rule that matches nothing has a node, unless it's optional and left out" {
  expect printed("r = e 'a' o? e; e = 'e' | ; o = 'o';", "a") == `(r (e) "a" (e))`
  expect printed(statements, " ") == "(program)"
}

test "a rule that matched nothing has no text, and is placed at the next token" {
  machine = Machine("r = e 'a' e s e; s = 'b' e; e = ;")
  root = (try build(machine, " a  b   ")).root()
  expect root.children().map(node => "{node.start()}:{node.source()}")
    == ["1:", "1:a", "4:", "4:b", "8:"]
  expect root.children()[3].children().map(node => "{node.start()}:{node.source()}")
    == ["4:b", "8:"]
  expect (root.start(), root.source()) == (1, "a  b")
}

test "the root of a text with no tokens is at its end" {
  machine = Machine(statements)
  root = (try build(machine, " # note")).root()
  expect (root.start(), root.source()) == (7, "") and root.children().is_empty()
}

test "wrong input has no tree" { expect printed(statements, "print") is none }

test "nodes have names, text and children" {
  machine = Machine(statements)
  tree = try build(machine, " let a = 1 + 2 ; print a; ")
  expect tree.root().children().map(node => "{node.start()} {node.source()}")
    == ["1 let a = 1 + 2 ;", "17 print a;"]

  parts = tree.root().children()[0].children()
  expect parts.map(node => "{node.name() else "-"}:{node.source()}")
    == ["-:let", "NAME:a", "-:=", "sum:1 + 2", "-:;"]
  expect parts[1].children().is_empty()
}

test "a tree may be of any depth" {
  depth = 50_000
  expect printed("r = '(' r? ')';", "(".repeat(depth) + ")".repeat(depth))?.size == 12 * depth - 1
}

// A node as its accessors show it.
data Outline { name: Text?, start: Size, source: Text, children: List<Outline> = [] }

fn outline_of(node: Node) -> Outline {
  Outline {
    name: node.name().map(name => copy name),
    start: node.start(),
    source: node.source(),
    children: node.children().map(outline_of),
  }
}

// Writes a valid text by making random choices in a grammar. An accepted grammar isn't ambiguous,
// so those choices are the text's only tree. The text always ends with the gap after its last
// token.
type Derivation { grammar: RandomGrammar, rng: random.Rng, text: Text, last_token_end: Size = 0 }

// Returns the nodes that an item makes, or none if the choices go too deep.
fn Derivation.of_item(edit self, item: Item, depth: Int) -> List<Outline>? {
  count = match item.suffix {
    :once => 1
    :optional => @rng.below(2)
    :any_number => @rng.below(3)
    :several => 1 + @rng.below(2)
  }

  var nodes = List<Outline>()
  for _ in 0..count { nodes.append(try @of_symbol(item.symbol, depth)) }
  nodes
}

fn Derivation.of_symbol(edit self, symbol: Symbol, depth: Int) -> List<Outline>? {
  start = @text.size
  match symbol {
    :word(word) => {
      source = word.spell(edit @rng)
      @last_token_end = start + source.size
      @text.add(source + @grammar.gap(edit @rng))
      [Outline { name: if word.token is :named(name) { name } else { none }, start, source }]
    }
    :rule(rule) => {
      children = try @of_one(@grammar.rules[rule].alternatives, depth + 1)
      source = if @text.size == start { "" } else { @text[start..@last_token_end] }
      [Outline { name: "r{rule}", start, source, children }]
    }
    :group(group) => @of_one(@grammar.groups[group], depth + 1)
    :close(_) => panic("a grammar's text has no close")
  }
}

fn Derivation.of_one(edit self, alternatives: [List<Item>], depth: Int) -> List<Outline>? {
  if depth > 8 { return none }
  var nodes = List<Outline>()
  for item in alternatives[@rng.below(alternatives.size)] {
    nodes.append(try @of_item(item, depth))
  }

  nodes
}

test "a text that's derived from a random grammar has the tree of its derivation" {
  set_time_limit(120s)
  var compared = 0
  for seed in 0..6000 {
    grammar = RandomGrammar(seed)
    machine = Machine(grammar.source) catch _ { continue }
    for attempt in 0..5 {
      var rng = random.new(5 * seed + attempt)
      var derivation = Derivation { text: grammar.gap(edit rng), grammar, rng }
      expected = derivation.of_symbol(:rule(0), depth: 0) else continue
      tree = build(machine, derivation.text) else panic("valid input has no tree")
      expect [outline_of(tree.root())] == expected
      compared += 1
    }
  }

  expect compared > 5000
}

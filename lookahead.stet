// Works out which tokens can begin each node of a grammar, and checks that one token always decides
// what to do. In the textbook's words, it finds the FIRST and FOLLOW sets of an LL(1) grammar.
import bitset { BitSet }
import graph { Graph }
import ./grammar { Grammar }
import ./problems { GrammarError }

// Both lists have an item for each node.
pub type Lookahead { pub readonly can_be_empty: List<Bool>, pub readonly first: List<BitSet> }

pub fn Lookahead.new(grammar: Grammar) -> Lookahead fails GrammarError {
  // Input that entered an endless rule would be doomed long before an error was reported.
  can_finish = can_match(grammar, allows_tokens: true)
  if grammar.rules.last_where(rule => not can_finish[rule.body]) is some(rule) {
    fail grammar.error_at(rule.offset, :endless_rule(rule.name))
  }

  can_be_empty = can_match(grammar, allows_tokens: false)
  lookahead = Lookahead { first: first_sets(grammar, can_be_empty), can_be_empty }
  for node, follow in lookahead.follow_sets(grammar) { lookahead.check(grammar, node, follow) }
  lookahead
}

// Returns, for each node, whether it matches any input. Without tokens, that's the empty input.
fn can_match(grammar: Grammar, allows_tokens: Bool) -> List<Bool> {
  var matches = List.filled(grammar.nodes.size, false)
  grammar.settle_outward(node => {
    if matches[node] { return false }
    matches[node] = match grammar.nodes[node].shape {
      :token(_) => allows_tokens
      :call(rule) => matches[grammar.rules[rule].body]
      :sequence(items) => items.all(item => matches[item])
      :choice(alternatives) => alternatives.any(alternative => matches[alternative])
      :repeat(_) => true
    }

    matches[node]
  })

  matches
}

fn first_sets(grammar: Grammar, can_be_empty: [Bool]) -> List<BitSet> fails GrammarError {
  leading = Graph.filled_by(grammar.nodes.size, (edit edges, node) => {
    for inner in grammar.inside(node) {
      edges.add(inner)
      if grammar.nodes[node].shape is :sequence(_) and not can_be_empty[inner] { break }
    }
  })

  order = leading.reverse_toposort() catch cycle { fail left_recursion(grammar, cycle.nodes) }
  var first = List.filled(grammar.nodes.size, BitSet())
  for node in order {
    var kinds = BitSet()
    if grammar.nodes[node].shape is :token(kind) { kinds.add(kind) }
    for inner in leading.successors(node) { kinds.add_all(first[inner]) }
    first[node] = kinds
  }

  first
}

fn left_recursion(grammar: Grammar, cycle: [u32]) -> GrammarError {
  calls = cycle.map(node => grammar.nodes[node]).filter(node => node.shape is :call(_))
  names = calls.map(call => grammar.rules[call.rule].name)
  grammar.error_at(calls[0].offset, :left_recursion(names + [names[0]]))
}

// Returns, for each node, the tokens that can come right after it.
fn Lookahead.follow_sets(self, grammar: Grammar) -> List<BitSet> {
  var follow = List.filled(grammar.nodes.size, BitSet())
  grammar.settle_inward(node => {
    shape = grammar.nodes[node].shape
    var after = copy follow[node], has_grown = false
    if shape is :repeat(body) { after.add_all(@first[body]) }
    for inner in grammar.inside(node).reversed() {
      if not follow[inner].has_all(after) {
        follow[inner].add_all(after)
        has_grown = true
      }

      if shape is :sequence(_) {
        if not @can_be_empty[inner] { after.clear() }
        after.add_all(@first[inner])
      }
    }

    has_grown
  })

  follow
}

// Fails if a choice or a repetition has two ways to go on with some token.
fn Lookahead.check(self, grammar: Grammar, node: Size, follow: BitSet) fails GrammarError {
  written = grammar.nodes[node]
  if written.shape is not (:choice(_) | :repeat(_)) { return }
  name = grammar.rules[written.rule].name
  options = grammar.inside(node)

  // A repetition can also match nothing by not repeating at all.
  empty_ways = options.count(option => @can_be_empty[option]) + Int(written.shape is :repeat(_))
  if empty_ways > 1 {
    fail grammar.error_at(written.offset, :ambiguous_empty(name))
  }

  var taken = if empty_ways == 1 { follow } else { BitSet() }
  for option in options {
    if @first[option].iter().first_where(kind => taken.has(kind)) is some(kind) {
      fail grammar.error_at(written.offset, :conflict(name, grammar.tokens[kind]))
    }

    taken.add_all(@first[option])
  }
}

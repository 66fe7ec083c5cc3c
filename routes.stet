// Finds the shortest route to each failure point, which is the fewest tokens that lead a parse
// there.
import ./grammar { Grammar }

// Each rule can double the shortest input, so a small grammar can need more than memory holds.
const max_route_tokens = 10_000
const too_long = max_route_tokens + 1

pub type Routes {
  grammar: read Grammar,
  // For each node, the fewest tokens that it can match, or `too_long`.
  shortest: List<Size>,
  // For each node but the root, the one around it on the way down that takes the fewest tokens.
  parents: Map<Size, Size>,
}

pub fn Routes.new(grammar: Grammar) -> Routes {
  shortest = shortest_lengths(grammar)
  Routes { grammar, parents: find_parents(grammar, shortest), shortest }
}

// Returns the kinds of the tokens on the route to a failure point, or none if there are too many.
pub fn Routes.kinds_before(self, point_node: Size) -> List<Size>? {
  nodes = @nodes_before(point_node)
  if nodes.sum(node => @shortest[node]) > max_route_tokens { return none }
  var kinds = List<Size>(), pending = nodes.reversed()
  while pending.pop() is some(node) {
    if @shortest[node] == 0 { continue }
    match @grammar.nodes[node].shape {
      :token(kind) => kinds.push(kind)
      :choice(alternatives) => pending.push(try alternatives.min_by(each => @shortest[each]))
      :call(_) | :sequence(_) | :repeat(_) => pending.append(@grammar.inside(node).reversed())
    }
  }

  kinds
}

// Returns nodes that lead up to a failure point if each is matched in turn.
fn Routes.nodes_before(self, point_node: Size) -> List<Size> {
  var backward = @earlier_siblings(point_node).reversed()

  // The point's sequence is only entered if it consumes something before the point.
  if @parents[point_node] != @grammar.root_node() and backward.all(node => @shortest[node] == 0) {
    backward = [@required_part(backward)]
  }

  var node = @parents[point_node]
  while @parents.get(node) is some(parent) {
    backward.append(@earlier_siblings(node).reversed())
    node = parent
  }

  backward.reversed()
}

fn Routes.earlier_siblings(self, node: Size) -> [Size] {
  :sequence(items) = @grammar.nodes[@parents[node]].shape else return []
  items[..items.find(node) else panic("a node is inside its parent")]
}

// Given nodes that can all be empty, returns the shortest one inside them that can't.
fn Routes.required_part(self, nodes: [Size]) -> Size {
  var seen = Set.of(nodes), pending = copy nodes, required = List<Size>()
  while pending.pop() is some(node) {
    for inner in @grammar.inside(node) {
      if not seen.add(inner) { continue }
      if @shortest[inner] == 0 { pending.push(inner) } else { required.push(inner) }
    }
  }

  required.min_by(node => @shortest[node])
    else panic("something can be consumed before a failure point")
}

fn shortest_lengths(grammar: Grammar) -> List<Size> {
  var shortest = List<Size>.filled(grammar.nodes.size, too_long)
  grammar.settle_outward(node => {
    inner = grammar.inside(node).map(each => shortest[each])
    length = match grammar.nodes[node].shape {
      :token(_) => 1
      :call(_) | :sequence(_) => inner.sum()
      :choice(_) => inner.min() else panic("a choice has alternatives")
      :repeat(_) => 0
    }

    if length >= shortest[node] { return false }
    shortest[node] = length
    true
  })

  shortest
}

fn find_parents(grammar: Grammar, shortest: [Size]) -> Map<Size, Size> {
  var parents = Map<Size, Size>()
  var tokens_before = Map<Size, Int>.of_pairs([(grammar.root_node(), 0)])
  grammar.settle_inward(node => {
    var count = tokens_before[node], has_shrunk = false
    for inner in grammar.inside(node) {
      if count < (tokens_before.get(inner) else Int.max_value()) {
        tokens_before[inner] = count
        parents[inner] = node
        has_shrunk = true
      }

      if grammar.nodes[node].shape is :sequence(_) { count += shortest[inner] }
    }

    has_shrunk
  })

  parents
}

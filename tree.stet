// The parse tree of a valid text. It's one flat list, so building and dropping it need no
// recursion.
import ./grammar { Grammar }
import ./machine { Machine }
import ./tokens

// The entries are in preorder.
pub type Tree { grammar: read Grammar, text: Str, entries: List<Entry> }

// `after` is the position of the first later entry that isn't inside this one.
type Entry { symbol: Symbol, start: Size, end: Size, after: Size }
  // Otherwise `Node.source` would panic.
  claim @start <= @end

// A position in the grammar's rules, or a token's kind.
type Symbol = rule(u32) | token(u32)

// A rule or a token in a tree. Groups and repetitions have no nodes of their own.
pub type Node { tree: read Tree, index: Size }

// Returns none if the text isn't valid.
pub fn build(machine: Machine, text: Str) -> Tree? {
  var entries = List<Entry>(), open = List<Size>(), consumed_to = 0
  failure = machine.run(text, reports_empty: true, report: event => match event {
    :opened(rule, start) => {
      open.push(entries.size)
      entries.push(Entry { symbol: :rule(u32(rule)), start, end: start, after: 0 })
    }
    :consumed(lexeme) => {
      symbol = Symbol.token(u32(lexeme.kind))
      entries.push(Entry { symbol, start: lexeme.start, end: lexeme.end, after: entries.size + 1 })
      consumed_to = lexeme.end
    }
    :closed => {
      index = open.pop() else panic("a rule is opened before it's closed")
      entries[index].after = entries.size
      entries[index].end = max(entries[index].start, consumed_to)
    }
  })

  if failure is none { Tree { grammar: machine.grammar, text, entries } } else { none }
}

// Returns the node of the grammar's first rule.
pub fn Tree.root(self) -> Node { Node { tree: self, index: 0 } }

// Returns the name of the rule or the %token, or none for a token that's quoted in a rule.
pub fn Node.name(self) -> Str? {
  match @tree.entries[@index].symbol {
    :rule(rule) => @tree.grammar.rules[rule].name
    :token(kind) => if @tree.grammar.tokens[kind] is :named(name) { name } else { none }
  }
}

// Returns the byte offset of the node's first token, or of the next token if it has none.
pub fn Node.start(self) -> Size { @tree.entries[@index].start }

// Returns the text from the node's first token to its last.
pub fn Node.source(self) -> Str { @tree.text[@start()..@tree.entries[@index].end] }

pub fn Node.children(self) -> List<Node> {
  var children = List<Node>(), index = @index + 1
  while index < @tree.entries[@index].after {
    children.push(Node { tree: @tree, index })
    index = @tree.entries[index].after
  }

  children
}

// A tree prints as in (sum (term "1") "+" (term "2")).
Tree is Shown {
  fn text(self) -> Text {
    var output = "", open = List<Size>()
    for index, entry in @entries {
      if index > 0 { output.push(' ') }
      match entry.symbol {
        :rule(rule) => {
          output.add("({@grammar.rules[rule].name}")
          open.push(entry.after)
        }
        :token(_) => output.add(tokens.quoted(@text[entry.start..entry.end]))
      }

      while open.last() == index + 1 {
        _ = open.pop()
        output.push(')')
      }
    }

    output
  }
}

import ./fixtures { statements }

fn printed(source: Str, text: Str) -> Text? { "{try build(Machine(source), text)}" }

test "a tree has a node for each rule and token" {
  expect printed(statements, "print 1 + f(); # done")
    == `(program (statement "print" (sum (term "1") "+" (term "f" (arguments "(" ")"))) ";"))`
}

test "a rule that matches nothing has a node, unless it's optional and left out" {
  expect printed("r = e 'a' o? e; e = 'e' | ; o = 'o';", "a") == `(r (e) "a" (e))`
  expect printed(statements, " ") == "(program)"
}

test "a rule that matched nothing has no text, and is placed at the next token" {
  machine = Machine("r = e 'a' e s e; s = 'b' e; e = ;")
  root = (try build(machine, " a  b   ")).root()
  expect root.children().map(node => "{node.start()}:{node.source()}")
    == ["1:", "1:a", "4:", "4:b", "8:"]
  expect root.children()[3].children().map(node => "{node.start()}:{node.source()}")
    == ["4:b", "8:"]
  expect (root.start(), root.source()) == (1, "a  b")
}

test "the root of a text with no tokens is at its end" {
  machine = Machine(statements)
  root = (try build(machine, " # note")).root()
  expect (root.start(), root.source()) == (7, "") and root.children().is_empty()
}

test "wrong input has no tree" { expect printed(statements, "print") is none }

test "nodes have names, text and children" {
  machine = Machine(statements)
  tree = try build(machine, " let a = 1 + 2 ; print a; ")
  expect tree.root().children().map(node => "{node.start()} {node.source()}")
    == ["1 let a = 1 + 2 ;", "17 print a;"]

  parts = tree.root().children()[0].children()
  expect parts.map(node => "{node.name() else "-"}:{node.source()}")
    == ["-:let", "NAME:a", "-:=", "sum:1 + 2", "-:;"]
  expect parts[1].children().is_empty()
}

test "a tree may be of any depth" {
  depth = 50_000
  expect printed("r = '(' r? ')';", "(".repeat(depth) + ")".repeat(depth))?.size == 12 * depth - 1
}

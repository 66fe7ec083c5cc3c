import ./helpers { complaint }

fn shapes(source: Str) -> List<Shape> {
  read_notation(source).definitions[0].parts.map(part => part.shape)
}

test "each definition has a role and a name, and comments are skipped" {
  definitions = read_notation("a = B; # note\n%token B = '#';\n%skip = ;").definitions
  expect definitions.map(each => "{each.role} {each.name} {each.offset}..{each.end}")
    == ["rule a 0..5", "token B 14..28", "skip %skip 30..38"]
}

test "a sequence binds tighter than a choice, unless there are parentheses" {
  expect shapes("r = a b | c;")
    == [:name("a"), :name("b"), :sequence([0, 1]), :name("c"), :choice([2, 3])]
  expect shapes("r = a (b | c);")
    == [:name("a"), :name("b"), :name("c"), :choice([1, 2]), :sequence([0, 3])]
  expect shapes("r = ((a));") == [:name("a")]
  expect shapes("r = | a;") == [:sequence([]), :name("a"), :choice([0, 1])]
}

test "suffixes are written out" {
  expect shapes("r = a*;") == [:name("a"), :repeat(0)]
  expect shapes("r = a?;") == [:name("a"), :sequence([]), :choice([0, 1])]
  expect shapes("r = a+;") == [:name("a"), :repeat(0), :sequence([0, 1])]
}

test "quoted text may have escapes" {
  expect shapes(`r = "é\n\"\\\u{1F600}";`) == [:literal("é\n\"\\😀")]
  expect shapes(`r = '\r\t\'\[\]\-\^';`) == [:literal("\r\t'[]-^")]
  expect shapes(`r = '"';`) == [:literal("\"")]
}

fn ranges(pairs: [(Int, Int)]) -> List<Shape> {
  [:class(pairs.map(((low, high)) => Range { low, high }))]
}

test "a class lists ranges, or what's outside them" {
  expect shapes(`r = [a-c\]-];`) == ranges([(97, 99), (93, 93), (45, 45)])
  expect shapes("r = [^xa-cb];") == ranges([(0, 96), (100, 119), (121, 0x10ffff)])
  expect shapes("r = [^];") == ranges([(0, 0x10ffff)])
}

test "a mistake in the notation is reported where it is" {
  expect complaint("= a;") == "1:1 expected a name"
  expect complaint("r a;") == "1:3 expected = after r"
  expect complaint("r = a") == "1:6 a definition has to end with ;"
  expect complaint("r = a\ns = b;") == "2:3 a definition has to end with ;"
  expect complaint("r = (a;") == "1:5 this ( is never closed"
  expect complaint("r = a);") == "1:6 this ) has no ("
  expect complaint("r = *;") == "1:5 expected a name, a quoted text, a [class] or one of ( ) | ;"
  expect complaint("r = '';") == "1:5 a quoted text can't be empty"
  expect complaint(each("r = 'a;\n';", "r = [a")) == "1:5 this isn't closed on its line"
  expect complaint("r = [z-a];") == "1:6 this range runs backward"
  expect complaint(
    each(
      `r = '\d';`,
      `r = '\u{d800}';`,
      `r = '\u{fffffffffffffffff}';`,
      `r = '\u1';`,
      `r = '\u{41';`,
    )
  ) == "1:6 this isn't a valid escape"
}

test "parentheses may nest to any depth" {
  expect shapes("r = {"(".repeat(100_000)}a{")".repeat(100_000)};") == [:name("a")]
}

test "a label is quoted like a token, and is no definition" {
  written = read_notation("%label 'a \\\"b\\u\{e9}' = \"+\" # or\n N'\\n';r = N; %label\"c\"=r;")
  expect written.definitions.map(definition => definition.name) == ["r"]
  expect written.labels.map(label => (label.text, label.offset)) == [("a \"bé", 7), ("c", 52)]
  expect written.labels[0].members == [
    Member { token: :literal("+"), offset: 23 },
    Member { token: :named("N"), offset: 33 },
    Member { token: :literal("\n"), offset: 34 },
  ]
}

test "a mistake in a label's line is reported where it is" {
  expect complaint(each("%label x = 'a';", "%label = 'a';")) == "1:8 expected a quoted label"
  expect complaint("%labels 'x' = 'a';") == "1:1 expected a name"
  expect complaint("%label '' = 'a';") == "1:8 a quoted text can't be empty"
  expect complaint("%label 'x = a;") == "1:8 this isn't closed on its line"
  expect complaint("%label 'x' 'a';") == "1:12 expected = after the label"
  expect complaint("%label 'x' = ;") == "1:8 a label needs at least one token"
  expect complaint("%label 'x' = 'a' '';") == "1:18 a quoted text can't be empty"
  expect complaint("%label 'x' = 'a' {each("| 'b'", "*", "('b')", "[b]", ", 'b'")};")
    == "1:18 expected a name, a quoted text or ;"
  expect complaint("%label 'x' = 'a'") == "1:17 a definition has to end with ;"
  expect complaint("%label 'x' = 'a'\nr = 'a';") == "2:3 a definition has to end with ;"
}

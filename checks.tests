import ./helpers { complaint }

test "a token needn't be used, since it may be there for a sample to find" {
  expect complaint("a = 'and'; %token C_AND = '&&';") == "accepted"
}

test "names are checked" {
  expect complaint(each("", "# nothing", "%token A = 'a';"))
    == "1:1 a grammar needs at least one rule"
  expect complaint("a = b;") == "1:5 b isn't defined"
  expect complaint("a = 'x';\n%token a = 'y';") == "2:1 a is defined twice"
  expect complaint("a = 'x';\n%skip = ' ';\n%skip = '.';") == "3:1 %skip is defined twice"
  expect complaint("a = 'x';\nb = 'y' b?;") == "2:1 b can't be reached from the first rule"
}

test "rules and patterns keep to their own notation" {
  expect complaint("a = [x];") == "1:5 a rule can't use a [class]"
  expect complaint("a = 'x';\n%skip = a;") == "2:9 only a rule can use a name"
}

test "a token that could never be found is refused" {
  expect complaint("a = N;\n%token N = [0-9]*;") == "2:1 the token N matches the empty text"
  expect complaint("a = 'x' M; %token M = 'm';\n%token N = 'n'?;")
    == "2:1 the token N matches the empty text"
  expect read_grammar("a = IF; %token NAME = [a-z]+; %token IF = 'if';") fails GrammarError {
    problem: :hidden_token("IF"),
    ..,
  }

  expect read_grammar("a = '+' PLUS; %token PLUS = '+';") fails GrammarError {
    problem: :hidden_token("PLUS"),
    ..,
  }
}

test "a token can't be found by way of the surrogates, which no text holds" {
  every_character = `\u{0}-\u{d7ff}\u{e000}-\u{10ffff}`
  hidden = "2:1 the token B matches nothing that an earlier or quoted one doesn't"
  expect complaint("r = B;\n%token B = [^{every_character}];") == hidden
  expect complaint("r = A B; %token A = [{every_character}];\n%token B = [^];") == hidden
}

test "any other fault of a grammar is reported before a line break that could be skipped" {
  source =
    each(`p = '\n' q;`, `p = '\n'; q = 'q';`, `p = '\n' p;`, `p = p? '\n';`, `p = '\n'? '\n';`)
  expect complaint(source) != "accepted"
  expect complaint("{source} " + `%skip = [ \t\r\n]+;`) == complaint(source)
}

test "a bad grammar is refused with its place" {
  _ = read_grammar("r = 'a'\n  other;") catch error {
    expect "{error}" == "grammar line 2, column 3: other isn't defined"
    return
  }

  panic("the grammar was accepted")
}

// Definitions that each have one fault, with its complaint, in the order in which they're reported.
const faults: List<(Text, Text)> = [
  (`open = (;`, "this ( is never closed"),
  (`%token TWICE = '1'; %token TWICE = '2';`, "TWICE is defined twice"),
  (`lost = nothing;`, "nothing isn't defined"),
  (`%label 'a label' = 'absent';`, `"absent" is neither`),
  (`%token EMPTY = '0'?;`, "EMPTY matches the empty text"),
  (`unused = 'u';`, "unused can't be reached"),
  (`a = 'a' a;`, "no input can finish a"),
  (`b = b 'b' | 'b';`, "b begins with b"),
  (`c = 'c' | 'c';`, `in c, "c" could mean two things`),
  (`%skip = [ \n]+;`, `"\n" could be skipped`),
]

test "of several kinds of fault, the one from the earliest step is reported, wherever it stands" {
  left = faults[each(0..10)..]
  lines = left.map(((definition, _)) => definition).reversed()

  // The first rule needs a, b and c, so each is sound once its fault is left out.
  sound = ["a", "b", "c"].filter(name => not lines.any(line => line.starts_with("{name} =")))
  source = `r = '\n' | 'r' a b c;` + (lines + sound.map(name => "{name} = '{name}';")).join(" ")
  expect complaint(source).contains(left[0].1)
}

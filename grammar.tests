fn complaint(source: Str) -> Text {
  _ = Grammar(source) catch error { return "{error.line}:{error.column} {error.problem}" }
  "accepted"
}

test "literals come before named tokens, and each is listed once" {
  grammar = Grammar("%token NAME = [a-z]+; list = 'of' NAME (',' NAME)* 'of';")
  expect grammar.tokens == [:literal("of"), :literal(","), :named("NAME"), :end]
}

test "a rule may be used before it's defined" {
  grammar = Grammar("a = b; b = 'x' a?;")
  expect grammar.inside(grammar.start_node()) == [0]
  expect grammar.inside(0) == [grammar.rules[1].body]
}

test "a token needn't be used, since it may be there for a sample to find" {
  expect complaint("a = 'and'; %token C_AND = '&&';") == "accepted"
}

test "names are checked" {
  expect complaint(each("", "# nothing", "%token A = 'a';"))
    == "1:1 a grammar needs at least one rule"
  expect complaint("a = b;") == "1:5 b isn't defined"
  expect complaint("a = 'x';\n%token a = 'y';") == "2:1 a is defined twice"
  expect complaint("a = 'x';\n%skip = ' ';\n%skip = '.';") == "3:1 %skip is defined twice"
  expect complaint("a = 'x';\nb = 'y' b?;") == "2:1 b can't be reached from the first rule"
}

test "rules and patterns keep to their own notation" {
  expect complaint("a = [x];") == "1:5 a rule can't use a [class]"
  expect complaint("a = 'x';\n%skip = a;") == "2:9 only a rule can use a name"
}

test "a token that could never be found is refused" {
  expect complaint("a = N;\n%token N = [0-9]*;") == "2:1 the token N matches the empty text"
  expect complaint("a = 'x' M; %token M = 'm';\n%token N = 'n'?;")
    == "2:1 the token N matches the empty text"
  expect Grammar("a = IF; %token NAME = [a-z]+; %token IF = 'if';") fails GrammarError {
    problem: :hidden_token("IF"),
    ..,
  }

  expect Grammar("a = '+' PLUS; %token PLUS = '+';") fails GrammarError {
    problem: :hidden_token("PLUS"),
    ..,
  }
}

test "a token can't be found by way of the surrogates, which no text holds" {
  every_character = `\u{0}-\u{d7ff}\u{e000}-\u{10ffff}`
  hidden = "2:1 the token B matches nothing that an earlier or quoted one doesn't"
  expect complaint("r = B;\n%token B = [^{every_character}];") == hidden
  expect complaint("r = A B; %token A = [{every_character}];\n%token B = [^];") == hidden
}

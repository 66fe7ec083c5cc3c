import ./fixtures { labeled_sums, sum_labels, sums }
import ./helpers { complaint }

test "literals come before named tokens, and each is listed once" {
  grammar = Grammar("%token NAME = [a-z]+; list = 'of' NAME (',' NAME)* 'of';")
  expect grammar.tokens == [:literal("of"), :literal(","), :named("NAME"), :end]
}

test "a rule may be used before it's defined" {
  grammar = Grammar("a = b; b = 'x' a?;")
  expect grammar.inside(grammar.start_node()) == [0]
  expect grammar.inside(0) == [grammar.rules[1].body]
}

test "a token needn't be used, since it may be there for a sample to find" {
  expect complaint("a = 'and'; %token C_AND = '&&';") == "accepted"
}

test "names are checked" {
  expect complaint(each("", "# nothing", "%token A = 'a';"))
    == "1:1 a grammar needs at least one rule"
  expect complaint("a = b;") == "1:5 b isn't defined"
  expect complaint("a = 'x';\n%token a = 'y';") == "2:1 a is defined twice"
  expect complaint("a = 'x';\n%skip = ' ';\n%skip = '.';") == "3:1 %skip is defined twice"
  expect complaint("a = 'x';\nb = 'y' b?;") == "2:1 b can't be reached from the first rule"
}

test "rules and patterns keep to their own notation" {
  expect complaint("a = [x];") == "1:5 a rule can't use a [class]"
  expect complaint("a = 'x';\n%skip = a;") == "2:9 only a rule can use a name"
}

test "a token that could never be found is refused" {
  expect complaint("a = N;\n%token N = [0-9]*;") == "2:1 the token N matches the empty text"
  expect complaint("a = 'x' M; %token M = 'm';\n%token N = 'n'?;")
    == "2:1 the token N matches the empty text"
  expect Grammar("a = IF; %token NAME = [a-z]+; %token IF = 'if';") fails GrammarError {
    problem: :hidden_token("IF"),
    ..,
  }

  expect Grammar("a = '+' PLUS; %token PLUS = '+';") fails GrammarError {
    problem: :hidden_token("PLUS"),
    ..,
  }
}

test "a token can't be found by way of the surrogates, which no text holds" {
  every_character = `\u{0}-\u{d7ff}\u{e000}-\u{10ffff}`
  hidden = "2:1 the token B matches nothing that an earlier or quoted one doesn't"
  expect complaint("r = B;\n%token B = [^{every_character}];") == hidden
  expect complaint("r = A B; %token A = [{every_character}];\n%token B = [^];") == hidden
}

test "labels make no token and keep the tokens' order, wherever they stand" {
  grammar = Grammar(each(labeled_sums, "{sum_labels}\n{sums}"))
  expect grammar.tokens == Grammar(sums).tokens
  expect grammar.labels.map(
    label => "{label.text}: {label.members.map(token => "{token}").join(" ")}"
  ) == [`an operator: "*" "+" "-"`, `a statement: "let" "if"`, `a value: NAME NUMBER "("`]
  expect complaint(sum_labels) == "1:1 a grammar needs at least one rule"
}

fn complaint_of_line(line: Str) -> Text { complaint("{labeled_sums}\n{line}") }

test "a label is refused if it's empty, has no tokens or is the same as an earlier one" {
  expect complaint_of_line(`%label "" = ";";`) == "11:8 a quoted text can't be empty"
  expect complaint_of_line(`%label "nothing" = ;`) == "11:8 a label needs at least one token"
  expect complaint_of_line(each(`%label "a value" = ";";`, `%label '\u{61} value' = ";";`))
    == `11:8 the label "a value" is defined twice`
}

test "a member has to be a token that a rule uses" {
  unknown = "is neither a quoted token that a rule uses nor a named token"
  member = each(`"/"`, "WORD", "expr", `"NAME"`, "let")
  expect complaint_of_line("%label \"x\" = {member};") == "11:14 {member} {unknown}"
  expect complaint("a = 'x'; %token N = 'n'; %skip = 'n' 'n';\n%label 'x' = 'n';")
    == "2:14 \"n\" {unknown}"
  expect complaint("a = 'and'; %label 'x' = C_AND; %token C_AND = '&&';")
    == "1:25 no rule uses C_AND, so it's never expected, and its label could never be shown"
  expect complaint("a = b; %label 'x' = AND; b = (AND 'c')*; %token AND = '&&';") == "accepted"
}

test "a token can be a member only once" {
  expect complaint_of_line(`%label "x" = "-";`) == `11:14 "-" already has a label`
  expect complaint_of_line(`%label "x" = NAME;`) == "11:14 NAME already has a label"
  expect complaint_of_line(each(`%label "x" = ";" ";";`, `%label "x" = ";" ';';`))
    == `11:18 ";" already has a label`
}

test "of two faults in a label, the first in the text is named" {
  source = "{sums}\n%token AND = \"&&\";\n"
  expect complaint(source + `%label "x" = "+" "+" AND;`) == `9:18 "+" already has a label`
  expect complaint(source + `%label "x" = AND "+" "+";`)
    == "9:14 no rule uses AND, so it's never expected, and its label could never be shown"
}

test "a label isn't a name" {
  expect complaint_of_line("%label '{each("expr", "NAME", "%skip")}' = ';'; %skip = ' ';")
    == "accepted"
  expect complaint("a = 'x' b; %label 'b' = 'x';") == "1:9 b isn't defined"
  expect complaint("label = 'x'; %label 'label' = 'x';") == "accepted"
}

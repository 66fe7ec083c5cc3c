import ./checks { read_grammar }
import ./fixtures { labeled_sums, sum_labels, sums }
import ./helpers { complaint }

test "literals come before named tokens, and each is listed once" {
  (grammar, _) = read_grammar("%token NAME = [a-z]+; list = 'of' NAME (',' NAME)* 'of';")
  expect grammar.tokens == [:literal("of"), :literal(","), :named("NAME"), :end]
}

test "a rule may be used before it's defined" {
  (grammar, _) = read_grammar("a = b; b = 'x' a?;")
  expect grammar.inside(grammar.start_node()) == [0]
  expect grammar.inside(0) == [grammar.rules[1].body]
}

test "labels make no token and keep the tokens' order, wherever they stand" {
  (grammar, _) = read_grammar(each(labeled_sums, "{sum_labels}\n{sums}"))
  expect grammar.tokens == read_grammar(sums).0.tokens
  expect grammar.labels.map(
    label => "{label.text}: {label.members.map(token => "{token}").join(" ")}"
  ) == [`an operator: "*" "+" "-"`, `a statement: "let" "if"`, `a value: NAME NUMBER "("`]
  expect complaint(sum_labels) == "1:1 a grammar needs at least one rule"
}

fn complaint_of_line(line: Str) -> Text { complaint("{labeled_sums}\n{line}") }

test "a label is refused if it's empty, has no tokens or is the same as an earlier one" {
  expect complaint_of_line(`%label "" = ";";`) == "11:8 a quoted text can't be empty"
  expect complaint_of_line(`%label "nothing" = ;`) == "11:8 a label needs at least one token"
  expect complaint_of_line(each(`%label "a value" = ";";`, `%label '\u{61} value' = ";";`))
    == `11:8 the label "a value" is defined twice`
}

test "a member has to be a token that a rule uses" {
  unknown = "is neither a quoted token that a rule uses nor a named token"
  member = each(`"/"`, "WORD", "expr", `"NAME"`, "let")
  expect complaint_of_line("%label \"x\" = {member};") == "11:14 {member} {unknown}"
  expect complaint("a = 'x'; %token N = 'n'; %skip = 'n' 'n';\n%label 'x' = 'n';")
    == "2:14 \"n\" {unknown}"
  expect complaint("a = 'and'; %label 'x' = C_AND; %token C_AND = '&&';")
    == "1:25 no rule uses C_AND, so it's never expected, and its label could never be shown"
  expect complaint("a = b; %label 'x' = AND; b = (AND 'c')*; %token AND = '&&';") == "accepted"
}

test "a token can be a member only once" {
  expect complaint_of_line(`%label "x" = "-";`) == `11:14 "-" already has a label`
  expect complaint_of_line(`%label "x" = NAME;`) == "11:14 NAME already has a label"
  expect complaint_of_line(each(`%label "x" = ";" ";";`, `%label "x" = ";" ';';`))
    == `11:18 ";" already has a label`
}

test "of two faults in a label, the first in the text is named" {
  source = "{sums}\n%token AND = \"&&\";\n"
  expect complaint(source + `%label "x" = "+" "+" AND;`) == `9:18 "+" already has a label`
  expect complaint(source + `%label "x" = AND "+" "+";`)
    == "9:14 no rule uses AND, so it's never expected, and its label could never be shown"
}

test "a label isn't a name" {
  expect complaint_of_line("%label '{each("expr", "NAME", "%skip")}' = ';'; %skip = ' ';")
    == "accepted"
  expect complaint("a = 'x' b; %label 'b' = 'x';") == "1:9 b isn't defined"
  expect complaint("label = 'x'; %label 'label' = 'x';") == "accepted"
}

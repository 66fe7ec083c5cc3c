import ./checks { read_grammar }
import ./fixtures { labeled_sums, sum_labels, sums }
import ./helpers { complaint, gap_at, narrow, report }
import ./syntax_errors { Parser, Sample }

fn complaint_of_line(line: Str) -> Text { complaint("{labeled_sums}\n{line}") }

// Wording

test "a label stands where the first of its tokens would have, wherever it's defined" {
  parser = Parser(each(labeled_sums, "{sum_labels}\n{sums}"))
  expect report(parser, "let a = 1")
    == `1:10: expected ";" or an operator, but found the end of the input`
  expect report(parser, "if a let") == `1:6: expected "{" or an operator, but found "let"`
  expect report(parser, "let a = (1;") == `1:11: expected an operator or ")", but found ";"`
}

test "the token that was found keeps its own name" {
  parser = Parser(labeled_sums)
  expect report(parser, "x = 1;")
    == "1:1: expected a statement or the end of the input, but found NAME"
  expect report(parser, "if a \{ +") == `1:8: expected a statement or "}", but found "+"`
}

test "a label isn't used where it would offer a token that can't come next" {
  expect report(Parser(labeled_sums), "let 5") == "1:5: expected NAME, but found NUMBER"
  expect report(
    Parser(labeled_sums, [Sample { input: "let", message: "give <expected>" }]),
    "let (",
  ) == "1:5: give NAME"

  apart = "r = 'a' | 'b' C; %token C = 'c'; %label 'a letter' = 'a' 'b' C;"
  expect report(Parser(apart), "c") == `1:1: expected "a" or "b", but found C`
}

test "a label whose tokens are never expected together is accepted, and never shown" {
  parser = Parser("{sums}\n" + `%label "a word" = "let" NUMBER;`)
  expect report(parser, "}") == `1:1: expected "let", "if" or the end of the input, but found "}"`
  expect report(parser, "let a =")
    == `1:8: expected "(", NAME or NUMBER, but found the end of the input`
}

test "commas and or go between the labels and tokens that are left" {
  parser = Parser("r = ('a' | 'b' | 'c' | 'd' | 'e')?; %label 'x' = 'e' 'b'; %label 'y' = 'd';")
  expect report(parser, "?")
    == `1:1: expected "a", x, "c", y or the end of the input, but found the character "?"`
}

test "<expected> uses labels" {
  sample = Sample { input: "let a =", message: "<expected> must follow =, not <found>" }
  parser = Parser(labeled_sums, [sample])
  expect report(parser, "let a =") == "1:8: a value must follow =, not the end of the input"
  expect report(parser, "let b = *") == `1:9: a value must follow =, not "*"`
}

test "a label is written as it reads, and isn't searched for blanks" {
  source = `r = 'a'; %label "\"<found>\" \u{e9}" = 'a';`
  expect report(Parser(source), "") == `1:1: expected "<found>" é, but found the end of the input`
  expect report(Parser(source, [Sample { input: "", message: "<expected>" }]), "")
    == `1:1: "<found>" é`
}

// What labels leave alone

test "labels make no token and keep the tokens' order, wherever they stand" {
  (grammar, _) = read_grammar(each(labeled_sums, "{sum_labels}\n{sums}"))
  expect grammar.tokens == read_grammar(sums).0.tokens
  expect grammar.labels.map(
    label => "{label.text}: {label.members.map(token => "{token}").join(" ")}"
  ) == [`an operator: "*" "+" "-"`, `a statement: "let" "if"`, `a value: NAME NUMBER "("`]
  expect complaint(sum_labels) == "1:1 a grammar needs at least one rule"
}

test "a label isn't a name" {
  expect complaint_of_line("%label '{each("expr", "NAME", "%skip")}' = ';'; %skip = ' ';")
    == "accepted"
  expect complaint("a = 'x' b; %label 'b' = 'x';") == "1:9 b isn't defined"
  expect complaint("label = 'x'; %label 'label' = 'x';") == "accepted"
}

test "a situation keeps the tokens that a label stands for" {
  parser = Parser(labeled_sums)
  error = try parser.check("let a = 1 + ;")
  expect "{error}" == `1:13: expected a value, but found ";"`
  expect error.situation.expected == [:literal("("), :named("NAME"), :named("NUMBER")]
  expect "{error.situation}" == `expected "(", NAME or NUMBER, but found ";"`
  expect parser.parse("let a = 1 + ;") fails error
  expect report(parser, "let a 5") == `1:7: expected "=", but found NUMBER`
}

test "a gap names its tokens, though they have a label" {
  sample = narrow("let a = +", "<found> needs <expected> before it", ["-", "*"])
  parser = Parser(labeled_sums, [sample])
  expect report(parser, "let b = -") == `1:9: "-" needs a value before it`
  expect parser.audit().size == 11 and parser.audit().map(gap => gap.point) == parser.points()
  gap = try gap_at(parser, sample.input)
  expect "{gap}" == "{gap.point}" + `  (has a message for "+", "-" or "*")  (try "let a =")`
}

test "a conflict is refused in the same words, with labels or without" {
  samples = ["one", "two"].map(message => Sample { input: "let a =", message })
  _ = Parser(each(sums, labeled_sums), samples) catch refusal {
    expect "{refusal}".contains(`fail identically (expected "(", NAME or NUMBER, but found the end`)
    return
  }

  panic("the samples were accepted")
}

// Refused labels

test "a label is refused if it's empty, has no tokens or is the same as an earlier one" {
  expect complaint_of_line(`%label "" = ";";`) == "11:8 a quoted text can't be empty"
  expect complaint_of_line(`%label "nothing" = ;`) == "11:8 a label needs at least one token"
  expect complaint_of_line(each(`%label "a value" = ";";`, `%label '\u{61} value' = ";";`))
    == `11:8 the label "a value" is defined twice`
}

test "a member has to be a token that a rule uses" {
  unknown = "is neither a quoted token that a rule uses nor a named token"
  member = each(`"/"`, "WORD", "expr", `"NAME"`, "let")
  expect complaint_of_line("%label \"x\" = {member};") == "11:14 {member} {unknown}"
  expect complaint("a = 'x'; %token N = 'n'; %skip = 'n' 'n';\n%label 'x' = 'n';")
    == "2:14 \"n\" {unknown}"
  expect complaint("a = 'and'; %label 'x' = C_AND; %token C_AND = '&&';")
    == "1:25 no rule uses C_AND, so it's never expected, and its label could never be shown"
  expect complaint("a = b; %label 'x' = AND; b = (AND 'c')*; %token AND = '&&';") == "accepted"
}

test "a label can't have a token that's only there to recognize a mistake" {
  source = "{sums}\n%token AND = '&&';\n" + `%label "an operator" = "+" "-" "*"`
  expect complaint("{source} AND;")
    == "9:36 no rule uses AND, so it's never expected, and its label could never be shown"
  expect report(Parser("{source};"), "let a = 1 && 2;")
    == `1:11: expected ";" or an operator, but found AND`
}

test "a token can be a member only once" {
  expect complaint_of_line(`%label "x" = "-";`) == `11:14 "-" already has a label`
  expect complaint_of_line(`%label "x" = NAME;`) == "11:14 NAME already has a label"
  expect complaint_of_line(each(`%label "x" = ";" ";";`, `%label "x" = ";" ';';`))
    == `11:18 ";" already has a label`
}

test "of two faults in a label, the first in the text is named" {
  source = "{sums}\n%token AND = \"&&\";\n"
  expect complaint(source + `%label "x" = "+" "+" AND;`) == `9:18 "+" already has a label`
  expect complaint(source + `%label "x" = AND "+" "+";`)
    == "9:14 no rule uses AND, so it's never expected, and its label could never be shown"
}

import ./fixtures { blocks, statements, sums }
import ./helpers { complaint, gap_at, narrow, report }

// Samples for `statements`.
const no_semicolon = Sample { input: "let a = 1", message: "end the statement with ;" }
const extra_bracket = Sample { input: "let a = 1);", message: "this ) closes nothing" }
const no_bracket = Sample { input: "print (1;", message: "close the bracket" }

// Samples for `blocks`.
const keyword = narrow("let if", "<found> is a keyword", ["let"])
const unclosed_block = narrow("if a \{", "the block at <opened> is never closed")

const bad_values: List<Sample> = [
  narrow(`let a = "x`, "this string is never closed"),
  narrow("let a = $", "a value is missing", ["@", "", ";", "if", ";"]),
]

// Here a name may have capitals, so NUMBER is one.
const mixed_case_sums = sums.replace("[a-z]+", "[A-Za-z]+")

table Word | spelling: Str {
  print    | "print"
  block    | "do"
  name     | "x"
  open     | "("
  close    | ")"
  finish   | ";"
  stray    | "$"
}

fn taught() -> Parser {
  Parser(statements, [no_semicolon, extra_bracket, no_bracket])
}

// A sample for any grammar here, whose entries are all that matters.
fn listing(entries: List<Text>) -> Sample { narrow("}", "stray <found>", entries) }

// Errors and trees

test "valid input has no error" { expect taught().check("let a = (1 + b);") is none }

test "an error says where it is, counting characters" {
  error = try taught().check("# é\nlet a = (1 12;")
  expect "{error}" == "2:12: close the bracket" and (error.start, error.end) == (16, 18)
  expect "{try Parser("r = 'é' 'a';").check("éé")}" == `1:2: expected "a", but found "é"`
}

test "a lone carriage return doesn't end a line, and a tab is one column" {
  parser = Parser(sums)
  expect report(parser, "let a = 1;\r\tlet 1") == "1:17: expected NAME, but found NUMBER"
  expect report(parser, "let a = 1;\r\n\tlet 1") == "2:6: expected NAME, but found NUMBER"
}

test "parse returns a tree, or fails with the error that check returns" {
  parser = taught()
  expect parser.parse("print 1;").root().children()[0].name() == "statement"
  error = try parser.check("print (2;")
  expect parser.parse("print (2;") fails error
}

// Choosing a message

test "a sample gets its own message back" {
  sample = each(no_semicolon, extra_bracket, no_bracket)
  error = try taught().check(sample.input)
  expect error.message == sample.message and error.sample == sample
}

test "accepted samples keep their messages" (attempts: List<(List<Word>, Bool)>) {
  var parser = Parser(statements), accepted = List<Sample>()
  for (words, is_polite) in attempts {
    input = words.map(word => word.spelling).join(" ")
    sample = Sample { input: "do print {input}", message: if is_polite { "please" } else { "no" } }
    before = try parser.check(sample.input)
    twin = accepted.first_where(other => parser.check(other.input)?.situation == before.situation)
    if twin is some(other) and other.message != sample.message {
      expect parser.add(sample) fails :conflict(_)
    } else {
      parser.add(sample)
      accepted.push(sample)
    }

    expect accepted.all(other => parser.check(other.input)?.message == other.message)
  }
}

test "other input that fails at the same point gets the closest message" {
  parser = taught()
  expect parser.check("do let total = f(x) + y print total; end")?.sample == no_semicolon
  expect parser.check("do let total = f(x)); end")?.sample == extra_bracket
  expect parser.check("let b = 2 + (3 + (c) 4")?.sample == no_bracket
}

test "the open rules choose between samples at one point" {
  in_call = Sample { input: "print f((1;", message: "close the bracket in the argument" }
  parser = Parser(statements, [no_bracket, in_call])
  expect parser.check("let a = g(1, (b;")?.sample == in_call
  expect parser.check("let a = 1 + (b;")?.sample == no_bracket
}

test "callers of a shared rule share its messages, unless each is a rule of its own" {
  block = `block = "{" "}"; %token N = [a-z]+;`
  in_function = Sample { input: `fn f {`, message: "open function" }
  in_if = Sample { input: `if a {`, message: "open if" }
  var parser = Parser(`s = "fn" N block | "if" N block;` + block, [in_function])
  expect parser.add(in_if) fails :conflict(_)
  expect report(parser, `if b {`) == "1:7: open function"

  parser = Parser(`s = f | i; f = "fn" N block; i = "if" N block;` + block, [in_function, in_if])
  expect report(parser, `if b {`) == "1:7: open if"
  expect report(parser, `fn g {`) == "1:7: open function"
}

test "of two samples that are as close, the one that was added first speaks" {
  tied = ["$", "@"].map(stray => Sample { input: "print 1 {stray}", message: "no {stray}" })
  expect Parser(statements, tied).check("print 1 ?")?.message == "no $"
  expect Parser(statements, tied.reversed()).check("print 1 ?")?.message == "no @"
}

test "a point with no sample borrows nothing, even if it expects the same tokens" {
  error = try taught().check("print 1")
  expect error.sample is none
  expect error.message == `expected ";" or "+", but found the end of the input`
}

test "a message isn't borrowed by another place that looks just the same" {
  // An excerpt is only part of a long line, so the points in the middle differ by column alone.
  var parser = Parser("r = {"'a' ".repeat(100)};")
  parser.add(Sample { input: "a".repeat(50), message: "half is missing" })
  error = try parser.check("a".repeat(51))
  expect error.situation.point.excerpt == parser.check("a".repeat(50))?.situation.point.excerpt
  expect error.sample is none and parser.audit().size == 100
}

// Narrow samples

test "a narrow sample speaks for the token that it found and those that it lists" {
  parser = Parser(blocks, [keyword])
  expect report(parser, "let if") == `1:5: "if" is a keyword`
  expect report(parser, "let let = 2;") == `1:5: "let" is a keyword`
  expect parser.check(each("let if", "let let = 2;"))?.sample == keyword
  expect report(parser, "let = 2;") == `1:5: expected NAME, but found "="`
  expect parser.check("let = 2;")?.sample is none
  expect report(parser, "if let") == `1:4: expected "(", NAME, NUMBER or STRING, but found "let"`
  expect parser.audit().size == 10
}

test "a sample that lists the token beats a general one that shares more rules" {
  general = Sample { input: "if a \{ let 1", message: "let needs a <expected>, not <found>" }
  parser = Parser(blocks, [keyword, general])
  expect report(parser, "if a \{ let let") == `1:12: "let" is a keyword`
  expect report(parser, "let 42 = 1;") == `1:5: let needs a NAME, not "42"`
  expect report(parser, "let") == "1:4: let needs a NAME, not the end of the input"
  expect report(parser, "let é") == `1:5: let needs a NAME, not the character "é" (U+00E9)`
  expect parser.audit().size == 9
}

test "a narrow sample may be about the end of the input alone" {
  parser = Parser(blocks, [unclosed_block])
  expect report(parser, "if a \{\n  if b \{\n    if c \{ }\n")
    == "4:1: the block at 2:8 is never closed"
  expect report(parser, "if a \{ x = 1; }") == `1:8: expected "let", "if" or "}", but found NAME`
}

test "a bad escape is found as an unclosed string, unless a named token recognizes it" {
  source = `value = STRING | NUMBER | "[" (value ("," value)*)? "]"; %token NUMBER = [0-9]+;`
    + `%token STRING = '"' ([^"\\\n] | "\\" ["\\nrt])* '"';`
  (unclosed, bad_escape) = (narrow(`["abc`, "never closed"), narrow(`["a\q"]`, "bad escape"))
  var parser = Parser(source, [unclosed])
  expect parser.add(bad_escape) fails :conflict(_)
  expect report(parser, `["C:\dir"]`) == "1:2: never closed"

  parser = Parser(source + `%token BAD = '"' ([^"\\\n] | "\\" [^\n])* '"';`, [unclosed, bad_escape])
  expect report(parser, `["C:\dir"]`) == "1:2: bad escape"
  expect report(parser, `["C:`) == "1:2: never closed"
}

// Messages and their blanks

test "a message is used as it was given, even if it's empty" {
  message = each("", " \{x}\n")
  expect Parser(statements, [Sample { input: "print", message }]).check("print ;")?.message
    == message
}

test "blanks are filled from the failure that's reported, and the sample keeps them" {
  sample = Sample { input: "}", message: "<found> at <opened> isn't a <statement>" }
  parser = Parser(blocks, [sample])
  expect report(parser, `let a = 1; "<opened>"`)
    == `1:12: "\"<opened>\"" at 1:12 isn't a <statement>`
  forty = "a".repeat(40)
  expect report(parser, forty) == "1:1: \"{forty}\" at 1:1 isn't a <statement>"
  expect report(parser, forty + "a") == "1:1: \"{forty}\"... at 1:1 isn't a <statement>"
  error = try parser.check("}")
  expect error.message == `"}" at 1:1 isn't a <statement>` and error.sample == sample
  expect parser.parse("}") fails error
}

test "a default message has no blanks" {
  expect report(Parser("r = '<found>' '<opened>';"), "<opened>")
    == `1:1: expected "<found>", but found "<opened>"`
}

// Refused samples

test "a valid sample is refused" {
  sample = Sample { input: each("print 1;", ""), message: "wrong" }
  expect Parser(statements, [sample]) fails Refusal.valid(sample)
  expect "{Refusal.valid(sample)}" == "the sample \"{sample.input}\" is valid input"
}

test "a sample that fails like an earlier one needs the same message" {
  var parser = taught()
  parser.add(Sample { ..no_semicolon, input: "print 2; let b = 3" })
  parser.add(Sample { input: "let b = 3", message: "another" }) catch refusal {
    expect "{refusal}"
      == `the samples "let a = 1" and "let b = 3" have different messages, but fail identically `
        + `(expected ";" or "+", but found the end of the input) `
        + `at grammar line 2, in statement: statement = "let" NAME "=" sum • ";"`
    expect parser.check("let b = 3")?.sample == no_semicolon
    return
  }

  panic("the sample was accepted")
}

test "messages conflict as they're written, wherever their rules began" {
  var parser = Parser(blocks, [Sample { input: "let 1", message: "<found> at <opened>" }])
  parser.add(Sample { input: "\n let 2", message: "<found> at <opened>" })
  expect report(parser, "\n let 2") == `2:6: "2" at 2:2`
  expect parser.add(Sample {
    input: each("let 1", " let 1"),
    message: `"1" at 1:1`,
  }) fails :conflict(_)
}

test "samples at one point may differ in their rules, what was expected or what was found" {
  inputs = ["let a = 1", "do let a = 1", "let a = b", "let a = 1 2", "let a = 1 $", "let a = 1 @"]
  parser = Parser(statements, inputs.map(input => Sample { input, message: "for {input}" }))
  for input in inputs { expect parser.check(input)?.message == "for {input}" }
}

test "samples that fail identically with one message are all kept, each for its own tokens" {
  first = narrow("let if", "bad name")
  with_list = narrow("let   if", "bad name", ["="])
  general = Sample { input: "let  if", message: "bad name" }
  var parser = Parser(blocks, [first])
  expect parser.add(Sample { ..general, message: "other" }) fails :conflict(_)
  parser.add(general)
  parser.add(with_list)
  expect report(parser, each("let if", "let 1", "let =")) == "1:5: bad name"
  expect parser.check("let if")?.sample == first
  expect parser.check("let 1")?.sample == general
  expect parser.check("let =")?.sample == with_list
  expect parser.audit().size == 9
}

test "a parser reports the first sample that's refused" {
  source = `r = "a" "b";`
  (with_list, valid) = (narrow("a", "wrong", ["a b"]), Sample { input: "a b", message: "wrong" })
  bad = BadEntry { sample: with_list, entry: "a b" }
  expect Parser(source, [with_list, valid]) fails Refusal.bad_entry(bad)
  expect "{Refusal.bad_entry(bad)}" == `the sample "a" lists "a b", which isn't exactly one token`
  expect Parser(source, [valid, with_list]) fails Refusal.valid(valid)
  expect "{Refusal.valid(valid)}" == `the sample "a b" is valid input`
}

// A narrow sample's entries

test "an entry stands for its kind of token, however that's spelled" {
  parser = Parser(blocks, [narrow("}", "not a statement", ["x"])])
  expect report(parser, "other") == "1:1: not a statement"
}

test "a list may have strays, the end of the input and repeats" {
  parser = Parser(blocks, bad_values)
  expect report(parser, `let b = "y;`) == "1:9: this string is never closed"
  expect report(parser, "let b = ;") == "1:9: a value is missing"
  expect report(parser, "let b =") == "1:8: a value is missing"
  expect report(parser, "let b = )") == `1:9: expected "(", NAME, NUMBER or STRING, but found ")"`
}

test "a sample is refused for its first entry that isn't exactly one token" {
  var parser = Parser(blocks)
  entry = each("a b", " ", "let ", " let", `"x`)
  sample = narrow("let if", "bad name", ["let", entry, "1 2"])
  bad = BadEntry { sample, entry }
  expect parser.add(sample) fails Refusal.bad_entry(bad)
  expect Parser(blocks, [sample]) fails Refusal.bad_entry(bad)
  expect report(parser, "let if") == `1:5: expected NAME, but found "if"`
}

test "a refusal for an entry names the sample and the entry" {
  expect "{Refusal.bad_entry(BadEntry { sample: keyword, entry: "a\nb" })}"
    == `the sample "let if" lists "a\nb", which isn't exactly one token`
}

test "valid input and a conflict are reported before a bad entry" {
  var parser = Parser(blocks, [keyword])
  valid = narrow("let a = 1;", "wrong", ["a b"])
  expect parser.add(valid) fails Refusal.valid(valid)
  expect parser.add(narrow("let if", "other", ["a b"])) fails :conflict(_)
  expect parser.add(narrow("let if", keyword.message, ["a b"])) fails :bad_entry(_)
}

test "a sample is refused for listing a token's name that reads as another named token" {
  var parser = Parser(mixed_case_sums)
  expect parser.add(listing(["NUMBER"])) fails :bad_entry(_)
  expect report(parser, "x") == `1:1: expected "let", "if" or the end of the input, but found NAME`
  expect complaint(mixed_case_sums, [listing(["NUMBER"])])
    == `the sample "}" lists "NUMBER", which reads as NAME: list a spelling of the token NUMBER, and not its name`

  parser.add(listing(["NAME", "1"]))
  expect report(parser, "x") == `1:1: stray "x"` and report(parser, "7") == `1:1: stray "7"`
}

test "a token's name ranks with the other bad entries" {
  expect complaint(mixed_case_sums, [listing(["x", "NUMBER", "a b"])])
    == complaint(mixed_case_sums, [listing(["NUMBER"])])
  expect complaint(mixed_case_sums, [listing(["x", "a b", "NUMBER"])])
    == complaint(mixed_case_sums, [listing(["a b"])])

  var parser = Parser(mixed_case_sums, [keyword])
  expect parser.add(narrow("let a = 1;", "wrong", ["NUMBER"])) fails :valid(_)
  expect parser.add(narrow("let if", "other", ["NUMBER"])) fails :conflict(_)
}

test "a name may be listed if it reads as a quoted token or a stray, or is a rule's" {
  source = "r = 'NUMBER' NAME; %token NAME = [A-Za-z]+; %token NUMBER = [0-9]+; %token _ = '-';"
  expect complaint(source, [listing([each("NUMBER", "_", "r")])]) == "accepted"
  expect complaint(sums, [listing(["NUMBER"])])
    == `the sample "}" lists "NUMBER", which isn't exactly one token`
}

// The audit

test "the audit lists the points that have no message, until they get one" {
  var parser = Parser("list = '[' (item (',' item)*)? ']';\nitem = 'x' | '-' 'x';")
  expect parser.audit().map(gap => gap.point) == parser.points()
  parser.add(Sample { input: "[x", message: "close the list" })
  parser.add(Sample { input: "[[", message: "lists don't nest" })
  expect parser.audit().map(gap => "{gap}") == [
    `grammar line 1, in list: • list = '[' (item (',' item)*)? ']';  (try "")`,
    `grammar line 1, in list: list = '[' (item (',' • item)*)? ']';  (try "[ x ,")`,
    `grammar line 1, in list: list = '[' (item (',' item)*)? ']' • ;  (try "[ ] x")`,
    `grammar line 2, in item: item = 'x' | '-' • 'x';  (try "[ -")`,
  ]

  for gap in parser.audit() {
    parser.add(Sample { input: try gap.example, message: "wrong" })
  }

  expect parser.audit().is_empty()
}

test "a gap with no example is shown without one" {
  expect Parser("r = ANY*; %token ANY = [^];").audit().map(gap => "{gap}")
    == ["grammar line 1, in r: r = ANY* • ; %token ANY = [^];"]
}

test "a grammar that accepts every text has a gap that no sample can close" {
  var parser = Parser(`row = CELL? ("," CELL?)*; %token CELL = [^,]+; %skip = ;`)
  expect parser.add(Sample { input: "a,,b", message: "wrong" }) fails :valid(_)
  expect parser.audit().map(gap => (gap.point.column, gap.example is none)) == [(25, true)]
}

test "a gap gives and prints the tokens that have a message there" {
  parser = Parser(blocks, [keyword])
  gap = try gap_at(parser, "let")
  expect gap.explained == [:literal("let"), :literal("if")]
  expect "{gap}" == "{gap.point}" + `  (has a message for "let" or "if")  (try "let")`
  expect "{Gap { ..gap, example: none }}" == "{gap.point}" + `  (has a message for "let" or "if")`
  expect parser.audit().filter(other => other != gap)
    == Parser(blocks).audit().filter(other => other.point != gap.point)
}

test "a gap gives each token once, in the order of expected tokens and then by code point" {
  expect gap_at(Parser(blocks, [unclosed_block]), "if a \{")?.explained == [:end]
  expect gap_at(Parser(blocks, bad_values), "let a =")?.explained
    == [:literal(";"), :literal("if"), :end, :stray('"'), :stray('$'), :stray('@')]

  mixed = narrow("let 1", "bad name", ["é", `""`, "\u{0}", "", "x", ")", "2"])
  expect gap_at(Parser(blocks, [mixed]), "let")?.explained == [
    :literal(")"),
    :named("NAME"),
    :named("NUMBER"),
    :named("STRING"),
    :end,
    :stray('\u{0}'),
    :stray('é'),
  ]
}

test "a gap's example gets no sample's message" {
  parser = Parser(blocks, [unclosed_block])
  gap = try gap_at(parser, unclosed_block.input)
  expect gap.example == "if a \{ a"
  error = try parser.check(try gap.example)
  expect error.situation.point == gap.point and error.sample is none
}

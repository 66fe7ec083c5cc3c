// Runs inputs and grammars far larger than a small language has, and prints how long each took.
import syntax_errors { Parser, Sample }

const arithmetic = """
  program   = statement*;
  statement = "let" NAME "=" sum ";";
  sum       = product (("+" | "-") product)*;
  product   = factor (("*" | "/") factor)*;
  factor    = NUMBER | NAME | "(" sum ")" | "*" factor;
  %token NAME   = [a-z_]+;
  %token NUMBER = [0-9]+;
  %skip = [ \\n]+ | "/*" ([^*] | "*"+ [^*/])* "*"+ "/";
  """

fn timed(title: Str, passes: fn() -> Bool) {
  start = Clock.monotonic()
  if not passes() { panic("a wrong answer for: {title}") }
  Console.print("{title}: {Clock.monotonic() - start}")
}

fn large_inputs() {
  parser = Parser(arithmetic, [Sample { input: "let a = (1;", message: "close it" }])
  lines = "let total = (price + 12) * count / 100; /* note */\n".repeat(200_000)
  timed("check 10 MB", () => parser.check(lines) is none)
  timed(
    "check 10 MB after a byte order mark",
    () => parser.check("\u{feff}{lines}$")?.line == 200_001,
  )
  timed("parse 10 MB", () => {
    tree = parser.parse(lines) catch _ { return false }
    tree.root().children().size == 200_000
  })

  timed(
    "a million open brackets",
    () => parser.check("let a = {"(".repeat(1_000_000)}1")?.message == "close it",
  )
  timed(
    "a million unclosed comments",
    () => parser.check("let a = 1 {"/* 1 ".repeat(1_000_000)};") is none,
  )
}

// However many blanks there are, the text is only gone over a few times.
fn large_blanks() {
  message = "<found> at <opened>;".repeat(10_000)
  parser = Parser(arithmetic, [Sample { input: "let a = (1 b", message, scope: :narrow([]) }])
  filled = "\"{"b".repeat(40)}\"... at 1:1000008;".repeat(10_000)
  timed(
    "20,000 blanks, for a 10 MB token in a million brackets",
    () => parser.check("let a = {"(".repeat(1_000_000)}1 {"b".repeat(10_000_000)}")?.message
      == filled,
  )
}

// Each rule has its own keyword and three failure points, and may hold the next rule.
fn large_grammar(rule_count: Size) {
  rules = List.filled_by(rule_count, n => "r{n} = 'word{n}' '(' NAME r{n + 1}? ')';")
  source = "{rules.join("\n")}\nr{rule_count} = 'last'; %token NAME = [a-z]+;"
  start = Clock.monotonic()
  var parser = Parser(source)
  gaps = parser.audit()
  if gaps.size != 3 * rule_count + 2 { panic("the audit has {gaps.size} gaps") }
  Console.print("read and audit {rule_count} rules: {Clock.monotonic() - start}")

  samples =
    gaps.map(gap => Sample { input: gap.example else panic("no example"), message: "{gap.point}" })
  timed("audit {samples.size} narrow samples, each of which takes its gap's example", () => {
    narrow = samples.map(sample => Sample { ..sample, scope: :narrow(["name", "last", "$"]) })
    taught = Parser(source, narrow) catch _ { return false }
    taught.audit().count(
      gap => gap.example is some(text)
        and taught.check(text) is some(error)
        and error.sample is none
    ) == gaps.size
  })

  timed("add {samples.size} samples, and get each message back", () => {
    for sample in samples {
      parser.add(sample) catch _ { return false }
    }

    samples.all(sample => parser.check("{sample.input} $")?.message == sample.message)
      and parser.audit().is_empty()
  })
}

// Every token is expected at once. Half of them share one label, and the rest have one each.
fn large_labels(count: Size) {
  shared_words = List.filled_by(count, n => "'a{n}'")
  own_words = List.filled_by(count, n => "'b{n}'")
  rule = "r = {(shared_words + own_words).join(" | ")};"
  own_labels = List.filled_by(count, n => "%label 'label {n}' = 'b{n}';").join("\n")
  source = "{rule}\n%label 'a word' = {shared_words.join(" ")};\n{own_labels}"
  listed = List.filled_by(count - 1, n => "label {n}").join(", ")
  message = "expected a word, {listed} or label {count - 1}, but found the end of the input"
  timed(
    "read {count + 1} labels for {2 * count} tokens, and word an error with all of them",
    () => {
      parser = Parser(source) catch _ { return false }
      parser.check("")?.message == message
    },
  )
}

// A space is a token, so each example that's joined by spaces has to be written again.
fn large_padding(rule_count: Size) {
  rules = List.filled_by(rule_count, n => "r{n} = 'word{n}' SP '(' SP? r{n + 1}? ')';")
  source = "{rules.join("\n")}\nr{rule_count} = 'last'; %token SP = ' '+; %skip = ;"
  timed("audit {rule_count} rules in which a space is a token", () => {
    parser = Parser(source) catch _ { return false }
    gaps = parser.audit()
    gaps.size == 3 * rule_count + 2
      and gaps.all(gap => gap.example is some(text) and not text.contains("  "))
  })
}

// Each depth of indentation is a token, and could begin anywhere in a run that's skipped.
fn large_indentation(depth: Size) {
  indents = List.filled_by(depth, n => "'\\n{" ".repeat(n)}'").join(" | ")
  timed("look for a skipped line break among {depth} tokens of whitespace", () => {
    _ = Parser("r = {indents}; %skip = [ \\t\\r]+;") catch _ { return false }
    _ = Parser("r = {indents}; %skip = [ \\t\\r\\n]+;") catch _ { return true }
    false
  })
}

fn main() {
  large_inputs()
  large_blanks()
  large_grammar(1000)
  large_labels(10_000)
  large_padding(1000)
  large_indentation(1000)
}

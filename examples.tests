import ./fixtures { statements }
import ./helpers { examples_of, narrow }
import ./lexer { Footprints }

test "examples are short, and spell out named tokens" {
  expect examples_of(statements) == [
    "a",
    "let",
    "let a",
    "let a =",
    "let a = 0",
    "print",
    "print 0",
    "do",
    "print 0 +",
    "print (",
    "print ( 0",
    "print a ( 0 ,",
    "print a (",
  ]
}

test "an optional item is written if the point can't be reached without it" {
  expect examples_of("r = (o 'b')*; o = ('x' 'y')?;") == ["x y", "y", "x"]
}

test "a name isn't spelled as a keyword" {
  expect examples_of("r = 'a' N 'a'; %token N = [a-z];") == ["", "a", "a b", "a b a a"]
}

test "a token whose class begins among the surrogates is spelled with what follows them" {
  expect examples_of(`r = A 'x'; %token A = [^\u{0}-\u{d7ff}];`)[1] == "\u{e000}"
}

test "tokens aren't spaced out if the grammar doesn't skip spaces" {
  expect examples_of("r = N '-' N; %token N = [0-9]+; %skip = ;") == ["", "0", "0-", "0-0-"]
}

test "tokens are kept apart by what the grammar skips, even if it isn't whitespace" {
  expect examples_of("r = N N 'x'; %token N = [0-9]+; %skip = {each("'_'", "'_'*")};")
    == ["", "0", "0_0", "0_0_x_x"]
}

test "tokens that need different separators each get their own" {
  // The names would run together without a space, and a space would turn the "\n" into an INDENT.
  source = `r = 'def' N '\n' 'end' '.'; %token N = [a-z]+; %token INDENT = '\n' ' '+; %skip = ' ';`
  expect examples_of(source)[4] == "def a \nend"
}

test "an example isn't padded with spaces that would be tokens" {
  expect examples_of(`set = "[" (CHAR ("-" CHAR)?)+ "]"; %token CHAR = [^]; %skip = ;`)
    == ["", "[", "[a-", "[a", "[a]a"]
  expect examples_of(`p = "x" " " "y"; %skip = ;`) == ["", "x", "x ", "x yx"]
}

test "an example isn't padded with spaces that would be part of a token" {
  source = `p = "cp" SP WORD SP WORD; %token SP = " "+; %token WORD = [a-z]+; %skip = ;`
  expect examples_of(source) == ["", "cp", "cp ", "cp a", "cp a ", "cp a a "]
}

// Each rule needs a space after its keyword, and may hold the next rule.
fn spaced_chain(rule_count: Size) -> Text {
  rules = List.filled_by(rule_count, n => "r{n} = 'word{n}' SP '(' SP? r{n + 1}? ')';")
  "{rules.join("\n")}\nr{rule_count} = 'last'; %token SP = ' '+; %skip = ;"
}

test "where a space is a token, an example has only the spaces that its rules need" {
  outer: List<Text> = ["", "word0", "word0 ", "word0 (", "word0 () "]
  expect examples_of(spaced_chain(1)) == outer
  expect examples_of(spaced_chain(2)) == outer + ["word0 (word1", "word0 (word1 ", "word0 (word1 ("]
}

test "where a space is a token, a narrow sample changes only its own gap's example" {
  expect examples_of(spaced_chain(1), [narrow("word0 (", "close it")])
    == ["", "word0", "word0 ", "word0 ((", "word0 () "]
}

test "a gap keeps a padded example if nothing keeps its tokens exactly apart" {
  expect examples_of(`r = N " "? N "x"; %token N = [0-9]+; %skip = ;`)[2] == "0 0"
}

// Returns the example for the point where a text fails, if the entries' tokens are to be avoided.
fn example_avoiding(source: Str, text: Str, entries: [Text]) -> Text? {
  machine = Machine(source)
  failure = machine.failure(text) else panic("the text is valid")
  avoided = entries.map(entry => machine.sole_token(entry) else panic("{entry} isn't a token"))
  ExampleWriter(machine).failing_at(failure.situation.point, Set.of(avoided))
}

test "a wrong token that's to be avoided is changed, to a stray character if need be" {
  source = "r = 'x' 'y' 'zz';"
  expect example_avoiding(source, "x", ["x", "zz"]) == "x"
  expect example_avoiding(source, "x", [""]) == "x x"
  expect example_avoiding(source, "x", ["", "x"]) == "x zz"
  expect example_avoiding(source, "x", ["", "x", "zz"]) == "x a"
  expect example_avoiding(source, "x", ["", "x", "zz", "a"]) == "x b"
}

test "the wrong token is changed at either end of the input" {
  expect example_avoiding("r = 'x' 'y';", "", [""]) == "y"
  expect example_avoiding("r = 'x' 'y';", "x y x", ["x"]) == "x y y"
}

test "a space that isn't skipped doesn't take the place of the new wrong token" {
  expect example_avoiding("r = 'x' 'y'; %skip = ;", "x", [""]) == "xx"
  expect example_avoiding("r = 'x'; %skip = ;", "xx", [" "]) == "xx"
}

test "every stray character is tried, and if none is left there's no example" {
  source = "r = 'x' ANY; %token ANY = [^α-γ];"
  expect example_avoiding(source, "x", ["", "x", "α", "β"]) == "xγ"
  expect example_avoiding(source, "x", ["", "x", "α", "β", "γ"]) is none
}

test "a separator that was read as a token stays, or is changed if it was the wrong one" {
  expect example_avoiding(`r = N '\n'? N 'x'; %token N = [0-9]+; %skip = ;`, "0\n0", ["", "\n"])
    == "0\n0a"
  expect example_avoiding("r = N (N | ' ') 'x'; %token N = [0-9]+; %skip = ;", "0 ", ["0", " "])
    == "0 "
}

test "a separator isn't read as a token if another keeps the words apart" {
  expect example_avoiding("r = 'a' ('b' | ' ') 'x';", "ab", ["b", "a", " "]) == "ab"
  expect example_avoiding("r = N (N | ' ') 'x'; %token N = [0-9]+;", "0 ", ["0", " "]) == "0\n0"
}

test "an example isn't padded when its wrong token is changed" {
  source = `row = CELL "," CELL "," CELL "\n"; %token CELL = [^,\n]+; %skip = ;`
  expect examples_of(source) == ["", "a", "a,", "a,a", "a,a,", "a,a,a", "a,a,a\na"]
  expect examples_of(source, [narrow("a,a", "too few cells")])[3] == "a,a\n"
}

test "an example whose changed token is exact stays, though the usual one would be padded" {
  source = "r = N | ';' ';'; %token N = [0-9]+; %skip = '_';"
  expect example_avoiding(source, "0;", each([], [" "])) == "0_0"
}

test "earlier tokens are kept apart if the new one would join them" {
  expect example_avoiding("r = 'a' 'b' 'x'; %token T = 'ab' [^]; %skip = '_';", "ab", [""])
    == "a_ba"
}

test "a point that no text reaches has no example" {
  expect examples_of("r = N N 'x'; %token N = [0-9]+; %skip = ;") == ["", "0", "(none)", "(none)"]
  expect examples_of("r = ANY*; %token ANY = [^];") == ["(none)"]
}

test "an example that would be astronomically long is left out" {
  doubling = List.filled_by(100, level => "r{level} = r{level + 1} r{level + 1};").join("\n")
  examples = examples_of("{doubling} r100 = 'x';")
  expect examples[1] == "(none)" and examples.last() == "x"
}

test "a point that a short input reaches has an example, however long the other ways to it are" {
  doubling = List.filled_by(20, level => "r{level} = r{level + 1} r{level + 1};").join("\n")
  examples = examples_of("top = r0 pair | 'k' (pair)?; {doubling} r20 = 'x'; pair = 'a' 'b';")
  expect examples.last() == "k a"
}

test "an example may have 10,000 tokens, and no more" {
  tens = List.filled_by(4, level => "r{level} = {"r{level + 1} ".repeat(10)};").join("\n")
  examples = examples_of("top = r0 'y' 'z'; {tens} r4 = 'x';")
  expect examples[1].count("x") == 10_000 and examples[2] == "(none)"
}

// These run together in twos and threes, and some swallow a space or a tab.
const clingy_tokens = `%token NAME = [a-z]+; %token NUMBER = [0-9]+ ('.' [0-9]+)?;`
  + `%token DOT = '.'; %token ELLIPSIS = '...'; %token NOTE = '#' [^\n]*;`
  + `%token NEWLINE = '\n'; %token INDENT = '\n' [ \t]+;`

test "a point has an example if any short text reaches it" {
  set_time_limit(120s)
  definitions = "{clingy_tokens} %skip = {each("' '", `[ \t]+`, `'_' '\n'+ | ' '`, "'_'")};"
  reader = Machine("r = (NAME | NUMBER | DOT | ELLIPSIS | NOTE | NEWLINE | INDENT)*; {definitions}")
  var texts: List<Text> = [""], seen = Set<Text>()
  for _ in 0..5 {
    texts = texts.flat_map(text => "a1.#\n _".char_list().map(character => "{text}{character}"))
    for text in texts {
      var tokens = ""
      failure = reader.run(text, event => {
        if event is :consumed(lexeme) { tokens.add("{reader.grammar.tokens[lexeme.kind]} ") }
      })

      if failure is not none or not seen.add(tokens) { continue }

      // The text gets through these rules, to one more item or to the end.
      for rule in ["r = {tokens} '!';", "r = {tokens};"] {
        machine = Machine("{rule} {definitions}")
        reached = machine.failure("{text}$") else continue
        writer = ExampleWriter(machine)
        point = reached.situation.point
        usual = writer.failing_at(point) else panic("a point has no example")

        // The text shows that a stray character can be the wrong token, if no other is left.
        avoided = Set.of(machine.grammar.tokens + [(try machine.failure(usual)).situation.found])
        if reached.situation.found is :stray(_) {
          expect writer.failing_at(point, avoided) is not none
        }
      }
    }
  }

  expect seen.size > 500
}

// Named tokens, each as its pattern and its shortest spelling. Many take in a space.
const spacious_vocabularies: List<List<(Text, Text)>> = [
  [(`' '+`, " "), (`[a-z]+`, "a"), (`','`, ","), (`'\n'`, "\n")],
  [(`','`, ","), (`'\n'`, "\n"), (`[^,\n]+`, "a")],
  [(`'['`, "["), (`' '`, " "), (`[^]`, "a")],
  [(`[0-9]+`, "0"), (`' '* ';'`, ";"), (`'\n' ' '+`, "\n "), (`'#' [^\n]*`, "#")],
  [(`'.'`, "."), (`'...'`, "..."), (`'. '`, ". "), (`[a-z]+ ' '?`, "a")],
]

// Returns each token of a text as it's spelled there.
fn words_in(machine: Machine, text: Str) -> List<Text> {
  var words = List<Text>(), offset = 0, footprints = Footprints {}
  loop {
    lexeme = machine.lexeme_at(text, offset, edit footprints)
    if lexeme.start == text.size { return words }
    words.push(text[lexeme.start..lexeme.end])
    offset = lexeme.end
  }
}

// Tries every separator in every place, and returns the texts that read as just the words.
fn exact_texts(machine: Machine, words: [Text]) -> List<Text> {
  var texts: List<Text> = [words[0]]
  for word in words[1..] {
    texts = texts.flat_map(text => ["", " ", "\n", "\t", "_"].map(gap => "{text}{gap}{word}"))
  }

  texts.filter(text => words_in(machine, text) == words)
}

// Looks at the example for the point after the words, as each wrong token that it has is avoided in
// turn. `shortest` has a spelling of each token.
fn tally_examples(
  machine: Machine,
  words: List<Text>,
  shortest: [Text],
  edit tally: Map<Text, Int>,
) {
  writer = ExampleWriter(machine)
  point = machine.points.values()[words.size]
  is_last = machine.points.size == words.size + 1
  var avoided = Set<Token>()
  for round in 0..5 {
    example = writer.failing_at(point, avoided)
    read = words_in(machine, example else "")
    var endings: List<List<Text>> = [[]], is_exact = read == words
    if round > 0 or is_last {
      endings = (shortest + ["!", "$"]).map(word => [word])
      wrong = read.last() else ""
      is_exact = read == words + [wrong] and (wrong.char_count() == 1 or shortest.has(wrong))
    }

    if not is_exact {
      for text in endings.flat_map(ending => exact_texts(machine, words + ending)) {
        failure = machine.failure(text) else continue
        expect failure.situation.point != point or avoided.has(failure.situation.found)
      }
    }

    failure = machine.failure(example else return) else panic("an example fails")
    expect failure.situation.point == point and avoided.add(failure.situation.found)
    tally.increment(if not is_exact { "padded" } else if round == 0 { "usual" } else { "changed" })
  }
}

test "an example reads as just its tokens in their shortest spellings, if any separators allow it" {
  set_time_limit(120s)
  var tally = Map<Text, Int>()
  for vocabulary in spacious_vocabularies {
    shortest = vocabulary.map(((_, spelling)) => spelling)
    definitions =
      List.filled_by(vocabulary.size, at => "%token T{at} = {vocabulary[at].0};").join(" ")
    var sequences: List<List<Size>> = [[]]
    for _ in 0..3 {
      sequences =
        sequences.flat_map(kinds => List.filled_by(vocabulary.size, kind => kinds + [kind]))
      for kinds in sequences {
        names = kinds.map(kind => "T{kind}").join(" ")
        for skip in ["", "' '", "'_'", `[ \t]+`] {
          for rule in ["r = {names} '!';", "r = {names};"] {
            machine = Machine("{rule} {definitions} %skip = {skip};")
            tally_examples(machine, kinds.map(kind => shortest[kind]), shortest, edit tally)
          }
        }
      }
    }
  }

  expect tally.size == 3 and tally.all((_, count) => count > 100)
}

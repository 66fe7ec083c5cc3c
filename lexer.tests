import ./notation { read_notation }

fn lexer_for(patterns: [Str]) -> Lexer {
  Lexer(patterns.map(pattern => read_notation("p = {pattern};").definitions[0].parts))
}

// Lists the matches as "pattern:text", as far as the first place where there's none.
fn matches(patterns: [Str], text: Str) -> List<Text> {
  lexer = lexer_for(patterns)
  var found = List<Text>(), offset = 0, footprints = Footprints {}
  while lexer.longest_match(text, offset, edit footprints) is some(next) {
    found.push("{next.pattern}:{text[offset..next.end]}")
    offset = next.end
  }

  found
}

test "the longest match wins, and then the earlier pattern" {
  expect matches(["'if'", "[a-z]+", "' '"], "if iffy i") == ["0:if", "2: ", "1:iffy", "2: ", "1:i"]
}

test "a match that can't be finished falls back to a shorter one" {
  expect matches(["[0-9]+ ('.' [0-9]+)?", "'..'"], "1..2.5") == ["0:1", "1:..", "0:2.5"]
}

test "classes hold whole characters" {
  expect matches(["[α-ω]+", "[^a]"], "λόγ😀a") == ["0:λ", "1:ό", "0:γ", "1:😀"]
}

test "the last code point can be told from the one before it" {
  expect matches([`[^\u{0}-\u{10fffe}]`, "[^]"], "\u{10fffe}\u{10ffff}")
    == ["1:\u{10fffe}", "0:\u{10ffff}"]
}

test "an empty match is never returned, but can be asked about" {
  expect matches(["'a'*"], "b").is_empty()
  expect lexer_for(["'a'+", "'b'*"]).empty_pattern() == 1
  expect lexer_for(["'a'+"]).empty_pattern() is none
}

test "many unclosed comments don't each cost a search to the end" {
  text = "<é".repeat(100_000)
  expect matches(["[^]", "'<' [^>]* '>'"], text).size == 200_000
  expect matches(["[^]", "'<' [^>]* '>'"], "{text}>").size == 1

  // Here every place for a footprint is inside a character.
  expect matches(["[^]", "'<' [^>]* '>'"], "a" + "<€".repeat(100_000)).size == 200_001
}

type Pattern =
  | a
  | b
  | not_a
  | word
  | span
  | both(Pattern, Pattern)
  | either(Pattern, Pattern)
  | optional(Pattern)
  | any_number(Pattern)
  | several(Pattern)

fn written(pattern: Pattern) -> Text {
  match pattern {
    :a => "'a'"
    :b => "[b]"
    :not_a => "[^a]"
    :word => "'aé'"
    :span => "[c-é]"
    :both(first, second) => "({written(first)} {written(second)})"
    :either(first, second) => "({written(first)} | {written(second)})"
    :optional(inner) => "{written(inner)}?"
    :any_number(inner) => "{written(inner)}*"
    :several(inner) => "{written(inner)}+"
  }
}

// The model: every offset at which the pattern can end, if it begins at one of `starts`.
fn ends(pattern: Pattern, text: Str, starts: Set<Int>) -> Set<Int> {
  match pattern {
    :a => after(text, starts, ["a"])
    :b => after(text, starts, ["b"])
    :not_a => after(text, starts, ["b", "c", "é", "😀"])
    :word => after(text, starts, ["aé"])
    :span => after(text, starts, ["c", "é"])
    :both(first, second) => ends(second, text, ends(first, text, starts))
    :either(first, second) => ends(first, text, starts).union(ends(second, text, starts))
    :optional(inner) => starts.union(ends(inner, text, starts))
    :any_number(inner) => starts.union(ends_of_several(inner, text, starts))
    :several(inner) => ends_of_several(inner, text, starts)
  }
}

fn after(text: Str, starts: Set<Int>, choices: [Str]) -> Set<Int> {
  Set.of(
    starts.filter_map(
      at => choices
        .first_where(choice => text[at..].starts_with(choice))
        .map(choice => at + choice.size)
    )
  )
}

fn ends_of_several(pattern: Pattern, text: Str, starts: Set<Int>) -> Set<Int> {
  var all = Set<Int>(), newest = starts
  while not newest.is_empty() {
    newest = ends(pattern, text, newest).difference(all)
    all.add_all(newest)
  }

  all
}

table Letter | spelling: Str {
  a          | "a"
  b          | "b"
  c          | "c"
  accented   | "é"
  emoji      | "😀"
}

test "the lexer agrees with a plain matcher" (first: Pattern, second: Pattern, word: List<Letter>) {
  // It's repeated so that searches leave footprints.
  text = word.first_items(7).map(letter => letter.spelling).join("").repeat(20)
  var expected = List<Text>(), offset = 0
  loop {
    longest =
      [first, second].map(pattern => ends(pattern, text, Set.of([offset])).keys().max() else 0)
    end = max(longest[0], longest[1])
    if end <= offset { break }
    expected.push("{if longest[0] == end { 0 } else { 1 }}:{text[offset..end]}")
    offset = end
  }

  expect matches([written(first), written(second)], text) == expected
}

fn matches_whole(pattern: Pattern, text: Str) -> Bool {
  ends(pattern, text, Set.of([0])).has(text.size)
}

// These answers decide whether a grammar is refused for an empty or a hidden token.
test "the lexer knows which patterns can win" (first: Pattern, second: Pattern) {
  lexer = lexer_for([written(first), written(second)])
  expect lexer.empty_pattern() == [first, second].find_where(pattern => matches_whole(pattern, ""))
  if lexer.empty_pattern() is not none { return }

  // A pattern that's said to win has a text that shows it.
  spellings = lexer.spellings()
  for pattern in 0..2 { expect lexer.can_find(pattern) == spellings.has(pattern) }
  for pattern, spelling in spellings {
    expect matches([written(first), written(second)], spelling) == ["{pattern}:{spelling}"]
  }

  // No short text is won by a pattern that's said not to.
  var texts: List<Text> = [""]
  for _ in 0..3 {
    texts = texts.flat_map(text => Letter.all.map(letter => text + letter.spelling))
    for text in texts {
      winner = [first, second].find_where(pattern => matches_whole(pattern, text)) else continue
      expect lexer.can_find(winner)
    }
  }
}

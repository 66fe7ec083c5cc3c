# syntax_errors
This Stet package gives a small language helpful syntax errors, without cluttering its grammar. You supply a grammar that needs one token of lookahead, and some *samples*, which are wrong inputs that each have a message. Any input that fails the same way then gets that message, and an audit lists the places that still have none.

## Teaching and using a parser
Add the package to your project with `stet add PATH/TO/THIS/FOLDER local/syntax_errors`. This program teaches a parser three mistakes, checks three texts, and prints the audit:

```stet
import local/syntax_errors { Parser, Sample }

const grammar = """
  list = "[" (item ("," item)*)? "]";
  item = NUMBER | list;
  %token NUMBER = [0-9]+;
  """

fn main() {
  parser = Parser(grammar, [
    Sample { input: "[1,]", message: "a comma needs an item after it, not <found>" },
    Sample { input: "[1", message: "the list at <opened> is never closed", scope: :narrow([]) },
    Sample { input: "[1 2]", message: "put a comma before <found>", scope: :narrow(["["]) },
  ])

  for text in ["[10, [20 30]]", "[10, [20", "[10; 20]"] {
    if parser.check(text) is some(error) { Console.print("{error}") }
  }

  for gap in parser.audit() { Console.print("{gap}") }
}
```

It prints:

```text
1:10: put a comma before "30"
1:9: the list at 1:6 is never closed
1:4: expected "," or "]", but found the character ";"
grammar line 1, in list: • list = "[" (item ("," item)*)? "]";  (try "")
grammar line 1, in list: list = "[" (item ("," item)*)? • "]";  (has a message for "[", NUMBER or the end of the input)  (try "[ ,")
grammar line 1, in list: list = "[" (item ("," item)*)? "]" • ;  (try "[ ] 0")
```

The first two texts get a sample's message, with its blanks filled in. No sample speaks for the third, so it gets the default message. Each line of the audit marks a place in the grammar with `•`, and suggests an input that fails there. To go on teaching the parser, give that input a message, add it as a sample, and audit again.

demo/main.stet is a longer example. Build it with `stet build demo/main.stet -o tmp/demo`, and run `tmp/demo`, or `tmp/demo "buy tea eggs;"`.

## How a message is chosen
A failure's *point* is the required item of the grammar that the parser is stuck in front of, once it has passed over everything optional. Above, `[1` and `[1 2]` both fail at the `"]"`. Two uses of the same token or rule are two points.

A failure's *situation* is its point, the names of the rules that were open, the tokens that were expected and the kind of token that was found. Two inputs *fail identically* if their situations are the same.

A sample is *general* unless it's marked, and speaks for every failure at its point, so it's best worded generally. A sample with `scope: :narrow([…])` speaks there only for the kind of token that it found, and for any that it lists. Each *entry* in the list is one token with nothing around it, read as input is: `"let"` is that keyword, `"x"` is any NAME, `"$"` is that stray character, and `""` is the end of the input. So list a spelling such as `"1"`, and not the name `"NUMBER"`.

Only samples that fail at the same point and speak for the token found are considered. The earliest with the very same situation wins. Otherwise the closest does, going by these in order:
1. It found the same kind of token, or failing that, it lists it.
2. It shares more open rules, counting from the innermost.
3. Its expected tokens differ less, counting each token that only one of the two expects.
4. It has fewer other open rules.
5. It was added earlier.

If no sample speaks, the error has the default message, such as `expected "," or "]", but found NUMBER`.

## Blanks
In any sample's message, these are filled in from the failure that's being reported. Everything else stays as written, and the error's `sample` keeps its message unfilled.

| Blank | What it becomes |
|-|-|
| `<found>` | The token as it's spelled in the text, quoted and escaped. If it's over 40 characters, the first 40 are quoted, and `...` follows. A stray character or the end of the input reads as in the default message. |
| `<expected>` | The expected tokens and labels, as in the default message. |
| `<opened>` | The `line:column` of the first token of the innermost open rule, or the error's own if no rule is open. |

## The calls
| Call | What it does |
|-|-|
| `Parser(grammar, samples)` | Reads the grammar and adds the samples in order. It fails with a `GrammarError`, or with the first `Refusal`. |
| `add(sample)` | Adds one sample, or fails with a `Refusal`. |
| `check(text)` | Returns the first `SyntaxError`, or none. That has the `message`, the `sample` that it came from, the `situation`, and its `line`, `column`, `start` and `end`. |
| `parse(text)` | Returns a `Tree`, or fails with that error. Its `root()` and the nodes below have `name()`, `source()`, `start()` and `children()`. |
| `audit()` | Returns a `Gap` for each point that has no general sample. That has the `point`, the tokens that narrow samples have `explained` there, and an `example` if one is found, which is a short input that fails there with the default message. |
| `points()` | Lists all the points, in the order of the grammar's text. |

A sample is refused for the first of these reasons that applies:
1. It's `valid` input.
2. It's in `conflict` with an earlier sample, which fails identically but has another message as written.
3. It lists a `bad_entry`. Either that isn't one token, or it's the name of one named token but reads as another, which the refusal gives as `read_as`.

## Writing a grammar
| Write | For |
|-|-|
| `name = …;` | A rule. The first one has to match the whole input. |
| `a b`, `a \| b`, `( … )` | A sequence, a choice and a group. An alternative may be empty. |
| `a?`, `a*`, `a+` | At most one, any number, and at least one. |
| `"let"` or `'let'` | A token that's spelled just so. The escapes are `\n \r \t \u{1f}`, and `\` before any of `\ " ' [ ] - ^`. |
| `%token NAME = …;` | A named token. Its pattern is written like a rule, with classes such as `[a-z_]` and `[^"]`, and without names. |
| `%skip = …;` | The pattern for what may stand between tokens. Without this line, that's whitespace. |
| `%label "a sign" = "+" MINUS;` | A label, quoted as a token is, for one or more tokens in any order. It may stand before or after any definition, and makes no token. |
| `# …` | A comment. |

The longest token wins. In a tie, a quoted token beats a named one, an earlier named one beats a later, and any token beats `%skip`. A named token needn't be used in a rule, so `%token C_AND = "&&";` lets a sample recognize that mistake.

A grammar is refused, with a line and a column, if it has any of these faults:
- It's left-recursive, or one token doesn't decide each step.
- A rule is unused or can never finish, or a token is empty or can never be found.
- A label is empty, has no tokens or repeats an earlier label, or one of its members is listed a second time in any label, or isn't a token that a rule uses.
- `%skip` could swallow a line break, because it matches a run of spaces, tabs, `\r` and `\n` that isn't itself one token, but holds a token with a `\n` in it. So where `"\n"` is a token, write `%skip = [ \t\r]+;` and not `%skip = [ \t\r\n]+;`. Any other fault is reported before this one.

One byte order mark is passed over at the very start of a grammar, and of a text or a sample's input if it would have been a stray character there. It takes no column, though offsets count its three bytes. Any other mark is a character like the rest, including one in a narrow sample's list.

### Labels
A long list of tokens is hard to read, so a grammar can give a group of them a label:

```text
sum = NUMBER (("+" | "-" | "*") NUMBER)* ";";
%token NUMBER = [0-9]+;
%label "an operator" = "+" "-" "*";
```
Now `1 2` gets `expected an operator or ";", but found NUMBER`. In the default message and in `<expected>`, the label is written once, where the first of its tokens would have stood. That's only done if all of its tokens are expected, so a label never offers one that can't come next.

Labels change only wording. The token that was found, a gap's tokens and a situation's `expected` are still the tokens themselves.

## Limits
- **A bad escape looks like an unclosed string.** If a string's pattern doesn't allow `\d`, then no token begins at the quote of `"C:\dir"`, just as in `"C:`, and the two share a message. To tell them apart, add a named token after the string's that takes any escape, such as `%token BAD = '"' ([^"\\\n] | "\\" [^\n])* '"';`.
- **Callers of a shared rule share its messages.** With `s = "fn" N block | "if" N block;`, the inputs `fn f {` and `if a {` fail identically. To give them different messages, make each caller a rule of its own, as in `s = f | i; f = "fn" N block; i = "if" N block;`. The audit lists a point of `block` only once, so it won't show that one caller has no sample.
- **An audit may never become empty.** It can list a point that no text reaches, as when two tokens always run together, or the end of a grammar that accepts every text. Such a gap has no example, and no sample can close it.
- **An example may be padded.** It normally reads as just the tokens that it's made from, each in its shortest spelling. Where no separator keeps them apart, it has more tokens or longer ones. With `r = N " "? N "x"; %token N = [0-9]+; %skip = ;`, the example in front of `"x"` is `0 0`, whose space is a token.
- **A dangling `else` is refused.** One token of lookahead doesn't settle `s = "if" N s ("else" s)? | N ";";`, so such a language needs braces or a closing word.
- **`%skip` can still swallow a token.** Only runs of whitespace are searched, and only for line breaks. So a comment swallows the line breaks that it matches, and a run of spaces swallows a `" "` token.
- **Nesting has no limit.** Checking takes time in proportion to the text, about 60 ms for 10 MB, but each open rule takes about 70 bytes. Where a bracket opens three rules, 4 million open brackets take about 800 MB. If strangers supply the texts, limit their size.
- **Grammars are trusted.** Reading the pattern `[ab]* "a"` followed by 18 of `[ab]` takes over a second and 170 MB, and each further `[ab]` doubles that. Contrived rules that match nothing can make `parse` build an exponentially large tree, even for a wrong text.

NOTES.md has the finer rules, including those on labels that are never shown and on how an example's separators are chosen.

## What's proved
**Reading a grammar and parsing a text are only tested.** The proofs take as given which texts are valid, how the others fail, and which token an entry is. They don't show that a call ends, or that it never panics.

These are proved for every grammar, list of samples and text:
- Every accepted sample gets its own message back, whatever is added later.
- `add` refuses a sample exactly for the three reasons above, and a refusal changes nothing.
- An error gets the message of the closest sample that speaks for it, or the default message if none does. So a message is never borrowed from another point.
- The audit lists exactly the points that have no general sample, each with exactly the tokens that have a message there.
- Putting labels in a list of expected tokens loses no token and adds none.

These are checked on every call. No two places in a grammar are the same point, and a failure is at one of `points()`, or else the call panics. An example fails at its point and gets no sample's message, or else it's left out.

Filling in blanks, the wording of messages, the contents of trees, and that examples are found and are short, are only tested. The tests have hand-written cases, and compare the package with independent models on thousands of random grammars.

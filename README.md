# syntax_errors
A Stet package that gives a small language helpful syntax errors, taught by example. You supply a grammar that needs one token of lookahead, and some wrong inputs, each with a message. Any input that fails the same way then gets that message, and an audit lists the places that still have none.

Add it to your project with `stet add PATH/TO/THIS/FOLDER local/syntax_errors`.

```stet
import local/syntax_errors { Parser, Sample }

const grammar = """
  list = "[" (item ("," item)*)? "]";
  item = NUMBER | list;
  %token NUMBER = [0-9]+;
  """

fn main() {
  parser = Parser(grammar, [
    Sample { input: "[1,]", message: "a comma needs an item after it, not <found>" },
    Sample { input: "[1", message: "the list at <opened> is never closed", scope: :narrow([]) },
    Sample { input: "[1 2]", message: "put a comma before <found>", scope: :narrow(["["]) },
  ])

  for text in ["[10, [20 30]]", "[10, [20", "[10; 20]"] {
    if parser.check(text) is some(error) { Console.print("{error}") }
  }

  for gap in parser.audit() { Console.print("{gap}") }
}
```
```text
1:10: put a comma before "30"
1:9: the list at 1:6 is never closed
1:4: expected "," or "]", but found the character ";"
grammar line 1, in list: • list = "[" (item ("," item)*)? "]";  (try "")
grammar line 1, in list: list = "[" (item ("," item)*)? • "]";  (has a message for "[", NUMBER or the end of the input)  (try "[ ,")
grammar line 1, in list: list = "[" (item ("," item)*)? "]" • ;  (try "[ ] 0")
```
demo/main.stet is a longer example. Build it with `stet build demo/main.stet -o tmp/demo`, and run `tmp/demo`, or `tmp/demo "buy tea eggs;"`.

| Call | What it does |
|-|-|
| `Parser(grammar, samples)` | Reads the grammar and adds the samples. It fails with a `GrammarError`, or the first `Refusal`. |
| `add(sample)` | Adds one sample. It fails with a `Refusal` if the input is valid, or else fails identically to an earlier sample that has another message as written, or else lists an entry that isn't one token, or that's the name of one named token but reads as another. |
| `check(text)` | Returns the first `SyntaxError`, or none. That has the `message`, the `sample` that it came from, the `situation`, and its `line`, `column`, `start` and `end`. |
| `parse(text)` | Returns a `Tree`, or fails with that error. Its `root()` and the nodes below have `name()`, `source()`, `start()` and `children()`. |
| `audit()` | Lists the failure points that have no general sample. Each `Gap` has its `point`, the tokens that narrow samples have `explained` there, and an `example`, which is a short input that fails there with the default message, if one is found. |
| `points()` | Lists all the failure points. |

One byte order mark is passed over at the very start of a grammar, and of a text or a sample's input if it would have been a stray character there. It takes no column, though offsets count its three bytes. Any other mark is a character like the rest, including one in a narrow sample's list.

An example reads as just the tokens that it's made from, each in its shortest spelling. Where no separator keeps them exactly apart, it may have more tokens or longer spellings, though it still fails at its point. With `r = N " "? N "x"; %token N = [0-9]+; %skip = ;`, the example in front of `"x"` is `0 0`, whose space is a token.

## How a message is chosen
A failure's *point* is the required item of the grammar that the parser is stuck in front of, once it has passed over everything optional. Its *situation* is that point, the rules that were open, the tokens that were expected and the kind of token that was found.

A sample is *general* unless it's marked, and speaks for every failure at its point, so it's best worded generally. One with `scope: :narrow([…])` speaks there only for the kind of token that it found, and for any that it lists. Each entry in the list is one token with nothing around it, read as input is: `"let"` is that keyword, `"x"` any NAME, `"$"` that stray character, and `""` the end of the input. So list a spelling such as `"1"`, and not the name `"NUMBER"`, which is refused if it reads as a NAME. That `BadEntry` has the other token as its `read_as`.

Only samples that fail at the same point and speak for the token found are considered. The earliest with the very same situation wins. Otherwise the closest does, going by these in order:
1. It found the same kind of token, or failing that, it lists it.
2. It shares more open rules, counting from the innermost.
3. Its expected tokens differ less, counting each token that only one of the two expects.
4. It has fewer other open rules.
5. It was added earlier.

If no sample speaks, the error has the default message, such as `expected "," or "]", but found NUMBER`.

## Blanks
In any sample's message, these are filled in from the failure that's being reported. Everything else stays as written, and the error's `sample` keeps its message unfilled.

| Blank | What it becomes |
|-|-|
| `<found>` | The token as it's spelled in the text, quoted and escaped. If it's over 40 characters, the first 40 are quoted, and `...` follows. A stray character or the end of the input reads as in the default message. |
| `<expected>` | The expected tokens and labels, as in the default message. |
| `<opened>` | The `line:column` of the first token of the innermost open rule, or the error's own if no rule is open. |

## Labels
A long list of tokens is hard to read, so a grammar can give a group of them a label:

```text
sum = NUMBER (("+" | "-" | "*") NUMBER)* ";";
%token NUMBER = [0-9]+;
%label "an operator" = "+" "-" "*";
```
Now `1 2` gets `expected an operator or ";", but found NUMBER`. In the default message and in `<expected>`, the label is written once, where the first of its tokens would have stood. That's only done if all of its tokens are expected, so a label never offers one that can't come next.

Labels change only wording. The token that was found, a gap's tokens and a situation's `expected` are still the tokens themselves.

## Writing a grammar
| Write | For |
|-|-|
| `name = …;` | A rule. The first one has to match the whole input. |
| `a b`, `a \| b`, `( … )` | A sequence, a choice and a group. An alternative may be empty. |
| `a?`, `a*`, `a+` | At most one, any number, and at least one. |
| `"let"` or `'let'` | A token that's spelled just so. The escapes are `\n \r \t \u{1f}`, and `\` before any of `\ " ' [ ] - ^`. |
| `%token NAME = …;` | A named token. Its pattern is written like a rule, with classes such as `[a-z_]` and `[^"]`, and without names. |
| `%skip = …;` | The pattern for what may stand between tokens. Without this line, that's whitespace. |
| `%label "a sign" = "+" MINUS;` | A label, quoted as a token is, for one or more tokens in any order. It may stand before or after any definition, and makes no token. |
| `# …` | A comment. |

The longest token wins. In a tie, a quoted token beats a named one, an earlier named one beats a later, and any token beats `%skip`. A named token needn't be used in a rule, so `%token C_AND = "&&";` lets a sample recognize that mistake.

A grammar is refused, with a line and a column, if it's left-recursive or one token doesn't decide each step. So is one with a rule that's unused or can never finish, or a token that's empty or can never be found. So is one with a label that's empty, has no tokens or repeats an earlier label, or with a member that's listed a second time in any group, or isn't a token that a rule uses. A named token that's only there to recognize a mistake is never expected, so its label could never be shown.

Last, a grammar is refused if `%skip` could swallow a line break: it matches a run of spaces, tabs, `\r` and `\n` that isn't itself one token, but holds a token with a `\n` in it. So where `"\n"` is a token, write `%skip = [ \t\r]+;` and not `%skip = [ \t\r\n]+;`. Only such runs are looked at. Any other match of `%skip` still wins by its length, so a comment swallows the line breaks that it matches, and a run of spaces swallows a `" "` token.

Checking takes time in proportion to the text, about 60 ms for 10 MB, and input may nest to any depth, at about 70 bytes of memory for each open rule. Grammars are trusted: a contrived pattern can take exponential time to read, and contrived rules that match nothing can make `parse` build an exponentially large tree.

## What's proved
The proofs are about samples, messages and the audit. **Reading a grammar and parsing a text are only tested**, so the proofs take these as given: which grammars are accepted, their tokens and each label's group, which texts are valid, where and in what situation the others fail, and which token a narrow sample's entry is. They don't show that a call ends, or that it never panics.

These hold for every grammar, list of samples and text:
- Every accepted sample gets its own message back from `check`, whatever is added later. Filling in its blanks is only tested.
- `add` refuses a sample exactly when it's valid input, fails identically to an earlier one with another message, or lists a bad entry, which isn't one token, or is the name of one named token but reads as another. The refusal gives the first of those reasons, names what's at fault, and changes nothing. Every other sample is kept, in order.
- Once its grammar is accepted, `Parser(…)` fails exactly when a sample has one of those faults. That it reports the first such sample isn't proved.
- An error has a sample's message exactly when some sample fails at its point and speaks for its token. So a message is never borrowed from another point, and a narrow sample's is never given for a token that it neither found nor listed. Any other error gets the default message, whose wording is only tested.
- Of the samples that speak, the one that's used is the earliest with the same situation, or else the closest by the five steps above.
- The audit lists exactly the points that have no general sample, in the order of `points()`, and each gap gives exactly the tokens that have a message there. So an error lacks a sample's message exactly when the audit lists its point, and that gap doesn't give its token.
- Putting labels in a list of expected tokens loses no token and adds none. A label replaces its tokens exactly when all of them are expected. The list's order, that a label comes only once, and that messages use this list are only tested.
- The check of `%label` lines fails exactly when a label is repeated, or a member is listed twice or isn't among the tokens that the rules use. Finding those tokens, refusing a label that's empty or has no tokens, and the place and reason of any refusal, are only tested.
- When `parse` fails, it's with the error that `check` returns. That it fails on every wrong text is only tested.
- No node of a tree ends before it starts.

These are checked on every call, and a proof shows that the check can't be skipped:
- No two places in a grammar are the same point, and the points are in the order of its text. Otherwise `Parser(…)` panics.
- A failure is at one of `points()`. Otherwise the call panics.
- An audit's example does fail at its point, and gets no sample's message. Otherwise it's left out.

These are only tested:
- An independent model is compared with the package on 6,000 random grammars, which have groups, named tokens and `%skip`, and of which over 1,000 are accepted. It covers which grammars are refused, the rules named as unused, endless or left-recursive, which texts are valid, each failure's offsets and situation, where its innermost open rule began, and each point's line and column. Every point of those grammars also has to get an example, with as few tokens before the point as the model needs.
- Some of them are given samples, to see that each message stays at the place where the model says it was taught, that errors have the right line and column, and that `parse` rejects wrong input.
- Some are given narrow samples with blanks, to compare each error's sample and message with the model's, and the order of each gap's tokens. Each gap has to keep an example, which changes only if it would get a message.
- Some are given labels, to compare each message with the model's, and to see that labels change only wording. The same grammar without them has to accept the same texts, refuse the same samples, give each error the same place and sample, and have the same gaps. A label has to be refused just at its first member that the model never expects.
- Some are given a byte order mark in front of the grammar, the samples and the texts, to see that only the offsets change.
- Some are given rules that match nothing, to see that checking takes steps in proportion to the text.
- Trees are compared with random derivations from those grammars.
- With tokens that easily run together, a point has to get an example if a text of up to five characters leads to it.
- With tokens that take in spaces, an example has to read as just its tokens, in their shortest spellings, if a search of five separators in every place finds such a text. That's tried for rules of up to three tokens, and again as the wrong token is changed.
- The lexer, and its finding of empty and hidden tokens, are compared with a plain matcher.
- For every two tokens and `%skip` from 16 patterns, the refusal for a line break that could be skipped is compared with a search of all short runs of whitespace.
- Every stray character is checked to have a description of its own in ASCII.
- Hand-written cases cover mistakes in the notation, the token and the place that a conflict names, the order of expected tokens, which entries are one token, each blank, each refusal of a label, and the wording of messages, gaps and excerpts.

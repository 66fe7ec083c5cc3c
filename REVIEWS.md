# Reviews

## 2027-01-09, at 3769836 (a second look: trees, samples and the audit)
**One small bug was found.** It's in the audit's examples, and doesn't affect `check` or `parse`.

### Bug: where a space is a token, an audit's example has extra tokens
Audit this grammar, with no samples:

```text
set = "[" (CHAR ("-" CHAR)?)+ "]";
%token CHAR = [^];
%skip = ;
```

| Gap | Right answer | What the audit gave |
|-|-|-|
| `"-" • CHAR` | `[a-`, 3 tokens | `[ a -`, 5 tokens |
| `• "]"` | `[a`, 2 tokens | `[ a`, 3 tokens |
| `"]" • ;` | `[a]a`, 4 tokens | `[ a ] a`, 7 tokens |

NOTES.md says that an example has the fewest tokens that reach its point, each in its shortest spelling, with one wrong token more only at the end of the input. Here each space is a CHAR of its own, and doesn't just keep the others apart.

The examples still fail at their points, but they can show another mistake than the one promised. With `range = "[" CHAR "-" CHAR "]";` as the rule, the gap `CHAR • "-"` gets `[ a` in place of `[a`, and that fails at its `a`, and not at the end of the input. Added as a narrow sample with "the range is cut short", it gives that message to `[ab]` and not to `[a`.

Spellings grow too. `p = "cp" SP WORD SP WORD; %token SP = " "+; %token WORD = [a-z]+; %skip = ;` gets `"cp   a"` for the second SP, where `"cp a"` is right.

### What was tried
All of it went through a separate program that imports the package, apart from the demo and the release.
- Ten hand-written languages (JSON, CSV, INI, Pascal, SQL, Lisp, regular expressions, templates, version numbers and XML), with LF and CRLF in the grammar, and 3,000 accepted random grammars. Texts had long tokens and comments, and wide characters.
- Those were compared with a separate lexer, parser and chooser of samples, with no disagreement. That covered 39,000 trees, node by node, 12,000 samples, kept or refused, and 65,000 errors, with their situation, line, column, chosen sample and filled blanks. In 9,000 gaps, each example failed at its point with no sample's message. Their lengths were only checked by eye, in 11 grammars.
- Feeding each gap's example back as a narrow sample, for 120 rounds in each of the ten languages. None was refused.
- Odd shapes of grammar at two sizes: 100,000 nested parentheses, 1,000 levels of precedence, 10,000 alternatives on one line, 10,000 named tokens and 2,000 Chinese keywords. None took over 1.3 s to read and audit.
- One parser checking 20,000 texts on several threads, adding to a parser after copying it, and walking and printing a tree 2 million deep. The places of a dozen mistakes in the notation. The demo with invalid UTF-8 and terminal escapes, and `stet release`.

### For the owner to decide
Each follows from README.md or NOTES.md, so none counts as a bug. They're in addition to the six in the review below.
1. **A mistake inside a string can't be told from an unclosed string.** In JSON, teach the narrow `["abc` "this string is never closed". Then `["C:\dir"]` gets that message, though it's closed, and a sample for the bad escape is refused as a conflict.
2. **A longer match of `%skip` swallows a token without a word.** With `p = (NAME "=" NAME "\n")*;` and `%skip = [ \t\r\n]+;`, the lines `a = b` and `c = d` are valid. With a trailing space, CRLF or a blank line between them, they get `expected "\n", but found NAME`. The default `%skip` accepts the space and CRLF.
3. **A token's name in a narrow sample's list is read as input.** With `%token NAME = [A-Za-z]+;`, `:narrow(["NUMBER"])` is accepted, and speaks for names and not for numbers. The audit prints tokens by those names, so an author could easily copy one.
4. **A message crosses between the callers of a shared rule.** If `fn` and `if` both use `block`, the sample `fn f {` gives "this function is never closed" to `if a {`. The audit doesn't show that the second caller has no sample of its own.
5. **An ordinary grammar's audit may never be empty.** `file = row ("\n" row)*; row = CELL? ("," CELL?)*; %token CELL = [^,\n]+; %skip = ;` accepts every text, but has a gap at its end, which no sample can close.
6. **C's `if … else` without braces can't be written.** `s = "if" N s ("else" s)? | N ";";` is refused, and there's no way to say that an `else` goes with the nearest `if`.

## 2027-01-09, at 67361ab (after labels)
**No bug was found.**

### What was tried
All of it went through a separate program that imports the package.
- The ticket's six cases, the first three also with the labels on top and with CRLF lines. Some 25 odd `%label` lines: comments inside, missing parts, escapes, and labels that read like a blank or a token. Near misses of the blanks, and tokens of 40 and 41 characters. README.md's example, whose output matches, and the demo.
- 20,000 random grammars with overlapping tokens, `%skip`, non-ASCII text and labels, against a separate lexer, LL(1) check and Earley parser. They agreed on which grammars are refused, leaving out 188 with a hidden token. On 98,000 texts for the 4,101 accepted grammars, they agreed on validity, each error's place, the expected tokens and their wording. All 15,960 accepted samples got their own message back.
- 60,000 damaged grammars, with no panic.
- Texts of up to 17 MB, nesting 4 million deep, an unclosed string of 8 MB, and tokens that nearly match again and again. Ten times the text took about ten times as long.
- 500 keywords with full Unicode names (under 1 s to read or audit), 8,000 samples at one point, and 32,000 rules (2 s to read, 11 s to audit).

### For the owner to decide
README.md or NOTES.md names each of these, so none counts as a bug, but each could hurt a user.
1. **A partly expected group isn't labeled, so the long list comes back.** The ticket makes no such exception, and it's the open question in NOTES.md. Take a language with `%label "an operator" = "==" "<" "+" "-" "*" "/";` whose comparisons don't chain. `if a print 1;` gets `expected "{", an operator or "("`, but `if a < b print 1;` gets `expected "{", "+", "-", "*", "/" or "("`. The rule has its use: where only a leading `"-"` may come, the message doesn't offer "an operator".
2. **A label that can never be shown is accepted without a word.** Add `%token AND = "&&";` to the ticket's grammar to recognize that mistake, as README.md suggests, and list AND among the operators. `let a = 1` goes back to `expected ";", "+", "-" or "*"`, and the label is shown nowhere.
3. **A byte order mark gets a misleading message.** With the ticket's grammar and the general sample `x = 1;` ("a statement begins with let or if"), a file that's `let a = 1;` after a byte order mark gets `1:1: a statement begins with let or if`. Its author can see nothing wrong.
4. **Nesting has no limit, and a caller can't set one.** With the ticket's grammar, `let a = ` and 4 MB of `(` took 526 MB. That matters to a program that checks strangers' texts.
5. **A grammar whose tokens always run together is accepted.** `p = N N ";"; %token N = [0-9]+; %skip = ;` matches no text, and two of its gaps can never be given a sample, so its audit is never empty.
6. **A small contrived grammar can use up memory,** which matters only if strangers supply grammars. With `p = "a" e0 "c";` and 24 doubling rules `e0 = e1 e1;` … `e24 = ;`, `parse("a")` took 1.5 GB to report its error. The pattern in NOTES.md took 1.1 s and 170 MB, as it says.

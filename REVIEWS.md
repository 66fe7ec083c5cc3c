# Reviews

## 2027-01-09, at 67361ab (after labels)
**No bug was found.**

### What was tried
All of it went through a separate program that imports the package.
- The ticket's six cases, the first three also with the labels on top and with CRLF lines. Some 25 odd `%label` lines: comments inside, missing parts, escapes, and labels that read like a blank or a token. Near misses of the blanks, and tokens of 40 and 41 characters. README.md's example, whose output matches, and the demo.
- 20,000 random grammars with overlapping tokens, `%skip`, non-ASCII text and labels, against a separate lexer, LL(1) check and Earley parser. They agreed on which grammars are refused, leaving out 188 with a hidden token. On 98,000 texts for the 4,101 accepted grammars, they agreed on validity, each error's place, the expected tokens and their wording. All 15,960 accepted samples got their own message back.
- 60,000 damaged grammars, with no panic.
- Texts of up to 17 MB, nesting 4 million deep, an unclosed string of 8 MB, and tokens that nearly match again and again. Ten times the text took about ten times as long.
- 500 keywords with full Unicode names (under 1 s to read or audit), 8,000 samples at one point, and 32,000 rules (2 s to read, 11 s to audit).

### For the owner to decide
README.md or NOTES.md names each of these, so none counts as a bug, but each could hurt a user.
1. **A partly expected group isn't labeled, so the long list comes back.** The ticket makes no such exception, and it's the open question in NOTES.md. Take a language with `%label "an operator" = "==" "<" "+" "-" "*" "/";` whose comparisons don't chain. `if a print 1;` gets `expected "{", an operator or "("`, but `if a < b print 1;` gets `expected "{", "+", "-", "*", "/" or "("`. The rule has its use: where only a leading `"-"` may come, the message doesn't offer "an operator".
2. **A label that can never be shown is accepted without a word.** Add `%token AND = "&&";` to the ticket's grammar to recognize that mistake, as README.md suggests, and list AND among the operators. `let a = 1` goes back to `expected ";", "+", "-" or "*"`, and the label is shown nowhere.
3. **A byte order mark gets a misleading message.** With the ticket's grammar and the general sample `x = 1;` ("a statement begins with let or if"), a file that's `let a = 1;` after a byte order mark gets `1:1: a statement begins with let or if`. Its author can see nothing wrong.
4. **Nesting has no limit, and a caller can't set one.** With the ticket's grammar, `let a = ` and 4 MB of `(` took 526 MB. That matters to a program that checks strangers' texts.
5. **A grammar whose tokens always run together is accepted.** `p = N N ";"; %token N = [0-9]+; %skip = ;` matches no text, and two of its gaps can never be given a sample, so its audit is never empty.
6. **A small contrived grammar can use up memory,** which matters only if strangers supply grammars. With `p = "a" e0 "c";` and 24 doubling rules `e0 = e1 e1;` … `e24 = ;`, `parse("a")` took 1.5 GB to report its error. The pattern in NOTES.md took 1.1 s and 170 MB, as it says.

# Notes

## Open questions about the spec
The spec is a short brief, so these were decided without the owner.

- **What is a "point in the grammar"?** It's taken to be the required item that the parser is stuck in front of, after it has passed over everything optional. So `let x = 1` and `let x = y` both stop at the `";"` of their statement, while `(1` stops at the `")"` of another rule. Two uses of the same token or rule are two points.
- **When do two samples "fail identically"?** When the point, the names of the open rules, the expected tokens and the kind of token found are all the same. How a named token is spelled doesn't count, so `x` and `y` are both just a NAME.
- **Which situation is "closest"?** One that found the same token, then the one that shares the most open rules counting from the innermost, then the one whose expected tokens differ least, then the one with the fewest other open rules. A tie goes to the earlier sample.
- **When two samples conflict, are both refused?** `Parser(…)` fails as a whole. `add` refuses only the later one, since the earlier was accepted and has to keep its message.
- **Should a byte order mark be ignored?** It isn't. At the start of a text it's a stray character unless `%skip` has `"\u{feff}"`, and at the start of a grammar it's a mistake in the notation. The alternative is to drop one there.
- **Can grammars and texts come from strangers?** Grammars are taken to be trusted, and nothing is limited. Reading `[ab]* "a"` followed by 18 of `[ab]` takes over a second and 170 MB, and each further `[ab]` doubles that. A text of 4 million open brackets takes about 700 MB. The alternative is an option that limits each.
- **Is a dangling `else` allowed?** No. One token of lookahead doesn't settle it, so the grammar is refused and no side is picked silently.

## Rules that must always hold
1. Every sample that was accepted gets its own message back, whatever is added later.
2. A sample that is valid input is refused, and so is one that fails just like an earlier sample but has another message. No other sample is refused, and a refusal changes nothing.
3. A message is never borrowed from a different point in the grammar, and no two places in a grammar are the same point.
4. A failure at a point that has samples gets the message of the closest one.
5. The audit lists exactly the failure points that have no message.
6. Valid input is never rejected, and wrong input is reported at the first token that can't belong, with just the tokens that could.
7. A grammar that one token of lookahead can't parse is refused.

## Other rules
- Only the first error in a text is reported.
- An error's `start` and `end` count bytes, and its column counts characters. A line ends at `\n`, and not at a lone `\r`.
- A name in a grammar is made of ASCII letters, digits and `_`. Without `%skip`, just spaces, tabs, `\r` and `\n` are skipped.
- A sample that fails like an earlier one and has the same message is accepted, and errors go on naming the earlier one.
- A message is used just as it was given, even if it's empty.
- Each character at which no token begins is its own kind of token, so `$` and `@` can have different messages. An unclosed string is found as its opening quote. If such a character isn't ASCII, the default message gives its code point too, as in `the character "é" (U+00E9)`.
- A rule that could have ended before the wrong token doesn't count as open, though the tokens that would have continued it count as expected.
- A rule that's used in several places has one set of points, and the open rules tell its callers apart.
- The audit works from the grammar's tokens, so it may list a point that no text reaches, as when two tokens always run together. Such a point has no example, and nor has one whose example would be over 10,000 tokens.
- An example has the fewest tokens that reach its point, each in its shortest spelling, and one wrong token more if the point is the end of the input. They're kept apart by a space, nothing, a line break, a tab or a short text that the grammar skips: the first that works throughout, or else the first that works in each place. If that input doesn't fail at the point, there's no example, even if another text does.
- In a tree, a required rule that matched nothing has an empty node, which is placed at the next token.

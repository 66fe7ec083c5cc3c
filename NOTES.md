# Notes

## Open questions about the spec
None.

## Rules that must always hold
1. Every sample that was accepted gets its own message back, with its blanks filled, whatever is added later.
2. A sample is refused if it's valid input, or else if it fails just like an earlier sample but has another message as written, or else if it lists an entry that's neither empty nor exactly one token, or that's the name of one named token but reads as another. No other sample is refused, and a refusal changes nothing.
3. A message is never borrowed from a different point in the grammar, and no two places in a grammar are the same point.
4. A narrow sample's message is never given for a token that it neither found nor listed.
5. A failure gets the message of the closest sample at its point that speaks for its token, or the default message if none does.
6. The audit lists exactly the failure points that have no general sample. An error goes without a sample's message exactly when the audit lists its point, and that gap doesn't give its token.
7. A gap's example fails at its point, and gets no sample's message.
8. Valid input is never rejected, and wrong input is reported at the first token that can't belong, with just the tokens that could.
9. A grammar that one token of lookahead can't parse is refused.
10. Checking takes time in proportion to the text, at any depth.
11. Labels that are accepted change only wording. The same texts are valid, the same samples are refused, and each error has the same place and the same sample.
12. A grammar without labels gives every answer that it did before there were labels, except as rules 13 to 15 and the last reason in rule 2 require.
13. A grammar is refused if `%skip` matches a run of whitespace that isn't itself one token, but holds a token with a `\n` in it.
14. An example reads as just the tokens that it's made from, each in its shortest spelling, wherever a separator keeps them exactly apart.
15. One byte order mark is passed over at the start of a grammar, and at the start of a text or a sample's input if it would have been a stray character. It changes nothing but a text's offsets.
16. A label is used only where all of its tokens are expected. A group that's partly expected is spelled out.
17. A label is refused if a member is a named token that no rule uses.

## Other rules
- A point is the required item that the parser is stuck in front of, after it has passed over everything optional. So `let x = 1` and `let x = y` both stop at the `";"` of their statement, while `(1` stops at the `")"` of another rule. Two uses of the same token or rule are two points.
- Two samples fail identically when the point, the names of the open rules, the expected tokens and the kind of token found are all the same. How a named token is spelled doesn't count, and nor does where a rule began.
- The closest sample is one that found the same kind of token, or failing that one that lists it. Next it's the one that shares the most open rules counting from the innermost, then the one whose expected tokens differ least, then the one with the fewest other open rules. A tie goes to the earlier sample.
- When two samples conflict, `Parser(…)` fails as a whole. `add` refuses only the later one, since the earlier was accepted and has to keep its message.
- A byte order mark that a token or `%skip` matches takes a column, even at the start of a text. If an example's only token is a stray mark, it has a second mark in front, or failing that a separator.
- Grammars are trusted, and nothing is limited. Reading `[ab]* "a"` followed by 18 of `[ab]` takes over a second and 170 MB, and each further `[ab]` doubles that. A text of 4 million open brackets takes about 800 MB.
- A grammar with a dangling `else` is refused, since one token of lookahead doesn't settle it.
- A token that `%skip` could swallow is refused even if no rule uses it. If there are several, the refusal names one from a shortest such run.
- Only the first error in a text is reported.
- An error's `start` and `end` count bytes, and its column counts characters. A line ends at `\n`, and not at a lone `\r`.
- A name in a grammar is made of ASCII letters, digits and `_`. Without `%skip`, just spaces, tabs, `\r` and `\n` are skipped.
- A sample that fails like an earlier one and has the same message is kept, and speaks for its own tokens. An error in that very situation names the earliest of them, and so does a conflict.
- Apart from its blanks, a message is used just as it was given, even if it's empty. What's filled in is never searched for blanks, and nor is a default message. The 40 characters of `<found>` are code points, counted before they're escaped.
- Each character at which no token begins is its own kind of token, so `$` and `@` can have different messages. An unclosed string is found as its opening quote. If such a character isn't ASCII, the default message gives its code point too, as in `the character "é" (U+00E9)`.
- A rule that could have ended before the wrong token doesn't count as open, though the tokens that would have continued it count as expected.
- A rule that's used in several places has one set of points, and the open rules tell its callers apart.
- The audit works from the grammar's tokens, so it may list a point that no text reaches, as when two tokens always run together. Such a point has no example, and nor has one whose example would be over 10,000 tokens.
- An example has the fewest tokens that reach its point, each in its shortest spelling, and one wrong token more if the point is the end of the input. They're kept apart by a space, nothing, a line break, a tab or a short text that the grammar skips: the first that works throughout, or else the first that works in each place. A separator works if the example then reads as just those tokens, so spelled. If none does, one that's read as a token or part of one will do. If that input doesn't fail at the point, there's no example, even if another text does.
- If that example would get a narrow sample's message, its wrong token is changed to one that gets none. The grammar's tokens are tried first, and then stray characters, and one that can be kept exactly apart comes before any that can't. If narrow samples speak for all that are wrong there, the gap has no example, and a longer way to its point isn't looked for.
- An entry that's a token's name is accepted if it reads as that token, a quoted one or a stray character. If it isn't exactly one token, it's refused just for that.
- A narrow sample may list a token that's never wrong at its point. The gap gives that token with the others, though no error has it.
- Labels are used in the default message and in `<expected>`, and nowhere else. A situation that's printed by itself, or in a conflict between samples, names each token.
- A label is written just as it reads once its escapes are undone, even if it's blank or has a line break. Two labels are the same if they read the same, however they're quoted. A label may read like the name of a rule or a token.
- A label whose tokens are all used, but never all expected together, is accepted and never shown.
- A member that no rule uses ranks with the other faults of `%label` lines, and the first in the grammar's text is named.
- A label's tokens are just listed, without `|`, parentheses or suffixes.
- In a tree, a required rule that matched nothing has an empty node, which is placed at the next token.

# Notes

## Open questions about the spec
None.

## Rules that must always hold
1. Every sample that was accepted gets its own message back, with its blanks filled, whatever is added later.
2. A sample is refused if it's valid input, or else if it fails just like an earlier sample but has another message as written, or else if it lists an entry that's neither empty nor exactly one token, or that's the name of one named token but reads as another. No other sample is refused, and a refusal changes nothing.
3. A failure gets the message of the closest sample at its point that speaks for its token, or the default message if none does. So a message is never borrowed from another point, and a narrow sample's is never given for a token that it neither found nor listed. No two places in a grammar are the same point.
4. The audit lists exactly the failure points that have no general sample. An error goes without a sample's message exactly when the audit lists its point, and that gap doesn't give its token.
5. A gap's example fails at its point, and gets no sample's message. It's made from the fewest tokens that reach the point, and one wrong token more if the point is the end of the input or a narrow sample speaks for stopping there. It's *exact* wherever a separator keeps those tokens apart, which means that it reads as just them, each in its shortest spelling.
6. Valid input is never rejected, and wrong input is reported at the first token that can't belong, with just the tokens that could.
7. A grammar is refused if one token of lookahead can't parse it, if a label has a named token that no rule uses, or if `%skip` matches a run of whitespace that isn't itself one token, but holds a token with a `\n` in it.
8. Checking takes time in proportion to the text, at any depth.
9. Labels that are accepted change only wording, and only where all of a label's tokens are expected. The same texts are valid, the same samples are refused, and each error has the same place and the same sample.
10. One byte order mark is passed over at the start of a grammar, and at the start of a text or a sample's input if it would have been a stray character. It changes nothing but a text's offsets.

## Other rules
### Grammars
- A name in a grammar is made of ASCII letters, digits and `_`. Without `%skip`, just spaces, tabs, `\r` and `\n` are skipped.
- A token that `%skip` could swallow is refused even if no rule uses it. If there are several, the refusal names one from a shortest such run.

### Errors and trees
- A rule that could have ended before the wrong token doesn't count as open, though the tokens that would have continued it count as expected.
- An error's `start` and `end` count bytes, and its column counts characters, including a byte order mark that a token or `%skip` matches. A line ends at `\n`, and not at a lone `\r`.
- Each character at which no token begins is its own kind of token, so `$` and `@` can have different messages. If such a character isn't ASCII, the default message gives its code point too, as in `the character "é" (U+00E9)`.
- In a tree, a required rule that matched nothing has an empty node, which is placed at the next token.

### Samples
- A sample that fails like an earlier one and has the same message is kept, and speaks for its own tokens. A conflict names the earliest of them.
- A message may be empty. What's filled into a blank is never searched for blanks, and nor is a default message. The 40 characters of `<found>` are code points, counted before they're escaped.
- An entry that's a token's name is accepted if it reads as that token, a quoted one or a stray character. If it isn't exactly one token, it's refused just for that.
- A narrow sample may list a token that's never wrong at its point. The gap gives that token with the others, though no error has it.

### Examples
- An example's tokens are kept apart by a space, nothing, a line break, a tab or a short text that the grammar skips: the first that works throughout, or else the first that works in each place. Mixed separators are chosen one place at a time, without going back. If no exact text is found, a separator that's read as a token or part of one will do. If the only token is a stray byte order mark, it has a second mark in front, or failing that a separator.
- If an example would get a narrow sample's message, its wrong token is changed to one that gets none. The grammar's tokens are tried first, and then stray characters, and one that can be kept exactly apart comes before any that can't.
- A gap has no example if that would be over 10,000 tokens, if the text that's made doesn't fail at the point, or if narrow samples speak for all that are wrong there. A longer way to the point isn't looked for, even if another text does reach it.

### Labels
- A label's tokens are just listed, without `|`, parentheses or suffixes. Of several faults in `%label` lines, the first in the grammar's text is named.
- A label is written just as it reads once its escapes are undone, even if it's blank or has a line break. Two labels are the same if they read the same, however they're quoted. A label may read like the name of a rule or a token.
- A situation that's printed by itself, or in a conflict between samples, names each token and no label.
- A label whose tokens are all used, but never all expected together, is accepted and never shown.

# Notes

## Open questions about the spec
The spec is a short brief, so these were decided without the owner.

- **What is a "point in the grammar"?** It's taken to be the required item that the parser is stuck in front of, after it has passed over everything optional. So `let x = 1` and `let x = y` both stop at the `";"` of their statement, while `(1` stops at the `")"` of another rule. Two uses of the same token or rule are two points.
- **When do two samples "fail identically"?** When the point, the names of the open rules, the expected tokens and the kind of token found are all the same. How a named token is spelled doesn't count, so `x` and `y` are both just a NAME.
- **Which situation is "closest"?** One that found the same token, then the one that shares the most open rules counting from the innermost, then the one whose expected tokens differ least, then the one with the fewest other open rules. A tie goes to the earlier sample.
- **Is a dangling `else` allowed?** No. One token of lookahead doesn't settle it, so the grammar is refused and no side is picked silently.

## Rules that must always hold
1. Every sample that was accepted gets its own message back, whatever is added later.
2. A sample that is valid input is refused, and so is one that fails just like an earlier sample but has another message. No other sample is refused, and a refusal changes nothing.
3. A message is never borrowed from a different point in the grammar.
4. A failure at a point that has samples gets the message of the closest one.
5. The audit lists exactly the failure points that have no message.
6. Valid input is never rejected, and wrong input is reported at the first token that can't belong, with just the tokens that could.
7. A grammar that one token of lookahead can't parse is refused.

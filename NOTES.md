# Notes

## Open questions about the spec
Defeasible logic has several variants, and SPEC.md doesn't name one. These are the choices made.

- **Does a dispute spread?** No. A rule that needs a disputed statement doesn't apply, so it neither
  supports nor blocks anything ("ambiguity blocking", the usual choice). So an objection that blocks
  a statement also clears the way for whatever only that statement stood against. The exception is
  a dispute that depends on its own outcome: all that hangs on it is disputed too.
- **Is the loser of a clash unsupported or disputed?** Unsupported. "Disputed" is kept for a
  statement that still has an unbeaten argument.
- **Must one rule beat all the opposition?** No. Each argument against may be beaten by a different
  rule for the statement ("team defeat").
- **Is superiority transitive?** No. Only what is declared counts.
- **Do rules have variables?** No. Statements are plain text, and one rulebook is applied to the
  facts of one case at a time.

SPEC.md is silent on these too.

- **How large can a circle of exceptions be?** Its time grows with the square: about 3 s for 5,000
  and 17 s for 10,000. Splitting a circle again as its rules drop out would mend the usual cases,
  but not the worst, and needs a new proof of the order.
- **Should a printed explanation quote a winner each time?** It does, so each line stands alone, but
  the text can grow with the square of the rulebook. It could give just the name after the first.
- **Should printing escape names and statements?** It doesn't, so one with a line break or a quote
  can look like another line of an explanation. That matters if strangers write them.

## Rules that must always hold
1. I'm never told both a statement and its opposite, unless my facts and strict rules conflict, and
   then I'm told of the conflict.
2. An objection can block a conclusion, but never establishes one.
3. Circular support proves nothing.
4. A statement is certain exactly when my facts and strict rules alone lead to it.
5. A statement is presumed exactly when it has an argument and every argument against it is
   answered. A clash that I didn't settle is left open, whatever order I wrote the rules in.
6. Each conclusion comes with a true argument for it, and a true answer to every argument against it.

## Other rules
- A priority between rules that don't clash is accepted and has no effect, but it still counts
  toward a circle of priorities.
- An objection that's declared to beat a rule defeats that rule, but doesn't answer it for the other
  side. That takes a rule that isn't an objection.
- "not not p" is "p". Case and spaces matter, so "Not p" is a statement of its own.
- A fact that no rule mentions is accepted, and is certain.
- If several arguments could establish a statement, its explanation shows just one of them. Which
  one may depend on the order of the rules.

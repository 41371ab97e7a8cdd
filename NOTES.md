# Notes

## Rules that must always hold
The first six hold with variables and without.

1. I'm never told both a statement and its opposite, unless my facts and strict rules conflict, and
   then I'm told of the conflict.
2. An objection can block a conclusion, but never establishes one.
3. Circular support proves nothing.
4. A statement is certain exactly when my facts and strict rules alone lead to it.
5. A statement is presumed exactly when it has an argument and every argument against it is
   answered. A clash that I didn't settle is left open, whatever order I wrote the rules in.
6. Each conclusion comes with a true argument for it, and a true answer to every argument against it.
7. Every way of filling in a rule is a copy, unless it gives the same word to two variables that must
   differ. Just the copies in reach are found, each once, whatever short cuts are taken. So every
   status and conflict is the one that I'd get by writing out every copy and its priorities by hand,
   in reach or not.
8. The types in defeasible.stet gain no field or case, and its calls no new failure, since my
   program may name every one of them.
9. A rulebook with variables is never accepted with a mistyped variable in a rule, and no other
   rulebook is refused for one.

## Other rules
The owner has settled these choices of logic.
- A dispute doesn't spread ("ambiguity blocking"). So an objection that blocks a statement also
  clears the way for whatever only that statement stood against.
- Each argument against a statement may be beaten by a different rule for it ("team defeat").

In any rulebook:
- A priority between rules that don't clash is accepted and has no effect, but it still counts
  toward a circle of priorities.
- An objection that's declared to beat a rule defeats that rule, but doesn't answer it for the other
  side. That takes a rule that isn't an objection.
- "not not p" is "p", and "Not p" is a statement of its own.
- A fact that no rule mentions is accepted, and is certain.
- If several arguments could establish a statement, its explanation shows just one of them. Which
  one may depend on the order of the rules.
- A search lists what it finds in the order of the texts' bytes. Only a denial finds denials.

In a rulebook with variables:
- Only a space separates words, so a tab or a line break is part of one. Two spaces in a row have no
  word between them for a variable to stand for, and are matched as they're written.
- A variable's case matters, so "?X" isn't "?x".
- In a fact, or a statement that I ask about, "?x" is plain text. So is a word such as "?x," in a
  search pattern.
- A rule's word is mistyped if it starts with "?", has anything after that, and isn't a variable. The
  first is reported, taking rules in order, and premises before the statement.
- A refusal for a variable names the rule and the word. Of several bad pairs, the first is reported.
- A rule of any kind may have any number of pairs. The order within a pair doesn't matter, and nor
  does a repeated pair. Words are compared exactly, so "Ann" differs from "ann".
- Two priorities between the same rules both count, so one that lists no variable covers the other.
- Objections' copies count toward the limit of 1,000,000, and rules without variables don't. A case
  with too many copies fails for that, even if it has a conflict too.
- An explanation lists rules in the order that they were written, and one rule's copies in the order
  of their words' bytes.
- A rule that fits the statement, but has no copy in reach for it, is listed once, filled in as far as
  the statement allows. If a variable is left, no copy applies. Otherwise it lacks a premise, or
  failing that, no copy applies because the statement itself breaks a pair, as "p7 meets p7" can.
- A rule of which no copy applies has no statement to blame, so a full explanation goes no further
  with it.
- `statuses` has both sides of whatever is mentioned by the facts, the rules without variables and
  the copies in reach. It and `conflicts` take one rule's copies in no particular order.

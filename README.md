# defeasible
This is a Stet package for guidelines that say something usually holds, unless something else does, unless a third thing overrides that. You give it rules and facts. It marks each statement as certain, presumed, disputed or unsupported, and says why.

## Try it
If this package is in a folder named defeasible, run these commands from the folder above it.

```sh
stet new birds tool empty
cd birds
stet add ../defeasible local/defeasible
```

Put this program in src/main.stet, and run it with `stet run`.

```stet
import local/defeasible { Priority, Rule, Rulebook }

fn main() {
  rules = [
    Rule.strict("taxonomy", ["penguin"], "bird"),
    Rule.usual("birds fly", ["bird"], "flies"),
    Rule.usual("penguins walk", ["penguin"], "not flies"),
    Rule.objection("injury", ["injured"], "flies"),
  ]

  rulebook = Rulebook(rules, [Priority { winner: "penguins walk", loser: "birds fly" }])
  Console.print(rulebook.conclude(["bird"]).status("flies").name)
  Console.print(rulebook.conclude(["bird", "injured"]).status("flies").name)
  Console.print("{rulebook.conclude(["penguin"]).explain("not flies")}")
}
```
```
presumed
disputed
"not flies" is presumed
  for: penguins walk (if penguin, usually not flies), which stands
  against: birds fly (if bird, usually flies), which is beaten by penguins walk (if penguin, usually not flies)
```

For a longer example about refunds, run `stet run demo/main.stet` in the package's folder.

## What you can rely on
For rules without variables, these things are proved of any answer that you get.
- A statement and its opposite are never both concluded, unless your facts and strict rules conflict, which is reported.
- Each status follows the definitions on this page, whatever order you wrote things in.
- Objections and circular support establish nothing.
- An explanation lists every argument against its statement, and truly says what became of each.

Less is proved with variables. The conclusions come from the same proved code, but finding the ways to fill in your rules is only tested, and so are the explanations. Printing and speed are only tested too. [The details](#what-is-proved) are below.

## Writing rules
A statement is any text, matched by its exact spelling, and `"not "` in front makes its opposite. Leaving out a fact doesn't deny it. A rule *applies* if all of its premises are *concluded*, which means certain or presumed.

| Write | It means |
|-|-|
| `Rule.strict(name, premises, s)` | `s` is certain if the premises are. If one is only presumed, this counts as a usual rule. |
| `Rule.usual(name, premises, s)` | `s` holds unless something overrides or blocks it. |
| `Rule.objection(name, premises, s)` | `s` can't be presumed unless a rule for it beats this objection. It's no argument for the opposite. |
| `Priority { winner, loser }` | The first rule beats the second when they clash. Priorities aren't transitive. |

`Rulebook(rules, priorities)` fails with `Invalid` if two rules share a name, a priority names no rule, or the priorities go in a circle. Build it once, and use it for any number of cases.

## Reading conclusions
`rulebook.conclude(facts)` returns `Conclusions`. It fails with a `Conflict` if the facts and strict rules give both a statement and its opposite. `conclude_despite_conflicts(facts)` carries on with both sides certain, so that you can have them explained.

| Status | It means |
|-|-|
| `:certain` | The facts and strict rules alone lead to it. |
| `:presumed` | A rule for it applies, its opposite isn't certain, and each rule against it either doesn't apply or is beaten by a rule for it that does. |
| `:disputed` | It has an unbeaten argument, but neither it nor its opposite prevails. |
| `:unsupported` | No argument for it applies, or each one that does has lost. This isn't a denial, so ask about `"not …"` too. |

A rule that needs a disputed statement doesn't apply. But if that dispute hangs on its own outcome, as when p and q each hold unless the other does, the rule still blocks the other side, and can leave its own side disputed.

| Call | What it returns |
|-|-|
| `status(s)` | The status of one statement. |
| `statuses()` | The status of everything that's mentioned, and of its opposite. |
| `search(pattern)` | Each statement that fits a pattern such as `"?who flies"` and isn't unsupported, with its `status` and `words`. |
| `explain(s)` | The argument for `s`, and what became of every argument against it. Print it, or read the fields that logic/explain.stet describes. A winning rule is in its `.value`. |
| `explain_fully(s)` | That explanation and all those that it relies on, back to the facts. |
| `conflicts()` | The statements that are certain along with their opposites. |

**Printing escapes nothing.** A name or a statement with a line break or a quote in it can look like another line of an explanation. If strangers write your rules or facts, read an explanation's fields, and don't trust its text.

## Rules with variables
To write one rule for any patient or any drug, import from `defeasible/variables`. In any other rulebook, `"?x"` is plain text.

```stet
import local/defeasible/variables { MustDiffer, Rule, Rulebook }

fn main() {
  premises = ["?p takes ?a", "?p takes ?b", "?a is in ?c", "?b is in ?c"]
  rules = [Rule.usual("duplicate", premises, "review ?p")]
  rulebook = Rulebook(rules, differ: [MustDiffer { rule: "duplicate", one: "?a", other: "?b" }])
  conclusions = rulebook.conclude([
    "ann takes aspirin", "bob takes aspirin", "bob takes naproxen",
    "aspirin is in nsaids", "naproxen is in nsaids",
  ])

  for found in conclusions.search("review ?who") {
    Console.print("{found.words["?who"]}: {found.status.name}")
  }
}
```
```
bob: presumed
```

In a rule, a word made of `?` and ASCII letters or digits is a variable. It stands for any one word except `not`, and for the same word throughout its rule. Each way of filling in the variables is a *copy* of the rule. Two variables may stand for the same word unless you give a `MustDiffer` pair, so without the pair above, ann would be flagged too.

**A variable never stands for a name of two words.** So `"ann takes vitamin k"` silently escapes an exception about `"?p takes ?e"`. Write it as `"ann takes vitamin-k"`.

Each copy of a priority's winner beats each copy of its loser that it clashes with. With `Priority { winner, loser, agree: ["?d"] }`, that only holds between copies that give `?d` the same word.

`Rulebook` looks for these faults in order. The first fails with `Invalid`, and the others with `InvalidVariable`.
1. It has a fault that any rulebook can have, judged on the rules as they're written.
2. A word of a rule is a mistyped variable, such as `?other_drug`, `?d,` or `?p's`.
3. A rule's statement has a variable that none of its premises has.
4. A priority lists a variable that either of its rules lacks.
5. A pair names no rule, has a variable that its rule lacks, or has the same variable twice.

All the calls above work, and give the statuses and conflicts that you'd get by writing out every copy by hand. A copy is *in reach* if its premises follow from the facts by strict and usual rules, ignoring clashes and objections. An explanation lists the copies in reach, as logic/explain_copies.stet describes. If more than 1,000,000 are in reach, both ways of concluding fail with `TooManyCopies`.

**That limit bounds neither time nor memory, and nothing bounds a full explanation.** A million long copies can take many gigabytes, and 300 rules with no facts can make `explain_fully` return a million explanations. That matters if strangers write your rules.

NOTES.md has the finer rules, with variables and without.

## Speed
Without variables, time usually grows in proportion to the rules and facts. A million short rules take about a second to build and another to apply. With variables, the copies are found anew for each case, and the order of a rule's premises doesn't matter. A rule about 10,000 patients takes up to about a second, and a million short copies take about four seconds and 1 GB. Each `search` reads the whole case, so one for all patients is much quicker than one for each.

These shapes are slow, and can take minutes even far below the limit on copies.
- A long chain of exceptions lies inside a circle of statements that depend on each other, even through a rule that doesn't apply. Time grows with the square, and 5,000 exceptions take about three seconds. A few rules with variables can make a far longer circle.
- Thousands of rules read a very long timeline. Time grows with the rules times the steps.
- Many variables must all differ, such as a dozen with only eleven words to choose from.
- Thousands of rules each test different words of wide facts.
- The facts almost close a ring of premises, such as "?a pays ?b", "?b pays ?c" and "?c pays ?a", in hundreds of millions of ways.
- You print an explanation in which a rule with thousands of premises beats thousands of others. It's quoted in full each time, so read the fields instead.

## What is proved
These hold whenever the call returns. The claims are in defeasible.stet, variables.stet and logic/. Here a statement that isn't concluded is *ruled out*, unless it's caught in a dispute that hangs on its own outcome.

**Without variables, what you write is kept.**
- `"not "` makes a statement's opposite, any statement reads back as it's printed, and a rule has the name, kind, premises and statement that you gave it.
- One rule beats another exactly when they clash and you said so.
- An accepted rulebook has no shared or unknown name, and a refusal for either names one that really is.

**Without variables, the conclusions are right.**
- A statement and its opposite are never both concluded unless both are certain. `conclude` fails in just that case, and its `Conflict`, like `conflicts()`, lists just those pairs, once each.
- A statement is certain exactly when the facts and strict rules lead to it.
- Any other is presumed exactly when its opposite isn't certain, a rule for it applies, and each rule against it has a premise that's ruled out or is beaten by a rule for it that applies. An objection isn't a rule for anything. The argument and the winning rules rest only on earlier conclusions. Where that allows several answers, only what they all agree on is presumed.
- A statement is disputed exactly when neither side is concluded, and a strict or usual rule for it has no premise ruled out and is beaten by nothing that applies. All the rest are unsupported.
- If two such rules clash and both apply, then both sides are disputed, unless one is certain.
- Nothing is concluded that has only objections and circles behind it.
- No status depends on the order of the rules, premises, priorities or facts.
- `statuses` has both sides of everything that's mentioned, each with its right status.
- Whatever `search` finds has its right status, isn't unsupported, and is a denial just if the pattern is.

**Without variables, each explanation is true.**
- A concluded statement has one argument: the fact, or else an unanswered rule that rests only on earlier conclusions. Any other statement has all of its rules listed, apart from objections.
- Against a statement are listed just its opposite, if that's a fact, and each rule against it, once.
- What's said to have become of each rule is true. If the statement is concluded and its opposite isn't, each rule against it is answered.

Without variables, `conclude_despite_conflicts`, `status` and `explain` always end, and the last two never panic, short of running out of memory. That isn't proved of any other call.

**With variables,** nothing proves that no copy is missing, extra or wrongly filled in, even for a rule that has no variables. Only these things are proved.
- No accepted rule has a mistyped variable, and a rulebook that's refused for one really has one.
- Each rule has just the pairs that you gave it, and the words that are chosen for a copy differ for each pair.
- Each copy has its rule's kind. One beats another exactly when they clash, you declared a priority between their rules, and they agree on each variable that it lists.
- When `conclude` succeeds, a statement and its opposite are never both concluded. A `Conflict` lists at least one statement, and the same ones as `conflicts()`.
- `status` and `statuses` give the right statuses for the copies that were found.

The proofs rely on two checks that are made as the program runs, and that panic if they fail. One is of the order in which Stet's `graph` library says to settle statements. The other is that a `Statement` whose fields you fill in has no `"not "` at the front of its `subject`, so make one by `Statement(text)`.

## What is only tested
Most of these are tried on thousands of random cases, against slow models.
- The proved conditions are those of the textbook's defeasible logic, in its ambiguity-blocking kind, with team defeat and well-founded semantics.
- A valid rulebook is accepted, and one with a circle of priorities is refused with a real circle.
- `explain_fully`, `statuses` and `search` list just what they should, in the right order, and `search` gives the right words.
- The right words of a rule or a pattern are taken as variables.
- With variables, just the copies in reach are found, and every answer is the one that you'd get by writing out all the copies.
- With variables, the explanations are true, the limit on copies holds, and the right refusal is reported.
- Rules, explanations and failures print as they should.
- Large cases finish in time.

## Working on the package
Run `stet test` for the tests, `stet test --scripts` to add the large cases, and `stet prove` for the proofs. test/README.md says where a new test belongs, and logic/search/join.stet explains how copies are found.

# defeasible
A Stet package for guidelines that say something usually holds, unless something else does, unless a third thing overrides that. You give it rules and facts. It marks each statement as certain, presumed, disputed or unsupported, and says why.

Add it to a program with `stet add PATH/TO/THIS/FOLDER local/defeasible`.

```stet
import local/defeasible { Priority, Rule, Rulebook }

fn main() {
  rules = [
    Rule.strict("taxonomy", ["penguin"], "bird"),
    Rule.usual("birds fly", ["bird"], "flies"),
    Rule.usual("penguins walk", ["penguin"], "not flies"),
    Rule.objection("injury", ["injured"], "flies"),
  ]

  rulebook = Rulebook(rules, [Priority { winner: "penguins walk", loser: "birds fly" }])
  Console.print(rulebook.conclude(["bird"]).status("flies").name)
  Console.print(rulebook.conclude(["bird", "injured"]).status("flies").name)
  Console.print("{rulebook.conclude(["penguin"]).explain("not flies")}")
}
```
```
presumed
disputed
"not flies" is presumed
  for: penguins walk (if penguin, usually not flies), which stands
  against: birds fly (if bird, usually flies), which is beaten by penguins walk (if penguin, usually not flies)
```
demo/main.stet is a longer example, which applies a shop's refund policy to five customers.

## Writing rules
A statement is any text, matched by its exact spelling, and `"not "` in front makes its opposite. Leaving out a fact doesn't deny it. Each rule has a name, a list of premises that all have to be certain or presumed, and a statement.

| Write | It means |
|-|-|
| `Rule.strict(name, premises, s)` | `s` is certain if the premises are. If one is only presumed, this counts as a usual rule. |
| `Rule.usual(name, premises, s)` | `s` holds unless something overrides or blocks it. |
| `Rule.objection(name, premises, s)` | `s` can't be presumed unless a rule for it beats this objection. It's no argument for the opposite. |
| `Priority { winner, loser }` | The first rule beats the second when they clash. Priorities aren't transitive. |

`Rulebook(rules, priorities)` fails with `Invalid` if two rules share a name, a priority names no rule, or the priorities go in a circle. Build it once, and use it for any number of cases.

## Reading conclusions
`rulebook.conclude(facts)` returns `Conclusions`. If the facts and strict rules give both a statement and its opposite, it fails with a `Conflict` that lists those statements. `conclude_despite_conflicts(facts)` carries on with both sides certain, so that you can have them explained.

| Call | What it returns |
|-|-|
| `status(s)` | One of the statuses below. |
| `statuses()` | A Map with the status of everything that's mentioned, and of its opposite. |
| `explain(s)` | An `Explanation`, with the argument for `s` and what became of every argument against it. Print it, or read its fields (see logic/explain.stet). |
| `explain_fully(s)` | That explanation and all those that it relies on, back to the facts. |
| `conflicts()` | The statements that are certain along with their opposites. |

| Status | It means |
|-|-|
| `:certain` | The facts and strict rules alone lead to it. |
| `:presumed` | A rule for it applies, its opposite isn't certain, and each rule against it either doesn't apply or is beaten by a rule for it. |
| `:disputed` | It has an unbeaten argument, but neither it nor its opposite prevails. |
| `:unsupported` | No argument for it applies, or each one that does has lost. This isn't a denial, so ask about `"not …"` too. |

The logic is the ambiguity-blocking kind, with team defeat and well-founded semantics. NOTES.md says what those choices mean.

## What's proved
These hold for every rulebook and set of facts, whenever the call returns.
- A statement and its opposite are never both concluded unless both are certain, and then it's reported. `conclude` fails in just that case.
- A statement is certain exactly when the facts and strict rules lead to it.
- Nothing is concluded that has only objections and circles behind it.
- A presumed statement has an argument, and each rule against it either has a premise that lost its own case or is beaten by a rule that you declared to beat it. The argument and the winning rules rest only on what was concluded earlier.
- `explain` lists every rule against a statement, and for a presumed one it gives each a true answer.

## What's only tested
Ten thousand random cases are compared with a slow model, and as many have their explanations audited. With the examples in tests/, they cover the rest:
- that all that should be presumed is, and that the order of the rules doesn't matter
- telling disputed from unsupported
- the rest of each explanation, including which argument is shown for a statement
- reading `"not "`, printing, `statuses`, `explain_fully`, and which rulebooks are refused

## Speed
Time grows in proportion to the rulebook's size, as long as its circles are small. A million rules take about a second to build and another to apply. Within one group of statements that all depend on each other, it can grow with the square of the group's size or worse: a single circle of 5,000 exceptions takes about a second. test/large.stet times several shapes.

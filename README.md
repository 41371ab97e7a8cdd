# defeasible
A Stet package for guidelines that say something usually holds, unless something else does, unless a third thing overrides that. You give it rules and facts. It marks each statement as certain, presumed, disputed or unsupported, and says why.

Add it to a program with `stet add PATH/TO/THIS/FOLDER local/defeasible`.

```stet
import local/defeasible { Priority, Rule, Rulebook }

fn main() {
  rules = [
    Rule.strict("taxonomy", ["penguin"], "bird"),
    Rule.usual("birds fly", ["bird"], "flies"),
    Rule.usual("penguins walk", ["penguin"], "not flies"),
    Rule.objection("injury", ["injured"], "flies"),
  ]

  rulebook = Rulebook(rules, [Priority { winner: "penguins walk", loser: "birds fly" }])
  Console.print(rulebook.conclude(["bird"]).status("flies").name)
  Console.print(rulebook.conclude(["bird", "injured"]).status("flies").name)
  Console.print("{rulebook.conclude(["penguin"]).explain("not flies")}")
}
```
```
presumed
disputed
"not flies" is presumed
  for: penguins walk (if penguin, usually not flies), which stands
  against: birds fly (if bird, usually flies), which is beaten by penguins walk (if penguin, usually not flies)
```
demo/main.stet is a longer example, which applies a shop's refund policy to five customers. To write one rule for any patient or any drug, see [Rules with variables](#rules-with-variables).

## Writing rules
A statement is any text, matched by its exact spelling, and `"not "` in front makes its opposite. Leaving out a fact doesn't deny it. Each rule has a name, a list of premises that all have to be certain or presumed, and a statement.

| Write | It means |
|-|-|
| `Rule.strict(name, premises, s)` | `s` is certain if the premises are. If one is only presumed, this counts as a usual rule. |
| `Rule.usual(name, premises, s)` | `s` holds unless something overrides or blocks it. |
| `Rule.objection(name, premises, s)` | `s` can't be presumed unless a rule for it beats this objection. It's no argument for the opposite. |
| `Priority { winner, loser }` | The first rule beats the second when they clash. Priorities aren't transitive. |

If you fill in a `Rule`'s fields yourself, make each statement by `Statement(text)`. It panics to put `"not "` at the front of a statement's `subject`.

`Rulebook(rules, priorities)` fails with `Invalid` if two rules share a name, a priority names no rule, or the priorities go in a circle. Build it once, and use it for any number of cases.

## Reading conclusions
`rulebook.conclude(facts)` returns `Conclusions`. If the facts and strict rules give both a statement and its opposite, it fails with a `Conflict` that lists those statements. `conclude_despite_conflicts(facts)` carries on with both sides certain, so that you can have them explained.

| Call | What it returns |
|-|-|
| `status(s)` | One of the statuses below. |
| `statuses()` | A Map with the status of everything that's mentioned, and of its opposite. |
| `search(pattern)` | Each statement that fits a pattern such as `"?who flies"` and isn't unsupported, with its `status` and each variable's word in `words`, sorted by the bytes of its text. Only a denial finds denials. |
| `explain(s)` | An `Explanation`, with the argument for `s` and what became of every argument against it. Print it, or read its fields (see logic/explain.stet). A winning rule in it is a `Frozen<Rule>`, whose `.value` is the rule. |
| `explain_fully(s)` | That explanation and all those that it relies on, back to the facts. |
| `conflicts()` | The statements that are certain along with their opposites. |

| Status | It means |
|-|-|
| `:certain` | The facts and strict rules alone lead to it. |
| `:presumed` | A rule for it applies, its opposite isn't certain, and each rule against it either doesn't apply or is beaten by a rule for it. |
| `:disputed` | It has an unbeaten argument, but neither it nor its opposite prevails. |
| `:unsupported` | No argument for it applies, or each one that does has lost. This isn't a denial, so ask about `"not …"` too. |

A rule that needs a disputed statement doesn't apply. But if that dispute hangs on its own outcome, as when p and q each hold unless the other does, the rule still counts as an argument that may apply. It then blocks the other side, and can leave its own side disputed.

The logic is the ambiguity-blocking kind, with team defeat and well-founded semantics. NOTES.md says what those choices mean.

**Printing escapes nothing, and quotes a winning rule in full each time.** A name or a statement with a line break or a quote in it can look like another line of an explanation. So if strangers write your rules or facts, read an explanation's fields, and don't trust its text.

## Rules with variables
To use variables, take `Rulebook` and `Priority` from `defeasible/variables`. In any other rulebook, `"?x"` is plain text.

```stet
import local/defeasible/variables { Priority, Rule, Rulebook }

fn main() {
  rules = [
    Rule.usual("interaction", ["?p takes ?a", "?p takes ?b", "?a upsets ?b"], "avoid ?a for ?p"),
    Rule.usual("review", ["?p takes ?a", "?b is cleared for ?p"], "not avoid ?a for ?p"),
  ]

  rulebook = Rulebook(rules, [Priority { winner: "review", loser: "interaction", agree: ["?b"] }])
  conclusions = rulebook.conclude(["ann takes aspirin", "ann takes warfarin", "aspirin upsets warfarin"])
  for found in conclusions.search("avoid ?drug for ?patient") {
    Console.print("{found.words["?patient"]}: {conclusions.explain("{found.statement}")}")
  }
}
```
```
ann: "avoid aspirin for ann" is presumed
  for: interaction (if ann takes aspirin and ann takes warfarin and aspirin upsets warfarin, usually avoid aspirin for ann), which stands
  against: review (if ann takes aspirin and ?b is cleared for ann, usually not avoid aspirin for ann), of which no copy applies
```

**Writing.** Words are separated by spaces. In a rule, a word made of `?` and one or more ASCII letters or digits is a variable. It stands for any one word except `not`, and for the same word throughout its rule. Two variables may stand for the same word, unless you say that they must differ. Each way of filling them in is a *copy* of the rule. In facts, and in the statements that you ask about, `"?x"` is plain text.

**A variable never stands for a name of two words.** So `"ann takes vitamin k"` silently escapes an exception about `"?p takes ?e"`. Write it as `"ann takes vitamin-k"`.

**Priorities.** Each copy of the winner beats each copy of the loser that it clashes with. If the priority lists variables in `agree`, it only holds between copies that give each of them the same word.

**Variables that must differ.** Give `Rulebook` a `MustDiffer` for each pair, as its third argument. Without the pair, this rule would flag a patient who takes only aspirin.

```stet
import local/defeasible/variables { MustDiffer, Rule, Rulebook }

fn main() {
  premises = ["?p takes ?a", "?p takes ?b", "?a is in ?c", "?b is in ?c"]
  rules = [Rule.usual("duplicate", premises, "review ?p")]
  rulebook = Rulebook(rules, differ: [MustDiffer { rule: "duplicate", one: "?a", other: "?b" }])
  conclusions = rulebook.conclude(["ann takes aspirin", "aspirin is in nsaids"])
  Console.print(conclusions.status("review ann").name)
}
```
```
unsupported
```

A rule of any kind may have any number of pairs, and only those have to differ. The order within a pair doesn't matter, and nor does a repeated pair. Words are compared exactly, so `Ann` differs from `ann`. A way of filling in a rule that gives both variables of a pair the same word is no copy: it supports, blocks and beats nothing, adds nothing to `statuses()`, and doesn't count toward the limit on copies.

**Refusals.** `Rulebook` fails with `Invalid` as any other does, judged on the rules as they're written. Next, it fails with `InvalidVariable.mistyped` if a word of a rule starts with `?`, has anything after that, and isn't a variable, such as `?other_drug`, `?d,` or `?p's`. That names the rule and the first such word, taking rules in order, and premises before the statement. Then it fails with `InvalidVariable`, which names the rule and the variable, if a rule's statement has a variable that none of its premises has, or if a priority lists one that either rule lacks. After all of those, it fails with `InvalidVariable` if a pair has a variable that its rule lacks, has the same variable twice, or names no rule.

**Concluding.** All the calls above work, and give the statuses and conflicts that you'd get by writing out every copy by hand. A copy is *in reach* if its premises follow from the facts by strict and usual rules, ignoring all clashes and objections. `statuses()` has both sides of whatever is mentioned by the facts, the rules without variables and the copies in reach. If more than 1,000,000 copies of rules with variables are in reach, both ways of concluding fail with `TooManyCopies`.

**The limit on copies bounds neither time nor memory, and nothing bounds a full explanation.** A million long copies can take many gigabytes, and 300 rules with no facts can make `explain_fully` return a million explanations. That matters if strangers write your rules.

**Explaining.** An explanation lists the copies in reach. Each is a `RuleCopy`, whose `rule` is filled in under its own name, and whose `words` has each variable's word (see logic/explain_copies.stet). A rule that fits the statement but has no copy in reach for it is listed once, filled in as far as the statement allows. It then lacks a premise, or if a variable is left, its outcome is `:no_copy_applies`. That's also its outcome if it lacks no premise, but the statement gives the same word to two variables that must differ.

## What's proved
The first three lists hold for every `Rulebook` from `defeasible` itself and every set of facts, whenever the call returns. Less is proved of one from `defeasible/variables`, which has its own list below. The claims are in defeasible.stet and logic/rules.stet, and their terms are defined in logic/standards.stet, logic/status.stet and logic/truth.stet.

Here a statement is *concluded* if it's certain or presumed. Any other is *ruled out*, unless it's caught in a dispute that hangs on its own outcome. A rule *applies* if all of its premises are concluded.

**What you write**
- `"not "` in front of a statement makes its opposite, and any statement reads back as it's printed. A rule has the name, kind, premises and statement that you gave it, and an objection is against the statement that it names.
- In a rulebook, one rule beats another exactly when they clash and you said so.
- An accepted rulebook has no shared or unknown name, and a refusal for either names one that really is.

**What's concluded**
- A statement and its opposite are never both concluded unless both are certain. `conclude` fails in just that case. Its `Conflict`, like `conflicts()`, lists each such pair once, and nothing else.
- A statement is certain exactly when the facts and strict rules lead to it.
- Any other is presumed exactly when its opposite isn't certain, a rule for it applies, and each rule against it either has a premise that's ruled out or is beaten by a rule for it that applies. An objection isn't a rule for anything. The argument and the winning rules rest only on what was concluded earlier.
- A statement is disputed exactly when neither it nor its opposite is concluded, and it has an unbeaten argument. That's a strict or usual rule for it, with no premise ruled out, which isn't beaten by any rule or objection that applies. All the rest are unsupported.
- Nothing is concluded that has only objections and circles behind it.
- If two rules clash, both apply, neither is an objection and nothing that applies beats either, then both sides are disputed, unless one is certain.
- A dispute that hangs on its own outcome isn't given to either side. Where these conditions allow several answers, only what they all agree on is presumed.
- No status depends on the order of the rules, their premises, the priorities or the facts.
- `statuses` has both sides of everything that's mentioned, each with its right status.
- Whatever `search` finds has its right status, isn't unsupported, and is a denial just if the pattern is.

**What's explained,** by `explain` and in each item of `explain_fully`
- A concluded statement has one argument. It's the fact if you gave it, and otherwise a rule that rests only on earlier conclusions and that nothing answers. For a certain statement, that's a strict rule with certain premises. Any other statement has all of its rules listed, apart from objections.
- Against a statement are listed its opposite, if that's a fact, then each rule against it, once, and nothing else.
- What's said to have become of each rule is true. A rule for a certain statement is never called beaten, and one that's called blocked still counts against the other side. If the statement is concluded and its opposite isn't, each rule against it is answered, and a winning rule rests only on earlier conclusions.

`conclude_despite_conflicts`, `status` and `explain` always end, and the last two never panic, short of running out of memory. That isn't proved of the other calls, or of any call in `defeasible/variables`.

**With variables,** the package finds the copies in reach, fills them in, and draws conclusions from them by the same code. Finding them and filling them in are only tested, even for a rule that has no variables. So nothing below proves that no copy is missing, extra or wrongly filled in. These claims are in variables.stet, logic/pattern.stet, logic/templates.stet, logic/reach.stet and logic/copies.stet.
- No accepted rule has a mistyped variable, and a rulebook that's refused for one really has one.
- Each rule has just the pairs that you gave it, and the words that are chosen for a copy differ for each pair.
- Each copy has its rule's kind. One beats another exactly when they clash, you declared a priority between their rules, and they give the same word to each variable that it lists.
- When `conclude` succeeds, a statement and its opposite are never both concluded. When it fails with a `Conflict`, that lists at least one statement, and the same ones as `conflicts()`.
- Each status that `status` or `statuses` gives is the right one for those copies, as the four statuses are defined above.

## What's checked as it runs
Statements are settled in groups, in an order that comes from Stet's `graph` library, which doesn't prove that order. So it's checked when a rulebook is built, or with variables for each case, and a wrong order would panic. The proofs rely on that check.

A `Statement` that your own code fills in or edits is checked there for `"not "` at the front of its subject.

## What's only tested
- That a rulebook is refused for a circle of priorities just when it has one, and that the circle shown is real. So it's only tested that a valid rulebook is accepted. Five thousand random ones are tried.
- That `explain_fully` starts with the statement that you asked about, and has just the explanations that it relies on, each once, and that `statuses` lists nothing extra and keeps its order.
- That `search` gives just the statements that fit, each once, in order and with the right words. Which words of a pattern or a rule are variables is tested too.
- With variables, that just the copies in reach are found, that a pair rules out only the ways of filling in that break it, and that every status and conflict is the one that you'd get from all the copies, in whatever order you wrote things. The same goes for what `statuses`, `search` and `conflicts` list. Ten thousand random cases are compared with the same rules written out in full, and as many again with random pairs that must differ. Five thousand more, with up to six premises in a rule, try the short cuts that the search takes in large cases.
- With variables, explanations. They're made from the proved ones, and those of four thousand random cases are audited, half of them with random pairs.
- With variables, which mistyped word is reported, the other refusals and their order, and the limit on copies.
- The printing of rules, explanations and failures.
- That the proved conditions are those of the textbook's logic. Ten thousand random cases are compared with a slow model of it, and as many have their explanations audited.
- Speed.

## Speed
Building a rulebook and concluding take time in proportion to the number of rules, premises, priorities and facts, as long as its statements are short. A million rules take about a second to build and another to apply.

The exception is a long chain of exceptions inside a circle. Statements that all depend on each other are gone over once for each link, with the rules that mention them, so time can grow with the square: a single circle of 5,000 exceptions takes about three seconds. Here a statement and its opposite count as one, and a rule can close a circle even if it doesn't apply.

An explanation takes time and memory in proportion to the rules for and against its statement, and their priorities. But when it's printed, it quotes a winning rule in full for each rule that it beats. So if one rule with 10,000 premises beats 10,000 others, read the fields, since the text would have 100 million premises.

A search reads every fact and rule, or every copy in reach. So one search for all patients is much quicker than one for each.

With variables, the copies are found anew for each case, and the order of a rule's premises doesn't matter. 10,000 patients on five drugs each, with 1,000 interacting pairs, take from a tenth of a second to about one. So does the rule against two drugs of one class, with 1,000 drugs in 50 classes. A million short copies take about four seconds and 1 GB, and a priority costs no more than its two rules' copies, however many pairs of them clash.

Each of these takes from a tenth of a second to about two, in any order of premises and facts:
- A rule over 50,000 records, with premises that say what kind of thing each word is.
- Warning 40,000 customers of the one item that's among both 50,000 stocked and 50,000 recalled.
- Finding a double booking among 324,000, where a slot has four words. If each booking is spread over two facts, that takes two to four seconds, and over four facts, six to fifteen.
- Asking whether 50,000 prices are in mixed currencies.

Thousands of rules that read a very long timeline are slow, since time grows with the rules times the steps. 5,000 rules take about two seconds over 50,000 steps, and seven over 200,000.

These can take minutes, even far below the limit on copies:
- Long circles, which a few rules with variables can make.
- Many variables that must all differ, such as a dozen with only eleven words to choose from.
- Thousands of rules that each test different words of wide facts.
- A ring of premises, such as "?a pays ?b", "?b pays ?c" and "?c pays ?a", if the facts almost close it in hundreds of millions of ways.

test/large.stet times several shapes, each as it is and tied into one circle, and fails if one takes a minute. test/large_variables.stet and test/ordinary_rules.stet do the like for rules with variables, and test/drawn_rules.stet for random variations of the four quick kinds above. slow/more_drawn_rules.stet draws more of those, and is run by hand.

# Reviews

## 2027-01-07, after "Variables that must differ"
I found no wrong answer and no panic. Two ordinary rules take minutes where seconds would do.

### What I tried
All of it went through a built program that imports the package.
- 40,000 random rulebooks with variables, pairs and priorities, against a model of my own that writes out every copy. Statuses, conflicts, searches and printed explanations all agreed. Many had odd text: `?x` and `not` as words of a fact, doubled and trailing spaces, tabs, `é` and the empty statement.
- The README's three examples, each refusal of a pair and which refusal comes first, 1,000,000 copies and one more, and a chain of 300,000 priorities. All were right.
- The ticket's 10,000 patients, with rules against two, three, four and five drugs of one class. They took 0.2, 0.5, 1.2 and 4.6 s.

### Bugs
Both end with the right answer. The README's warning that "a rule can still be slow" can be read to cover them, but a user can't tell that from these rules, and both are far below the limit on copies.

**1. Premises that only say what kind of thing each word is turn 0.1 s into 7 minutes.**
- Rule: usually "?p is treated", if "?doc gave ?d to ?p in ?w on ?day", "?doc is a doctor", "?d is a drug", "?w is a ward" and "?day is a day".
- Facts: "doc{i % 97} gave d{i % 199} to p{i / 5} in w{i % 47} on day{i % 30}" for each i in 0..50,000. Also "doc0 is a doctor" to "doc96 is a doctor", and likewise d0 to d198 "is a drug", w0 to w46 "is a ward" and day0 to day29 "is a day".
- Right: 10,000 patients are presumed treated, in a few seconds at most. That's the tickets' 10,000 patients on five drugs each, with one copy for each of the 50,000 records. The same checks, written as a chain of four rules with two premises each, take 0.6 s.
- Seen: 419 s. With just the first one, three or four premises it takes 0.1, 0.8 or 17 s. Reversing those four makes no difference.

**2. A rule that looks for an odd one out takes time with the square of the facts.**
- Rule: usually "currencies are mixed", if "?a is priced in ?x" and "?b is priced in ?y", where "?x" and "?y" must differ.
- Facts: "i0 is priced in eur" to "i49999 is priced in eur", and "odd is priced in usd".
- Right: "currencies are mixed" is presumed, in a second or so. Only 100,000 copies are in reach, and a million take about 2 s in the ticket's case 7.
- Seen: 113 s. Without the odd fact there's no copy at all, and it takes 116 s, or 4.8 s for 10,000 facts.

### For the owner to decide
The README or the tickets name each of these.
- **Nothing limits the time.** Twelve variables that must all differ, each in a premise "?v is here", with eleven such facts, take 140 s to find no copy. Should concluding fail after some amount of work, as it does for too many copies? That matters if strangers write the rules.
- **A mistyped variable is silently plain text.** The rule "if ?patient_id takes ?d, usually review ?patient_id" is accepted, and flags nobody, since `_` can't be in a variable. That's as the ticket says, but a safety rule that never applies is easy to miss. Should a rule's word that starts with `?` and isn't a variable be refused?
- **Long circles are slow.** You accepted that at 5,000 exceptions, but with variables three rules and a table make a longer one. Usually "?x is open" if "?x is a gate". That's beaten by usually "not ?y is open" if "?x is open" and "?x feeds ?y". A third rule, which never applies, makes the first gate depend on the last. A line of 5,000 gates takes 6 s, and one of 20,000 takes 138 s.

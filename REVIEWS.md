# Reviews

## 2027-01-07, after "Variables that must differ"
I found no wrong answer and no panic. Two ordinary rules take minutes where seconds would do.

### What I tried
All of it went through a built program that imports the package.
- 40,000 random rulebooks with variables, pairs and priorities, against a model of my own that writes out every copy. Statuses, conflicts, searches and printed explanations all agreed. Many had odd text: `?x` and `not` as words of a fact, doubled and trailing spaces, tabs, `é` and the empty statement.
- The README's three examples, each refusal of a pair and which refusal comes first, 1,000,000 copies and one more, and a chain of 300,000 priorities. All were right.
- The ticket's 10,000 patients, with rules against two, three, four and five drugs of one class. They took 0.2, 0.5, 1.2 and 4.6 s.

### Bugs
Both end with the right answer. The README's warning that "a rule can still be slow" can be read to cover them, but a user can't tell that from these rules, and both are far below the limit on copies.

**1. Premises that only say what kind of thing each word is turn 0.1 s into 7 minutes.**
- Rule: usually "?p is treated", if "?doc gave ?d to ?p in ?w on ?day", "?doc is a doctor", "?d is a drug", "?w is a ward" and "?day is a day".
- Facts: "doc{i % 97} gave d{i % 199} to p{i / 5} in w{i % 47} on day{i % 30}" for each i in 0..50,000. Also "doc0 is a doctor" to "doc96 is a doctor", and likewise d0 to d198 "is a drug", w0 to w46 "is a ward" and day0 to day29 "is a day".
- Right: 10,000 patients are presumed treated, in a few seconds at most. That's the tickets' 10,000 patients on five drugs each, with one copy for each of the 50,000 records. The same checks, written as a chain of four rules with two premises each, take 0.6 s.
- Seen: 419 s. With just the first one, three or four premises it takes 0.1, 0.8 or 17 s. Reversing those four makes no difference.

**2. A rule that looks for an odd one out takes time with the square of the facts.**
- Rule: usually "currencies are mixed", if "?a is priced in ?x" and "?b is priced in ?y", where "?x" and "?y" must differ.
- Facts: "i0 is priced in eur" to "i49999 is priced in eur", and "odd is priced in usd".
- Right: "currencies are mixed" is presumed, in a second or so. Only 100,000 copies are in reach, and a million take about 2 s in the ticket's case 7.
- Seen: 113 s. Without the odd fact there's no copy at all, and it takes 116 s, or 4.8 s for 10,000 facts.

### For the owner to decide
The README or the tickets name each of these.
- **Nothing limits the time.** Twelve variables that must all differ, each in a premise "?v is here", with eleven such facts, take 140 s to find no copy. Should concluding fail after some amount of work, as it does for too many copies? That matters if strangers write the rules.
- **A mistyped variable is silently plain text.** The rule "if ?patient_id takes ?d, usually review ?patient_id" is accepted, and flags nobody, since `_` can't be in a variable. That's as the ticket says, but a safety rule that never applies is easy to miss. Should a rule's word that starts with `?` and isn't a variable be refused?
- **Long circles are slow.** You accepted that at 5,000 exceptions, but with variables three rules and a table make a longer one. Usually "?x is open" if "?x is a gate". That's beaten by usually "not ?y is open" if "?x is open" and "?x feeds ?y". A third rule, which never applies, makes the first gate depend on the last. A line of 5,000 gates takes 6 s, and one of 20,000 takes 138 s.

## 2027-01-07, a second review of the same code
I found no wrong answer and no panic. Four more kinds of rulebook take minutes where a second or so would do.

### What I tried
I looked where the review above didn't, through a built program that imports the package.
- 20,000 random rulebooks without variables, of up to 100 rules with circles, through both kinds of `Rulebook`. Also 12,000 with up to eight premises and six variables in a rule. `statuses()` always agreed with a model of my own.
- `explain_fully` on four statements of each. It had just the explanations that it relies on, once each, and no conclusion's argument went in a circle.
- 64 tasks sharing one `Rulebook` and one `Conclusions`, a circle of 500,000 priorities, a chain of a million rules explained in full, an empty rulebook, and a fact with a million "not "s. All were right.
- About twenty shapes of large case, for time and memory, up to three at once on four cores.

### Bugs
All four are in rulebooks with variables, are well below the limit on copies, and end with the right answer. The README's "a rule can still be slow" is about premises that can be met together in very many ways. That can be read to cover the second, but none of the others.

**1. Looking for double bookings takes minutes if a slot is written as several words.**
- Rule: usually "rebook ?p", if "?p booked ?b ?r ?d ?h" and "?q booked ?b ?r ?d ?h", where "?p" and "?q" must differ.
- Facts: one booking, each by a different person, for every slot of 30 buildings, 30 rooms, 30 days and 12 hours. That's 324,000, starting with "p0 booked b0 r0 day0 h0". Also "ann booked b0 r0 day0 h0".
- Right: "rebook ann" and "rebook p0" are presumed, in a second or so. Just two copies are in reach. With each slot as one word, "b0-r0-day0-h0", and one variable for it, it takes 0.3 s.
- Seen: 164 s, or 2 s with 10 buildings of 10 rooms. Without the pair it takes 179 s, though nothing is then ruled out, so this isn't bug 2 above.

**2. One more fact turns 0.1 s into 4 minutes, in a rule that tells everyone about one thing.**
- Rule: usually "warn ?p about ?d", if "?p is a customer", "?d is stocked" and "?d is recalled".
- Facts: p0 to p39999 "is a customer", s0 to s49999 "is stocked", r0 to r49999 "is recalled", and "s0 is recalled".
- Right: 40,000 warnings about s0 are presumed, in under a second. As two rules, of which the first concludes "?d is bad" from the last two premises, it takes 0.1 s.
- Seen: 261 s, and 0.06 s without "s0 is recalled". With 10,000 customers and 20,000 in each list, it takes 17 s.
- Likewise "tell ?a about ?r", if "?a is a manager" and "?x approved ?r for ?x". With 5,000 managers and 200,000 approvals for other people it takes 0.1 s, and with one more that fits, 46 s.

**3. A long timeline and many rules take minutes together, though each is quick alone.**
- Rules: usually "open on ?u", if "open on ?t" and "?u follows ?t". And for each j in 0..5,000: usually "alert c{j} on ?t", if "open on ?t" and "c{j} seen on ?t".
- Facts: "open on t0", "t{i + 1} follows t{i}" for each i in 0..50,000, and "c{j} seen on t{j}" for each j.
- Right: 5,000 alerts are presumed, in under a second. There are 55,000 copies, and no clash or circle. If every time "follows t0" instead, the same conclusions take 0.1 s. The timeline alone takes 0.2 s.
- Seen: 132 s, or 18 s with 10,000 times.

**4. A decision table takes minutes if its rules test different columns.**
- Rules: 5,000 of the form usually "flag ?p", if "?p has v2 ?c1 ?c2 v0 …", with 20 columns after "has". In each rule ten columns, picked at random, have a random word from v0 to v3, and each other column has a variable of its own.
- Facts: 100,000 of the form "p7 has v1 v3 v0 v0 …", with 20 random words from v0 to v3.
- Right: a few hundred are flagged (457 in my run, as a separate count confirmed), in seconds at most. Each rule has just one premise. If they all test the first ten columns, it takes 0.06 s.
- Seen: 192 s. With 2,000 rules, 50,000 facts and six of 12 columns, it takes 4 s.

### For the owner to decide
The README, the notes or the tickets allow each of these.
- **A name of two words silently escapes an exception.** Usually "give ?d to ?p" if "?p needs ?d". That's beaten by usually "not give ?d to ?p" if "?p needs ?d", "?p takes ?e" and "?d upsets ?e". With "ann needs warfarin", "ann takes vitamin k" and "warfarin upsets vitamin k", "give warfarin to ann" is presumed, and the full explanation only says of the exception that no copy applies. With "vitamin-k", the opposite is presumed. Should a caller be able to list the facts that fit no premise?
- **The limit on copies doesn't limit memory.** A million copies of "?a meets ?b" take 0.8 GB. With names of 36 characters they take 2.3 GB if the rule has ten premises, and 7.8 GB if it has fifty. A smaller machine would run out of memory without getting `TooManyCopies`. Should a caller be able to lower the limit?
- **Nothing limits a full explanation,** since it follows lacking premises that aren't in reach. Take 100 rules such as "role1 may ?a ?r" if "role0 may ?a ?r", and 100 each for actions and for folders. With no facts and no copy in reach, `explain_fully("role100 may act100 dir100")` gives 1,030,301 explanations and takes 1.9 GB. Should it stop at statements that nothing in reach mentions?

# Timing scripts
This folder has programs that are built and run on large cases, by `stet test --scripts`. Each checks a case's answer, prints its time, and fails if it takes far too long. Stet only looks for scripts in a folder named test/.

Small cases go in tests/ instead, which has the ordinary tests, the random cases and their slow models. `stet test` runs those, along with the .tests files that sit beside the modules in logic/.

A new large case belongs in the first of these that fits it.

| If the case | It goes in |
|-|-|
| takes a script past a minute | slow/, beside this folder. Run those by hand, with `stet build` |
| has no variables | without_variables.stet |
| is drawn from a seed, as a variation of those in dead_ends.stet | random_dead_ends.stet |
| has to be quick in every order of its premises, and has few enough to try them all | premise_orders.stet |
| has premises that can be partly met in very many ways | dead_ends.stet |
| has very many copies, rules, premises or rounds | many_copies.stet |

trials.stet isn't a script. It has the limits, and the ways to run a case with variables.

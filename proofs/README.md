# A guide to the proofs
None of this folder is in a caller's program. The claims that callers rely on are beside the code, with the definitions that they use. These are the lemmas behind them, and the claims about how the package may be called.

| Where | What it is |
|-|-|
| swings/ | Parts of the module `swings`, which prove its search for the best rises in a plain list of heights. |
| falls/ | Parts of the module `falls`. periods.stet has one lemma for a period's report, and the rest carry the search's result over to a series' moves. |
| logarithm.stet | A module of its own, which both of those import. Its logarithm in whole numbers lets a proof about sums serve for products. |
| callers/ | Two modules that call the package as a user might. stand_ins.stet proves `Series.of` for any functions, and any_number.stet that no call has a hidden limit. Stet finds them through proved.stet, at the top. |
| found/ | What `stet prove` saved from its long searches. Commit what it changes there. |

## Why the chosen moves are the best
Read the top of swings.stet for the idea, and then these in order. Each file begins by saying more.

1. swings/scores.stet gives each choice of rises one score, which takes in its total and the rules for ties.
2. swings/layout.stet, swings/nesting.stet and swings/ceiling.stet each state a fact about the swings: where they lie, that the largest of them always pair up into rises, and that no choice can beat them.
3. swings/steps.stet shows that each step of the search keeps the last two facts true.
4. swings/choice.stet concludes that the first swings in the ranking make the choice with the top score.
5. falls/moves.stet and falls/ties.stet show that this choice has the greatest total, and wins its ties.

By percentage, the same proofs are applied to the values' logarithms. swings/ratios.stet shows that ranking by ratio is ranking on that scale, and falls/products.stet that the greatest total there compounds to the most.

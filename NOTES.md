# Notes

## Open questions
- **How strong is a victory?** SPEC.md doesn't say. Here it's the number of ballots on the winning
  side ("winning votes", the usual choice), so 5-4 is stronger than 4-0. Measuring by the margin
  can settle a circle differently when ballots leave options unranked or rank them equal.
- **Is a fourth cause welcome?** SPEC.md names three. A winner can also change only because
  head-to-head contests were drawn, which the old tally scores like defeats. That's reported as
  "drawn contests", so that it isn't blamed on a circle that isn't there.
- **Does keeping on discussing have special powers?** Here it has none, in either tally: it wins,
  loses and ties like a proposal. There's no quorum and no casting vote.
- **Is this the council's file format?** No old module or saved vote came with SPEC.md, so the
  module in legacy/ and its format were written from its description. That module gives a shared
  lead to the option that's listed first, which is how a result can depend on listing order.

## Rules that must always hold
1. An option that beats every other head to head wins, alone.
2. Reordering the ballots or the options never changes the set of winners.
3. A real tie is reported as a tie, and there's always at least one winner.
4. Options that a ballot leaves unranked count as equal to each other, and below all that it ranks.
5. Circular preferences are settled by the strongest chains of victories.
6. Every changed winner is explained, with a cause, and with counts and chains that are true.
7. Keeping on discussing is an option in every vote.

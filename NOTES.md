# Notes

## Open questions
- **How strong is a victory?** SPEC.md doesn't say. Here it's the number of ballots on the winning
  side ("winning votes", the usual choice), so 5-4 is stronger than 4-0. Measuring by the margin
  can settle a circle differently when ballots leave options unranked or rank them equal.
  Also, 4-2 is no stronger than 4-3, so a circle with those as its weakest victories is a tie.
  Counting the victory with fewer opponents as stronger would give it one winner.
- **Is a fourth cause welcome?** SPEC.md names three. A winner can also change only because
  head-to-head contests were drawn, which the old tally scores like defeats. That's reported as
  "drawn contests", so that it isn't blamed on a circle that isn't there.
- **Should a circle that only the old counts have be reported?** Here it isn't. It comes from
  ignoring unranked options, so the report blames those if they changed a lead or a winner. Judging
  circles on both sets of counts would blame one in more votes.
- **Does keeping on discussing have special powers?** Here it has none, in either tally: it wins,
  loses and ties like a proposal. There's no quorum and no casting vote.
- **Is this the council's file format?** No old module or saved vote came with SPEC.md, so the
  module in legacy/ and its format were written from its description. That module gives a shared
  lead to the option that's listed first, which is how a result can depend on listing order.
- **Are "Li An" and "Lian" one voter?** Here they're two. "Spacing" below means the kind and the
  number of spaces between words, and not where a name is split into words.
- **Are "Işık" and "IŞIK" one voter?** Here they're two, as are "İpek" and "ipek", since "case" below
  follows Unicode's default rules and not the Turkish ones. Treating every i alike would catch these,
  but would refuse a file in which both Sıla and Sila vote. Look-alikes, such as a Latin and a
  Cyrillic "a" or a straight and a curly apostrophe, differ too. Only a list of members could stop
  every second ballot.

## Rules that must always hold
1. An option that beats every other head to head wins, alone.
2. Reordering the ballots or the options never changes the set of winners.
3. A real tie is reported as a tie, and there's always at least one winner.
4. Options that a ballot leaves unranked count as equal to each other, and below all that it ranks.
5. Circular preferences are settled by the strongest chains of victories.
6. Every changed winner is explained, with a cause, and with counts and chains that are true.
7. Keeping on discussing is an option in every vote.

## Other rules
- A sole old winner that's now one of several counts as changed.
- Circles and draws are judged on the new counts. A circle among losers alone isn't reported.
- Where several chains are strongest, a report shows the shortest. The circle or the draw that it
  names is that of a winner that the old method passes over on the new counts, if there is one.
  Other choices between chains, winners or contests go to the first in listing order.
- A vote with no ballots, or only blank ones, is a tie between all its options.
- One mistake refuses the whole file, so no ballot is dropped silently. Mistakes include an unknown
  option, an option that's ranked twice, a voter who votes twice, and any line that runs on past a
  line break other than LF or CR LF.
- `recount` goes on past a refused file, and says below its totals how many it left out.
- An option's name is one word, without `>`, `=`, a comma or a character that can't be printed, and
  ballots must spell it exactly.
- Two options, or two voters, can't have names that differ only in case, spacing, invisible
  characters or how an accent was typed. No voter can be named `vote` or `options`, in any case.
- A line that only looks like a comment, or shows no name, because of invisible characters is a
  mistake.
- `simulate` prints only the changed votes, each with its ballots in the form of a saved vote.
- Generated voters choose independently and at random, so close votes are commoner than in a real
  council. Half rank everything, and the rest stop at a random place.

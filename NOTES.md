# Notes

## Open questions
- **Should other scripts' commas be refused in a name too?** For now a comma is `,` and what compares
  alike with it, such as the full-width `，`. So names that are joined by `、` or `،` count as one.

## Rules that must always hold
The rules about winners speak of the tally, and not of what `decide` adopts.

1. An option that beats every other head to head wins, alone.
2. Reordering the ballots or the options never changes the set of winners.
3. A real tie is reported as a tie, and there's always at least one winner.
4. Options that a ballot leaves unranked count as equal to each other, and below all that it ranks.
5. Circular preferences are settled by the strongest chains of victories.
6. Every changed winner is explained, with a cause, and with counts and chains that are true.
7. Keeping on discussing is an option in every vote.
8. No proposal is adopted without a quorum of members and the majority that it needs against `discuss`.
9. With a quorum, a passing proposal that beats every other passing one is adopted.
10. The chair only ever chooses among tied proposals.
11. Reordering the ballots, the options or the rules never changes what's adopted or left tied.
12. Each voter counts once, in the counts and toward the quorum, however many ballots they sent.
13. A replaced ballot has no effect on any count, winner, casting vote or decision.
14. Nothing is adopted from a vote that didn't list `discuss`.
15. A name that breaks the rules under "Names" in README.md never counts as a voter or a member, in
    any command.
16. Invisible characters never make a second voter, member or option.

## Other rules
- A victory's opponents don't weaken it: 5-4 is stronger than 4-0, and 4-2 is no stronger than 4-3.
- `discuss` has special powers only in `decide`. In either tally it wins, loses and ties like a proposal.
- A sole old winner that's now one of several counts as changed.
- Circles and draws are judged on the new counts. A circle among losers alone isn't reported, and
  nor is one that only the old counts have.
- Where several chains are strongest, a report shows the shortest. The circle or the draw that it
  names is that of a winner that the old method passes over on the new counts, if there is one.
  Other choices between chains, winners or contests go to the first in listing order.
- A vote with no ballots, or only blank ones, is a tie between all its options.
- One mistake refuses the whole file, so no ballot is dropped silently. Mistakes include an unknown
  option, an option that's ranked twice, a second ballot from a voter unless both are dated, and any
  line that runs on past a line break other than LF or CR LF.
- `recount` goes on past a refused file, and says below its totals how many it left out. A vote that's
  named twice is recounted twice.
- An option's name is one word, without `>`, `=`, a comma or a character that can't be printed, and
  ballots must spell it exactly.
- Two options, or two voters, can't have names that differ only in case, spacing, invisible
  characters or how an accent was typed. No voter can be named `vote` or `options`, in any case.
- "Spacing" is the kind and number of spaces between words, so "Li An" and "Lian" are two names.
  "Case" follows Unicode's default rules, so "Işık" and "IŞIK" are two, and "Weiß" and "Weiss" are one.
- Look-alikes are one name if Unicode has them as forms of the same character (NFKD), as in "Li²" and
  "Li2", or full-width letters. Others differ, such as a Latin and a Cyrillic "a", or `'` and `’`.
- Invisible characters are the default ignorable ones, and the control and format characters that
  aren't white space.
- A numeral can begin a name as a digit does, such as `〇` or the Ethiopic `፲`. A letter that's newer
  than Python's Unicode tables can't. Python 3.11 has those of Unicode 14.
- A line that only looks like a comment, or shows no name, because of invisible characters is a
  mistake.
- `simulate` prints only the changed votes, each with its ballots in the form of a saved vote.
- Generated voters choose independently and at random, so close votes are commoner than in a real
  council. Half rank everything, and the rest stop at a random place.

### Sending a new ballot
- A ballot may end with `(sent YYYY-MM-DD)`, after white space if it has a ranking. That's lower
  case, one plain space and ASCII digits, for a real day in the years 0001 to 9999, even a future one.
- A voter's last-sent ballot counts, wherever it's filed, and wholly replaces the rest, even if it's
  blank. A mistake in a replaced ballot still refuses the file.
- Ballots from a voter's last day must give the same counts, in both tallies. Then one counts, and the
  rest are replaced. So `a = b` agrees with `b = a`, but `a` doesn't with `a > discuss`, since the old
  tally tells them apart. Ballots from an earlier day may differ.
- If they disagree, the mistake is on the first line that differs from an earlier one of that day.
  It's only reported if no line of the vote has a mistake of its own.
- The heading counts only the ballots that count, and adds the number replaced, if there are any.

### Deciding
- A rules file has `member` lines, at least one and nobody twice. It may have one `quorum`, from 1 to
  the number of members, one `chair`, who is a member, and one `needs` for each proposal of the vote,
  above 1/2 and at most 1, in whole numbers up to 1000. Anything else is a mistake, as is a
  non-member's ballot.
- The quorum is the least number above half of the members, unless the rules give one. Each voter
  counts once toward it, even with a blank ballot.
- A proposal passes if it beats `discuss`, and its side is at least any fraction that it needs of the
  two sides together. If none passes, the council keeps discussing.
- The Schulze method picks among those that pass, by chains through those alone. Of a tie, those that
  the chair's ballot ranks highest are kept. If one is left it's adopted, and otherwise the tie stands.
- A member's or chair's name is allowed and compared as a voter's is, so it can't hold a colon. The
  report spells it as its `member` line does, with control characters replaced as in a title.
- The rules' labels are in lower case, and `needs` must spell its proposal exactly. Numbers are plain
  digits, and a fraction has no spaces. The report doesn't reduce it, so 4/6 stays 4/6.
- Only one mistake is reported. The search goes through the rules' lines, then the quorum and the
  chair against the members, then the vote, and then `needs` against its proposals. The chair's name
  is judged with the chair, and a missing `discuss` before any ballot. If there's no member, the
  mistake is on the rules' last line.

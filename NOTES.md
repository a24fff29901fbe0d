# Notes

## Rules that must always hold
Winners are those of the Schulze tally, and may not be what `decide` adopts.

1. An option that beats every other head to head wins, alone.
2. Reordering the ballots, the options or the lines of the rules never changes the set of winners, or
   what's adopted or left tied.
3. A real tie is reported as a tie, and there's always at least one winner.
4. Options that a ballot leaves unranked count as equal to each other, and below all that it ranks.
5. Circular preferences are settled by the strongest chains of victories.
6. Every changed winner is explained, with a cause, and with counts and chains that are true.
7. Keeping on discussing is an option in every vote, and nothing is adopted from a vote that didn't
   list `discuss` itself.
8. No proposal is adopted without a quorum of members and the majority that it needs against `discuss`.
9. With a quorum, a passing proposal that beats every other passing one is adopted.
10. The chair only ever chooses among tied proposals.
11. Each voter counts once, in the counts and toward the quorum, however many ballots they sent. A
    replaced ballot has no effect on any count, winner, casting vote or decision.
12. A name that breaks the rules under "Names" in README.md never counts as a voter or a member, in
    any command.
13. Invisible characters never make a second voter, member or option.

## Other rules
These are the ones that neither SPEC.md nor README.md gives.

### Tallying and recounting
- In either tally, `discuss` wins, loses and ties like a proposal.
- A vote with no ballots, or only blank ones, is a tie between all its options.
- Circles and draws are judged on the new counts, so a circle that only the old counts have isn't
  reported.
- Where README.md leaves a choice of chain, winner or contest to show, it goes to the first in listing
  order.
- `recount` goes on past a refused file, and says below its totals how many it left out. It recounts a
  file as often as it's named.
- `simulate` prints only the changed votes, each with its ballots in the form of a saved vote.
- Generated voters choose independently and at random, so close votes are commoner than in a real
  council. Half rank everything, and the rest stop at a random place.

### Reading a vote
- One mistake refuses the whole file, so no ballot is dropped silently. Mistakes include an unknown
  option, an option that's ranked twice, and any line that runs on past a line break other than LF or
  CR LF.
- An option's name is one word, without `>`, `=`, a comma or a character that can't be printed.
  Ballots and `needs` must spell it exactly.

### Names
- Names compare alike if they differ only in case, spacing, invisible characters or how an accent was
  typed. Two options can't compare alike, and two such voters or members are one person.
- "Spacing" is the kind and number of spaces between words, so "Li An" and "Lian" are two names.
  "Case" follows Unicode's default rules, so "Işık" and "IŞIK" are two.
- Look-alikes are one name if Unicode has them as forms of the same character (NFKD), as with
  full-width letters. Others differ, such as a Latin and a Cyrillic "a", or `'` and `’`.
- Invisible characters are the default ignorable ones, and the control and format characters that
  aren't white space. A line that only looks like a comment, or shows no name, because of them is a
  mistake.
- No voter, member or chair can be named `vote` or `options`, in any case, or have a colon in their name.
- A numeral can begin a name as a digit does, such as `〇` or the Ethiopic `፲`. A letter that's newer
  than Python's Unicode tables can't. Python 3.11 has those of Unicode 14.

### Sending a new ballot
- A date is written `(sent YYYY-MM-DD)`, after white space if the ballot has a ranking. That's lower
  case, one plain space and ASCII digits, for a real day in the years 0001 to 9999.
- Ballots from a voter's last day agree if they give the same counts, in both tallies. Then one counts,
  and the rest are replaced. So `a = b` agrees with `b = a`, but `a` doesn't with `a > discuss`, since
  the old tally tells them apart. Ballots from an earlier day may differ.
- If they disagree, the mistake is on the first line that differs from an earlier one of that day.
  It's only reported if no line of the vote has a mistake of its own.

### Deciding
- A rules file needs at least one member, and nobody twice. A quorum is from 1 to the number of
  members. A line that README.md doesn't list, or a second `quorum` or `chair`, is a mistake.
- The rules' labels are in lower case. Numbers are plain digits, and a fraction has no spaces. The
  report doesn't reduce it, so 4/6 stays 4/6.
- The report spells a name as its `member` line does. Control characters in it are replaced, as they
  are in a title.
- Only one mistake is reported. The search goes through the rules' lines, then the quorum and the
  chair against the members, then the vote, and then `needs` against its proposals. The chair's name
  is judged with the chair, and a missing `discuss` before any ballot. If there's no member, the
  mistake is on the rules' last line.

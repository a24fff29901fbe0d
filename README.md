# Council
Tallies a council's ranked ballots by the Schulze method. It also recounts votes that the council's
older Python module decided, and shows which results depended on unranked options, circular
preferences or listing order. And it decides a vote under the council's rules for a quorum,
majorities and ties.

Building needs Python 3.11 or later, and a C compiler. Keep the folder main.foreign beside the program.

    stet build
    tmp/main tally votes/forge.vote              # the winners, head-to-head counts and chains
    tmp/main recount votes/*.vote                # old results against new ones, with the reasons
    tmp/main simulate --seed 7 --voters 5        # the same for ten generated votes
    tmp/main simulate --votes 10000 --proposals 3 --summary
    tmp/main decide votes/council.rules votes/forge.vote

It exits with 1 if a file can't be read or has a mistake, with 2 for a wrong command line, and with
101 if its output can't be written.

## A saved vote
    # A line that begins with # is a comment.
    vote: Which build system?
    options: meson, cmake, bazel, discuss
    ann: meson > cmake = bazel > discuss
    bo: discuss
    cy:

A file has one vote, with a line for each ballot. `>` means "is better than", and `=` "is as good
as". Options that a ballot leaves out are equal, and below the rest. `discuss` is the option to
keep discussing. If it isn't listed, `tally` and `recount` add it at the end, and `decide` refuses
the vote.

### Names
These rules are for voters, members and the chair, and not for options. They judge a name as it's
compared, so case, spacing and invisible characters hide nothing. Breaking one is a mistake on that
line, even in a replaced ballot.

- A name can't hold a comma. Each person needs a line.
- It can't hold `(sent` followed by a space. The date goes at the end. `Ann (Sentry)` is a name.
- It must begin with a letter or digit of any script, or with `@`, and can't be just `result`, `winner`
  or `absent`. A note or a struck-out ballot begins with `#`.

Comparing names ignores every character that Unicode lists as default ignorable, assigned or not. The
blank Braille cell, U+2800, counts as a space in a name, and an option can't hold it.

### Sending a new ballot
    ann: meson > cmake (sent 2027-01-04)
    bo: cmake
    ann: cmake > meson (sent 2027-01-06)
    cy: (sent 2027-01-05)

A ballot may end with the day on which it was sent, and one that doesn't must be its voter's only
ballot. The last one that a voter sent counts, wherever it's filed, even if it's blank. The others
must still be free of mistakes, but they only show in the heading:

    Which build system? (3 ballots, and 1 replaced)

If a voter sent different ballots on their last day, the dates can't say which counts, so the file is
refused. Put a `#` before the one that came first, or have them send a new one on a later day.

## Reading a recount
A victory is as strong as the number of ballots on its winning side, whatever the other side has, so
5-4 is stronger than 4-0. A chain of victories is as strong as its weakest. One option *outranks*
another if its strongest chain to it is stronger than any chain back. The winners are the options that
nothing outranks.

    votes/forge.vote: Where should the code live? (7 ballots)
      Changed: from sourcehut to forgejo
      Depended on circular preferences: forgejo beats discuss 5-2, discuss beats github 5-2, github beats forgejo 4-3.
      ...
        contests won: forgejo 2, gitlab 1, github 2, sourcehut 3, discuss 2
      forgejo outranks sourcehut:
        strength 5: forgejo beats discuss 5-2, discuss beats sourcehut 5-2
        strength 4: sourcehut beats forgejo 4-3

A result can depend on several things, even if its winner stays the same. The old method *passes
over* an option if another one wins more contests.

| It depended on | When |
|-|-|
| unranked options | Counting them last changes who leads the old tally, or who wins by the Schulze method |
| circular preferences | A new winner lost a head-to-head contest, and makes up for it by a chain |
| listing order | Several options shared the old tally's lead, so the first one listed won |
| drawn contests | A new winner is unbeaten, but on the new counts the old method passes over it, or ties it with a loser |

## Deciding a vote
`decide RULES VOTE` takes a rules file, which has these lines in any order, and comments as in a vote.

| Line | How many | Meaning |
|-|-|-|
| `member: Bo Li` | One for each member | Anyone else's ballot is a mistake |
| `quorum: 4` | Optional | How many have to vote. Without it, more than half of the members |
| `chair: ann` | Optional | The member whose ballot narrows a tie |
| `needs: relicense 2/3` | At most one for each proposal of this vote | A fraction above 1/2 and at most 1, in whole numbers up to 1000 |

1. Without a quorum, nothing is decided. Each voter counts once toward it, even with a blank ballot.
2. A proposal *passes* if it beats `discuss` head to head. With `needs`, its side must also be at
   least that fraction of the two sides together. A ballot that has them equal is on neither side.
3. If none passes, the council keeps discussing. Otherwise the Schulze method picks among those that
   pass, by chains through those alone.
4. Of a tie, those that the chair's ballot ranks highest are kept, or all if there's no such ballot.
   If one is left, it's adopted. Otherwise the tie stands.

The report's first two lines are `tally`'s, so its winner may not be what's adopted. If several
proposals pass, their chains follow. Every decision exits with 0.

    Which license? (6 ballots)
    Winner: relicense
    Voted: 6 of 7, quorum 4
    Absent: gus
    relicense against discuss: 3-2, needs 2/3, fails
    mit against discuss: 4-2, passes
    bsd against discuss: 4-2, passes
    Tied: mit and bsd
    Casting vote: ann prefers bsd
    Decision: adopt bsd

## What it can't catch
- Without a list of members, a misspelt name or another label, such as `Outcome: a`, counts as a
  voter. Only `decide` has such a list.
- Two people whose names compare alike count as one, as `Weiß` and `Weiss` do, or `Li²` and `Li2`.
- Only `,` and what compares alike with it, such as `，`, is a comma. Several people who are joined in
  another way, such as by `、`, `،` or `and`, count as one.
- A ballot can go missing unnoticed. `#1: a` is a comment, and a file that's cut short may still read
  as a vote.
- A future date is allowed, so a mistyped future year outlasts later ballots.
- Only `discuss` means keeping on discussing, whatever else is listed. An option such as
  `further-discussion` is a proposal like any other.

## How sure it is
The proofs start once the files are read and each voter's last ballot is picked, and they stop short
of printing. So **no proof says that a vote or its rules were read rightly, or that each voter counts
once.** Nor does one say that a command always finishes.

**Proved** of a tally:
- The head-to-head counts follow the ballots, with unranked options equal and last.
- The winners are exactly those that the Schulze method defines, and there's at least one.
- An option that beats every other head to head wins alone.
- Reordering the ballots or the options never changes the set of winners.
- Two options that draw with each other, and have the same counts against the rest, win or lose together.
- A chain that's found is made of real victories, and no chain is stronger.
- `tally`'s report announces a tie as a tie, and otherwise names the sole winner.

**Proved** of a recount, taking the old module's counts and winner as given:
- A result counts as changed unless the old winner wins alone, and a change always has a cause.
- Each cause is blamed exactly when the table under "Reading a recount" says.
- If a circle is blamed, a winner is on one. If draws are blamed, an unbeaten winner drew a contest.
- If the old method passes over a winner on the new counts, a circle is blamed if that winner lost a
  contest, and draws if it didn't.
- The defeat or draw that's picked as an example is really a winner's. A winner that the old method
  passes over is picked before any other.
- If one option beats every other on both the old counts and the new, the result is unchanged, and
  nothing is blamed.
- Each recount that's added to the totals counts once: as changed or unchanged, as a tie if it is one,
  and under each of its causes.

**Proved** of a decision:
- It's exactly the one that the four steps under "Deciding a vote" give.
- No proposal is adopted without a quorum of members and the majority that it needs against `discuss`.
- With a quorum, a passing proposal that beats every other passing one is adopted.
- The chair only chooses among the proposals that tie in step 3, and can't reject them all.
- Reordering the ballots, the options, the members or the `needs` never changes whether there's a
  quorum, or what's adopted or left tied.
- The report has a `Decision` line that gives the right kind of decision, and names any proposal
  that's adopted.

**Checked on every call,** so that the program stops if one fails:
- A vote has `discuss`, listed or added, and no option twice.
- The old module's counts have a row for each option, and its winner is the first leader by those counts.
- The search for a chain finds one where there is one.
- In `decide` alone, nobody is a member twice, each ballot that counts is from a different member, and
  the quorum and the fractions are in range.

These checks compare names letter for letter, so they wouldn't notice both `ann` and `ANN`.

**Only tested:**
- Reading a vote or its rules, with the lines in any order. The Python in reading/ does that.
- Telling whether two names are the same person's, matching voters and the chair to members, and
  matching each `needs` to its proposal.
- That `decide` refuses a vote that doesn't list `discuss`.
- The rules under "Names". Each is tried on voters, members and the chair, with the name retyped in
  many ways. Every default ignorable character is tried too, from Stet's own Unicode tables.
- Reading dates, and keeping only each voter's last ballot. That's compared with a plain model on
  every file of up to four ballots from two voters, two rankings and three days or none. So is each
  command's output, on 120 shuffled votes.
- The old module's counts.
- The commands themselves, and all else that they print, such as the names in a tie, the sentences,
  the tables and the totals. Their whole output is compared with that of a plain model,
  src/model.tests, on about 2,000 votes with up to six options, and 3,000 more for `decide`.
- That a chain that's shown is the shortest of the strongest.
- The generated votes.

# Council
This program counts the ranked ballots of a software project's council by the Schulze method. Its
main job is to recount past votes, and to show which winners would change and why.

Those votes were decided by an older Python module. That *old method* compares the options two at a
time, and picks the one that wins the most of these head-to-head contests. It has these faults:

- It ignores the options that a ballot leaves unranked, so a ballot that names only a favorite counts
  for nothing.
- It counts every victory alike, whatever its size, even when the options beat each other in a circle.
- It scores a draw like a defeat, and gives a shared lead to whichever option is listed first.

The Schulze method, as it's used here, counts unranked options as equal and last. It settles a circle
by the strongest chains of victories, and reports a tie as a tie.

The Schulze tally, the causes that a recount gives and the council's decisions are proved to follow
their rules. Reading the files, the old method's counts and most of what's printed are only tested.
[What is proved and what is tested](#what-is-proved-and-what-is-tested) has the details.

## Recounting a vote
You need Stet, Python 3.11 or later, and a C compiler. Run `stet build` in this folder, which writes
the program to tmp/main. Then recount one of the sample votes:

    $ tmp/main recount votes/forge.vote
    votes/forge.vote: Where should the code live? (7 ballots)
      Changed: from sourcehut to forgejo
      Depended on circular preferences: forgejo beats discuss 5-2, discuss beats github 5-2, github beats forgejo 4-3.
      Ballots that put the row above the column, in both tallies:
                   forgejo  gitlab  github  sourcehut  discuss
        forgejo          -       5       3          3        5
        gitlab           2       -       3          3        5
        github           4       4       -          2        2
        sourcehut        4       4       5          -        2
        discuss          2       2       5          5        -
        contests won: forgejo 2, gitlab 1, github 2, sourcehut 3, discuss 2
      forgejo outranks sourcehut:
        strength 5: forgejo beats discuss 5-2, discuss beats sourcehut 5-2
        strength 4: sourcehut beats forgejo 4-3

    Recounted 1 vote: 1 changed, 0 tied.
      depended on           changed  unchanged
      unranked options            0          0
      circular preferences        1          0
      listing order               0          0
      drawn contests              0          0

The old method picked sourcehut, which wins three contests. But every option here loses to another.
Although sourcehut beats forgejo with four ballots, forgejo has a chain back to it with five at each
step, so forgejo now wins.

To recount several votes and add them up, name them all, as in `tmp/main recount votes/*.vote`.

### Reading a recount
A victory is as strong as the number of ballots on its winning side, whatever the other side has, so
5-4 is stronger than 4-0. A chain of victories is as strong as its weakest. One option *outranks*
another if its strongest chain to it is stronger than any chain back. The winners are the options that
nothing outranks.

A result can depend on several things, even if its winner stays the same. The old method *passes
over* an option if another one wins more contests.

| It depended on | When |
|-|-|
| unranked options | Counting them last changes who leads the old tally, or who wins by the Schulze method |
| circular preferences | A new winner lost a head-to-head contest, and makes up for it by a chain |
| listing order | Several options shared the old tally's lead, so the first one listed won |
| drawn contests | A new winner is unbeaten, but on the new counts the old method passes over it, or ties it with a loser |

## The other commands
- `tally VOTE` shows the winners of one vote, with its head-to-head counts and chains.
- `decide RULES VOTE` decides a vote under the council's rules for a quorum, majorities and ties.
- `simulate` makes up votes and recounts them. The same `--seed` gives the same votes, and
  `tmp/main simulate --help` lists the other options.

With `--summary`, `simulate` prints only the totals:

    $ tmp/main simulate --votes 1000 --proposals 3 --seed 7 --summary
    Recounted 1,000 votes: 439 changed, 201 tied.
      depended on           changed  unchanged
      unranked options          401        134
      circular preferences       46          4
      listing order             199         72
      drawn contests            141         52

The program exits with 1 if a file can't be read or has a mistake, with 2 for a wrong command line, and
with 101 if its output can't be written. If you move it, keep the folder main.foreign beside it.

## A saved vote
A vote is saved as a text file like this one:

    # A line that begins with # is a comment.
    vote: Which build system?
    options: meson, cmake, bazel, discuss
    ann: meson > cmake = bazel > discuss
    bo: discuss
    cy:

A file has one vote, with a line for each ballot. `>` means "is better than", and `=` "is as good
as". Options that a ballot leaves out are equal, and below the rest. `discuss` is the option to
keep discussing. If it isn't listed, `tally` and `recount` add it at the end, and `decide` refuses
the vote.

### Names
These rules are for voters, members and the chair, and not for options. They judge a name as it's
compared, so case, spacing and invisible characters hide nothing. Breaking one is a mistake on that
line, even in a replaced ballot.

- A name can't hold a comma. Each person needs a line.
- It can't hold `(sent` followed by a space. The date goes at the end. `Ann (Sentry)` is a name.
- It must begin with a letter or digit of any script, or with `@`, and can't be just `result`, `winner`
  or `absent`. A note or a struck-out ballot begins with `#`.

Comparing names ignores every character that Unicode lists as default ignorable, assigned or not. The
blank Braille cell, U+2800, counts as a space in a name, and an option can't hold it.

### Sending a new ballot
A ballot may end with the day on which it was sent, and one that doesn't must be its voter's only
ballot. The last one that a voter sent counts, wherever it's filed, even if it's blank. The others
must still be free of mistakes, but they only show in the heading:

    $ cat votes/mascot.vote
    # ann changed her mind, and cy sent a blank ballot.
    vote: Which mascot?
    options: owl, fox, discuss
    ann: owl > fox (sent 2027-01-04)
    bo: fox
    ann: fox > owl (sent 2027-01-06)
    cy: (sent 2027-01-05)
    $ tmp/main tally votes/mascot.vote
    Which mascot? (3 ballots, and 1 replaced)
    Winner: fox

    Ballots that put the row above the column:
               owl  fox  discuss
      owl        -    0        1
      fox        2    -        2
      discuss    0    0        -

    fox outranks owl:
      strength 2: fox beats owl 2-0
      no chain leads from owl to fox

    fox outranks discuss:
      strength 2: fox beats discuss 2-0
      no chain leads from discuss to fox

If a voter sent different ballots on their last day, the dates can't say which counts, so the file is
refused. Put a `#` before the one that came first, or have them send a new one on a later day.

## Deciding a vote
`decide RULES VOTE` takes a rules file, which has these lines in any order, and comments as in a vote.

| Line | How many | Meaning |
|-|-|-|
| `member: Bo Li` | One for each member | Anyone else's ballot is a mistake |
| `quorum: 4` | Optional | How many have to vote. Without it, more than half of the members |
| `chair: ann` | Optional | The member whose ballot narrows a tie |
| `needs: relicense 2/3` | At most one for each proposal of this vote | A fraction above 1/2 and at most 1, in whole numbers up to 1000 |

1. Without a quorum, nothing is decided. Each voter counts once toward it, even with a blank ballot.
2. A proposal *passes* if it beats `discuss` head to head. With `needs`, its side must also be at
   least that fraction of the two sides together. A ballot that has them equal is on neither side.
3. If none passes, the council keeps discussing. Otherwise the Schulze method picks among those that
   pass, by chains through those alone.
4. Of a tie, those that the chair's ballot ranks highest are kept, or all if there's no such ballot.
   If one is left, it's adopted. Otherwise the tie stands.

The report's first two lines are `tally`'s, so its winner may not be what's adopted. If several
proposals pass, their chains follow. If they tie, the report names them, and any that the chair's
ballot prefers. Every decision exits with 0.

In the sample rules, forgejo needs three quarters. It wins the tally but misses that majority, so the
one proposal that passes is adopted:

    $ cat votes/council.rules
    # Rules for deciding forge.vote. With no quorum line, four of the seven members have to vote.
    member: ann
    member: bo
    member: cy
    member: dee
    member: eli
    member: fay
    member: gus
    chair: ann
    needs: forgejo 3/4
    $ tmp/main decide votes/council.rules votes/forge.vote
    Where should the code live? (7 ballots)
    Winner: forgejo
    Voted: 7 of 7, quorum 4
    forgejo against discuss: 5-2, needs 3/4, fails
    gitlab against discuss: 5-2, passes
    github against discuss: 2-5, fails
    sourcehut against discuss: 2-5, fails
    Decision: adopt gitlab

## What it can't catch
- Without a list of members, a misspelt name or another label, such as `Outcome: a`, counts as a
  voter. Only `decide` has such a list.
- Two people whose names compare alike count as one, as `Weiß` and `Weiss` do, or `Li²` and `Li2`.
- Only `,` and what compares alike with it, such as `，`, is a comma. Several people who are joined in
  another way, such as by `、`, `،` or `and`, count as one.
- A ballot can go missing unnoticed. `#1: a` is a comment, and a file that's cut short may still read
  as a vote.
- A future date is allowed, so a mistyped future year outlasts later ballots.
- Only `discuss` means keeping on discussing, whatever else is listed. An option such as
  `further-discussion` is a proposal like any other.

## What is proved and what is tested
The proofs start once the files are read and each voter's last ballot is picked, and they stop short
of printing. So **no proof says that a vote or its rules were read rightly, or that each voter counts
once.** Nor does one say that a command always finishes.

These are **proved** of a tally:
- The head-to-head counts follow the ballots, with unranked options equal and last.
- The winners are exactly those that the Schulze method defines, and there's at least one.
- An option that beats every other head to head wins alone.
- Reordering the ballots or the options never changes the set of winners.
- Two options that draw with each other, and have the same counts against the rest, win or lose together.
- A chain that's found is made of real victories, and no chain is stronger.
- `tally`'s report announces a tie as a tie, and otherwise names the sole winner.

These are **proved** of a recount, taking the old module's counts and winner as given:
- A result counts as changed unless the old winner wins alone, and a change always has a cause.
- Each cause is blamed exactly when the table under "Reading a recount" says.
- If a circle is blamed, a winner is on one. If draws are blamed, an unbeaten winner drew a contest.
- If the old method passes over a winner on the new counts, a circle is blamed if that winner lost a
  contest, and draws if it didn't.
- The defeat or draw that's picked as an example is really a winner's. A winner that the old method
  passes over is picked before any other.
- If one option beats every other on both the old counts and the new, the result is unchanged, and
  nothing is blamed.
- Each recount that's added to the totals counts once: as changed or unchanged, as a tie if it is one,
  and under each of its causes.

These are **proved** of a decision:
- It's exactly the one that the four steps under "Deciding a vote" give.
- No proposal is adopted without a quorum of members and the majority that it needs against `discuss`.
- With a quorum, a passing proposal that beats every other passing one is adopted.
- The chair only chooses among the proposals that tie in step 3, and can't reject them all.
- Reordering the ballots, the options, the members or the `needs` never changes whether there's a
  quorum, or what's adopted or left tied.
- The report has a `Decision` line that gives the right kind of decision, and names any proposal
  that's adopted.

These are **checked on every call,** so that the program stops if one fails:
- A vote has `discuss`, listed or added, and no option twice.
- The old module's counts have a row for each option, and its winner is the first leader by those counts.
- The search for a chain finds one where there is one.
- In `decide` alone, nobody is a member twice, each ballot that counts is from a different member, and
  the quorum and the fractions are in range.

These checks compare names letter for letter, so they wouldn't notice both `ann` and `ANN`.

The rest is **only tested:**
- The Python in reading/ reads votes and rules, and is tested with the rules' lines in any order. Its
  tests also cover telling whether two names are the same person's, matching voters and the chair to
  members, matching each `needs` to its proposal, and that `decide` refuses a vote without `discuss`.
- Each rule under "Names" is tried on voters, members and the chair, with the name retyped in many
  ways. Every default ignorable character is tried too, from Stet's own Unicode tables.
- Reading dates and keeping only each voter's last ballot are compared with a plain model, on every
  file of up to four ballots from two voters, two rankings and three days or none. So is the output of
  `tally`, `recount` and `decide`, on 120 shuffled votes.
- The old module's counts are compared with the ballots of generated votes.
- The commands themselves are tested, as is all else that they print, such as the names in a tie, the
  sentences, the tables and the totals. Their whole output is compared with that of a plain model,
  src/model.tests, on about 2,000 votes with up to six options, and 3,000 more for `decide`.
- Tests check that a chain that's shown is the shortest of the strongest.
- Tests check that generated votes are varied, and that a seed repeats them.
- Each command that's shown here after a `$` is run, and must print just what's shown.

## Finding your way in the code
| Folder | What it holds |
|-|-|
| src/ | The command, the Schulze tally, recounts and decisions, in Stet, with their claims and tests |
| src/end_to_end/ | Tests of the whole program, in a file for each command or rule |
| reading/ | The Python that reads votes and rules, which changes when their rules do |
| legacy/ | The old tally, in Python, whose faults are kept on purpose |
| test/ | Scripts that test the Python and the built program |
| votes/ | Sample votes and rules |

To check a change, run `stet prove --thorough` and then `stet test --thorough --scripts`. NOTES.md has
the rules that must always hold, and the finer ones that this page leaves out.

# Council
Tallies a council's ranked ballots by the Schulze method. It also recounts votes that the council's
older Python module decided, and shows which results depended on unranked options, circular
preferences or listing order.

Building needs Python 3.11 or later, and a C compiler. Keep the folder main.foreign beside the program.

    stet build
    tmp/main tally votes/forge.vote              # the winners, head-to-head counts and chains
    tmp/main recount votes/*.vote                # old results against new ones, with the reasons
    tmp/main simulate --seed 7 --voters 5        # the same for ten generated votes
    tmp/main simulate --votes 10000 --proposals 3 --summary

It exits with 1 if a file can't be read or has a mistake, with 2 for a wrong command line, and with
101 if its output can't be written.

## A saved vote
    # A line that begins with # is a comment.
    vote: Which build system?
    options: meson, cmake, bazel, discuss
    ann: meson > cmake = bazel > discuss
    bo: discuss
    cy:

A file has one vote, with a line for each voter. `>` means "is better than", and `=` "is as good
as". Options that a ballot leaves out are equal, and below the rest. `discuss` is the option to
keep discussing, and is added at the end if it isn't listed.

## Reading a recount
A victory is as strong as the number of ballots on its winning side, and a chain of victories is as
strong as its weakest. One option *outranks* another if its strongest chain to it is stronger than
any chain back. The winners are the options that nothing outranks.

    votes/forge.vote: Where should the code live? (7 ballots)
      Changed: from sourcehut to forgejo
      Depended on circular preferences: forgejo beats discuss 5-2, discuss beats github 5-2, github beats forgejo 4-3.
      ...
        contests won: forgejo 2, gitlab 1, github 2, sourcehut 3, discuss 2
      forgejo outranks sourcehut:
        strength 5: forgejo beats discuss 5-2, discuss beats sourcehut 5-2
        strength 4: sourcehut beats forgejo 4-3

A result can depend on several things, even if its winner stays the same. The old method *passes
over* an option if another one wins more contests.

| It depended on | When |
|-|-|
| unranked options | Counting them last changes who leads the old tally, or who wins by the Schulze method |
| circular preferences | A new winner lost a head-to-head contest, and makes up for it by a chain |
| listing order | Several options shared the old tally's lead, so the first one listed won |
| drawn contests | On the new counts, the old method passes over an unbeaten winner, or lets a loser share its lead |

## How sure it is
**Proved,** for any vote once it's parsed, and any tally that finishes:
- The new head-to-head counts follow the ballots, with unranked options equal and last.
- The winners are exactly those that the Schulze method defines, and there's at least one.
- An option that beats every other head to head wins alone.
- Reordering the ballots or the options never changes the set of winners.
- Two options that draw with each other, and have the same counts against the rest, win or lose together.
- A chain that's found is made of real victories, and no chain is stronger.
- `tally`'s report announces a tie as a tie, and otherwise names the sole winner. How a tie's names
  are joined, and the rest of the report, are only tested.

**Proved,** for any recount that finishes, taking the old module's counts and winner as given:
- A result counts as changed unless the old winner wins alone, and a change always has a cause.
- Each cause is blamed exactly when the table above says. A blamed circle has a winner on it, and
  draws are only blamed if an unbeaten winner drew a contest.
- If the old method passes over a winner on the new counts, a circle is blamed if that winner lost a
  contest, and draws if it didn't.
- The lost or drawn contest that's picked to explain a cause is one that a winner really lost or drew.
  It belongs to a winner that the old method passes over, if that cause fits such a winner.
- An option that beats every other, on both the old counts and the new, is unchanged and has no cause.
- Adding a recount to the summary counts it once: as changed or unchanged, as a tie if it is one, and
  in the row of each of its causes.

**Checked on every call:** a parsed vote has `discuss` and no option twice, the old module's counts
have a row for each option, its winner is the first leader by those counts, and the search for a
chain finds one where there is one.

**Only tested:**
- The Python module in legacy/, which parses every vote and gives the old results. No proof says
  that a parsed vote matches its file, or that nobody votes twice.
- Putting the results into sentences, tables and printed totals, and the commands that tie it all
  together. Their whole output is compared with that of a plain model, src/model.tests, on about
  2,000 votes with up to six options.
- That a chain that's shown is the shortest of the strongest.
- The generated votes.

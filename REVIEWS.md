# Reviews

## 2027-01-09, of ffc6567
**No bug found.** Tried on the built program:
- `tally`, `recount` and `decide` on 3,000 random votes and rules, against a model written for this
  review. They had shuffled and replaced ballots, blanks, ties, CR LF, retyped voters, and options
  such as `(sent` and `#1`. The headings, winners, causes, chain strengths and decisions all agreed.
- The edges of a date's form, leap days, years 0000 to 9999, and several ballots on one day.
- Bad UTF-8, NULs, color codes, two votes in one file, the rules and the vote swapped, `simulate`'s
  output as a vote, links, a pipe, a folder, a file name that isn't UTF-8, a full output device,
  stray Python modules and settings, and `simulate`'s numbers at zero and out of range.
- 20,000 ballots of 50 options, 2,000 of 200, 1,000 options, a 20 MB title, and 3,000 files at once.
  None took over 10 s.

### For the owner to decide
The tickets or NOTES.md allow each of these, but they could hurt. All but the last exit with 0 and no
warning. The votes have `options: a, b` unless they say otherwise.

1. **A mistyped year beats every later ballot.** With `ann: a (sent 2072-01-04)` and then
   `ann: b (sent 2027-01-06)`, `a` wins. No report says whose ballot was replaced. Should a future
   day be refused?
2. **In `tally` and `recount`, a voter counts twice if the new ballot's name differs a little.** With
   `ann: a (sent 2027-01-04)` and `ann (sent 2027-01-06): b`, the date becomes part of a second
   voter's name, and the result is a tie of two ballots. So it is for `O'Neil` and `O’Neil`, and for
   `Işık` and `IŞIK`. Only `decide` has a list of members to catch this. Should a name that holds
   `(sent` be refused?
3. **In `tally` and `recount`, two people whose names compare alike now lose a ballot.** With
   `Weiß: a (sent 2027-01-04)` and `Weiss: b (sent 2027-01-06)`, `b` wins on "1 ballot, and
   1 replaced". Without dates the file is refused. Should a replacement that's spelt differently be
   pointed out?
4. **Another name for `discuss` can undo a `needs`.** Take `options: amend, further-discussion` and
   `needs: amend 2/3`, with three ballots for `amend > further-discussion` and two the other way.
   `amend` is adopted, since it wins 5-0 against the added `discuss`, which nobody ranked. Should
   `decide` require that `discuss` is listed?
5. **A circle behind a past result isn't reported if only the old counts have it.** Take
   `options: a, b, c` and the ballots `a > b`, `b > c`, `c > a`, `b` and `b`. The old tally was a tie
   because of a circle, but `recount` blames only unranked options and listing order. SPEC.md asks
   which past results depended on circular preferences. Should this one count?
6. **A ballot can go missing unnoticed.** `#1: a` is a comment, so voters can't be numbered that way.
   And a file that's cut short in `ann: a = b` can be read as `ann: a`. Should a vote be able to say
   how many ballots it has?
7. **One voter can hold up the whole vote,** by sending two different ballots on their last day. That's
   the open question in NOTES.md.

## 2027-01-09, of fd0e5b1
**One small bug,** in reading names. This review looked where the one above didn't:
- Every sentence, table and chain of 6,741 changed votes from `simulate`, with up to 12 options,
  worked out again from the printed ballots. All were true, each chain was a shortest strongest one,
  and the totals of changed votes added up.
- 35 edges of a rules file, such as `666/1000` and `667/1000` on a 2-1 vote. All followed the ticket.
- 300,000 odd files without dates, read by the parser from before the last ticket and by today's.
  They accept the same files with the same ballots. Some mistakes are worded anew, on the same line.
- Unusual characters in names, notes and quotes among the ballots, UTF-16, and CR as the line end.
- Signals to the program, killing its Python process, 40 runs at once, closed streams, other locales,
  and running it through a link or without main.foreign. None gave a wrong answer or left a process.
- A million ballots (up to 48 s and 2.3 GB), a circle of 500 options (8 s), and 300,000 generated
  votes (34 s, in a steady 15 MB).

### Bug: some invisible characters still make a second voter
It's unlikely to happen by accident, and `decide` refuses these files, as the name isn't a member's.

    printf 'vote: T\noptions: a, b\nann: a\nann\u2065: a\nbo: b\n' > twice.vote      # in bash
    printf 'vote: T\noptions: a, b\nann: a\n\u2065# bo: b\n' > comment.vote
    printf 'vote: T\noptions: a, b\nann: a\n\u2065: b\n' > nameless.vote

**The right answer** is a mistake on line 4 of each, as there is with U+200B in place of U+2065.
NOTES.md says that two voters' names can't differ only in invisible characters, and that a line is a
mistake if they make it look like a comment or show no name. Unicode lists U+2065 as "default
ignorable", which means that it's to be shown as nothing.

**`tally` and `recount` count line 4,** with no warning. twice.vote gives `T (3 ballots)` and
`Winner: a`, where ann and bo alone would tie. The other two give a tie, where `a` would win.
U+FFF0 and U+E0080 do the same. In all, 3,769 of the 4,174 default ignorable code points make a new
name: U+2065, U+FFF0 to U+FFF8, and most of U+E0000 to U+E0FFF. So does the blank Braille cell, U+2800,
which isn't on that list but looks like a space.

### For the owner to decide
Each exits with 0 and no warning. The votes have `options: a, b`. The numbers go on from the list above.

8. **A note or a struck-out ballot can count as a voter.** `// ann: a`, `> ann: a` and `-ann: a` are
   each a ballot from someone other than `ann`, and `Result: a` or `Absent:` at the foot of a past
   vote is one too. With `ann: a`, `bo: b` and `Result: a`, the tie becomes a win for `a`, and
   `recount` calls it unchanged. Only `decide` catches this. Should the others take a list of members?
9. **More names compare alike than NOTES.md says.** It has look-alike letters differing, but `Li²` is
   taken for `Li2`, `Mª` for `Ma`, and `①` for `1`. So case 3 reaches `decide` too: if only `Li2` is a
   member, `Li²: b (sent 2027-01-06)` replaces `Li2: a (sent 2027-01-04)` and can get `b` adopted.
   And `options: x2, x²` is refused as a repeat. Should these differ, or NOTES.md say that they don't?
10. **Several members on one line lower the quorum.** `member: cy, di, ed` is one member, though
    `options:` takes such a list. Beside `member: ann` and `member: bo`, two ballots for `a` adopt it,
    with two of five people voting. The report says `Voted: 2 of 3` and `Absent: cy, di, ed`. It's
    only refused if one of the three votes. Should a comma in a member's name be a mistake?
11. **A vote that's named twice is recounted twice.** `recount votes/forge.vote votes/forge.vote`
    totals "2 votes: 2 changed", so overlapping patterns would inflate the totals. Should a repeat be
    pointed out?

Case 5 above was an open question until the ticket for `decide` settled it as the program behaves.

The ticket "Five ways to a wrong result with no warning" has since had the bug and cases 4, 8 and 10
fixed, along with the date in case 2. It settled the rest of case 2, and cases 1, 3, 7, 9 and 11, as the
program behaves.

# Reviews

## 2027-01-09, of ffc6567
**No bug found.** Tried on the built program:
- `tally`, `recount` and `decide` on 3,000 random votes and rules, against a model written for this
  review. They had shuffled and replaced ballots, blanks, ties, CR LF, retyped voters, and options
  such as `(sent` and `#1`. The headings, winners, causes, chain strengths and decisions all agreed.
- The edges of a date's form, leap days, years 0000 to 9999, and several ballots on one day.
- Bad UTF-8, NULs, color codes, two votes in one file, the rules and the vote swapped, `simulate`'s
  output as a vote, links, a pipe, a folder, a file name that isn't UTF-8, a full output device,
  stray Python modules and settings, and `simulate`'s numbers at zero and out of range.
- 20,000 ballots of 50 options, 2,000 of 200, 1,000 options, a 20 MB title, and 3,000 files at once.
  None took over 10 s.

### For the owner to decide
The tickets or NOTES.md allow each of these, but they could hurt. All but the last exit with 0 and no
warning. The votes have `options: a, b` unless they say otherwise.

1. **A mistyped year beats every later ballot.** With `ann: a (sent 2072-01-04)` and then
   `ann: b (sent 2027-01-06)`, `a` wins. No report says whose ballot was replaced. Should a future
   day be refused?
2. **In `tally` and `recount`, a voter counts twice if the new ballot's name differs a little.** With
   `ann: a (sent 2027-01-04)` and `ann (sent 2027-01-06): b`, the date becomes part of a second
   voter's name, and the result is a tie of two ballots. So it is for `O'Neil` and `O’Neil`, and for
   `Işık` and `IŞIK`. Only `decide` has a list of members to catch this. Should a name that holds
   `(sent` be refused?
3. **In `tally` and `recount`, two people whose names compare alike now lose a ballot.** With
   `Weiß: a (sent 2027-01-04)` and `Weiss: b (sent 2027-01-06)`, `b` wins on "1 ballot, and
   1 replaced". Without dates the file is refused. Should a replacement that's spelt differently be
   pointed out?
4. **Another name for `discuss` can undo a `needs`.** Take `options: amend, further-discussion` and
   `needs: amend 2/3`, with three ballots for `amend > further-discussion` and two the other way.
   `amend` is adopted, since it wins 5-0 against the added `discuss`, which nobody ranked. Should
   `decide` require that `discuss` is listed?
5. **A circle behind a past result isn't reported if only the old counts have it.** Take
   `options: a, b, c` and the ballots `a > b`, `b > c`, `c > a`, `b` and `b`. The old tally was a tie
   because of a circle, but `recount` blames only unranked options and listing order. SPEC.md asks
   which past results depended on circular preferences. Should this one count?
6. **A ballot can go missing unnoticed.** `#1: a` is a comment, so voters can't be numbered that way.
   And a file that's cut short in `ann: a = b` can be read as `ann: a`. Should a vote be able to say
   how many ballots it has?
7. **One voter can hold up the whole vote,** by sending two different ballots on their last day. That's
   the open question in NOTES.md.

# Reviews

The owner has decided cases 1 to 11 below. Cases 7, 9, 10 and 11 were fixed, README.md now shows the way
around 5 and 8, and the rest stay as the program answers them.

## 2027-01-08, at 9a2aa96: no bug found

### What I tried
- 20,000 random journals through the built command, against a separate model of the rules in README.md
  and NOTES.md. They had every kind of event, up to six funds, many ties, large amounts, names such as
  `from` and `excludes`, and each line ending. 6,596 closed, and 1,060 ended in a refusal for giving the
  owner back too much. Every figure, routing, revision and refused line agreed.
- Odd amounts and percentages, amounts at and past the limit, control characters, non-breaking spaces,
  UTF-16, an empty journal, two contracts in one, a link, a full disk, and the report as input.
- A new project that adds the library, with empty fund names, a copied account, a contract that's
  changed after the account opens, and refused calls.
- Size. 200,000 awards and a closeout took 0.5 s, and 100,000 costs with 20 funds took 0.3 s and
  283 MB. 20,000 approvals at the very end took 38 s, which is the slowness that the owner has accepted.

### For the owner to decide
These follow the written rules, but could cost someone money without a warning. Each journal begins
`contract fee 4% contractor_share 25%`, and "price" is the owner's final price.

1. **A cost that names a fund which excludes its cause is charged to another fund.** This is the open
   question in NOTES.md. With `fund design 100 excludes weather`, `fund general 200` and
   `cost storm 60 weather from design`, general pays 60.00, and nothing in the report shows that design
   was named. Should it be refused, or its row marked?
2. **Naming a fund can change the price,** though never the ceiling or the fee. With
   `fund design 100 excludes weather`, `fund general 100`, `cost gap 100 design_gap`,
   `cost storm 100 weather` and `close final`, nothing is absorbed and the price is 208.00. Add
   `from general` to gap, and the contractor absorbs 100.00 while design stays full, and the price is
   133.00. Listing general first does the same. Is that what a signed request should mean?
3. **A close can't be taken back, and doesn't warn of savings that could have been released.** With
   `budget steel 1,000`, `fund a 0`, `award steel 900`, `cost storm 100 weather` and `close final`, the
   contractor absorbs 100.00 while 100.00 is shared. A later release is refused. In a journal it can be
   written in above the close, but a program has to enter the job again.
4. **The closeout's fixed order can repay less than the funds could.** With `budget a 1,000`,
   `fund one 0 excludes rework`, `fund two 0 excludes weather`, `award a 800`, `cost storm 100 weather`,
   `cost clash 100 design_gap`, a release of 100 from buyout to each fund, and `close final`, fund one
   repays clash. The contractor absorbs storm while two keeps 100.00, though two could have repaid clash
   and one storm.
5. **The refusal to give the owner back too much also stops a default early in a job.** With
   `budget steel 900` and `award steel 1,000`, `credit gone 1,000 sub_default from steel` is refused. It's
   accepted once the owner has paid 100 for any other work. README.md shows the way around it, by two
   credits, only for an approved cancellation.
6. **A journal that's cut short is read as whole.** If `award steel 930,000` is cut to `award steel 930`
   with no line end, a line of 900,000 shows a saving of 899,070.00, with exit code 0. Should a last line
   without an end get a warning?

The owner has already settled two other gaps that README.md names, and both behave as it says:
- With `budget steel 900`, `budget roof 500`, `award roof 500`, `award steel 1,000` and
  `credit cancel 1,000 approved_scope from steel`, the owner pays 400.00 for a roof of 500.00.
- With `budget steel 900`, `award steel 900`, `credit canopy 100 unapproved_scope from steel` and
  `cost sign 100 unapproved_scope`, the owner pays for the sign without approving it. The price is
  936.00, and without the sign it's 836.00.

## 2027-01-08, at e638733: no bug found

### What I tried
I looked where the review above didn't.
- Whether the rules themselves can be gamed. I ran 8,000 random closed jobs through the built command,
  each against ten small variations of itself. An extra overrun never helped the contractor or lowered
  the price, and an extra saving never hurt the contractor or raised it. Splitting a cost didn't change
  the price, and neither did a cost of 0. Reclassifying there and back changed nothing, and it made no
  difference which side of the close it came on. A cost and an equal credit for the same cause did
  change the final figures, 13 times. See case 7.
- Input and output. A pipe that stalled for two minutes at either end, a named pipe, non-blocking and
  closed streams, a signal while reading or writing, a limit on file size, a folder, odd paths, and the
  report appended to its own journal. Each gave the whole report or an exit code other than 0.
- Names in Japanese, Persian and Hebrew, and with accents, emoji, terminal escapes and invisible marks.
- Another project that adds the library, reads its numbers from text, asks for a statement as it goes
  through 40,000 entries, and reclassifies copies of one account in eight tasks at once. Its
  `stet test`, `stet release` and `stet prove deps` passed.
- Other large jobs. 200,000 credits or settlements took under 0.5 s, and 100,000 costs that were each
  approved 100 entries later took 1.4 s, as did 500 reclassifications in a closed job of 5,000. Memory
  grows with funds times entries: 20,000 costs took 216 MB with 50 funds, and 798 MB with 200.

### For the owner to decide
These too follow the written rules. They're numbered on from those above, and begin with the same line.

7. **With a savings fund, a credit and its replacement can move money out of a narrow fund.** Take
   `budget steel 900`, `fund design 100 excludes weather`, `fund general 0`, `savings to general`,
   `award steel 900`, `cost storm 100 weather` and `close final`. The contractor absorbs the storm, and
   the price is 965.00. Before the storm, add `credit gone 100 sub_default from steel` and
   `cost redo 100 sub_default`, which together cost nothing. The credit tops up general, design pays
   for redo, and general then pays for the storm. The price is 1,040.00, and design, which excludes
   weather, is empty. With those two lines swapped, it's 965.00 again. Should an overrun first take
   back what its own risk put in the savings fund?
8. **The contractor keeps a share on a cancelled award that came in under budget.** With
   `budget steel 900`, `award steel 600`, `credit cancel 600 approved_scope from steel` and
   `close final`, nothing is built and the price is 87.00: a share of 75.00 and a fee of 12.00. If the
   credit is `unapproved_scope`, the share is still 75.00. Adding `reclassify steel approved_scope` to
   the first journal brings the price to 0.00, but README.md only shows how to cancel an award that ran
   over. Should it show this too?
9. **A revision can show no change when it changes the final price.** With `budget a 1,000`,
   `fund general 0 excludes rework`, `savings to general`, `cost storm 100 weather` and `award a 900`,
   `reclassify storm rework` prints 0.00 for every change, and lists no entry. But the fund will no
   longer repay the contractor 100.00, so after `close final` the price is 965.00 and not 1,040.00.
   Should a revision also print what funds would repay at closeout?
10. **A refund on a cost or a settled allowance has no entry of its own.** After `fund g 100` and
    `cost storm 100 weather`, `credit insurance 60 weather from storm` is refused, since a credit has
    to come off an award. It has to be charged to an unrelated subcontract, or the cost's line has to be
    edited, which a program can do only by entering the job again. Should a credit be able to name these?
11. **An invisible character gets a repeated entry past the check on names.** If
    `cost storm 30 weather` is there twice, and one name ends in U+200E or U+200B, as pasted text can,
    both are charged. The report has two rows that look the same. Should such a name be refused?

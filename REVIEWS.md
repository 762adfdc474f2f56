# Reviews

## 2027-01-08, at 9a2aa96: no bug found

### What I tried
- 20,000 random journals through the built command, against a separate model of the rules in README.md
  and NOTES.md. They had every kind of event, up to six funds, many ties, large amounts, names such as
  `from` and `excludes`, and each line ending. 6,596 closed, and 1,060 ended in a refusal for giving the
  owner back too much. Every figure, routing, revision and refused line agreed.
- Odd amounts and percentages, amounts at and past the limit, control characters, non-breaking spaces,
  UTF-16, an empty journal, two contracts in one, a link, a full disk, and the report as input.
- A new project that adds the library, with empty fund names, a copied account, a contract that's
  changed after the account opens, and refused calls.
- Size. 200,000 awards and a closeout took 0.5 s, and 100,000 costs with 20 funds took 0.3 s and
  283 MB. 20,000 approvals at the very end took 38 s, which is the slowness that the owner has accepted.

### For the owner to decide
These follow the written rules, but could cost someone money without a warning. Each journal begins
`contract fee 4% contractor_share 25%`, and "price" is the owner's final price.

1. **A cost that names a fund which excludes its cause is charged to another fund.** This is the open
   question in NOTES.md. With `fund design 100 excludes weather`, `fund general 200` and
   `cost storm 60 weather from design`, general pays 60.00, and nothing in the report shows that design
   was named. Should it be refused, or its row marked?
2. **Naming a fund can change the price,** though never the ceiling or the fee. With
   `fund design 100 excludes weather`, `fund general 100`, `cost gap 100 design_gap`,
   `cost storm 100 weather` and `close final`, nothing is absorbed and the price is 208.00. Add
   `from general` to gap, and the contractor absorbs 100.00 while design stays full, and the price is
   133.00. Listing general first does the same. Is that what a signed request should mean?
3. **A close can't be taken back, and doesn't warn of savings that could have been released.** With
   `budget steel 1,000`, `fund a 0`, `award steel 900`, `cost storm 100 weather` and `close final`, the
   contractor absorbs 100.00 while 100.00 is shared. A later release is refused. In a journal it can be
   written in above the close, but a program has to enter the job again.
4. **The closeout's fixed order can repay less than the funds could.** With `budget a 1,000`,
   `fund one 0 excludes rework`, `fund two 0 excludes weather`, `award a 800`, `cost storm 100 weather`,
   `cost clash 100 design_gap`, a release of 100 from buyout to each fund, and `close final`, fund one
   repays clash. The contractor absorbs storm while two keeps 100.00, though two could have repaid clash
   and one storm.
5. **The refusal to give the owner back too much also stops a default early in a job.** With
   `budget steel 900` and `award steel 1,000`, `credit gone 1,000 sub_default from steel` is refused. It's
   accepted once the owner has paid 100 for any other work. README.md shows the way around it, by two
   credits, only for an approved cancellation.
6. **A journal that's cut short is read as whole.** If `award steel 930,000` is cut to `award steel 930`
   with no line end, a line of 900,000 shows a saving of 899,070.00, with exit code 0. Should a last line
   without an end get a warning?

The owner has already settled two other gaps that README.md names, and both behave as it says:
- With `budget steel 900`, `budget roof 500`, `award roof 500`, `award steel 1,000` and
  `credit cancel 1,000 approved_scope from steel`, the owner pays 400.00 for a roof of 500.00.
- With `budget steel 900`, `award steel 900`, `credit canopy 100 unapproved_scope from steel` and
  `cost sign 100 unapproved_scope`, the owner pays for the sign without approving it. The price is
  936.00, and without the sign it's 836.00.

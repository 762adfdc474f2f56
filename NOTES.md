# Notes

## Open questions for the owner
- Should rule 16 also cover a saving that repays the savings fund for a draw? It's taken to mean one
  that counts wholly as "Savings in", since an overrun takes back only those. So with `fund design 100`,
  `fund general 100`, `savings to general` and `cost a 100 rework from general`, a saving of 100 for
  rework repays general, and a new cost of 100 for rework falls on design unless it too names general.

## Rules that must always hold
1. The ceiling moves only for approved scope changes and settled allowances.
2. No contingency fund goes below zero.
3. No contingency fund pays for a cause that it excludes, even if the cost names that fund.
4. Owner payments and costs absorbed by the contractor account for every cent spent.
5. The owner never pays more than the ceiling, and the two shares add up to the savings.
6. After a cause is reclassified, the account is as if that cause had been entered from the start.
7. An entry that's refused changes nothing.
8. Savings that were set aside never pay for another cause, unless they're released into a fund. Work
   dropped without approval can't be released.
9. Each figure in the report is the library's, and the printed parts add up to their totals.
10. Neither the contractor nor a fund is left paying for a cause while savings from that same cause
    are set aside.
11. Entering unapproved scope, over or under budget, never changes a fund or the contractor's share of
    the savings.
12. In a closed job, the contractor absorbs nothing for a risk while a fund that covers it has money
    left, even after a reclassification.
13. Entering a transfer or a release never changes the ceiling, what's absorbed, the savings or either
    share.
14. Closing repays exactly the amount forecast just before it, and never moves the ceiling or the fee.
15. Naming a fund never moves the ceiling or the fee.
16. A saving that goes wholly into the savings fund, followed at once by an equal overrun for that
    risk, leaves every fund and what's absorbed as they were.
17. No entry is credited for more than its amount.

## Other rules
- The fee is rounded once, on the total, to the nearest cent, and a half goes up.
- The contractor's share of the savings is rounded down, so the owner gets an odd cent.
- An award counts as spent in full. There are no progress payments or retainage.
- A budget line is awarded once, and an allowance is settled once. A settlement has no cause to change.
- Budget lines, allowances, costs, credits, transfers, releases and the closeout share one set of
  names, in which case matters. Funds have a set of their own.
- An entry keeps its place when it's reclassified or approved. To withdraw an approval, reclassify it.
- A cost's fund has to be one of the contract's, even while the cost is a scope change. No event
  changes or removes it. To correct it, edit the cost's line in the journal.
- A cost may name a fund that excludes its cause, and the report doesn't flag it. The name counts again
  if the cost is reclassified to a risk that the fund covers.
- A transfer, a release or a closeout can't be approved or reclassified. It keeps its place in a
  replay, and a transfer or a release asks again for its whole amount.
- A transfer or a release is never refused because its source holds too little, or nothing.
- The refusal to close names the contract's first unawarded budget line, or else its first unsettled
  allowance.
- A closed job refuses a new entry for being closed, whatever else the library would object to.
- No event changes an entry's amount. To correct one, edit its line in the journal.
- A credit's cause doesn't change when the cause of the entry that it came off does.
- A credit from anything but an award, a cost or a settled allowance is refused, and the refusal names
  it. For a budget line, it says that the line hasn't been awarded.
- An entry or a new cause is refused if, at any point, the owner would have paid less than nothing.
- A journal's lines end in LF, CR LF or CR. A line with another kind of break in it, such as U+2028, is
  refused, since editors disagree on where it ends.
- The last line needs no line end, so a journal that's cut short is read as if it were whole.
- An amount has no sign, at most two places, and commas only between thousands. It may begin with $.
- A percentage is from 0% to 100%, with at most four places.
- All of an account's amounts together may be at most 10^16 dollars, so that its totals fit in 64 bits.
  A credit adds to that sum, as a cost does. So does all that a transfer or a release asks for, however
  little it moves. Closing adds nothing.

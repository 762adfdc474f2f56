# Notes

## Rules that must always hold
1. The ceiling and the fee move only for approved scope changes and settled allowances, whichever
   funds the costs name.
2. No contingency fund goes below zero, or pays for a cause that it excludes, even if the cost names it.
3. Owner payments and costs absorbed by the contractor account for every cent spent.
4. The owner never pays more than the ceiling, and the two shares add up to the savings.
5. After a cause is reclassified, the account is as if that cause had been entered from the start.
6. An entry that's refused changes nothing.
7. Savings that were set aside never pay for another cause, unless they're released into a fund. Work
   dropped without approval can't be released.
8. Neither the contractor nor a fund is left paying for a cause while savings from that same cause
   are set aside.
9. A saving that counts wholly as "Savings in", followed at once by an equal overrun for that risk,
   leaves every fund and what's absorbed as they were.
10. Entering unapproved scope, over or under budget, never changes a fund or the contractor's share of
    the savings.
11. No entry is credited for more than its amount.
12. Entering a transfer or a release never changes what's absorbed, the savings or either share.
13. Closing repays exactly the amount forecast just before it. In a closed job, the contractor absorbs
    nothing for a risk while a fund that covers it has money left, even after a reclassification.
14. Each figure in the report is the library's, and the printed parts add up to their totals.

## Other rules
- The fee is rounded once, on the total, and half a cent goes up.
- An award counts as spent in full. There are no progress payments or retainage.
- Budget lines, allowances, costs, credits, transfers, releases and the closeout share one set of
  names, in which case matters. Funds have a set of their own.
- A settlement, a transfer, a release or a closeout has no cause, so it can't be approved or
  reclassified. To withdraw an approval, reclassify the entry.
- Every entry keeps its place in a replay, where a transfer or a release asks again for its whole amount.
- A credit's cause doesn't change when the cause of the entry that it came off does.
- No event changes an entry's amount or a cost's fund. To correct either, edit its line in the journal.
- A cost's fund has to be one of the contract's, even while the cost is a scope change. It may be one
  that excludes the cost's cause, and the report doesn't flag that. The name counts again if the cost
  is reclassified to a risk that the fund covers.
- An entry or a new cause is refused if, at any point, the owner would have paid less than nothing.
- The refusal to close names the contract's first unawarded budget line, or else its first unsettled
  allowance.
- A closed job refuses a new entry for being closed, whatever else the library would object to.
- The refusal of a credit from something that can't be credited names that thing. For a budget line,
  it says that the line hasn't been awarded.
- A journal's lines end in LF, CR LF or CR. A line with another kind of break in it, such as U+2028, is
  refused, since editors disagree on where it ends.
- The first line that has such a break or isn't UTF-8 is refused ahead of any other mistake, even an
  earlier one. Otherwise the first line with a mistake is refused.
- An amount has no sign, at most two places, and commas only between thousands. It may begin with $.
- A percentage is from 0% to 100%, with at most four places.
- Toward the limit of 10^16 dollars on all of an account's amounts, a credit counts as a cost does. So
  does all that a transfer or a release asks for, however little it moves. Closing adds nothing.

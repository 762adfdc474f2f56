# Guaranteed Maximum Price Account

A contractor promises that a building will cost no more than a ceiling, and shares any savings with
the owner. This program keeps the account of such a job. It works out who must bear each difference
from the budget, and what the owner will pay. If the parties later agree that a cost had another cause,
it works the job out again and reports the new ceiling, fee and savings. It's a library, with a small
command that drives it.

## A first job

The command reads a *journal*, which is a text file that gives the contract and then what happened on
the job. Run this in the project's folder, to build the command and give it a short journal:

```sh
stet build
tmp/main <<END
contract fee 4% contractor_share 25%
budget steel 900
allowance stone 100
fund general 100 excludes rework

award steel 860
settle stone 150
cost storm 60 weather
cost repour 20 rework
END
```

The command prints this report:

```text
Entry   Cause       Spent  Difference  Borne by
steel   buyout     860.00      -40.00  savings -40.00
stone   allowance  150.00       50.00  ceiling 50.00
storm   weather     60.00       60.00  general fund 60.00
repour  rework      20.00       20.00  contractor 20.00

Fund     Opening  Savings in  Moved  Drawn  Balance
general   100.00        0.00   0.00  60.00    40.00

Ceiling                                     1,196.00
  As signed                                 1,144.00
  Approved scope changes                        0.00
  Settled allowances                           50.00
  Fee on those changes                          2.00

Spent                                       1,090.00
  Paid by the owner                         1,070.00
  Absorbed by the contractor                   20.00
    of which unapproved scope                   0.00
    of which funds would repay at closeout      0.00

Savings, if the rest goes to budget            80.00
  Owner's share                                60.00
    of which dropped without approval           0.00
  Contractor's share                           20.00

Owner's final price, on the same basis      1,136.00
  Costs so far                              1,070.00
  Still to award or settle                      0.00
  Fee                                          46.00
  Contractor's share of savings                20.00
```

The steel cost 40.00 less than its budget, which is a saving. The stone's price in the contract was
only a guess, so its extra 50.00 raises the ceiling. The general fund pays for the storm. It doesn't
pay for rework, so the contractor absorbs the repour. The owner pays 1,136.00, which is the ceiling less
the owner's share of the savings.

For a larger job, run `tmp/main examples/clinic.gmp`. That reads [clinic.gmp](examples/clinic.gmp), and
prints [clinic.txt](examples/clinic.txt), which begins with what a change of cause did.

## The words

The contract has these parts:

- A *budget line* is the estimate for one part of the work, such as the steel.
- An *allowance* is a placeholder for something that the owner hasn't chosen yet.
- A *fund* is contingency, which is money inside the ceiling that's kept for things that go wrong. The
  contract may make one fund the *savings fund*, so that savings top it up.
- The *fee* is what the contractor earns, as a percentage of the budget, allowances and funds.
- The *ceiling* is the total of all those, and is the most that the owner will pay.

These things happen on the job, and each makes an *entry* in the account:

- An *award* hires a subcontractor for a budget line, at a real price.
- A *settlement* replaces an allowance with its real price.
- A *cost* is spending that the budget has no line for.
- A *credit* takes money off an award, a cost or a settled allowance, as a refund does.
- A *transfer* moves money from one fund to another, and a *release* moves savings into a fund.
- The *closeout* ends the job, and has the funds repay the contractor what they can.

The rules use these words too:

- An entry's *difference* is what it spent, less the estimate that it replaces, if any. It's an
  *overrun* if that's over budget, and a *saving* if it's under.
- An award, a cost or a credit has a *cause*. That's either a change of *scope*, which is work that's
  added or dropped with or without the owner's approval, or a *risk* that the contractor took on, such
  as the weather. The risk `buyout` means that a subcontract's price differs from its estimate.
- An entry's *routing* says who bears its difference, and the report shows it under "Borne by". A fund
  is *drawn* on when it pays, and the contractor *absorbs* what nobody else pays.
- A saving is *set aside* when it's kept for later overruns that have the same cause.
- To *reclassify* an entry is to give it a new cause. The account then *replays* the entries from that
  one on, and reports what changed in a *revision*.

## The journal

The command reads the file that you name, or else standard input. It prints each revision, who bore
each entry, the funds and a statement of the totals. It exits with 1 for a mistake in the journal,
naming the line, with 2 for a wrong option or a file that it can't read, and with 3 if output was lost.

A journal has the `contract` line, then the contract's other terms, and then events in the order that
they happened. A name is one word. A word that begins with `#` starts a comment.

| Term | Meaning |
|-|-|
| `contract fee 4% contractor_share 25%` | The fee, and the contractor's share of the savings |
| `budget steel 900,000` | A line of the original budget |
| `allowance stone 150,000` | A placeholder |
| `fund general 120,000 excludes rework negligence` | A contingency fund. `excludes` is optional |
| `savings to general` | Optional: savings top up this fund |

| Event | Meaning |
|-|-|
| `award steel 930,000 escalation` | A budget line's subcontract. With no cause, it's `buyout` |
| `settle stone 172,500` | An allowance's real price |
| `cost generator 64,000.50 unapproved_scope` | A later cost |
| `cost clash 6,000 design_gap from general` | A later cost that names the fund to pay it first |
| `credit no-canopy 25,000 approved_scope from steel` | An amount taken off an award, a cost or a settled allowance |
| `transfer top-up 20,000 from design to general` | Moves money between two different funds |
| `release spare 30,000 from buyout to general` | Moves savings that are set aside from a risk into a fund |
| `close final` | The final reconciliation |
| `approve generator` | The owner approves a scope change |
| `reclassify steel design_gap` | A new cause for an award, a cost or a credit |

The last line needs no line end. That has a limit: a journal that's cut short is read as if it were
whole. If `award steel 930,000` is cut to `award steel 930`, the report shows a large saving, and
there's no warning.

Outside a comment, a line is refused if it has an invisible character, one that Unicode calls default
ignorable, and the refusal gives the first one's code, as in "U+200E". U+200C, U+200D and variation
selectors are allowed, since real names need them, and so is a byte order mark that starts the journal.
That has a limit: those characters, and letters that look alike, still make different names. And the
library takes other programs' names as they're given.

## Who bears a difference

The *risks* are `buyout`, `design_gap`, `site_condition`, `weather`, `escalation`, `sub_default`,
`rework` and `negligence`. A fund pays for every risk that it doesn't exclude.

| Cause | Over budget | Under budget |
|-|-|-|
| `approved_scope`, or a settled allowance | The ceiling rises | The ceiling falls |
| `unapproved_scope` | It first uses what's still set aside from unapproved scope, and the contractor absorbs the rest | It repays what the contractor absorbed for unapproved scope, and the rest is set aside |
| A risk | It first uses what's still set aside from that risk, or takes back what that risk still has in the savings fund. Then any fund that it names pays, then the others in order, and the contractor absorbs the rest | It repays what the contractor, and then the funds from last to first, paid for that risk. The rest tops up the savings fund if that fund covers the risk, or else is set aside for that risk |

The ceiling is the budget, allowances and contingency, moved as above, plus the fee on that total.
The savings are what's left in the funds, and what's still set aside. In an entry's routing, the
savings part is negative for what it sets aside, and positive for what it uses.

An overrun takes back what its risk has put in the savings fund and not yet taken back, as far as that
fund's balance goes. "Borne by" counts that in the savings fund's part. It lowers "Savings in", and
isn't "Drawn", so a later saving doesn't repay it but tops the fund up again. That has a limit: savings
that the fund has spent or transferred can't be taken back while it's empty. Then the overrun falls on
the other funds and the contractor, as any other does. The closeout takes nothing back.

Unless a cost names one, funds pay in the order that they're listed, so list narrow funds first.
Otherwise a general fund can run out while a narrower one is still full.

A saving never repays another risk. What's left after it repays its own reaches another risk's later
costs only through the savings fund or a release. So a job can end with both absorbed costs and shared savings.

Unapproved scope is netted over the whole job, and "of which unapproved scope" is what the contractor
still absorbs for it. That has a limit: a credit isn't matched to a particular extra, so dropped work
offsets any unapproved extra until the owner approves one of them.

What's set aside from unapproved scope counts as savings, but it's all the owner's. It's `dropped` in
the library's statement, and "of which dropped without approval" in the report. The contractor's share
is its rate on the other savings.

A credit has its own cause, and is borne by the table whatever entry it comes off, and whatever fund
that entry named. An entry's credits can't come to more than its amount, which for an award or an
allowance is its real price. Give a plain refund on an allowance the cause `approved_scope`, so that
it's all the owner's. With a risk as its cause, it would repay that risk or be shared as savings.

An approved credit lowers the ceiling by its whole amount, even if the contractor absorbed part of that
work. A credit is refused if it would give the owner back more than the owner has paid. And a credit
leaves the award's own overrun or saving with the award's cause. So to take a whole award back, whether
it came in over or under budget, reclassify it to the credit's cause, and then credit its whole price.
This cancels one, and leaves a ceiling and a price of 0.00:

    budget steel 900
    award steel 600
    reclassify steel approved_scope               # ceiling -300.00
    credit cancel 600 approved_scope from steel   # ceiling -600.00

And this replaces a subcontractor that defaults:

    budget steel 900
    award steel 1,000
    reclassify steel sub_default                  # contractor 100.00
    credit gone 1,000 sub_default from steel      # savings -900.00; contractor -100.00
    cost redo 1,000 sub_default                   # savings 900.00; contractor 100.00

## Naming a fund

A cost that ends with `from FUND` draws on that fund ahead of the others, as far as its balance goes.
Savings from the cost's own risk still come first, whether they're set aside or in the savings fund.
The other funds pay the rest in their listed order, and the contractor absorbs what's left. A named
fund that holds too little is no reason to refuse the cost, and its row isn't marked "short". A fund
that excludes the cost's risk pays nothing, even if it's named. A fund that the contract doesn't have
is refused, and an award, a settlement or a credit can't name one.

The cost keeps its fund through every approval, reclassification and replay, but the name has no effect
while the cost is a scope change. It affects only that cost's draw. Later savings, the closeout, its
forecast and "Borne by" all go by the listed order.

## Moving contingency

A transfer or a release moves its amount, or all that its source holds at that point if that's less.
Then its row in the entry table ends as in "(50.00 short)". A new cause for an earlier entry may create
or remove a shortfall. Its routing is positive for whoever gives, and negative for whoever receives.

A release may go to a fund that excludes its risk. What's released no longer offsets that risk's later
overruns. Work dropped without approval can't be released.

Moved money takes the terms of the fund that it joins, and pays later costs as usual. It repays
nobody until closeout, and a later saving still repays the fund that paid. In the funds table, "Moved"
is the net of these entries, and "Drawn" leaves them out.

## Closing the job

At `close`, the funds repay what the contractor still absorbs for each risk, taking the risks in the
order given above. For each, the funds that cover it pay in their listed order, as far as their
balances go. The owner pays for those draws, and "Drawn" includes them. Unapproved scope isn't repaid,
and what's set aside isn't touched, so release any savings that should pay before you close. What's
left is split as before, and the statement calls it "Final savings".

That has a limit: the fixed order can repay less than the funds could. Say that the contractor absorbs
100 for `design_gap` and 100 for `weather`. Two funds hold 100 each, and the second excludes `weather`.
The first fund repays `design_gap`, so nothing repays `weather`, and the second stays full. A transfer
of 100 from the second fund to the first, before the close, gets both repaid.

Until the job closes, "of which funds would repay at closeout" is what closing would repay from
today's balances. It's `repayable` in the library's statement, and no other figure anticipates it. So a
new cause can change the final price through that alone, and every revision has the row "Funds would
repay at closeout".

Closing is refused while a budget line is unawarded or an allowance is unsettled. After it, every
event is refused except `approve` and `reclassify`, which replay the closeout too.

## The library

In your own project, run `stet add DIR builders/gmp`, where DIR is this folder and `builders` is any
scope that you like. Then write `import builders/gmp`. [gmp.stet](gmp.stet) lists what that gives you,
and the code is in src/gmp/. It does no input or output.

Draw up a `Contract`, open an `Account` on it, and call `award`, `settle`, `add_cost`, `add_credit`,
`transfer`, `release`, `close`, `approve`, `reclassify` and `statement`. A call that's turned down
fails with a `Refusal`. The account's `ledger` gives each entry's `routing` and `shortfall`, and whether
the job `is_closed`. The funds are in `ledger.position()`, and each has `moved` and `drawn()`.

To name a cost's fund, call `add_cost(name, amount, cause, from: "general")`. Its entry in
`ledger.changes` then has that fund's place in `contract.funds` as its `fund`, which is otherwise none.
`add_credit(name, amount, cause, "storm")` takes a credit off the award, cost or settled allowance of
that name, which is then its entry's `credit_from`.
[examples/library.stet](examples/library.stet) is a short program to start from, once its import has
your scope.

## What's proved

`stet prove` proves the rules below of the library, for every contract and every sequence of calls. A
rule about one call or one type is a claim beside its code. The others are in four files:

- [routing_rules.stet](src/gmp/routing_rules.stet) says who bears one entry.
- [routing_harms.stet](src/gmp/routing_harms.stet) says what no entry may do.
- [statement_rules.stet](src/gmp/statement_rules.stet) says what one entry does to the statement.
- [account_rules.stet](src/gmp/account_rules.stet) has the rules about a whole job.

This is what they come to:

- **The ceiling.** Before the fee, it's the signed total plus the differences of approved scope
  changes and settled allowances. No other entry moves the ceiling or the fee.
- **The funds.** None goes below zero, or pays for a risk that it excludes, or for scope or an
  allowance. They keep the contract's terms and order. A saving may repay any of them, but tops up only
  the contract's savings fund.
- **Every cent.** What the owner pays and what the contractor absorbs add up to every cent entered as
  spent, and neither is negative. The parts of each entry's routing add up to its difference.
- **Who bears a difference.** Each award, settlement, cost and credit follows the table above, to the
  cent. So a saving repays only what was paid for its own cause, and savings that were set aside never
  pay for another cause unless they're released. An overrun repays nobody, and a saving charges nobody.
  The fee is apart from this: it rises and falls with the ceiling.
- **A saving and an equal overrun.** Say that a saving has nobody to repay, so that it all tops up the
  savings fund or is all set aside. If the next entry is an equal overrun for that risk, every fund and
  what's absorbed are as they were before the two, whichever fund the overrun names.
- **Naming a fund.** After the risk's own savings, the named fund pays as far as its balance goes, or
  nothing if it excludes the risk. The entry keeps its fund through every new cause. Naming a fund never
  moves the ceiling or the fee. When the cost is entered, the only figure in the statement that the name
  can change is what funds would repay at closeout. But later entries may be borne differently, so in
  the end it can change what the contractor absorbs, the savings and the owner's final price.
- **Netting.** Neither the contractor nor a fund is left paying for a cause while savings from it are
  set aside. For unapproved scope, and for each risk that no savings fund covers, the contractor and
  the funds together bear just the net overrun, and just the net saving is set aside. What a release
  moves counts here as an overrun for its risk. The order of the entries can change how much a release
  moves, and how much of a risk falls on the contractor and not on a fund.
- **Credits.** A credit comes only off an award, a cost or a settled allowance, and no entry's credits
  come to more than its amount.
- **A transfer or a release.** It moves its amount or all that its source holds, whichever is less, and
  its `shortfall` is the rest. It changes nothing in the statement but what funds would repay at
  closeout. It never takes work that was dropped without approval.
- **The closeout.** The funds repay the risks in the order that `Risk` lists them, each fund in its
  turn, and leave unapproved scope and what's set aside alone. They repay exactly what the statement
  forecast just before, and the owner pays for that out of the savings. In a closed job, even after a
  reclassification, the contractor absorbs nothing for a risk while a fund that covers it has money,
  the forecast is 0, and nothing is left to award or settle.
- **The fee and the split.** The fee is the contract's rate on the ceiling before the fee, to the
  nearest cent. The contractor's share is its rate on the savings other than work dropped without
  approval, rounded down, and the owner has the rest. Entering unapproved scope never changes that
  share, or a fund. An overrun never adds to the savings, and the owner's final price is at most the
  ceiling.
- **A reclassification or an approval.** Afterward, every balance is what it would have been with that
  cause from the start. Its `Revision` has the old and new causes and statements, and lists exactly
  the entries that are now borne differently, in order.
- **What's accepted.** A refused call changes nothing. A contract's term or an entry is refused in the
  cases below. The only other case is a credit for more than the owner has paid, which may be refused.
  - The job is closed, or all the amounts together would be over 10^16 dollars.
  - Its name is taken, or it names a fund that the contract doesn't have.
  - It awards or settles something that the contract doesn't have, or does so a second time.
  - It's a credit that the rule on credits above doesn't allow.
  - It names a second savings fund, or transfers from a fund to itself.
  - It closes the job before everything is awarded and settled.
- **No overflow.** No call on a `Contract` or an `Account` can overflow or otherwise panic, short of
  running out of memory. But a caller that makes a negative `Amount`, or a `Percent` outside 0 to 100,
  panics before the call, so test an outside number with `Amount.of` or `Percent.of`.

The proofs stop at the library's calls. They say nothing of the journal or the report, or of time and
memory. Whether an entry's cause is the true one is up to whoever enters it.

## What's only tested

`stet test --scripts` runs the tests. Many of them use jobs that are drawn at random, and the cases that
were worked by hand are in src/cases/, with a file for each group of rules.

- Which approvals and new causes are accepted is only tested. So is whether a credit for more than the
  owner has paid is accepted, and which `Refusal` a call gets. A slow model checks these for an account,
  along with every statement, routing and revision. It draws jobs of 32 events, with up to four funds,
  rates to four places and amounts up to the limit, and some go on to close. Examples check a
  contract's refusals.
- A test checks that `Risk` lists the risks in the order given above.
- Reading the journal is only tested. On the same drawn jobs, it has to give the account that the
  library's calls give, or name the line that the library refuses. Drawn cases check line endings,
  invisible characters and bytes that aren't UTF-8, and examples check malformed lines.
- The report is only tested. On those jobs, each figure that the command prints has to be the
  library's, under the right label, and the printed parts have to add up to their totals. Examples
  check the layout, the exit codes and the first job on this page.
- A script checks that another project can add the library and call it.

The command's own arithmetic and indexes are checked at run time. So are the `require` lines of the
library's other types, such as `Ledger` and `Position`. The ledger's `routing` and `shortfall` therefore
panic if they're asked about an entry that isn't there.

## Speed

A journal of 100,000 costs takes under a second and about 200 MB. Each approval or reclassification
replays everything after its entry, so 10,000 costs that are all approved at the very end take about
7 seconds, and twice as many take four times as long.

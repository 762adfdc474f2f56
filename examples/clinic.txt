Reclassified rock from site_condition to approved_scope
                                       Before         After      Change
  Ceiling                        3,491,800.00  3,606,200.00  114,400.00
  Fee                              134,300.00    138,700.00    4,400.00
  Owner's savings                        0.00     58,500.00   58,500.00
  Contractor's savings                   0.00     19,500.00   19,500.00
  Contractor absorbs               114,250.40     82,250.40  -32,000.00
  Funds would repay at closeout          0.00          0.00        0.00
  rock   was  general fund 110,000.00
         now  ceiling 110,000.00
  storm  was  general fund 23,000.00; contractor 32,000.00
         now  general fund 55,000.00

Entry        Cause                    Spent  Difference  Borne by
sitework     buyout              415,000.00   15,000.00  general fund 15,000.00
concrete     buyout            1,160,000.00  -40,000.00  general fund -40,000.00
steel        escalation          930,000.00   30,000.00  design fund 30,000.00
stone        allowance           172,500.00   22,500.00  ceiling 22,500.00
rock         approved_scope      110,000.00  110,000.00  ceiling 110,000.00
duct-clash   design_gap           42,000.00   42,000.00  design fund 30,000.00; general fund 12,000.00
storm        weather              55,000.00   55,000.00  general fund 55,000.00
slab-repour  rework               18,250.40   18,250.40  contractor 18,250.40
generator    unapproved_scope     64,000.00   64,000.00  contractor 64,000.00
no-canopy    approved_scope      -25,000.00  -25,000.00  ceiling -25,000.00

Fund        Opening  Savings in  Moved      Drawn    Balance
design    60,000.00        0.00   0.00  60,000.00       0.00
general  120,000.00   25,000.00   0.00  67,000.00  78,000.00

Ceiling                                     3,606,200.00
  As signed                                 3,494,400.00
  Approved scope changes                       85,000.00
  Settled allowances                           22,500.00
  Fee on those changes                          4,300.00

Spent                                       2,941,750.40
  Paid by the owner                         2,859,500.00
  Absorbed by the contractor                   82,250.40
    of which unapproved scope                  64,000.00
    of which funds would repay at closeout          0.00

Savings, if the rest goes to budget            78,000.00
  Owner's share                                58,500.00
    of which dropped without approval               0.00
  Contractor's share                           19,500.00

Owner's final price, on the same basis      3,547,700.00
  Costs so far                              2,859,500.00
  Still to award or settle                    530,000.00
  Fee                                         138,700.00
  Contractor's share of savings                19,500.00

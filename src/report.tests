// Reads back what the real command prints, for drawn jobs and for some that were worked by hand.
import server/scenarios
import ./drawn_journals { Style, figure, word_for }
import ./gmp/account { Account }
import ./gmp/causes { Risk }
import ./gmp/drawn_jobs { Draw }
import ./printed_reports {
  Comparison, Row, Section, absorbed_label, amount_in, balances_in, bearers_of, final_price_label,
  final_savings_label, price_label, printed_for, repayable_label, revisions_in, rows_under,
  savings_label, stated, statement_in, total_in, unapproved_label, worked,
}

fn labeled(label: Str, amounts: [Usd]) -> Row {
  ["{label}"] + amounts.map(amount => figure(amount))
}

fn borne_by(job: Job, parts: Routing) -> Text {
  var shares: List<(Text, Usd)> = [("ceiling", parts.ceiling)]
  for at, fund in job.account.contract.funds { shares.push(("{fund.name} fund", parts.funds[at])) }
  shares.append([("savings", parts.set_aside), ("contractor", parts.contractor)])
  shares.retain(((_, amount)) => amount != 0)
  if shares.is_empty() { return "nobody" }
  shares.map(((bearer, amount)) => "{bearer} {figure(amount)}").join("; ")
}

fn expected_revision(job: Job, revision: Revision) -> Section {
  Revision { name, old_cause, new_cause, before, after, rerouted } = revision
  var rows: Section = [
    ["Reclassified {name} from {word_for(old_cause)} to {word_for(new_cause)}"],
    ["    Before", "After", "Change"],
  ]

  for (label, was, now) in [
    ("  Ceiling", before.ceiling, after.ceiling),
    ("  Fee", before.fee, after.fee),
    ("  Owner's savings", before.owner_savings, after.owner_savings),
    ("  Contractor's savings", before.contractor_savings, after.contractor_savings),
    ("  Contractor absorbs", before.absorbed, after.absorbed),
    ("  Funds would repay at closeout", before.repayable, after.repayable),
  ] {
    rows.push(labeled(label, [was, now, now - was]))
  }

  for entry in rerouted {
    rows.push(["  {entry.name}", "was", borne_by(job, entry.before)])
    rows.push(["    now", borne_by(job, entry.after)])
  }

  rows
}

fn expected_entries(job: Job) -> Section {
  var rows: Section = [["Entry", "Cause", "Spent", "Difference", "Borne by"]]
  for at, change in job.account.ledger.changes {
    shortfall = job.account.ledger.shortfall(at)
    note = if shortfall == 0 { "" } else { " ({figure(shortfall)} short)" }
    rows.push([
      change.name,
      match change.reason {
        :cause(cause) => word_for(cause)
        :settled_allowance => "allowance"
        :transfer(_, _, _) => "transfer"
        :release(_, _, _) => "release"
        :closeout => "closeout"
      },
      figure(change.spent),
      figure(change.spent - change.budgeted),
      borne_by(job, job.account.ledger.routing(at)) + note,
    ])
  }

  rows
}

fn expected_funds(job: Job) -> Section {
  var rows: Section = [["Fund", "Opening", "Savings in", "Moved", "Drawn", "Balance"]]
  for at, terms in job.account.contract.funds {
    fund = job.account.ledger.position().funds[at]
    drawn = Risk.all.sum(risk => fund.paid.get(risk))
    rows.push(labeled(terms.name, [terms.amount, fund.deposited, fund.moved, drawn, fund.balance]))
  }

  rows
}

fn labels_for(is_closed: Bool) -> (Str, Str) {
  if is_closed { (final_savings_label, final_price_label) } else { (savings_label, price_label) }
}

fn expected_statement(totals: Statement, is_closed: Bool) -> List<Section> {
  (savings, price) = labels_for(is_closed)
  [
    [
      labeled("Ceiling", [totals.ceiling]),
      labeled("  As signed", [totals.original_ceiling]),
      labeled("  Approved scope changes", [totals.scope_changes]),
      labeled("  Settled allowances", [totals.allowance_changes]),
      labeled("  Fee on those changes", [totals.fee_change]),
    ],
    [
      labeled("Spent", [totals.spent]),
      labeled("  Paid by the owner", [totals.reimbursed]),
      labeled("  Absorbed by the contractor", [totals.absorbed]),
      labeled("    of which unapproved scope", [totals.unapproved]),
      labeled("    of which funds would repay at closeout", [totals.repayable]),
    ],
    [
      labeled(savings, [totals.savings]),
      labeled("  Owner's share", [totals.owner_savings]),
      labeled("    of which dropped without approval", [totals.dropped]),
      labeled("  Contractor's share", [totals.contractor_savings]),
    ],
    [
      labeled(price, [totals.owner_total]),
      labeled("  Costs so far", [totals.reimbursed]),
      labeled("  Still to award or settle", [totals.unbought]),
      labeled("  Fee", [totals.fee]),
      labeled("  Contractor's share of savings", [totals.contractor_savings]),
    ],
  ]
}

test "each printed figure is the library's, under its own label" (draw: Draw, style: Style)
    with scenarios {
  written = drawn_journals.write(draw, style)
  job = written.job
  var expected = job.revisions.map(revision => expected_revision(job, revision))
  for section in [expected_entries(job), expected_funds(job)] {
    if section.size > 1 { expected.push(section) }
  }

  expect printed_for(written.text)
    == expected + expected_statement(job.account.statement(), job.account.ledger.is_closed())
}

// From here on, only the printed text is looked at, as by a reader with a calculator.
test "the printed parts add up to their totals" (draw: Draw) with scenarios {
  report = printed_for(drawn_journals.write(draw, :plain).text)
  for section in statement_in(report) {
    parts = section[1..].filter(row => not row[0].starts_with("    "))
    expect parts.sum(row => amount_in(row[1])) == amount_in(section[0][1])
  }

  entries = rows_under(report, "Entry")
  (savings, price) = labels_for(entries.any(row => row[1] == "closeout"))
  expect stated(report, price) + stated(report, "Owner's share") == stated(report, "Ceiling")

  for row in entries { expect total_in(row[4]) == amount_in(row[3]) }
  expect entries.sum(row => amount_in(row[2])) == stated(report, "Spent")
  expect entries.sum(row => total_in(row[4], "contractor"))
    == stated(report, "Absorbed by the contractor")
  expect entries.sum(row => total_in(row[4], "ceiling"))
    == stated(report, "Approved scope changes") + stated(report, "Settled allowances")

  unapproved = entries.filter(row => row[1] == "unapproved_scope")
  expect unapproved.sum(row => total_in(row[4], "contractor"))
    == stated(report, "of which unapproved scope")
  expect -unapproved.sum(row => total_in(row[4], "savings"))
    == stated(report, "of which dropped without approval")

  funds = rows_under(report, "Fund")
  moves = entries.filter(row => row[1] == "transfer" or row[1] == "release")
  for row in funds {
    [opening, savings_in, moved, drawn, balance] = row[1..].map(cell => amount_in(cell)) else never
    expect opening + savings_in + moved - drawn == balance
    expect entries.sum(entry => total_in(entry[4], "{row[0]} fund")) == opening - balance
    expect moves.sum(entry => total_in(entry[4], "{row[0]} fund")) == -moved
  }

  expect funds.sum(row => amount_in(row[5])) - entries.sum(row => total_in(row[4], "savings"))
    == stated(report, savings)
}

test "the entries that a revision lists account for all of its change" (draw: Draw) with scenarios {
  for revision in revisions_in(printed_for(drawn_journals.write(draw, :plain).text)) {
    for row in revision.figures { expect row.before + row.change == row.after }

    cost_ceiling = revision.figure("Ceiling").change - revision.figure("Fee").change
    absorbed = revision.figure("Contractor absorbs").change
    entries = revision.rerouted
    for (_, was, now) in entries { expect was != now and total_in(was) == total_in(now) }
    for (bearer, change) in [("ceiling", cost_ceiling), ("contractor", absorbed)] {
      expect entries.sum(((_, was, now)) => total_in(now, bearer) - total_in(was, bearer)) == change
    }

    // What the ceiling and the contractor take on, contingency and savings are spared.
    expect revision.figure("Owner's savings").change
        + revision.figure("Contractor's savings").change
      == cost_ceiling + absorbed
  }
}

// What the owner would pay in costs if the job dropped all that's still to buy, and closed.
fn costs_once_closed(take job: Account) -> Usd {
  signed = job.contract
  for line, _ in signed.budget {
    if job.ledger.find(line) is none { job.award(line, 0, :approved_scope) }
  }

  for item, _ in signed.allowances {
    if job.ledger.find(item) is none { job.settle(item, 0) }
  }

  if not job.ledger.is_closed() { job.close("end") }
  job.statement().reimbursed
}

test "a revision shows any change in the costs that the owner will pay in the end" (draw: Draw)
    with scenarios {
  var job = drawn_jobs.open(draw.terms()), changes = List<Usd>()
  for event in draw.events() {
    before = job
    revision = drawn_jobs.enter(edit job, event) catch _ { continue }
    if revision is not none {
      changes.push(costs_once_closed(job) - costs_once_closed(before))
    }
  }

  revisions = revisions_in(printed_for(drawn_journals.write(draw, :plain).text))
  for at, change in changes {
    expect revisions[at].figure("Funds would repay at closeout").change
        - revisions[at].figure("Contractor absorbs").change
      == change
  }
}

// The rest are the owner's worked cases.

test "moved money pays later costs on its new fund's terms, and repays nobody" with scenarios {
  report = worked([
    "fund design 100 excludes weather",
    "fund general 0",
    "cost hail 70 weather",
    "transfer t 150 from design to general",
    "cost storm 30 weather",
  ])

  expect rows_under(report, "Entry") == [
    ["hail", "weather", "70.00", "70.00", "contractor 70.00"],
    ["t", "transfer", "0.00", "0.00", "design fund 100.00; general fund -100.00 (50.00 short)"],
    ["storm", "weather", "30.00", "30.00", "general fund 30.00"],
  ]

  expect rows_under(report, "Fund") == [
    ["design", "100.00", "0.00", "-100.00", "0.00", "0.00"],
    ["general", "0.00", "0.00", "100.00", "30.00", "70.00"],
  ]
}

test "after a transfer, a saving still repays the fund that paid" with scenarios {
  report = worked([
    "budget a 100\nbudget b 100\nfund one 50\nfund two 0",
    "award a 130",
    "transfer t 20 from one to two",
    "award b 70",
  ])

  expect bearers_of(report, "b") == "one fund -30.00"
}

test "released savings pay for another cause, and no longer for their own" with scenarios {
  report = worked([
    "budget a 1,000\nbudget b 1,000\nfund general 0 excludes buyout",
    "award a 700",
    "release r 250 from buyout to general",
    "cost storm 100 weather",
    "award b 1,080",
  ])

  expect rows_under(report, "Entry")[1..] == [
    ["r", "release", "0.00", "0.00", "general fund -250.00; savings 250.00"],
    ["storm", "weather", "100.00", "100.00", "general fund 100.00"],
    ["b", "buyout", "1,080.00", "80.00", "savings 50.00; contractor 30.00"],
  ]
}

test "a release finds nothing once its savings turn out to be dropped work" with scenarios {
  report = worked([
    "budget a 100\nfund g 0",
    "award a 60",
    "release r 40 from buyout to g",
    "reclassify a unapproved_scope",
  ])

  expect revisions_in(report)[0].rerouted == [("r", "g fund -40.00; savings 40.00", "nobody")]
  expect bearers_of(report, "r") == "nobody (40.00 short)"
  expect stated(report, "of which dropped without approval") == 40
}

test "closing uses a saving that came after the storm" with scenarios {
  job = "budget a 1,000\nfund general 50\nsavings to general\ncost storm 150 weather\naward a 900"
  open = worked([job])
  expect (stated(open, absorbed_label), stated(open, savings_label)) == (100, 100)
  expect (stated(open, repayable_label), stated(open, price_label)) == (100, 1017)

  closed = worked([job, "close final"])
  expect rows_under(closed, "Entry")[2]
    == ["final", "closeout", "0.00", "0.00", "general fund 100.00; contractor -100.00"]
  expect rows_under(closed, "Fund") == [["general", "50.00", "100.00", "0.00", "150.00", "0.00"]]
  expect (stated(closed, absorbed_label), stated(closed, final_savings_label)) == (0, 0)
  expect stated(closed, repayable_label) == 0
  expect (stated(closed, "Ceiling"), stated(closed, final_price_label)) == (1092, 1092)
}

test "at closeout, a fund still pays nothing for a risk that it excludes" with scenarios {
  report = worked([
    "fund design 100 excludes weather\nfund general 20",
    "transfer t 60 from design to general",
    "cost storm 90 weather",
    "close final",
  ])

  expect bearers_of(report, "t") == "design fund 60.00; general fund -60.00"
  expect bearers_of(report, "storm") == "general fund 80.00; contractor 10.00"
  expect bearers_of(report, "final") == "nobody"
  expect rows_under(report, "Fund") == [
    ["design", "100.00", "0.00", "-60.00", "0.00", "40.00"],
    ["general", "20.00", "0.00", "60.00", "80.00", "0.00"],
  ]

  expect (stated(report, absorbed_label), stated(report, final_savings_label)) == (10, 40)
  expect stated(report, final_price_label) == 94.80
}

test "released savings repay an earlier cost at closeout" with scenarios {
  report = worked([
    "budget a 1,000\nbudget b 1,000\nfund general 0 excludes buyout",
    "award a 700",
    "cost storm 100 weather",
    "release r 250 from buyout to general",
    "award b 1,080",
    "close final",
  ])

  expect bearers_of(report, "r") == "general fund -250.00; savings 250.00"
  expect bearers_of(report, "b") == "savings 50.00; contractor 30.00"
  expect bearers_of(report, "final") == "general fund 100.00; contractor -100.00"
  expect rows_under(report, "Fund") == [["general", "0.00", "0.00", "250.00", "100.00", "150.00"]]
  expect (stated(report, "Owner's share"), stated(report, "Contractor's share")) == (112.50, 37.50)
  expect (stated(report, absorbed_label), stated(report, final_price_label)) == (30, 1967.50)
}

test "a new cause replays a transfer and the closeout" with scenarios {
  report = worked([
    "fund design 100 excludes weather\nfund general 0",
    "cost x 70 weather",
    "transfer t 80 from design to general",
    "close final",
    "reclassify x design_gap",
  ])

  expect revisions_in(report)[0].rerouted == [
    ("x", "contractor 70.00", "design fund 70.00"),
    ("t", "design fund 80.00; general fund -80.00", "design fund 30.00; general fund -30.00"),
    ("final", "general fund 70.00; contractor -70.00", "nobody"),
  ]

  expect bearers_of(report, "t") == "design fund 30.00; general fund -30.00 (50.00 short)"
  expect stated(report, final_price_label) == 81.50
}

test "closing takes the risks in their own order, and not in the entries'" with scenarios {
  report = worked([
    "budget a 1,000\nfund one 0 excludes rework\nfund two 0 excludes weather",
    "award a 800",
    "cost redo 10 rework",
    "cost storm 60 weather",
    "cost clash 70 design_gap",
    "release r1 100 from buyout to one",
    "release r2 150 from buyout to two",
    "close final",
  ])

  expect bearers_of(report, "r2") == "two fund -100.00; savings 100.00 (50.00 short)"
  expect bearers_of(report, "final") == "one fund 100.00; two fund 10.00; contractor -110.00"
  expect (stated(report, absorbed_label), stated(report, final_savings_label)) == (30, 90)
  expect stated(report, final_price_label) == 972.50
}

test "closing doesn't repay unapproved scope, which can still be approved" with scenarios {
  job = """
    budget canopy 900
    fund general 100
    award canopy 600 unapproved_scope
    cost sign 500 unapproved_scope
    close final
    """

  report = worked([job])
  expect bearers_of(report, "final") == "nobody"
  expect (stated(report, absorbed_label), stated(report, unapproved_label)) == (200, 200)
  expect stated(report, final_price_label) == 965

  approved = worked([job, "approve sign"])
  expect revisions_in(approved)[0].rerouted
    == [("sign", "savings 300.00; contractor 200.00", "ceiling 500.00")]
  expect (stated(approved, "Ceiling"), stated(approved, absorbed_label)) == (1560, 0)
  expect stated(approved, final_price_label) == 1185
  expect rows_under(approved, final_savings_label) == [
    ["  Owner's share", "375.00"],
    ["    of which dropped without approval", "300.00"],
    ["  Contractor's share", "25.00"],
  ]
}

test "the forecast is given before the job can close, and counts a fund's money once"
    with scenarios {
  report = worked([
    "budget a 100\nbudget b 100\nfund general 0\nsavings to general",
    "cost storm 30 weather\ncost redo 30 rework\ncost sign 5 unapproved_scope",
    "award a 60",
  ])

  expect (stated(report, absorbed_label), stated(report, repayable_label)) == (65, 40)
  expect stated(report, savings_label) == 40
}

test "a named fund pays for that one cost" with scenarios {
  report = worked([
    "fund design 100 excludes weather\nfund general 200",
    "cost clash 60 design_gap from general",
    "cost gap 10 design_gap",
  ])

  expect bearers_of(report, "clash") == "general fund 60.00"
  expect bearers_of(report, "gap") == "design fund 10.00"
  expect balances_in(report) == [90, 140]
  expect stated(report, price_label) == 139.50
}

test "the other funds pay what a named one can't, and nothing is marked short" with scenarios {
  report = worked([
    "fund a 50\nfund b 50\nfund c 30",
    "cost storm 100 weather from c",
    "cost flood 45 weather from c",
  ])

  expect bearers_of(report, "storm") == "a fund 50.00; b fund 20.00; c fund 30.00"
  expect bearers_of(report, "flood") == "b fund 30.00; contractor 15.00"
  expect stated(report, price_label) == 135.20
}

test "a risk's own savings are used before a named fund" with scenarios {
  report = worked([
    "budget steel 1,000\nfund a 100\nfund b 100",
    "award steel 960 escalation",
    "cost fuel 70 escalation from b",
  ])

  expect bearers_of(report, "fuel") == "b fund 30.00; savings 40.00"
  expect stated(report, price_label) == 1120.50
}

test "a saving repays the last listed fund first, whichever paid last" with scenarios {
  report = worked([
    "budget steel 1,000\nfund a 100\nfund b 100",
    "cost fuel 30 escalation from b",
    "cost copper 50 escalation from a",
    "award steel 960 escalation",
  ])

  expect bearers_of(report, "fuel") == "b fund 30.00"
  expect bearers_of(report, "copper") == "a fund 50.00"
  expect bearers_of(report, "steel") == "a fund -10.00; b fund -30.00"
  expect balances_in(report) == [60, 100]
}

test "a cost keeps its fund while it's a scope change" with scenarios {
  job = "fund a 100\nfund b 100\ncost sign 40 unapproved_scope from b"
  expect bearers_of(worked([job]), "sign") == "contractor 40.00"

  approved = worked([job, "approve sign"])
  expect bearers_of(approved, "sign") == "ceiling 40.00"
  expect stated(approved, "Ceiling") == 249.60

  reclassified = worked([job, "approve sign", "reclassify sign design_gap"])
  expect bearers_of(reclassified, "sign") == "b fund 40.00"
  expect (stated(reclassified, "Ceiling"), stated(reclassified, price_label)) == (208, 88)
}

test "a replay asks the named fund again" with scenarios {
  report = worked([
    "fund a 100\nfund b 50",
    "cost rock 50 site_condition from b",
    "cost storm 30 weather from b",
    "close final",
    "reclassify rock approved_scope",
  ])

  expect revisions_in(report)[0].rerouted
    == [("rock", "b fund 50.00", "ceiling 50.00"), ("storm", "a fund 30.00", "b fund 30.00")]

  expect balances_in(report) == [100, 20]
  expect stated(report, final_price_label) == 118
}

test "the closeout takes the funds in their listed order, whichever a cost named" with scenarios {
  report = worked([
    "budget steel 1,000\nfund a 0\nfund b 10",
    "cost storm 50 weather from b",
    "award steel 900",
    "release r1 30 from buyout to a",
    "release r2 30 from buyout to b",
    "close final",
  ])

  expect bearers_of(report, "storm") == "b fund 10.00; contractor 40.00"
  expect bearers_of(report, "final") == "a fund 30.00; b fund 10.00; contractor -40.00"
  expect stated(report, final_price_label) == 1005.40
}

test "a named fund pays only while the cost's cause is one that it covers" with scenarios {
  job = "fund general 50\nfund design 100 excludes weather\ncost x 60 weather from design"
  expect bearers_of(worked([job]), "x") == "general fund 50.00; contractor 10.00"

  covered = "reclassify x design_gap"
  expect bearers_of(worked([job, covered]), "x") == "design fund 60.00"
  expect balances_in(worked([job, covered, "reclassify x weather", "close final"])) == [0, 100]
}

test "a revision shows that a fund will no longer repay the contractor" with scenarios {
  job = """
    budget a 1,000
    fund general 0 excludes rework
    savings to general
    cost storm 100 weather
    award a 900
    """

  new_cause = "reclassify storm rework"
  revision = revisions_in(worked([job, new_cause]))[0]
  expect revision.figures.filter(row => row.change != 0)
    == [Comparison { label: "Funds would repay at closeout", before: 100, after: 0, change: -100 }]
  absorbed = revision.figure("Contractor absorbs")
  expect (absorbed.before, absorbed.after) == (100, 100) and revision.rerouted.is_empty()

  expect stated(worked([job, "close final"]), final_price_label) == 1040
  expect stated(worked([job, new_cause, "close final"]), final_price_label) == 965
}

test "the closeout takes nothing back from the savings fund" with scenarios {
  report = worked([
    "budget a 100\nfund general 0\nfund spare 50 excludes buyout\nsavings to general",
    "award a 60",
    "cost storm 40 weather",
    "cost more 30 buyout",
    "transfer t 50 from spare to general",
    "close final",
  ])

  expect bearers_of(report, "more") == "contractor 30.00"
  expect bearers_of(report, "final") == "general fund 30.00; contractor -30.00"
  expect rows_under(report, "Fund")[0] == ["general", "0.00", "40.00", "50.00", "70.00", "20.00"]
  expect stated(report, final_price_label) == 141
}

test "closing can repay less than the funds could, unless a transfer comes first" with scenarios {
  job = """
    budget a 1,000
    fund one 0 excludes rework
    fund two 0 excludes weather
    award a 800
    cost storm 100 weather
    cost clash 100 design_gap
    release r 100 from buyout to one
    release s 100 from buyout to two
    """

  report = worked([job, "close final"])
  expect bearers_of(report, "final") == "one fund 100.00; contractor -100.00"
  expect (stated(report, absorbed_label), stated(report, final_price_label)) == (100, 965)

  helped = worked([job, "transfer t 100 from two to one", "close final"])
  expect bearers_of(helped, "final") == "one fund 200.00; contractor -200.00"
  expect (stated(helped, absorbed_label), stated(helped, final_price_label)) == (0, 1040)
}

test "if a fund and a cost share a name, a cost names the fund and a credit the cost"
    with scenarios {
  report = worked([
    "fund storm 50",
    "cost storm 30 weather from storm",
    "credit back 10 weather from storm",
  ])

  expect bearers_of(report, "storm") == "storm fund 30.00"
  expect bearers_of(report, "back") == "storm fund -10.00"
  expect stated(report, price_label) == 29.50
}

// Checks what the real command prints for drawn jobs. The cases worked by hand are in cases/.
import server/scenarios
import ./drawn_journals { Style, figure, word_for }
import ./gmp/account { Account }
import ./gmp/causes { Risk }
import ./gmp/drawn_jobs { Draw }
import ./printed_reports {
  Row, Section, amount_in, final_price_label, final_savings_label, price_label, printed_for,
  revisions_in, rows_under, savings_label, stated, statement_in, total_in,
}

fn labeled(label: Str, amounts: [Usd]) -> Row {
  ["{label}"] + amounts.map(amount => figure(amount))
}

fn borne_by(job: Job, parts: Routing) -> Text {
  var shares: List<(Text, Usd)> = [("ceiling", parts.ceiling)]
  for at, fund in job.account.contract.funds { shares.push(("{fund.name} fund", parts.funds[at])) }
  shares.append([("savings", parts.set_aside), ("contractor", parts.contractor)])
  shares.retain(((_, amount)) => amount != 0)
  if shares.is_empty() { return "nobody" }
  shares.map(((bearer, amount)) => "{bearer} {figure(amount)}").join("; ")
}

fn expected_revision(job: Job, revision: Revision) -> Section {
  Revision { name, old_cause, new_cause, before, after, rerouted } = revision
  var rows: Section = [
    ["Reclassified {name} from {word_for(old_cause)} to {word_for(new_cause)}"],
    ["    Before", "After", "Change"],
  ]

  for (label, was, now) in [
    ("  Ceiling", before.ceiling, after.ceiling),
    ("  Fee", before.fee, after.fee),
    ("  Owner's savings", before.owner_savings, after.owner_savings),
    ("  Contractor's savings", before.contractor_savings, after.contractor_savings),
    ("  Contractor absorbs", before.absorbed, after.absorbed),
    ("  Funds would repay at closeout", before.repayable, after.repayable),
  ] {
    rows.push(labeled(label, [was, now, now - was]))
  }

  for entry in rerouted {
    rows.push(["  {entry.name}", "was", borne_by(job, entry.before)])
    rows.push(["    now", borne_by(job, entry.after)])
  }

  rows
}

fn expected_entries(job: Job) -> Section {
  var rows: Section = [["Entry", "Cause", "Spent", "Difference", "Borne by"]]
  for at, change in job.account.ledger.changes {
    shortfall = job.account.ledger.shortfall(at)
    note = if shortfall == 0 { "" } else { " ({figure(shortfall)} short)" }
    rows.push([
      change.name,
      match change.reason {
        :cause(cause) => word_for(cause)
        :settled_allowance => "allowance"
        :transfer(_, _, _) => "transfer"
        :release(_, _, _) => "release"
        :closeout => "closeout"
      },
      figure(change.spent),
      figure(change.spent - change.budgeted),
      borne_by(job, job.account.ledger.routing(at)) + note,
    ])
  }

  rows
}

fn expected_funds(job: Job) -> Section {
  var rows: Section = [["Fund", "Opening", "Savings in", "Moved", "Drawn", "Balance"]]
  for at, terms in job.account.contract.funds {
    fund = job.account.ledger.position().funds[at]
    drawn = Risk.all.sum(risk => fund.paid.get(risk))
    rows.push(labeled(terms.name, [terms.amount, fund.deposited, fund.moved, drawn, fund.balance]))
  }

  rows
}

fn labels_for(is_closed: Bool) -> (Str, Str) {
  if is_closed { (final_savings_label, final_price_label) } else { (savings_label, price_label) }
}

fn expected_statement(totals: Statement, is_closed: Bool) -> List<Section> {
  (savings, price) = labels_for(is_closed)
  [
    [
      labeled("Ceiling", [totals.ceiling]),
      labeled("  As signed", [totals.original_ceiling]),
      labeled("  Approved scope changes", [totals.scope_changes]),
      labeled("  Settled allowances", [totals.allowance_changes]),
      labeled("  Fee on those changes", [totals.fee_change]),
    ],
    [
      labeled("Spent", [totals.spent]),
      labeled("  Paid by the owner", [totals.reimbursed]),
      labeled("  Absorbed by the contractor", [totals.absorbed]),
      labeled("    of which unapproved scope", [totals.unapproved]),
      labeled("    of which funds would repay at closeout", [totals.repayable]),
    ],
    [
      labeled(savings, [totals.savings]),
      labeled("  Owner's share", [totals.owner_savings]),
      labeled("    of which dropped without approval", [totals.dropped]),
      labeled("  Contractor's share", [totals.contractor_savings]),
    ],
    [
      labeled(price, [totals.owner_total]),
      labeled("  Costs so far", [totals.reimbursed]),
      labeled("  Still to award or settle", [totals.unbought]),
      labeled("  Fee", [totals.fee]),
      labeled("  Contractor's share of savings", [totals.contractor_savings]),
    ],
  ]
}

test "each printed figure is the library's, under its own label" (draw: Draw, style: Style)
    with scenarios {
  written = drawn_journals.write(draw, style)
  job = written.job
  var expected = job.revisions.map(revision => expected_revision(job, revision))
  for section in [expected_entries(job), expected_funds(job)] {
    if section.size > 1 { expected.push(section) }
  }

  expect printed_for(written.text)
    == expected + expected_statement(job.account.statement(), job.account.ledger.is_closed())
}

// From here on, only the printed text is looked at, as by a reader with a calculator.
test "the printed parts add up to their totals" (draw: Draw) with scenarios {
  report = printed_for(drawn_journals.write(draw, :plain).text)
  for section in statement_in(report) {
    parts = section[1..].filter(row => not row[0].starts_with("    "))
    expect parts.sum(row => amount_in(row[1])) == amount_in(section[0][1])
  }

  entries = rows_under(report, "Entry")
  (savings, price) = labels_for(entries.any(row => row[1] == "closeout"))
  expect stated(report, price) + stated(report, "Owner's share") == stated(report, "Ceiling")

  for row in entries { expect total_in(row[4]) == amount_in(row[3]) }
  expect entries.sum(row => amount_in(row[2])) == stated(report, "Spent")
  expect entries.sum(row => total_in(row[4], "contractor"))
    == stated(report, "Absorbed by the contractor")
  expect entries.sum(row => total_in(row[4], "ceiling"))
    == stated(report, "Approved scope changes") + stated(report, "Settled allowances")

  unapproved = entries.filter(row => row[1] == "unapproved_scope")
  expect unapproved.sum(row => total_in(row[4], "contractor"))
    == stated(report, "of which unapproved scope")
  expect -unapproved.sum(row => total_in(row[4], "savings"))
    == stated(report, "of which dropped without approval")

  funds = rows_under(report, "Fund")
  moves = entries.filter(row => row[1] == "transfer" or row[1] == "release")
  for row in funds {
    [opening, savings_in, moved, drawn, balance] = row[1..].map(cell => amount_in(cell)) else never
    expect opening + savings_in + moved - drawn == balance
    expect entries.sum(entry => total_in(entry[4], "{row[0]} fund")) == opening - balance
    expect moves.sum(entry => total_in(entry[4], "{row[0]} fund")) == -moved
  }

  expect funds.sum(row => amount_in(row[5])) - entries.sum(row => total_in(row[4], "savings"))
    == stated(report, savings)
}

test "the entries that a revision lists account for all of its change" (draw: Draw) with scenarios {
  for revision in revisions_in(printed_for(drawn_journals.write(draw, :plain).text)) {
    for row in revision.figures { expect row.before + row.change == row.after }

    cost_ceiling = revision.figure("Ceiling").change - revision.figure("Fee").change
    absorbed = revision.figure("Contractor absorbs").change
    entries = revision.rerouted
    for (_, was, now) in entries { expect was != now and total_in(was) == total_in(now) }
    for (bearer, change) in [("ceiling", cost_ceiling), ("contractor", absorbed)] {
      expect entries.sum(((_, was, now)) => total_in(now, bearer) - total_in(was, bearer)) == change
    }

    // What the ceiling and the contractor take on, contingency and savings are spared.
    expect revision.figure("Owner's savings").change
        + revision.figure("Contractor's savings").change
      == cost_ceiling + absorbed
  }
}

// What the owner would pay in costs if the job dropped all that's still to buy, and closed.
fn costs_once_closed(take job: Account) -> Usd {
  signed = job.contract
  for line, _ in signed.budget {
    if job.ledger.find(line) is none { job.award(line, 0, :approved_scope) }
  }

  for item, _ in signed.allowances {
    if job.ledger.find(item) is none { job.settle(item, 0) }
  }

  if not job.ledger.is_closed() { job.close("end") }
  job.statement().reimbursed
}

test "a revision shows any change in the costs that the owner will pay in the end" (draw: Draw)
    with scenarios {
  var job = drawn_jobs.open(draw.terms()), changes = List<Usd>()
  for event in draw.events() {
    before = job
    revision = drawn_jobs.enter(edit job, event) catch _ { continue }
    if revision is not none {
      changes.push(costs_once_closed(job) - costs_once_closed(before))
    }
  }

  revisions = revisions_in(printed_for(drawn_journals.write(draw, :plain).text))
  for at, change in changes {
    expect revisions[at].figure("Funds would repay at closeout").change
        - revisions[at].figure("Contractor absorbs").change
      == change
  }
}

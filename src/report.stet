// Lays out an account as plain text.
import unicode { Align }
import ./gmp/contingency { Fund }
import ./gmp/ledger { Ledger }
import ./gmp/money { Usd }
import ./gmp/revisions { Revision }
import ./gmp/routing { Routing }
import ./gmp/statement { Statement }
import ./journal { Job }
import ./words { cause_name }

pub fn render(job: Job) -> Text {
  books = job.account.ledger
  funds = books.position().funds
  var sections = job.revisions.map(revision => revision_section(revision, funds))
  if books.changes.size > 0 { sections.push(entry_table(books)) }
  if funds.size > 0 { sections.push(fund_table(funds)) }
  sections.push(statement_table(job.account.statement(), books.is_closed()))
  sections.join("\n")
}

fn revision_section(revision: Revision, funds: [Fund]) -> Text {
  Revision { name, old_cause, new_cause, before, after, rerouted } = revision
  heading = "Reclassified {name} from {cause_name(old_cause)} to {cause_name(new_cause)}"
  figures: List<List<Text>> = [
    ["", "Before", "After", "Change"],
    comparison("Ceiling", before.ceiling, after.ceiling),
    comparison("Fee", before.fee, after.fee),
    comparison("Owner's savings", before.owner_savings, after.owner_savings),
    comparison("Contractor's savings", before.contractor_savings, after.contractor_savings),
    comparison("Contractor absorbs", before.absorbed, after.absorbed),
    comparison("Funds would repay at closeout", before.repayable, after.repayable),
  ]

  var entries = List<List<Text>>()
  for entry in rerouted {
    entries.push(["  {entry.name}", "was", bearers(entry.before, funds)])
    entries.push(["", "now", bearers(entry.after, funds)])
  }

  // The heading goes through a table too, since that replaces any control characters in a name.
  unicode.format_table([[heading]], []) + figure_table(figures) + unicode.format_table(entries, [])
}

fn comparison(label: Str, before: Usd, after: Usd) -> List<Text> {
  row("  {label}", [before, after, after - before])
}

fn entry_table(books: Ledger) -> Text {
  var rows: List<List<Text>> = [["Entry", "Cause", "Spent", "Difference", "Borne by"]]
  for at, change in books.changes {
    reason: Text = match change.reason {
      :settled_allowance => "allowance"
      :cause(cause) => cause_name(cause)
      :transfer(_, _, _) => "transfer"
      :release(_, _, _) => "release"
      :closeout => "closeout"
    }

    var borne_by = bearers(books.routing(at), books.position().funds)
    shortfall = books.shortfall(at)
    if shortfall > 0 { borne_by.add(" ({dollars(shortfall)} short)") }
    rows.push([change.name, reason, dollars(change.spent), dollars(change.difference()), borne_by])
  }

  unicode.format_table(rows, [:left, :left, :right, :right])
}

fn bearers(routing: Routing, funds: [Fund]) -> Text {
  var parts = List<Text>()
  if routing.ceiling != 0 { parts.push("ceiling {dollars(routing.ceiling)}") }
  for at, drawn in routing.funds {
    if drawn != 0 { parts.push("{funds[at].terms.name} fund {dollars(drawn)}") }
  }

  if routing.set_aside != 0 { parts.push("savings {dollars(routing.set_aside)}") }
  if routing.contractor != 0 { parts.push("contractor {dollars(routing.contractor)}") }
  if parts.is_empty() { "nobody" } else { parts.join("; ") }
}

fn fund_table(funds: [Fund]) -> Text {
  var rows: List<List<Text>> = [["Fund", "Opening", "Savings in", "Moved", "Drawn", "Balance"]]
  for fund in funds {
    figures = [fund.terms.amount, fund.deposited, fund.moved, fund.drawn(), fund.balance]
    rows.push(row(fund.terms.name, figures))
  }

  figure_table(rows)
}

fn statement_table(totals: Statement, is_closed: Bool) -> Text {
  savings = if is_closed { "Final savings" } else { "Savings, if the rest goes to budget" }
  price = if is_closed { "Owner's final price" } else { "Owner's final price, on the same basis" }
  figure_table([
    row("Ceiling", [totals.ceiling]),
    row("  As signed", [totals.original_ceiling]),
    row("  Approved scope changes", [totals.scope_changes]),
    row("  Settled allowances", [totals.allowance_changes]),
    row("  Fee on those changes", [totals.fee_change]),
    [],
    row("Spent", [totals.spent]),
    row("  Paid by the owner", [totals.reimbursed]),
    row("  Absorbed by the contractor", [totals.absorbed]),
    row("    of which unapproved scope", [totals.unapproved]),
    row("    of which funds would repay at closeout", [totals.repayable]),
    [],
    row(savings, [totals.savings]),
    row("  Owner's share", [totals.owner_savings]),
    row("    of which dropped without approval", [totals.dropped]),
    row("  Contractor's share", [totals.contractor_savings]),
    [],
    row(price, [totals.owner_total]),
    row("  Costs so far", [totals.reimbursed]),
    row("  Still to award or settle", [totals.unbought]),
    row("  Fee", [totals.fee]),
    row("  Contractor's share of savings", [totals.contractor_savings]),
  ])
}

// Lays out rows that have a label and then figures.
fn figure_table(rows: [List<Text>]) -> Text {
  var alignments = List.filled(rows[0].size, Align.right)
  alignments[0] = :left
  unicode.format_table(rows, alignments)
}

fn row(label: Str, amounts: [Usd]) -> List<Text> {
  var cells: List<Text> = [label]
  for amount in amounts { cells.push(dollars(amount)) }
  cells
}

fn dollars(amount: Usd) -> Text { amount.text().with_commas() }

// Runs the real command on a journal, and reads back what it prints, as a reader with a calculator
// would. It spells the report's labels for itself, so that it can judge the program's.
import server/scenarios { run_command }
import ./gmp/money { Usd }
import ./main

// A line's cells. The first keeps the line's indentation, which shows what it's a part of.
pub type Row = List<Text>
pub type Section = List<Row>

pub const absorbed_label = "Absorbed by the contractor"
pub const unapproved_label = "of which unapproved scope"
pub const repayable_label = "of which funds would repay at closeout"
pub const savings_label = "Savings, if the rest goes to budget"
pub const price_label = "Owner's final price, on the same basis"
pub const final_savings_label = "Final savings"
pub const final_price_label = "Owner's final price"

pub fn printed_for(journal_text: Str) -> List<Section> {
  var report = ""
  scenarios.run(main.main, autostart: false, () => {
    run = run_command("", input: journal_text)
    expect (run.exit_code, run.stderr) == (0, "")
    report = run.stdout
  })

  report.split_text("\n\n").map(section => section.lines().map(line => cells_of(line)))
}

// The report for one of the owner's worked cases, which all have these rates.
pub fn worked(lines: [Str]) -> List<Section> {
  printed_for("contract fee 4% contractor_share 25%\n" + lines.join("\n"))
}

fn cells_of(line: Str) -> Row {
  var cells = line.split_text("  ").filter(cell => not cell.is_blank()).map(cell => "{cell.trim()}")
  indent = min(line.size - line.trim_start().size, 4)
  cells[0].insert(0, " ".repeat(indent))
  cells
}

pub fn amount_in(cell: Str) -> Usd {
  Usd.read(cell.replace(",", "")) else panic("{cell} isn't a figure")
}

// Adds up the parts of a cell such as "ceiling 1.00; contractor 2.00" whose bearer begins as given.
pub fn total_in(cell: Str, bearer: Str = "") -> Usd {
  (routing, _) = cell.cut_text(" (")
  if routing == "nobody" { return 0 }
  parts = routing.split_text("; ").filter(part => part.starts_with(bearer))
  parts.sum(part => amount_in(part.cut_last(' ').1 else ""))
}

pub fn rows_under(report: [Section], heading: Str) -> List<Row> {
  section = report.first_where(section => section[0][0] == heading) else return []
  section[1..]
}

// An entry's "Borne by".
pub fn bearers_of(report: [Section], name: Str) -> Text {
  (rows_under(report, "Entry").first_where(row => row[0] == name) else panic("no {name}"))[4]
}

pub fn balances_in(report: [Section]) -> List<Usd> {
  rows_under(report, "Fund").map(row => amount_in(row[5]))
}

// The statement ends the report, with a section each for the ceiling, costs, savings and price.
pub fn statement_in(report: [Section]) -> List<Section> { report.last_items(4) }

pub fn stated(report: [Section], label: Str) -> Usd {
  rows = statement_in(report).flat_map(section => section)
  amount_in((rows.first_where(row => row[0].trim() == label) else panic("no {label}"))[1])
}

pub data PrintedRevision {
  figures: List<Comparison>,
  rerouted: List<(Text, Text, Text)>,  // an entry's name, who bore it, and who bears it now
}

pub data Comparison { label: Text, before: Usd, after: Usd, change: Usd }

pub fn revisions_in(report: [Section]) -> List<PrintedRevision> {
  sections = report.filter(section => section[0][0].starts_with("Reclassified"))
  sections.map(section => read_revision(section))
}

// Its parts are told apart by their shape, so a new figure needs no change here.
fn read_revision(section: Section) -> PrintedRevision {
  var revision = PrintedRevision { figures: [], rerouted: [] }
  rows = section[2..]  // after the heading and the columns' titles
  first_entry = rows.find_where(row => row[1] == "was") else rows.size
  for row in rows[..first_entry] {
    [label, before, after, change] = row else panic("{row} isn't a comparison")
    revision.figures.push(Comparison {
      label: label.trim(),
      before: amount_in(before),
      after: amount_in(after),
      change: amount_in(change),
    })
  }

  for pair in rows[first_entry..].chunks(2) {
    [[name, "was", was], ["    now", now]] = pair else panic("{pair} isn't a rerouted entry")
    revision.rerouted.push((name.trim(), was, now))
  }

  revision
}

pub fn PrintedRevision.figure(self, label: Str) -> Comparison {
  @figures.first_where(figure => figure.label == label) else panic("no {label}")
}

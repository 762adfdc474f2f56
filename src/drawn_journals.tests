// Writes a drawn job as a journal, and enters the same job by calling the library.
import ./gmp/causes { Cause }
import ./gmp/drawn_jobs { Draw, Event, Terms }
import ./gmp/money { Usd }
import ./journal { BadLine, Job }

pub type Style = plain | commas | dollar_signs | commented

pub data Written {
  text: Text,  // without the events that were refused
  job: Job,
  mistakes: List<Mistake>,
}

// The journal up to and including an event that the library refused.
pub data Mistake { text: Text, complaint: BadLine }

pub fn write(draw: Draw, style: Style) -> Written {
  var text = "", mistakes = List<Mistake>()
  for line in term_lines(draw.terms(), style) { text.add(laid_out(line, style)) }

  var job = Job { account: drawn_jobs.open(draw.terms()), revisions: [] }
  for event in draw.events() {
    longer = text + laid_out(event_line(event, style), style)
    revision = drawn_jobs.enter(edit job.account, event) catch refusal {
      complaint = BadLine { number: longer.count("\n"), message: "{refusal}" }
      mistakes.push(Mistake { text: longer, complaint })
      continue
    }

    if revision is some(made) { job.revisions.push(made) }
    text = longer
  }

  Written { text, job, mistakes }
}

fn laid_out(line: Str, style: Style) -> Text {
  if style is not :commented { return "{line}\n" }
  "# cost old 1 weather\r\n\r\n  {line.replace(" ", " \t")} # excludes weather\r\n"
}

fn term_lines(terms: Terms, style: Style) -> List<Text> {
  var lines: List<Text> = [
    "contract fee {terms.rates.fee}% contractor_share {terms.rates.contractor_share}%",
  ]

  for line in terms.budget {
    lines.push("budget {line.name} {spelled(line.amount, style)}")
  }

  for item in terms.allowances {
    lines.push("allowance {item.name} {spelled(item.amount, style)}")
  }

  for fund in terms.funds {
    var line = "fund {fund.name} {spelled(fund.amount, style)}"
    if fund.excludes.size > 0 { line.add(" excludes") }
    for risk in fund.excludes { line.add(" {risk.name}") }
    lines.push(line)
  }

  if terms.savings_fund is some(name) { lines.push("savings to {name}") }
  lines
}

fn event_line(event: Event, style: Style) -> Text {
  match event {
    :award(name, price, none) => "award {name} {spelled(price, style)}"
    :award(name, price, some(why)) => "award {name} {spelled(price, style)} {word_for(why)}"
    :settle(name, price) => "settle {name} {spelled(price, style)}"
    :cost(name, amount, why, none) => "cost {name} {spelled(amount, style)} {word_for(why)}"
    :cost(name, amount, why, some(fund)) =>
      "cost {name} {spelled(amount, style)} {word_for(why)} from {fund}"
    :credit(name, amount, why, entry) =>
      "credit {name} {spelled(amount, style)} {word_for(why)} from {entry}"
    :transfer(name, amount, from, to) =>
      "transfer {name} {spelled(amount, style)} from {from} to {to}"
    :release(name, amount, from, to) =>
      "release {name} {spelled(amount, style)} from {from.name} to {to}"
    :close(name) => "close {name}"
    :approve(name) => "approve {name}"
    :reclassify(name, why) => "reclassify {name} {word_for(why)}"
  }
}

fn spelled(amount: Usd, style: Style) -> Text {
  match style {
    :plain => figure(amount).replace(",", "").trim_suffix(".00")
    :commas | :commented => figure(amount)
    :dollar_signs => "${figure(amount).trim_suffix("0")}"
  }
}

// This and `word_for` share no code with the program, so that they can judge what it prints.
pub fn figure(amount: Usd) -> Text {
  cents = amount.units.abs()
  sign = if amount < 0 { "-" } else { "" }
  "{sign}{(cents / 100).with_commas()}.{(cents % 100).zero_pad(2)}"
}

pub fn word_for(cause: Cause) -> Text {
  match cause {
    :approved_scope => "approved_scope"
    :unapproved_scope => "unapproved_scope"
    :risk(risk) => risk.name
  }
}

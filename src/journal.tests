import ./drawn_journals { Style }
import ./gmp/drawn_jobs { Draw }

const clinic = """
  contract fee 5% contractor_share 25%
  budget steel 800  # a comment

  allowance stone 100
  fund general 100 excludes rework negligence
  fund spare 0
  savings to spare

  """

test "each kind of line reaches the account" {
  events = """
    award steel 780
    settle stone 160
    cost PCO#1 40 unapproved_scope
    cost crane 30 weather
    credit no-canopy 20 approved_scope from steel
    approve PCO#1
    reclassify crane negligence
    """

  job = read(clinic + events)
  final = job.account.statement()
  expect (final.ceiling, final.spent, final.absorbed) == (1134, 990, 10)
  expect job.account.ledger.position().funds.map(fund => fund.balance) == [100, 0]
  expect job.revisions.map(revision => revision.name) == ["PCO#1", "crane"]
}

test "an award may give its cause" {
  expect read(clinic + "award steel 900 approved_scope").account.statement().ceiling == 1155
}

test "a file from Windows reads the same" {
  expect read("\u{feff}" + clinic.replace("\n", "\r\n")) == read(clinic)
}

test "a comment ends at a carriage return" {
  job = read(
    "contract fee 5% contractor_share 25% # signed\rbudget steel 900\rcost storm 50 weather"
  )
  expect (job.account.statement().ceiling, job.account.statement().spent) == (945, 50)
}

test "an unusual line break is refused, but a page break between lines is only space" {
  expect complaint("# a note\u{2028}cost storm 50 weather")
    == "8: it has a line break other than LF, CR LF or CR"
  expect complaint("\u{c}\n\u{c}cost storm 50 weather") == "accepted"
}

test "a journal begins with its contract" {
  expect read(each("", "# nothing", "budget steel 1", "contract fee 5%")) fails BadLine {
    number: 1,
    message: "expected: contract fee PERCENT contractor_share PERCENT",
  }
}

fn complaint(lines: Str) -> Text {
  _ = read(clinic + lines) catch e { return "{e.number}: {e.message}" }
  "accepted"
}

test "a mistake is reported with its line" {
  expect complaint("cost rock 5") == "8: expected: cost NAME AMOUNT CAUSE [from FUND]"
  expect complaint("fund more 5 excludes") == "8: expected: fund NAME AMOUNT [excludes RISK...]"
  expect complaint("fund more 5 excludes rian").starts_with("8: rian isn't one of buyout, ")
  expect complaint("pay rock 5").starts_with("8: pay isn't one of contract, budget, ")
  expect complaint("contract fee 1% contractor_share 1%") == "8: a journal has only one contract"
  expect complaint("award steel 1\naward steel 2") == "9: steel has already been awarded"
}

test "a late budget line can't raise the ceiling" {
  expect complaint("award steel 1\nbudget glass 5")
    == "9: budget is part of the contract, which can't change after the first event"
}

test "each refusal says what's wrong" {
  expect complaint("budget stone 1") == "8: the name stone is already taken"
  expect complaint("savings to general") == "8: a fund already receives the savings"
  expect complaint("award stone 1") == "8: there's no budget line named stone"
  expect complaint("settle steel 1") == "8: there's no allowance named steel"
  expect complaint("settle stone 1\nsettle stone 1") == "9: stone has already been settled"
  expect complaint("credit a 1 weather from steel")
    == "8: no subcontract has been awarded for steel"
  expect complaint("award steel 1,000\ncredit a 1,001 weather from steel")
    == "9: only 1,000.00 is left to credit"
  expect complaint("approve steel") == "8: no award, cost or credit named steel has been entered"
  expect complaint("settle stone 1\napprove stone")
    == "9: stone is an allowance, so it has no cause to change"
  expect complaint("award steel 1\napprove steel") == "9: steel isn't an unapproved scope change"
  expect complaint("award steel 900 rework\ncredit a 801 approved_scope from steel")
    == "9: a would give the owner back more than the owner had paid"
  expect complaint("{each("budget", "allowance", "fund")} moon 10,000,000,000,000,000")
    == "8: the amounts add up to more than 10,000,000,000,000,000.00"
  expect read("contract fee 0% contractor_share 0%\nsavings to a") fails BadLine {
    number: 2,
    message: "there's no fund named a",
  }
}

test "a transfer needs a name of its own and two different funds, and has no cause" {
  expect complaint("transfer t 5 from spare to spare") == "8: spare can't transfer to itself"
  expect complaint("transfer t 5 from {each("spare to h", "h to spare", "h to h")}")
    == "8: there's no fund named h"
  expect complaint("transfer steel 5 from general to spare") == "8: the name steel is already taken"
  expect complaint("transfer t 5 to spare") == "8: expected: transfer NAME AMOUNT from FUND to FUND"
  expect complaint(
    "transfer t 5 from general to spare\n{each("approve t", "reclassify t weather")}"
  ) == "9: t only moves money, so it has no cause to change"
}

test "a release needs a name of its own, a risk and a fund, and has no cause" {
  expect complaint("release r 5 from unapproved_scope to spare")
    .starts_with("8: unapproved_scope isn't one of buyout, ")
  expect complaint("release r 5 from weather to h") == "8: there's no fund named h"
  expect complaint("release stone 5 from weather to spare") == "8: the name stone is already taken"
  expect complaint("release r 5 to spare") == "8: expected: release NAME AMOUNT from RISK to FUND"
  expect complaint("release r 5 from weather to spare\nreclassify r weather")
    == "9: r only moves money, so it has no cause to change"
}

test "only a cost may name a fund" {
  expect complaint("settle stone 5 from spare") == "8: expected: settle ALLOWANCE PRICE"
  expect complaint("award steel 5 from spare") == "8: expected: award BUDGET_LINE PRICE [CAUSE]"
  expect complaint("award steel 800\ncredit c 5 weather from spare")
    == "9: no award, cost or settled allowance is named spare"
  expect complaint("award steel 800\ncredit c 5 weather from steel from spare")
    == "9: expected: credit NAME AMOUNT CAUSE from ENTRY"
  expect complaint("cost c 5 rework\nreclassify c weather from spare")
    == "9: expected: reclassify NAME CAUSE"
}

test "a journal gives the job that the library's calls give" (draw: Draw, style: Style) {
  written = drawn_journals.write(draw, style)
  expect read(written.text) == written.job
}

test "a journal stops at the line that the library refuses" (draw: Draw, style: Style) {
  for mistake in drawn_journals.write(draw, style).mistakes {
    expect first_complaint(mistake.text) == mistake.complaint
  }
}

// All that Unicode counts as the end of a line.
table LineBreak       | text: Str  | is_usual: Bool {
  lf                  | "\n"       | true
  cr_lf               | "\r\n"     | true
  cr                  | "\r"       | true
  vertical_tab        | "\u{b}"    | false
  form_feed           | "\u{c}"    | false
  next_line           | "\u{85}"   | false
  line_separator      | "\u{2028}" | false
  paragraph_separator | "\u{2029}" | false
}

type UsualBreak = LineBreak where it.is_usual

// Ends each line with a comment, and then with each of the breaks in turn.
fn commented(lines: [Str], breaks: [UsualBreak]) -> Text {
  var text = ""
  for at, line in lines { text.add("{line} # a note{breaks[at % breaks.size].text}") }
  text
}

test "every line is entered or the journal is refused, however lines end" (
  draw: Draw,
  breaks: [UsualBreak; 5],
  pick: u8,
) {
  written = drawn_journals.write(draw, :plain)
  lines = written.text.lines()
  at = Int(pick) % lines.size
  for odd_one in LineBreak.all {
    text =
      commented(lines[..at], breaks) + "# a note{odd_one.text}" + commented(lines[at..], breaks)
    if odd_one.is_usual {
      expect read(text) == written.job
    } else {
      expect first_complaint(text)?.number == at + 1
    }
  }
}

fn first_complaint(text: Str) -> BadLine? {
  _ = read(text) catch complaint { return complaint }
  none
}

// Default_Ignorable_Code_Point, from Unicode's own data. Each range has its first and last code.
const ignorable: List<(Int, Int)> = [
  (0xad, 0xad),
  (0x34f, 0x34f),
  (0x61c, 0x61c),
  (0x115f, 0x1160),
  (0x17b4, 0x17b5),
  (0x180b, 0x180f),
  (0x200b, 0x200f),
  (0x202a, 0x202e),
  (0x2060, 0x206f),
  (0x3164, 0x3164),
  (0xfe00, 0xfe0f),
  (0xfeff, 0xfeff),
  (0xffa0, 0xffa0),
  (0xfff0, 0xfff8),
  (0x1bca0, 0x1bca3),
  (0x1d173, 0x1d17a),
  (0xe0000, 0xe0fff),
]

// The two joiners, and Unicode's Variation_Selector.
const needed: List<(Int, Int)> = [
  (0x200c, 0x200d),
  (0x180b, 0x180d),
  (0x180f, 0x180f),
  (0xfe00, 0xfe0f),
  (0xe0100, 0xe01ef),
]

fn is_in(ranges: [(Int, Int)], code: Int) -> Bool {
  ranges.any(((first, last)) => first <= code <= last)
}

fn invisible_on(number: Int, code: Int) -> BadLine {
  BadLine { number, message: "it has an invisible character, U+{code.hex(4).upper_ascii()}" }
}

test "a name can have no invisible character but those that real names need" {
  signed = "contract fee 5% contractor_share 25%\n"
  for (first, last) in ignorable {
    for code in first..=last + 1 {
      complaint = first_complaint(signed + "cost a{Char(u32(code))}b 1 weather")
      if code <= last and not is_in(needed, code) {
        expect complaint == invisible_on(2, code)
      } else {
        expect complaint is none
      }
    }
  }
}

test "an invisible character is refused anywhere but in a comment" (
  draw: Draw,
  row: u8,
  column: u8,
  range: u8,
) {
  code = ignorable[Int(range) % ignorable.size].0
  if is_in(needed, code) { return }
  written = drawn_journals.write(draw, :plain)
  var lines = written.text.lines().map(line => "{line} # a note")
  at = Int(row) % lines.size
  place = Int(column) % (lines[at].size + 1)
  is_in_comment = lines[at][..place].has('#')
  lines[at].insert(place, "{Char(u32(code))}")
  text = "\u{feff}" + lines.join("\n")
  if is_in_comment {
    expect read(text) == written.job
  } else {
    expect first_complaint(text) == invisible_on(at + 1, code)
  }
}

test "the first invisible character is reported, unless an earlier line has a mistake" {
  expect complaint("cost a\u{200d}\u{2060} 1\u{ad} weather\ncost b\u{200e} 1 weather")
    == "8: it has an invisible character, U+2060"
  expect complaint("\u{feff}") == "8: it has an invisible character, U+FEFF"
  expect complaint("award glass 1\ncost b\u{200e} 1 weather")
    == "8: there's no budget line named glass"
}

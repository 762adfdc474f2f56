import ./drawn_journals { Style }
import ./gmp/drawn_jobs { Draw }

const clinic = """
  contract fee 5% contractor_share 25%
  budget steel 800  # a comment

  allowance stone 100
  fund general 100 excludes rework negligence
  fund spare 0
  savings to spare

  """

test "each kind of line reaches the account" {
  events = """
    award steel 780
    settle stone 160
    cost PCO#1 40 unapproved_scope
    cost crane 30 weather
    credit no-canopy 20 approved_scope from steel
    approve PCO#1
    reclassify crane negligence
    """

  job = read(clinic + events)
  final = job.account.statement()
  expect (final.ceiling, final.spent, final.absorbed) == (1134, 990, 10)
  expect job.account.ledger.position().funds.map(fund => fund.balance) == [100, 0]
  expect job.revisions.map(revision => revision.name) == ["PCO#1", "crane"]
}

test "an award may give its cause" {
  expect read(clinic + "award steel 900 approved_scope").account.statement().ceiling == 1155
}

test "a file from Windows reads the same" {
  expect read("\u{feff}" + clinic.replace("\n", "\r\n")) == read(clinic)
}

test "a comment ends at a carriage return" {
  job = read(
    "contract fee 5% contractor_share 25% # signed\rbudget steel 900\rcost storm 50 weather"
  )
  expect (job.account.statement().ceiling, job.account.statement().spent) == (945, 50)
}

test "a page break between lines is only space" {
  expect read(clinic + "\u{c}\n\u{c}cost storm 50 weather") succeeds
}

test "a journal begins with its contract" {
  expect read(each("", "# nothing", "budget steel 1", "contract fee 5%")) fails BadLine {
    number: 1,
    message: "expected: contract fee PERCENT contractor_share PERCENT",
  }
}

test "savings can go only to a fund that the contract has" {
  expect read("contract fee 0% contractor_share 0%\nsavings to a") fails BadLine {
    number: 2,
    message: "there's no fund named a",
  }
}

test "a journal gives the job that the library's calls give" (draw: Draw, style: Style) {
  written = drawn_journals.write(draw, style)
  expect read(written.text) == written.job
}

test "a journal stops at the line that the library refuses" (draw: Draw, style: Style) {
  for mistake in drawn_journals.write(draw, style).mistakes {
    expect read(mistake.text) fails mistake.complaint
  }
}

// All that Unicode counts as the end of a line.
table LineBreak       | text: Str  | is_usual: Bool {
  lf                  | "\n"       | true
  cr_lf               | "\r\n"     | true
  cr                  | "\r"       | true
  vertical_tab        | "\u{b}"    | false
  form_feed           | "\u{c}"    | false
  next_line           | "\u{85}"   | false
  line_separator      | "\u{2028}" | false
  paragraph_separator | "\u{2029}" | false
}

type UsualBreak = LineBreak where it.is_usual

// Ends each line with a comment, and then with each of the breaks in turn.
fn commented(lines: [Str], breaks: [UsualBreak]) -> Text {
  var text = ""
  for at, line in lines { text.add("{line} # a note{breaks[at % breaks.size].text}") }
  text
}

test "every line is entered or the journal is refused, however lines end" (
  draw: Draw,
  breaks: [UsualBreak; 5],
  pick: u8,
) {
  written = drawn_journals.write(draw, :plain)
  lines = written.text.lines()
  at = Int(pick) % lines.size
  for odd_one in LineBreak.all {
    text =
      commented(lines[..at], breaks) + "# a note{odd_one.text}" + commented(lines[at..], breaks)
    if odd_one.is_usual {
      expect read(text) == written.job
    } else {
      expect read(text) fails BadLine { number: at + 1, .. }
    }
  }
}

// Default_Ignorable_Code_Point, from Unicode's own data. Each range has its first and last code.
const ignorable: List<(Int, Int)> = [
  (0xad, 0xad),
  (0x34f, 0x34f),
  (0x61c, 0x61c),
  (0x115f, 0x1160),
  (0x17b4, 0x17b5),
  (0x180b, 0x180f),
  (0x200b, 0x200f),
  (0x202a, 0x202e),
  (0x2060, 0x206f),
  (0x3164, 0x3164),
  (0xfe00, 0xfe0f),
  (0xfeff, 0xfeff),
  (0xffa0, 0xffa0),
  (0xfff0, 0xfff8),
  (0x1bca0, 0x1bca3),
  (0x1d173, 0x1d17a),
  (0xe0000, 0xe0fff),
]

// The two joiners, and Unicode's Variation_Selector.
const needed: List<(Int, Int)> = [
  (0x200c, 0x200d),
  (0x180b, 0x180d),
  (0x180f, 0x180f),
  (0xfe00, 0xfe0f),
  (0xe0100, 0xe01ef),
]

fn is_in(ranges: [(Int, Int)], code: Int) -> Bool {
  ranges.any(((first, last)) => first <= code <= last)
}

fn invisible_on(number: Int, code: Int) -> BadLine {
  BadLine { number, message: "it has an invisible character, U+{code.hex(4).upper_ascii()}" }
}

test "a name can have no invisible character but those that real names need" {
  signed = "contract fee 5% contractor_share 25%\n"
  for (first, last) in ignorable {
    for code in first..=last + 1 {
      text = signed + "cost a{Char(u32(code))}b 1 weather"
      if code <= last and not is_in(needed, code) {
        expect read(text) fails invisible_on(2, code)
      } else {
        expect read(text) succeeds
      }
    }
  }
}

test "an invisible character is refused anywhere but in a comment" (
  draw: Draw,
  row: u8,
  column: u8,
  range: u8,
) {
  code = ignorable[Int(range) % ignorable.size].0
  if is_in(needed, code) { return }
  written = drawn_journals.write(draw, :plain)
  var lines = written.text.lines().map(line => "{line} # a note")
  at = Int(row) % lines.size
  place = Int(column) % (lines[at].size + 1)
  is_in_comment = lines[at][..place].has('#')
  lines[at].insert(place, "{Char(u32(code))}")
  text = "\u{feff}" + lines.join("\n")
  if is_in_comment {
    expect read(text) == written.job
  } else {
    expect read(text) fails invisible_on(at + 1, code)
  }
}

// These tests run the real main on a simulated machine. cases/refusals.tests has each refusal.
import server/scenarios { CommandResult, run_command, write_file }

const clinic: Str = embed "../examples/clinic.gmp"
const clinic_report: Str = embed "../examples/clinic.txt"
const readme: Str = embed "../README.md"
const signed = "contract fee 5% contractor_share 25%\n"

fn with_tool(scene: fn()) {
  scenarios.run(main, autostart: false, files: [("clinic.gmp", clinic)], scene)
}

test "the example gives its report, from a file or standard input" with scenarios {
  with_tool(() => {
    expect run_command("clinic.gmp") == CommandResult { stdout: clinic_report }
    expect run_command("", input: clinic) == CommandResult { stdout: clinic_report }
    expect run_command("-", input: clinic) == CommandResult { stdout: clinic_report }
  })
}

fn in_readme(start: Str, end: Str) -> Str {
  (_, rest) = readme.cut_text(start)
  (rest else panic("README.md has no {start}")).cut_text(end).0
}

test "README.md's first job prints what it shows" with scenarios {
  with_tool(() => {
    expect run_command("", input: in_readme("<<END\n", "END\n"))
      == CommandResult { stdout: in_readme("```text\n", "```") }
  })
}

test "a job with no funds sets its savings aside" with scenarios {
  with_tool(() => {
    output = run_command("", input: signed + "budget a 9\nbudget b 9\naward a 9\naward b 5").stdout
    expect output.lines()[..3] == [
      "Entry  Cause   Spent  Difference  Borne by",
      "a      buyout   9.00        0.00  nobody",
      "b      buyout   5.00       -4.00  savings -4.00",
    ]
  })
}

test "a release that finds nothing is marked short" with scenarios {
  with_tool(() => {
    run = run_command("", input: signed + "fund g 0\nrelease r 5 from weather to g")
    expect run.stdout.lines()[1] == "r      release   0.00        0.00  nobody (5.00 short)"
  })
}

test "a name can't send control characters to the terminal" with scenarios {
  with_tool(() => {
    run = run_command("", input: signed + "cost \u{1b}c 1 unapproved_scope\napprove \u{1b}c")
    expect run.exit_code == 0 and not run.stdout.contains("\u{1b}")
  })
}

test "a journal with a mistake gives no report" with scenarios {
  with_tool(() => {
    expect run_command("", input: signed + "award steel 5")
      == CommandResult { exit_code: 1, stderr: "gmp: line 2: there's no budget line named steel\n" }
    write_file("latin", concat([signed, "\n# caf", [u8(0xe9)], "\nbudget steel 5\n"]))
    expect run_command("latin")
      == CommandResult { exit_code: 1, stderr: "gmp: line 3: it isn't UTF-8\n" }
    expect run_command("x")
      == CommandResult { exit_code: 2, stderr: "gmp: \"x\": no such file or folder\n" }
  })
}

test "a name may have the invisible characters that real ones need, and a comment any"
    with scenarios {
  second = each(
    "cost storm\u{200c} 30 weather",
    "cost storm\u{fe0f} 30 weather",
    "cost hail 30 weather # no\u{200e}te",
  )

  with_tool(() => {
    run = run_command("", input: signed + "fund g 100\ncost storm 30 weather\n" + second)
    expect run.exit_code == 0
    expect run.stdout.lines().has("g      100.00        0.00   0.00  60.00    40.00")
  })
}

type StrayByte = u8 where it >= 0x80

test "a byte that isn't UTF-8 is reported with its line, wherever it is" (
  row: u8,
  column: u8,
  byte: StrayByte,
) with scenarios {
  line_break = each("\n", "\r\n", "\r")
  var lines = clinic.lines().map(line => copy line.bytes)
  at = Int(row) % lines.size
  lines[at].insert(Int(column) % (lines[at].size + 1), byte)
  with_tool(() => {
    write_file("damaged", lines.join(line_break.bytes))
    expect run_command("damaged")
      == CommandResult { exit_code: 1, stderr: "gmp: line {at + 1}: it isn't UTF-8\n" }
  })
}

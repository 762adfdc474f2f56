// These tests run the real main on a simulated machine.
import server/scenarios { CommandResult, run_command, write_file }

const clinic: Str = embed "../examples/clinic.gmp"
const clinic_report: Str = embed "../examples/clinic.txt"
const signed = "contract fee 5% contractor_share 25%\n"

fn with_tool(scene: fn()) {
  scenarios.run(main, autostart: false, files: [("clinic.gmp", clinic)], scene)
}

test "the example gives its report, from a file or standard input" with scenarios {
  with_tool(() => {
    expect run_command("clinic.gmp") == CommandResult { stdout: clinic_report }
    expect run_command("", input: clinic) == CommandResult { stdout: clinic_report }
    expect run_command("-", input: clinic) == CommandResult { stdout: clinic_report }
  })
}

test "a job with no funds sets its savings aside" with scenarios {
  with_tool(() => {
    output = run_command("", input: signed + "budget a 9\nbudget b 9\naward a 9\naward b 5").stdout
    expect output.lines()[..3] == [
      "Entry  Cause   Spent  Difference  Borne by",
      "a      buyout   9.00        0.00  nobody",
      "b      buyout   5.00       -4.00  savings -4.00",
    ]
  })
}

test "a name can't send control characters to the terminal" with scenarios {
  with_tool(() => {
    run = run_command("", input: signed + "cost \u{1b}c 1 unapproved_scope\napprove \u{1b}c")
    expect run.exit_code == 0 and not run.stdout.contains("\u{1b}")
  })
}

test "a journal with a mistake gives no report" with scenarios {
  with_tool(() => {
    expect run_command("", input: signed + "award steel 5")
      == CommandResult { exit_code: 1, stderr: "gmp: line 2: there's no budget line named steel\n" }
    write_file("latin", concat([signed, "\n# caf", [u8(0xe9)], "\nbudget steel 5\n"]))
    expect run_command("latin")
      == CommandResult { exit_code: 1, stderr: "gmp: line 3: it isn't UTF-8\n" }
    expect run_command("x")
      == CommandResult { exit_code: 2, stderr: "gmp: \"x\": no such file or folder\n" }
  })
}

fn expect_refusal(lines: Str, message: Str) {
  text = signed + lines
  expect run_command("", input: text)
    == CommandResult { exit_code: 1, stderr: "gmp: line {text.lines().size}: {message}\n" }
}

test "an open job refuses an early close, and a move that makes no sense" with scenarios {
  terms = "allowance stone 50\nbudget a 100\nfund f 10\nfund g 0\n"
  with_tool(() => {
    expect_refusal(terms + "close final", "the job can't close until a has been awarded")
    expect_refusal(terms + "transfer t 5 from f to f", "f can't transfer to itself")
    expect_refusal(terms + "transfer t 5 from f to h", "there's no fund named h")
    expect_refusal(terms + "transfer a 5 from f to g", "the name a is already taken")
    expect_refusal(
      terms + "release r 5 from unapproved_scope to g",
      "unapproved_scope isn't one of buyout, design_gap, site_condition, weather, escalation, "
        + "sub_default, rework, negligence",
    )
    expect_refusal(
      terms + "award a 100\nclose final",
      "the job can't close until stone has been settled",
    )

    run = run_command("", input: signed + terms + "release r 5 from weather to g")
    expect run.stdout.lines()[1] == "r      release   0.00        0.00  nobody (5.00 short)"
  })
}

test "a closed job refuses every new entry, and a cause for a move" with scenarios {
  job = "fund f 10\nfund g 0\ntransfer t 5 from f to g\nclose final\n"
  with_tool(() => {
    for line in ["cost late 1 weather", "transfer u 1 from g to f", "close again"] {
      expect_refusal(
        job + line,
        "the job is closed, so its entries can only be approved or reclassified",
      )
    }

    expect_refusal(job + "reclassify t weather", "t only moves money, so it has no cause to change")
    expect_refusal(job + "approve final", "final only moves money, so it has no cause to change")
  })
}

test "a cost may name just one fund, which the contract has, and an award may not" with scenarios {
  terms = "budget steel 900\nfund a 10\nfund b 10\n"
  usage = "expected: cost NAME AMOUNT CAUSE [from FUND]"
  with_tool(() => {
    expect_refusal(terms + "cost x 5 weather from h", "there's no fund named h")
    expect_refusal(terms + "cost x 5 weather from steel", "there's no fund named steel")
    expect_refusal(terms + "cost x 5 weather from", usage)
    expect_refusal(terms + "cost x 5 weather from a b", usage)
    expect_refusal(
      terms + "award steel 905 buyout from a",
      "expected: award BUDGET_LINE PRICE [CAUSE]",
    )
  })
}

test "a credit is refused unless it fits in an award, a cost or a settled allowance"
    with scenarios {
  unsettled = """
    allowance stone 100
    fund g 80
    cost storm 100 weather
    credit insurance 60 weather from storm

    """

  rebate = "credit rebate 30 approved_scope from stone\n"
  job = unsettled + "settle stone 120\n" + rebate
  absent = "no award, cost or settled allowance is named"
  with_tool(() => {
    expect_refusal(job + "credit more 40.01 weather from storm", "only 40.00 is left to credit")
    expect_refusal(
      job + "credit more 90.01 approved_scope from stone",
      "only 90.00 is left to credit",
    )
    expect_refusal(job + "credit more 1 weather from insurance", "{absent} insurance")
    expect_refusal(job + "credit more 1 weather from g", "{absent} g")
    expect_refusal(unsettled + rebate, "{absent} stone")
  })
}

fn pasted_twice(extra: Str) -> Text {
  "fund g 100\ncost storm 30 weather\ncost storm{extra} 30 weather"
}

test "an invisible character can't get a pasted cost charged twice" with scenarios {
  with_tool(() => {
    expect_refusal(pasted_twice("\u{200e}"), "it has an invisible character, U+200E")
    expect_refusal(pasted_twice("\u{200b}"), "it has an invisible character, U+200B")
    expect_refusal(pasted_twice("\u{ad}"), "it has an invisible character, U+00AD")
    expect_refusal(pasted_twice("\u{feff}"), "it has an invisible character, U+FEFF")
  })
}

test "a name may have the invisible characters that real ones need, and a comment any"
    with scenarios {
  lines = each(
    pasted_twice("\u{200c}"),
    pasted_twice("\u{fe0f}"),
    "fund g 100\ncost storm 30 weather\ncost hail 30 weather # no\u{200e}te",
  )

  with_tool(() => {
    run = run_command("", input: signed + lines)
    expect run.exit_code == 0
    expect run.stdout.lines().has("g      100.00        0.00   0.00  60.00    40.00")
  })
}

test "an unusual break is reported ahead of an earlier mistake, but an invisible character isn't"
    with scenarios {
  mistake = signed + "award glass 1\n"
  with_tool(() => {
    expect run_command("", input: mistake + "# a\u{2028}note") == CommandResult {
      exit_code: 1,
      stderr: "gmp: line 3: it has a line break other than LF, CR LF or CR\n",
    }

    expect run_command("", input: mistake + "cost b\u{200e} 1 weather")
      == CommandResult { exit_code: 1, stderr: "gmp: line 2: there's no budget line named glass\n" }
  })
}

type StrayByte = u8 where it >= 0x80

test "a byte that isn't UTF-8 is reported with its line, wherever it is" (
  row: u8,
  column: u8,
  byte: StrayByte,
) with scenarios {
  line_break = each("\n", "\r\n", "\r")
  var lines = clinic.lines().map(line => copy line.bytes)
  at = Int(row) % lines.size
  lines[at].insert(Int(column) % (lines[at].size + 1), byte)
  with_tool(() => {
    write_file("damaged", lines.join(line_break.bytes))
    expect run_command("damaged")
      == CommandResult { exit_code: 1, stderr: "gmp: line {at + 1}: it isn't UTF-8\n" }
  })
}

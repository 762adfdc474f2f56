// Worked cases of journals that the command refuses.
import server/scenarios { CommandResult, run_command }
import ../main

// These are lines 1 to 7.
const terms = """
  contract fee 5% contractor_share 25%
  budget steel 800  # a comment

  allowance stone 100
  fund general 100 excludes rework negligence
  fund spare 0
  savings to spare

  """

const risks =
  "buyout, design_gap, site_condition, weather, escalation, sub_default, rework, " + "negligence"

// The lines follow `terms`. Unless another line is given, it's the last that's refused.
fn expect_refusal(lines: Str, message: Str, line: Int? = none) {
  text = terms + lines
  stderr = "gmp: line {line else text.lines().size}: {message}\n"
  scenarios.run(main.main, autostart: false, () => {
    expect run_command("", input: text) == CommandResult { exit_code: 1, stderr }
  })
}

test "a malformed line is told what was expected" with scenarios {
  expect_refusal("cost rock 5", "expected: cost NAME AMOUNT CAUSE [from FUND]")
  expect_refusal("fund more 5 excludes", "expected: fund NAME AMOUNT [excludes RISK...]")
  expect_refusal("fund more 5 excludes rian", "rian isn't one of {risks}")
  expect_refusal(
    "pay rock 5",
    "pay isn't one of contract, budget, allowance, fund, savings, award, settle, cost, credit, "
      + "transfer, release, close, approve, reclassify",
  )
}

test "the contract's terms are given once, and within the limit" with scenarios {
  expect_refusal("contract fee 1% contractor_share 1%", "a journal has only one contract")
  expect_refusal("budget stone 1", "the name stone is already taken")
  expect_refusal("savings to general", "a fund already receives the savings")
  expect_refusal(
    "{each("budget", "allowance", "fund")} moon 10,000,000,000,000,000",
    "the amounts add up to more than 10,000,000,000,000,000.00",
  )
}

test "a late budget line can't raise the ceiling" with scenarios {
  expect_refusal(
    "award steel 1\nbudget glass 5",
    "budget is part of the contract, which can't change after the first event",
  )
}

test "a budget line is awarded once, and an allowance is settled once" with scenarios {
  expect_refusal("award stone 1", "there's no budget line named stone")
  expect_refusal("award steel 1\naward steel 2", "steel has already been awarded")
  expect_refusal("settle steel 1", "there's no allowance named steel")
  expect_refusal("settle stone 1\nsettle stone 1", "stone has already been settled")
}

test "a cost may name just one fund, which the contract has" with scenarios {
  expect_refusal("cost x 5 weather from h", "there's no fund named h")
  expect_refusal("cost x 5 weather from steel", "there's no fund named steel")
  expect_refusal(
    "cost x 5 weather {each("from", "from general spare")}",
    "expected: cost NAME AMOUNT CAUSE [from FUND]",
  )
}

test "only a cost may name a fund" with scenarios {
  expect_refusal("settle stone 5 from spare", "expected: settle ALLOWANCE PRICE")
  expect_refusal(
    "award steel {each("5", "905 buyout")} from spare",
    "expected: award BUDGET_LINE PRICE [CAUSE]",
  )

  expect_refusal(
    "award steel 800\ncredit c 5 weather from steel from spare",
    "expected: credit NAME AMOUNT CAUSE from ENTRY",
  )

  expect_refusal(
    "cost c 5 rework\nreclassify c weather from spare",
    "expected: reclassify NAME CAUSE",
  )
}

const refunded = """
  cost storm 100 weather
  credit insurance 60 weather from storm
  settle stone 120
  credit rebate 30 approved_scope from stone

  """

test "a credit comes only off an award, a cost or a settled allowance" with scenarios {
  absent = "no award, cost or settled allowance is named"
  expect_refusal("credit a 1 weather from steel", "no subcontract has been awarded for steel")
  expect_refusal("credit rebate 30 approved_scope from stone", "{absent} stone")
  for name in ["insurance", "general", "spare"] {
    expect_refusal(refunded + "credit more 1 weather from {name}", "{absent} {name}")
  }
}

test "a credit has to fit in its entry, and in what the owner has paid" with scenarios {
  expect_refusal(
    "award steel 1,000\ncredit a 1,001 weather from steel",
    "only 1,000.00 is left to credit",
  )

  expect_refusal(refunded + "credit more 40.01 weather from storm", "only 40.00 is left to credit")
  expect_refusal(
    refunded + "credit more 90.01 approved_scope from stone",
    "only 90.00 is left to credit",
  )

  expect_refusal(
    "award steel 900 rework\ncredit a 801 approved_scope from steel",
    "a would give the owner back more than the owner had paid",
  )
}

test "a transfer needs a name of its own and two different funds" with scenarios {
  expect_refusal("transfer t 5 from spare to spare", "spare can't transfer to itself")
  expect_refusal(
    "transfer t 5 from {each("spare to h", "h to spare", "h to h")}",
    "there's no fund named h",
  )

  expect_refusal("transfer steel 5 from general to spare", "the name steel is already taken")
  expect_refusal("transfer t 5 to spare", "expected: transfer NAME AMOUNT from FUND to FUND")
}

test "a release needs a name of its own, a risk and a fund" with scenarios {
  expect_refusal(
    "release r 5 from unapproved_scope to spare",
    "unapproved_scope isn't one of {risks}",
  )

  expect_refusal("release r 5 from weather to h", "there's no fund named h")
  expect_refusal("release stone 5 from weather to spare", "the name stone is already taken")
  expect_refusal("release r 5 to spare", "expected: release NAME AMOUNT from RISK to FUND")
}

test "a job can't close until everything is bought" with scenarios {
  expect_refusal("close final", "the job can't close until steel has been awarded")
  expect_refusal("award steel 800\nclose final", "the job can't close until stone has been settled")
}

const moved = "transfer t 5 from general to spare\nrelease r 5 from weather to spare\n"
const closed = moved + "award steel 800\nsettle stone 100\nclose final\n"

test "a closed job refuses every new entry" with scenarios {
  expect_refusal(
    closed + each("cost late 1 weather", "transfer u 1 from spare to general", "close again"),
    "the job is closed, so its entries can only be approved or reclassified",
  )
}

test "only an entry that has a cause can be given a new one" with scenarios {
  expect_refusal("approve steel", "no award, cost or credit named steel has been entered")
  expect_refusal("award steel 1\napprove steel", "steel isn't an unapproved scope change")
  expect_refusal(
    "settle stone 1\napprove stone",
    "stone is an allowance, so it has no cause to change",
  )

  for (job, name) in [(moved, "t"), (moved, "r"), (closed, "t"), (closed, "final")] {
    for event in ["approve {name}", "reclassify {name} weather"] {
      expect_refusal(job + event, "{name} only moves money, so it has no cause to change")
    }
  }
}

const invisible = "it has an invisible character"
const unusual_break = "it has a line break other than LF, CR LF or CR"

test "an invisible character can't get a pasted cost charged twice" with scenarios {
  (extra, code) =
    each(("\u{200e}", "200E"), ("\u{200b}", "200B"), ("\u{ad}", "00AD"), ("\u{feff}", "FEFF"))
  expect_refusal("cost storm 30 weather\ncost storm{extra} 30 weather", "{invisible}, U+{code}")
}

test "the first invisible character is reported, unless an earlier line has a mistake"
    with scenarios {
  later = "\ncost b\u{200e} 1 weather"
  expect_refusal("cost a\u{200d}\u{2060} 1\u{ad} weather" + later, "{invisible}, U+2060", line: 8)
  expect_refusal("\u{feff}", "{invisible}, U+FEFF")
  expect_refusal("award glass 1" + later, "there's no budget line named glass", line: 8)
}

test "an unusual line break is refused, even ahead of an earlier mistake" with scenarios {
  expect_refusal("# a note\u{2028}cost storm 50 weather", unusual_break)
  expect_refusal("award glass 1\n# a\u{2028}note", unusual_break)
}

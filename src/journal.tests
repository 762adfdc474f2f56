const clinic = """
  contract fee 5% contractor_share 25%
  budget steel 800  # a comment

  allowance stone 100
  fund general 100 excludes rework negligence
  fund spare 0
  savings to spare

  """

test "each kind of line reaches the account" {
  events = """
    award steel 780
    settle stone 160
    cost PCO#1 40 unapproved_scope
    cost crane 30 weather
    credit no-canopy 20 approved_scope from steel
    approve PCO#1
    reclassify crane negligence
    """

  job = read(clinic + events)
  final = job.account.statement()
  expect (final.ceiling, final.spent, final.absorbed) == (1134, 990, 10)
  expect job.account.ledger.position().funds.map(fund => fund.balance) == [100, 0]
  expect job.revisions.map(revision => revision.name) == ["PCO#1", "crane"]
}

test "an award may give its cause" {
  expect read(clinic + "award steel 900 approved_scope").account.statement().ceiling == 1155
}

test "a file from Windows reads the same" {
  expect read("\u{feff}" + clinic.replace("\n", "\r\n")) == read(clinic)
}

test "a journal begins with its contract" {
  expect read(each("", "# nothing", "budget steel 1", "contract fee 5%")) fails BadLine {
    number: 1,
    message: "expected: contract fee PERCENT contractor_share PERCENT",
  }
}

fn complaint(lines: Str) -> Text {
  _ = read(clinic + lines) catch e { return "{e.number}: {e.message}" }
  "accepted"
}

test "a mistake is reported with its line" {
  expect complaint("cost rock 5") == "8: expected: cost NAME AMOUNT CAUSE"
  expect complaint("fund more 5 excludes") == "8: expected: fund NAME AMOUNT [excludes RISK...]"
  expect complaint("fund more 5 excludes rian").starts_with("8: rian isn't one of buyout, ")
  expect complaint("pay rock 5").starts_with("8: pay isn't one of contract, budget, ")
  expect complaint("contract fee 1% contractor_share 1%") == "8: a journal has only one contract"
  expect complaint("award steel 1\naward steel 2") == "9: steel has already been awarded"
}

test "a late budget line can't raise the ceiling" {
  expect complaint("award steel 1\nbudget glass 5")
    == "9: budget is part of the contract, which can't change after the first event"
}

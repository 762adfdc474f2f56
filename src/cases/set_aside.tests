// Worked cases of savings that are set aside for their own risk.
import server/scenarios
import ../printed_reports {
  absorbed_label, bearers_of, price_label, savings_label, stated, statement_in, worked,
}

test "a defaulted subcontract's credit offsets its replacement, in either order" with scenarios {
  credit = "credit gone 900 sub_default from steel"
  replacement = "cost redo 950 sub_default"
  report = worked(["budget steel 900", "award steel 900", credit, replacement])
  expect bearers_of(report, "gone") == "savings -900.00"
  expect bearers_of(report, "redo") == "savings 900.00; contractor 50.00"
  expect (stated(report, absorbed_label), stated(report, savings_label)) == (50, 0)
  expect (stated(report, "Ceiling"), stated(report, price_label)) == (936, 936)

  swapped = worked(["budget steel 900", "award steel 900", replacement, credit])
  expect statement_in(swapped) == statement_in(report)
}

test "a low award offsets a high one, in either order" with scenarios {
  budget = "budget a 1,000,000\nbudget b 1,000,000"
  report = worked([budget, "award a 900,000", "award b 1,100,000"])
  expect bearers_of(report, "b") == "savings 100,000.00"
  expect (stated(report, absorbed_label), stated(report, savings_label)) == (0, 0)
  expect stated(report, price_label) == 2_080_000

  swapped = worked([budget, "award b 1,100,000", "award a 900,000"])
  expect statement_in(swapped) == statement_in(report)
}

test "an overrun uses its own risk's savings before a fund, and no other risk's" with scenarios {
  report = worked([
    "budget a 1,000",
    "budget b 1,000",
    "fund general 50",
    "award a 900",
    "cost storm 30 weather",
    "award b 1,150",
  ])

  expect bearers_of(report, "storm") == "general fund 30.00"
  expect bearers_of(report, "b") == "general fund 20.00; savings 100.00; contractor 30.00"
  expect (stated(report, absorbed_label), stated(report, savings_label)) == (30, 0)
  expect stated(report, price_label) == 2132
}

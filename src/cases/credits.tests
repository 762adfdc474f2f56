// Worked cases of refunds, and awards that are taken back.
import server/scenarios
import ../printed_reports {
  absorbed_label, bearers_of, price_label, revisions_in, rows_under, stated, worked,
}

const refunded = """
  allowance stone 100
  fund g 80
  cost storm 100 weather
  credit insurance 60 weather from storm
  settle stone 120
  credit rebate 30 approved_scope from stone
  """

test "a refund comes off a cost or a settled allowance" with scenarios {
  report = worked([refunded])
  expect bearers_of(report, "insurance") == "g fund -40.00; contractor -20.00"
  expect bearers_of(report, "rebate") == "ceiling -30.00"
  expect (stated(report, "Ceiling"), stated(report, price_label)) == (176.80, 146.80)

  more = worked([refunded, "credit more 40 weather from storm"])
  expect bearers_of(more, "more") == "g fund -40.00"
  expect stated(more, price_label) == 116.80
}

test "a refund repays the last listed fund first, whichever its cost named" with scenarios {
  report = worked([
    "fund a 50\nfund b 50",
    "cost storm 70 weather from a",
    "credit insurance 30 weather from storm",
  ])

  expect bearers_of(report, "insurance") == "a fund -10.00; b fund -20.00"
}

test "a credit keeps its cause when its entry is reclassified" with scenarios {
  report = worked([
    "fund g 100",
    "cost storm 80 weather",
    "credit refund 30 weather from storm",
    "reclassify storm approved_scope",
  ])

  expect rows_under(report, "Entry")[1]
    == ["refund", "weather", "-30.00", "-30.00", "savings -30.00"]
  expect revisions_in(report)[0].rerouted
    == [("storm", "g fund 80.00", "ceiling 80.00"), ("refund", "g fund -30.00", "savings -30.00")]

  expect (stated(report, "Ceiling"), stated(report, price_label)) == (187.20, 89.70)
}

test "two credits cancel an award that ran over" with scenarios {
  report = worked([
    "budget steel 900",
    "award steel 1,000",
    "credit over 100 buyout from steel",
    "credit cancel 900 approved_scope from steel",
  ])

  expect bearers_of(report, "over") == "contractor -100.00"
  expect bearers_of(report, "cancel") == "ceiling -900.00"
  for label in ["Ceiling", absorbed_label, price_label] { expect stated(report, label) == 0 }
}

test "an award is cancelled by giving it the credit's cause, and crediting its price"
    with scenarios {
  award = "budget steel 900\naward steel 600"
  credit = "credit cancel 600 approved_scope from steel"
  expect stated(worked([award, credit]), price_label) == 87

  report = worked([award, "reclassify steel approved_scope", credit])
  expect bearers_of(report, "steel") == "ceiling -300.00"
  expect bearers_of(report, "cancel") == "ceiling -600.00"
  expect (stated(report, "Ceiling"), stated(report, price_label)) == (0, 0)
}

test "a defaulted award that ran over is taken back the same way" with scenarios {
  report = worked([
    "budget steel 900",
    "award steel 1,000",
    "reclassify steel sub_default",
    "credit gone 1,000 sub_default from steel",
    "cost redo 1,000 sub_default",
  ])

  expect bearers_of(report, "steel") == "contractor 100.00"
  expect bearers_of(report, "gone") == "savings -900.00; contractor -100.00"
  expect bearers_of(report, "redo") == "savings 900.00; contractor 100.00"
  expect (stated(report, absorbed_label), stated(report, price_label)) == (100, 936)
}

// Worked cases of savings that top up the savings fund, and overruns that take them back.
import server/scenarios
import ../printed_reports {
  absorbed_label, bearers_of, final_price_label, price_label, revisions_in, rows_under, stated,
  worked,
}

test "a saving is set aside if the savings fund excludes its risk" with scenarios {
  report = worked([
    "budget steel 900",
    "fund general 100 excludes sub_default",
    "savings to general",
    "award steel 900",
    "credit gone 900 sub_default from steel",
    "cost storm 150 weather",
    "cost redo 950 sub_default",
  ])

  expect bearers_of(report, "gone") == "savings -900.00"
  expect bearers_of(report, "storm") == "general fund 100.00; contractor 50.00"
  expect bearers_of(report, "redo") == "savings 900.00; contractor 50.00"
  expect rows_under(report, "Fund") == [["general", "100.00", "0.00", "0.00", "100.00", "0.00"]]
  expect (stated(report, absorbed_label), stated(report, price_label)) == (100, 1040)
}

const defaulted_steel = """
  budget steel 900
  fund design 100 excludes weather
  fund general 0
  savings to general
  award steel 900
  credit gone 100 sub_default from steel
  """

test "a credit and its replacement leave a narrow fund alone, even if it's named" with scenarios {
  ending = "cost storm 100 weather\nclose final"
  report = worked([defaulted_steel, "cost redo 100 sub_default", ending])
  expect bearers_of(report, "gone") == "general fund -100.00"
  expect bearers_of(report, "redo") == "general fund 100.00"
  expect bearers_of(report, "storm") == "contractor 100.00"
  expect bearers_of(report, "final") == "nobody"
  expect rows_under(report, "Fund") == [
    ["design", "100.00", "0.00", "0.00", "0.00", "100.00"],
    ["general", "0.00", "0.00", "0.00", "0.00", "0.00"],
  ]

  expect stated(report, final_price_label) == 965
  expect worked([defaulted_steel, "cost redo 100 sub_default from design", ending]) == report
}

test "an overrun takes back no more than the savings fund still holds" with scenarios {
  report = worked([defaulted_steel, "cost storm 70 weather", "cost redo 150 sub_default"])
  expect bearers_of(report, "storm") == "general fund 70.00"
  expect bearers_of(report, "redo") == "design fund 100.00; general fund 30.00; contractor 20.00"
  expect rows_under(report, "Fund")[1] == ["general", "0.00", "70.00", "0.00", "70.00", "0.00"]
  expect stated(report, price_label) == 1040
}

test "an overrun takes back only its own risk's savings, in a replay too" with scenarios {
  job = """
    budget a 1,000
    budget b 1,000
    fund design 100 excludes weather
    fund general 200
    savings to general
    award a 940 escalation
    cost gap 30 design_gap
    award b 1,150 escalation
    """

  report = worked([job])
  expect bearers_of(report, "gap") == "design fund 30.00"
  expect bearers_of(report, "b") == "design fund 70.00; general fund 80.00"
  expect rows_under(report, "Fund")[1] == ["general", "200.00", "0.00", "0.00", "20.00", "180.00"]
  expect stated(report, price_label) == 2257

  revised = worked([job, "reclassify a design_gap"])
  expect revisions_in(revised)[0].rerouted == [
    ("gap", "design fund 30.00", "general fund 30.00"),
    ("b", "design fund 70.00; general fund 80.00", "design fund 100.00; general fund 50.00"),
  ]

  expect rows_under(revised, "Fund")[1] == ["general", "200.00", "30.00", "0.00", "50.00", "180.00"]
}

test "a saving that repays the savings fund isn't taken back" with scenarios {
  report = worked([
    "fund design 100\nfund general 100\nsavings to general",
    "cost a 100 rework from general",
    "credit k 100 rework from a",
    "cost b 100 rework",
  ])

  expect bearers_of(report, "k") == "general fund -100.00"
  expect bearers_of(report, "b") == "design fund 100.00"
  expect rows_under(report, "Fund")[1] == ["general", "100.00", "0.00", "0.00", "0.00", "100.00"]
  expect stated(report, price_label) == 133
}

// Worked cases of transfers and releases.
import server/scenarios
import ../printed_reports { bearers_of, revisions_in, rows_under, stated, worked }

test "moved money pays later costs on its new fund's terms, and repays nobody" with scenarios {
  report = worked([
    "fund design 100 excludes weather",
    "fund general 0",
    "cost hail 70 weather",
    "transfer t 150 from design to general",
    "cost storm 30 weather",
  ])

  expect rows_under(report, "Entry") == [
    ["hail", "weather", "70.00", "70.00", "contractor 70.00"],
    ["t", "transfer", "0.00", "0.00", "design fund 100.00; general fund -100.00 (50.00 short)"],
    ["storm", "weather", "30.00", "30.00", "general fund 30.00"],
  ]

  expect rows_under(report, "Fund") == [
    ["design", "100.00", "0.00", "-100.00", "0.00", "0.00"],
    ["general", "0.00", "0.00", "100.00", "30.00", "70.00"],
  ]
}

test "after a transfer, a saving still repays the fund that paid" with scenarios {
  report = worked([
    "budget a 100\nbudget b 100\nfund one 50\nfund two 0",
    "award a 130",
    "transfer t 20 from one to two",
    "award b 70",
  ])

  expect bearers_of(report, "b") == "one fund -30.00"
}

test "released savings pay for another cause, and no longer for their own" with scenarios {
  report = worked([
    "budget a 1,000\nbudget b 1,000\nfund general 0 excludes buyout",
    "award a 700",
    "release r 250 from buyout to general",
    "cost storm 100 weather",
    "award b 1,080",
  ])

  expect rows_under(report, "Entry")[1..] == [
    ["r", "release", "0.00", "0.00", "general fund -250.00; savings 250.00"],
    ["storm", "weather", "100.00", "100.00", "general fund 100.00"],
    ["b", "buyout", "1,080.00", "80.00", "savings 50.00; contractor 30.00"],
  ]
}

test "a release finds nothing once its savings turn out to be dropped work" with scenarios {
  report = worked([
    "budget a 100\nfund g 0",
    "award a 60",
    "release r 40 from buyout to g",
    "reclassify a unapproved_scope",
  ])

  expect revisions_in(report)[0].rerouted == [("r", "g fund -40.00; savings 40.00", "nobody")]
  expect bearers_of(report, "r") == "nobody (40.00 short)"
  expect stated(report, "of which dropped without approval") == 40
}

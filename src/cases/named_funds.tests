// Worked cases of costs that name the fund to pay them first.
import server/scenarios
import ../printed_reports {
  balances_in, bearers_of, final_price_label, price_label, revisions_in, stated, worked,
}

test "a named fund pays for that one cost" with scenarios {
  report = worked([
    "fund design 100 excludes weather\nfund general 200",
    "cost clash 60 design_gap from general",
    "cost gap 10 design_gap",
  ])

  expect bearers_of(report, "clash") == "general fund 60.00"
  expect bearers_of(report, "gap") == "design fund 10.00"
  expect balances_in(report) == [90, 140]
  expect stated(report, price_label) == 139.50
}

test "the other funds pay what a named one can't, and nothing is marked short" with scenarios {
  report = worked([
    "fund a 50\nfund b 50\nfund c 30",
    "cost storm 100 weather from c",
    "cost flood 45 weather from c",
  ])

  expect bearers_of(report, "storm") == "a fund 50.00; b fund 20.00; c fund 30.00"
  expect bearers_of(report, "flood") == "b fund 30.00; contractor 15.00"
  expect stated(report, price_label) == 135.20
}

test "a risk's own savings are used before a named fund" with scenarios {
  report = worked([
    "budget steel 1,000\nfund a 100\nfund b 100",
    "award steel 960 escalation",
    "cost fuel 70 escalation from b",
  ])

  expect bearers_of(report, "fuel") == "b fund 30.00; savings 40.00"
  expect stated(report, price_label) == 1120.50
}

test "a saving repays the last listed fund first, whichever paid last" with scenarios {
  report = worked([
    "budget steel 1,000\nfund a 100\nfund b 100",
    "cost fuel 30 escalation from b",
    "cost copper 50 escalation from a",
    "award steel 960 escalation",
  ])

  expect bearers_of(report, "fuel") == "b fund 30.00"
  expect bearers_of(report, "copper") == "a fund 50.00"
  expect bearers_of(report, "steel") == "a fund -10.00; b fund -30.00"
  expect balances_in(report) == [60, 100]
}

test "a cost keeps its fund while it's a scope change" with scenarios {
  job = "fund a 100\nfund b 100\ncost sign 40 unapproved_scope from b"
  expect bearers_of(worked([job]), "sign") == "contractor 40.00"

  approved = worked([job, "approve sign"])
  expect bearers_of(approved, "sign") == "ceiling 40.00"
  expect stated(approved, "Ceiling") == 249.60

  reclassified = worked([job, "approve sign", "reclassify sign design_gap"])
  expect bearers_of(reclassified, "sign") == "b fund 40.00"
  expect (stated(reclassified, "Ceiling"), stated(reclassified, price_label)) == (208, 88)
}

test "a replay asks the named fund again" with scenarios {
  report = worked([
    "fund a 100\nfund b 50",
    "cost rock 50 site_condition from b",
    "cost storm 30 weather from b",
    "close final",
    "reclassify rock approved_scope",
  ])

  expect revisions_in(report)[0].rerouted
    == [("rock", "b fund 50.00", "ceiling 50.00"), ("storm", "a fund 30.00", "b fund 30.00")]

  expect balances_in(report) == [100, 20]
  expect stated(report, final_price_label) == 118
}

test "the closeout takes the funds in their listed order, whichever a cost named" with scenarios {
  report = worked([
    "budget steel 1,000\nfund a 0\nfund b 10",
    "cost storm 50 weather from b",
    "award steel 900",
    "release r1 30 from buyout to a",
    "release r2 30 from buyout to b",
    "close final",
  ])

  expect bearers_of(report, "storm") == "b fund 10.00; contractor 40.00"
  expect bearers_of(report, "final") == "a fund 30.00; b fund 10.00; contractor -40.00"
  expect stated(report, final_price_label) == 1005.40
}

test "a named fund pays only while the cost's cause is one that it covers" with scenarios {
  job = "fund general 50\nfund design 100 excludes weather\ncost x 60 weather from design"
  expect bearers_of(worked([job]), "x") == "general fund 50.00; contractor 10.00"

  covered = "reclassify x design_gap"
  expect bearers_of(worked([job, covered]), "x") == "design fund 60.00"
  expect balances_in(worked([job, covered, "reclassify x weather", "close final"])) == [0, 100]
}

test "if a fund and a cost share a name, a cost names the fund and a credit the cost"
    with scenarios {
  report = worked([
    "fund storm 50",
    "cost storm 30 weather from storm",
    "credit back 10 weather from storm",
  ])

  expect bearers_of(report, "storm") == "storm fund 30.00"
  expect bearers_of(report, "back") == "storm fund -10.00"
  expect stated(report, price_label) == 29.50
}

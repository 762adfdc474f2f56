// Worked cases of the closeout and its forecast.
import server/scenarios
import ../printed_reports {
  Comparison, absorbed_label, bearers_of, final_price_label, final_savings_label, price_label,
  repayable_label, revisions_in, rows_under, savings_label, stated, unapproved_label, worked,
}

test "closing uses a saving that came after the storm" with scenarios {
  job = "budget a 1,000\nfund general 50\nsavings to general\ncost storm 150 weather\naward a 900"
  open = worked([job])
  expect (stated(open, absorbed_label), stated(open, savings_label)) == (100, 100)
  expect (stated(open, repayable_label), stated(open, price_label)) == (100, 1017)

  closed = worked([job, "close final"])
  expect rows_under(closed, "Entry")[2]
    == ["final", "closeout", "0.00", "0.00", "general fund 100.00; contractor -100.00"]
  expect rows_under(closed, "Fund") == [["general", "50.00", "100.00", "0.00", "150.00", "0.00"]]
  expect (stated(closed, absorbed_label), stated(closed, final_savings_label)) == (0, 0)
  expect stated(closed, repayable_label) == 0
  expect (stated(closed, "Ceiling"), stated(closed, final_price_label)) == (1092, 1092)
}

test "at closeout, a fund still pays nothing for a risk that it excludes" with scenarios {
  report = worked([
    "fund design 100 excludes weather\nfund general 20",
    "transfer t 60 from design to general",
    "cost storm 90 weather",
    "close final",
  ])

  expect bearers_of(report, "t") == "design fund 60.00; general fund -60.00"
  expect bearers_of(report, "storm") == "general fund 80.00; contractor 10.00"
  expect bearers_of(report, "final") == "nobody"
  expect rows_under(report, "Fund") == [
    ["design", "100.00", "0.00", "-60.00", "0.00", "40.00"],
    ["general", "20.00", "0.00", "60.00", "80.00", "0.00"],
  ]

  expect (stated(report, absorbed_label), stated(report, final_savings_label)) == (10, 40)
  expect stated(report, final_price_label) == 94.80
}

test "released savings repay an earlier cost at closeout" with scenarios {
  report = worked([
    "budget a 1,000\nbudget b 1,000\nfund general 0 excludes buyout",
    "award a 700",
    "cost storm 100 weather",
    "release r 250 from buyout to general",
    "award b 1,080",
    "close final",
  ])

  expect bearers_of(report, "r") == "general fund -250.00; savings 250.00"
  expect bearers_of(report, "b") == "savings 50.00; contractor 30.00"
  expect bearers_of(report, "final") == "general fund 100.00; contractor -100.00"
  expect rows_under(report, "Fund") == [["general", "0.00", "0.00", "250.00", "100.00", "150.00"]]
  expect (stated(report, "Owner's share"), stated(report, "Contractor's share")) == (112.50, 37.50)
  expect (stated(report, absorbed_label), stated(report, final_price_label)) == (30, 1967.50)
}

test "closing takes the risks in their own order, and not in the entries'" with scenarios {
  report = worked([
    "budget a 1,000\nfund one 0 excludes rework\nfund two 0 excludes weather",
    "award a 800",
    "cost redo 10 rework",
    "cost storm 60 weather",
    "cost clash 70 design_gap",
    "release r1 100 from buyout to one",
    "release r2 150 from buyout to two",
    "close final",
  ])

  expect bearers_of(report, "r2") == "two fund -100.00; savings 100.00 (50.00 short)"
  expect bearers_of(report, "final") == "one fund 100.00; two fund 10.00; contractor -110.00"
  expect (stated(report, absorbed_label), stated(report, final_savings_label)) == (30, 90)
  expect stated(report, final_price_label) == 972.50
}

test "closing can repay less than the funds could, unless a transfer comes first" with scenarios {
  job = """
    budget a 1,000
    fund one 0 excludes rework
    fund two 0 excludes weather
    award a 800
    cost storm 100 weather
    cost clash 100 design_gap
    release r 100 from buyout to one
    release s 100 from buyout to two
    """

  report = worked([job, "close final"])
  expect bearers_of(report, "final") == "one fund 100.00; contractor -100.00"
  expect (stated(report, absorbed_label), stated(report, final_price_label)) == (100, 965)

  helped = worked([job, "transfer t 100 from two to one", "close final"])
  expect bearers_of(helped, "final") == "one fund 200.00; contractor -200.00"
  expect (stated(helped, absorbed_label), stated(helped, final_price_label)) == (0, 1040)
}

test "the closeout takes nothing back from the savings fund" with scenarios {
  report = worked([
    "budget a 100\nfund general 0\nfund spare 50 excludes buyout\nsavings to general",
    "award a 60",
    "cost storm 40 weather",
    "cost more 30 buyout",
    "transfer t 50 from spare to general",
    "close final",
  ])

  expect bearers_of(report, "more") == "contractor 30.00"
  expect bearers_of(report, "final") == "general fund 30.00; contractor -30.00"
  expect rows_under(report, "Fund")[0] == ["general", "0.00", "40.00", "50.00", "70.00", "20.00"]
  expect stated(report, final_price_label) == 141
}

test "closing doesn't repay unapproved scope, which can still be approved" with scenarios {
  job = """
    budget canopy 900
    fund general 100
    award canopy 600 unapproved_scope
    cost sign 500 unapproved_scope
    close final
    """

  report = worked([job])
  expect bearers_of(report, "final") == "nobody"
  expect (stated(report, absorbed_label), stated(report, unapproved_label)) == (200, 200)
  expect stated(report, final_price_label) == 965

  approved = worked([job, "approve sign"])
  expect revisions_in(approved)[0].rerouted
    == [("sign", "savings 300.00; contractor 200.00", "ceiling 500.00")]
  expect (stated(approved, "Ceiling"), stated(approved, absorbed_label)) == (1560, 0)
  expect stated(approved, final_price_label) == 1185
  expect rows_under(approved, final_savings_label) == [
    ["  Owner's share", "375.00"],
    ["    of which dropped without approval", "300.00"],
    ["  Contractor's share", "25.00"],
  ]
}

test "a new cause replays a transfer and the closeout" with scenarios {
  report = worked([
    "fund design 100 excludes weather\nfund general 0",
    "cost x 70 weather",
    "transfer t 80 from design to general",
    "close final",
    "reclassify x design_gap",
  ])

  expect revisions_in(report)[0].rerouted == [
    ("x", "contractor 70.00", "design fund 70.00"),
    ("t", "design fund 80.00; general fund -80.00", "design fund 30.00; general fund -30.00"),
    ("final", "general fund 70.00; contractor -70.00", "nobody"),
  ]

  expect bearers_of(report, "t") == "design fund 30.00; general fund -30.00 (50.00 short)"
  expect stated(report, final_price_label) == 81.50
}

test "the forecast is given before the job can close, and counts a fund's money once"
    with scenarios {
  report = worked([
    "budget a 100\nbudget b 100\nfund general 0\nsavings to general",
    "cost storm 30 weather\ncost redo 30 rework\ncost sign 5 unapproved_scope",
    "award a 60",
  ])

  expect (stated(report, absorbed_label), stated(report, repayable_label)) == (65, 40)
  expect stated(report, savings_label) == 40
}

test "a revision shows that a fund will no longer repay the contractor" with scenarios {
  job = """
    budget a 1,000
    fund general 0 excludes rework
    savings to general
    cost storm 100 weather
    award a 900
    """

  new_cause = "reclassify storm rework"
  revision = revisions_in(worked([job, new_cause]))[0]
  expect revision.figures.filter(row => row.change != 0)
    == [Comparison { label: "Funds would repay at closeout", before: 100, after: 0, change: -100 }]
  absorbed = revision.figure("Contractor absorbs")
  expect (absorbed.before, absorbed.after) == (100, 100) and revision.rerouted.is_empty()

  expect stated(worked([job, "close final"]), final_price_label) == 1040
  expect stated(worked([job, new_cause, "close final"]), final_price_label) == 965
}

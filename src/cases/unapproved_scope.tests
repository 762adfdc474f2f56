// Worked cases of scope that's added or dropped without approval.
import server/scenarios
import ../printed_reports {
  absorbed_label, bearers_of, price_label, revisions_in, rows_under, savings_label, stated,
  unapproved_label, worked,
}

test "taking back unapproved scope repays the contractor" with scenarios {
  report = worked([
    "budget steel 900",
    "award steel 1,000 unapproved_scope",
    "credit undo 100 unapproved_scope from steel",
  ])

  expect bearers_of(report, "undo") == "contractor -100.00"
  expect (stated(report, absorbed_label), stated(report, unapproved_label)) == (0, 0)
  expect (stated(report, savings_label), stated(report, price_label)) == (0, 936)
}

const sign_for_canopy = """
  budget canopy 900
  fund general 100.03
  award canopy 0 unapproved_scope
  cost sign 200 unapproved_scope
  """

test "dropped work offsets an unapproved extra, until the owner approves the drop" with scenarios {
  report = worked([sign_for_canopy])
  expect bearers_of(report, "sign") == "savings 200.00"
  expect (stated(report, absorbed_label), stated(report, savings_label)) == (0, 800.03)
  expect stated(report, "Ceiling") == 1040.03

  approved = worked([sign_for_canopy, "approve canopy"])
  expect revisions_in(approved)[0].rerouted == [
    ("canopy", "savings -900.00", "ceiling -900.00"),
    ("sign", "savings 200.00", "contractor 200.00"),
  ]

  expect (stated(approved, "Ceiling"), stated(approved, "Fee")) == (104.03, 4)
  expect (stated(approved, absorbed_label), stated(approved, unapproved_label)) == (200, 200)
}

test "the contractor earns nothing by dropping work without approval" with scenarios {
  report = worked(["budget canopy 900", "award canopy 0 unapproved_scope"])
  expect stated(report, "Contractor's share") == 0
  expect (stated(report, "Owner's share"), stated(report, price_label)) == (900, 36)
}

test "dropped work is all the owner's, and only the other savings are split" with scenarios {
  report = worked([sign_for_canopy])
  expect stated(report, price_label) == 265
  expect rows_under(report, savings_label) == [
    ["  Owner's share", "775.03"],
    ["    of which dropped without approval", "700.00"],
    ["  Contractor's share", "25.00"],
  ]

  approved = worked([sign_for_canopy, "approve canopy"])
  expect stated(approved, price_label) == 29
  expect rows_under(approved, savings_label) == [
    ["  Owner's share", "75.03"],
    ["    of which dropped without approval", "0.00"],
    ["  Contractor's share", "25.00"],
  ]
}

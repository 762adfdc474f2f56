const storm = Change { name: "storm", budgeted: 0, spent: 5, reason: :cause(:risk(:weather)) }

test "only a cost may name a fund, and it has to be one of the job's" {
  named = Change { ..storm, fund: 1 }
  expect named.is_well_formed(2) and not named.is_well_formed(1)
  expect not Change { ..named, budgeted: 1 }.is_well_formed(2)
  expect not Change { ..named, spent: -5 }.is_well_formed(2)

  reason: Reason = each(:settled_allowance, :transfer(5, 0, 1), :release(5, :weather, 1), :closeout)
  expect Change.unpriced("other", reason).is_well_formed(2)
  expect not Change { ..Change.unpriced("other", reason), fund: 1 }.is_well_formed(2)
}

test "the entry that a credit comes off is left for the account to judge" (
  change: Change,
  entry: Text,
) {
  expect Change { ..change, credit_from: entry }.is_well_formed(2)
    == Change { ..change, credit_from: none }.is_well_formed(2)
}

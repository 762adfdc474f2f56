import ./changes { Change }
import ./contingency { FundTerms }

fn job(estimates: Usd, contingency: Usd) -> Position {
  Position.opening(
    estimates,
    [FundTerms { name: "general", amount: contingency, excludes: [:rework] }],
    none,
  )
}

test "a statement worked by hand" {
  position = job(900, 100)
    .after(Change { name: "canopy", budgeted: 0, spent: 200, reason: :cause(:approved_scope) })
    .after(Change { name: "stone", budgeted: 100, spent: 60, reason: :settled_allowance })
    .after(Change { name: "storm", budgeted: 0, spent: 20, reason: :cause(:risk(:weather)) })
    .after(Change { name: "repour", budgeted: 0, spent: 7, reason: :cause(:risk(:rework)) })
    .after(Change { name: "sign", budgeted: 0, spent: 3, reason: :cause(:unapproved_scope) })

  expect Statement(position, Rates { fee: 5, contractor_share: 25 }) == Statement {
    original_ceiling: 1050,
    scope_changes: 200,
    allowance_changes: -40,
    fee_change: 8,
    ceiling: 1218,
    spent: 290,
    reimbursed: 280,
    absorbed: 10,
    unapproved: 3,
    repayable: 0,
    unbought: 800,
    fee: 58,
    savings: 80,
    owner_savings: 60,
    dropped: 0,
    contractor_savings: 20,
    owner_total: 1158,
  }
}

test "the fee is rounded to the nearest cent, with a half going up" {
  rates = Rates { fee: 2.5, contractor_share: 0 }
  expect Statement(job(1, 0), rates).fee == 0.03
  expect Statement(job(0.99, 0), rates).fee == 0.02
}

test "an odd cent of savings goes to the owner" {
  statement = Statement(job(0, 0.03), Rates { fee: 0, contractor_share: 50 })
  expect statement.owner_savings == 0.02 and statement.contractor_savings == 0.01
}

test "every place of a rate counts" {
  statement = Statement(job(9_000_000, 1_000_000), Rates { fee: 3.1259, contractor_share: 33.3333 })
  expect statement.fee == 312_590 and statement.contractor_savings == 333_333
}

import ./changes { Reason }

const nobody = Routing { ceiling: 0, funds: [0], set_aside: 0, contractor: 0 }

fn job(savings_fund: Size? = none) -> Position {
  Position.opening(
    1000,
    [FundTerms { name: "general", amount: 50, excludes: [:rework] }],
    savings_fund,
  )
}

// Buys 100 of the budget for `spent`.
fn Position.buy(edit self, spent: Usd, reason: Reason) -> Routing {
  before = self
  self = @after(Change { name: "work", budgeted: 100, spent, reason })
  Routing.between(before, self)
}

test "approved scope and settled allowances move the ceiling either way" {
  var position = job()
  reason = each(Reason.settled_allowance, Reason.cause(:approved_scope))
  expect position.buy(130, reason) == Routing { ..nobody, ceiling: 30 }
  expect position.buy(60, reason) == Routing { ..nobody, ceiling: -40 }
  expect position.cost_ceiling() == 1040 and position.reimbursed == 190
}

test "unapproved scope touches neither the ceiling nor a fund" {
  var position = job(savings_fund: 0)
  expect position.buy(130, :cause(:unapproved_scope)) == Routing { ..nobody, contractor: 30 }
  expect position.unapproved == 30
  expect position.buy(60, :cause(:unapproved_scope))
    == Routing { ..nobody, set_aside: -10, contractor: -30 }
  expect (position.unapproved, position.dropped) == (0, 10)
}

test "the contractor absorbs what contingency excludes or can't afford" {
  var position = job()
  expect position.buy(110, :cause(:risk(:rework))) == Routing { ..nobody, contractor: 10 }
  expect position.buy(170, :cause(:risk(:weather)))
    == Routing { ..nobody, funds: [50], contractor: 20 }
  expect (position.spent, position.reimbursed, position.absorbed) == (280, 250, 30)
}

test "a saving repays the contractor, then the fund, and the rest is set aside" {
  var position = job()
  _ = position.buy(170, :cause(:risk(:buyout)))
  expect position.buy(85, :cause(:risk(:buyout))) == Routing { ..nobody, contractor: -15 }
  expect position.buy(40, :cause(:risk(:buyout)))
    == Routing { ceiling: 0, funds: [-50], set_aside: -5, contractor: -5 }
}

test "a saving doesn't repay a cost with another cause" {
  var position = job()
  _ = position.buy(110, :cause(:risk(:rework)))
  expect position.buy(90, :cause(:risk(:buyout))) == Routing { ..nobody, set_aside: -10 }
}

test "later costs can draw on savings that went to a fund" {
  var position = job(savings_fund: 0)
  expect position.buy(80, :cause(:risk(:buyout))) == Routing { ..nobody, funds: [-20] }
  expect position.buy(170, :cause(:risk(:weather))) == Routing { ..nobody, funds: [70] }
}

test "a fund is repaid a draw that it made from deposited savings" {
  funds = [FundTerms { name: "first", amount: 1 }, FundTerms { name: "second", amount: 0 }]
  var position = Position.opening(1000, funds, 1)
  expect position.buy(1, :cause(:risk(:buyout))).funds == [0, -99]
  expect position.buy(102, :cause(:risk(:weather))).funds == [1, 1]
  expect position.buy(99, :cause(:risk(:weather))).funds == [0, -1]
}

test "savings that a fund has transferred can be taken back once it has money again" {
  funds = [FundTerms { name: "first", amount: 0 }, FundTerms { name: "second", amount: 0 }]
  var position = Position.opening(1000, funds, 1)
  _ = position.buy(70, :cause(:risk(:buyout)))
  position = position.after(Change.unpriced("out", :transfer(30, 1, 0)))
  expect position.buy(110, :cause(:risk(:buyout))).funds == [10, 0]
  _ = position.buy(50, :cause(:risk(:weather)))
  expect position.buy(135, :cause(:risk(:buyout))).funds == [5, 30]
  expect (position.funds[1].deposited, position.funds[1].drawn()) == (50, 0)
}

test "a later saving doesn't repay what was taken back, but tops the fund up again" {
  var position = job(savings_fund: 0)
  for spent in [80, 120, 90] {
    _ = position.buy(Usd.units(spent * 100), :cause(:risk(:buyout)))
  }

  expect (position.funds[0].deposited, position.funds[0].drawn()) == (10, 0)
}

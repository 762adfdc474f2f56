import ./contingency { FundTerms }
import ./money { Usd }

fn ledger_of(costs: [(Usd, Cause)]) -> Ledger {
  fund = FundTerms { name: "general", amount: 50, excludes: [:rework] }
  var ledger = Ledger(Position.opening(1000, [fund], none))
  for at, (spent, cause) in costs {
    ledger.post(Change { name: "cost {at}", budgeted: 0, spent, reason: :cause(cause) })
  }

  ledger
}

test "contingency that a new cause frees goes to the later costs" {
  var ledger = ledger_of([(40, :risk(:weather)), (30, :risk(:escalation))])
  expect ledger.routing(1) == Routing { ceiling: 0, funds: [10], set_aside: 0, contractor: 20 }
  ledger.reclassify(0, :approved_scope)
  expect ledger.routing(0) == Routing { ceiling: 40, funds: [0], set_aside: 0, contractor: 0 }
  expect ledger.routing(1) == Routing { ceiling: 0, funds: [30], set_aside: 0, contractor: 0 }
}

test "a reclassified cost keeps its place, ahead of later draws" {
  var ledger = ledger_of([(5, :risk(:weather)), (40, :risk(:rework)), (30, :risk(:weather))])
  ledger.reclassify(1, :risk(:weather))
  expect ledger == ledger_of([(5, :risk(:weather)), (40, :risk(:weather)), (30, :risk(:weather))])
  expect ledger.routing(2).contractor == 25
}

test "a replay that would refund more than the owner paid changes nothing" {
  var ledger = ledger_of([(40, :risk(:weather)), (-40, :approved_scope)])
  before = ledger
  expect ledger.reclassify(0, :risk(:rework)) fails :over_refund("cost 1")
  expect ledger == before
}

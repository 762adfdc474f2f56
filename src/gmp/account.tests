import ./contingency { FundTerms }
import ./money { Usd, max_turnover }
import ./statement { Rates }

// Its ceiling is 1,000 and a fee of 50.
fn clinic() -> Account {
  var terms = Contract(Rates { fee: 5, contractor_share: 25 })
  terms.add_budget_line("concrete", 500)
  terms.add_budget_line("steel", 300)
  terms.add_allowance("stone", 100)
  terms.add_fund(FundTerms { name: "general", amount: 100, excludes: [:rework] })
  Account(terms)
}

test "a job from its awards to its final statement" {
  var job = clinic()
  job.award("concrete", 520)
  job.award("steel", 270)
  job.settle("stone", 160)
  job.add_cost("storm", 30, :risk(:weather))
  job.add_cost("repour", 12, :risk(:rework))
  job.add_credit("no-canopy", 20, :approved_scope, "steel")

  final = job.statement()
  expect (final.ceiling, final.fee, final.unbought) == (1092, 52, 0)
  expect (final.spent, final.reimbursed, final.absorbed) == (972, 960, 12)
  expect (final.owner_savings, final.contractor_savings, final.owner_total) == (60, 20, 1032)
}

test "work is bought once, and only as what the contract says it is" {
  var job = clinic()
  expect job.award("stone", 1) fails :no_such_budget_line("stone")
  expect job.settle("steel", 1) fails :no_such_allowance("steel")
  job.award("steel", 300)
  job.settle("stone", 0)
  expect job.award("steel", 1) fails :already_awarded("steel")
  expect job.settle("stone", 1) fails :already_settled("stone")
}

test "a cost or a credit needs a name of its own" {
  var job = clinic()
  job.award("steel", 300)
  job.add_cost("storm", 1, :risk(:weather))
  name = each("storm", "steel", "concrete", "stone")
  expect job.add_cost(name, 1, :risk(:weather)) fails :name_taken(_)
  expect job.add_credit(name, 1, :risk(:weather), "steel") fails :name_taken(_)
}

test "credits can't come to more than their subcontract" {
  var job = clinic()
  expect job.add_credit("a", 1, :approved_scope, "steel") fails :no_such_subcontract("steel")
  job.award("steel", 280)
  job.add_credit("a", 200, :approved_scope, "steel")
  expect job.add_credit("b", 80.01, :approved_scope, "steel") fails :credit_too_large(80)
  job.add_credit("b", 80, :approved_scope, "steel")
  expect job.statement().spent == 0
}

test "a cost of nothing can be credited, but a credit of nothing or a move can't" {
  var job = clinic()
  job.add_cost("free", 0, :risk(:weather))
  job.add_credit("nil", 0, :risk(:weather), "free")
  job.release("spare", 5, :weather, "general")
  for entry in ["nil", "spare", "self"] {
    expect job.add_credit("self", 0, :risk(:weather), entry) fails :nothing_to_credit(_)
  }
}

test "the owner isn't given back more than the owner paid" {
  var job = clinic()
  job.award("steel", 5000)
  expect job.add_credit("all", 400.01, :approved_scope, "steel") fails :over_refund("all")
  job.add_credit("all", 400, :approved_scope, "steel")
  expect job.statement().reimbursed == 0
}

test "the largest account at the highest rates doesn't overflow" {
  var job = Account(Contract(Rates { fee: 100, contractor_share: 100 }))
  job.add_cost("moon", max_turnover, :approved_scope)
  expect job.statement().owner_total == max_turnover * 2
  expect job.add_cost("flag", 0.01, :approved_scope) fails :too_much_money
}

test "a revision reports the new ceiling, fee and split, and the rerouted entries" {
  var job = clinic()
  job.add_cost("rock", 80, :risk(:site_condition))
  job.add_cost("repour", 12, :risk(:rework))
  job.add_cost("storm", 60, :risk(:weather))

  Revision { before, after, rerouted, .. } = job.reclassify("rock", :approved_scope)
  expect (before.ceiling, before.fee, before.absorbed, before.savings) == (1050, 50, 52, 0)
  expect (after.ceiling, after.fee, after.absorbed) == (1134, 54, 12)
  expect (after.owner_savings, after.contractor_savings) == (30, 10)
  expect rerouted.map(entry => entry.name) == ["rock", "storm"]
  expect rerouted[1].before.contractor == 40 and rerouted[1].after.funds == [60]
}

test "scope moves the ceiling once it's approved, and only while it's scope" {
  var job = clinic()
  job.add_cost("canopy", 40, :unapproved_scope)
  expect job.statement().ceiling == 1050
  expect job.approve("canopy").after.ceiling == 1092
  expect job.approve("canopy") fails :not_awaiting_approval("canopy")
  expect job.reclassify("canopy", :risk(:design_gap)).after.ceiling == 1050
  expect job.approve("canopy") fails :not_awaiting_approval("canopy")
}

test "only an entry that has a cause can be reclassified" {
  var job = clinic()
  job.settle("stone", 160)
  expect job.reclassify("stone", :risk(:weather)) fails :allowance_has_no_cause("stone")
  expect job.reclassify("steel", :risk(:weather)) fails :no_such_entry("steel")
}

// An account at the highest rates, whose only budget line is steel. Its one fund receives savings.
fn vast(steel: Amount, contingency: Amount) -> Account {
  var terms = Contract(Rates { fee: 100, contractor_share: 100 })
  terms.add_budget_line("steel", steel)
  terms.add_fund(FundTerms { name: "general", amount: contingency, excludes: [:rework] })
  terms.send_savings_to("general")
  Account(terms)
}

test "the whole limit can be saved, and the saving replayed as scope" {
  var job = vast(max_turnover, 0)
  job.award("steel", 0)
  expect job.statement().contractor_savings == max_turnover
  Revision { before, after, rerouted, .. } = job.reclassify("steel", :approved_scope)
  expect (before.owner_total, after.owner_total) == (max_turnover * 2, 0)
  expect (after.ceiling, after.fee_change) == (0, -max_turnover)
  expect rerouted[0].before.funds == [-max_turnover] and rerouted[0].after.ceiling == -max_turnover
}

test "a credit counts toward the limit, and an account at the limit can still be replayed" {
  half = max_turnover.div(2, :down)
  var job = vast(0, 0)
  job.award("steel", half, :approved_scope)
  expect job.add_credit("all", half + 0.01, :risk(:buyout), "steel") fails :credit_too_large(_)
  job.add_credit("all", half, :risk(:buyout), "steel")
  expect (job.statement().ceiling, job.statement().savings) == (max_turnover, half)
  expect job.add_cost("flag", 0.01, :approved_scope) fails :too_much_money
  expect job.reclassify("steel", :risk(:rework)) fails :over_refund("all")
  after = job.reclassify("steel", :risk(:buyout)).after
  expect (after.ceiling, after.spent, after.absorbed, after.savings) == (0, 0, 0, 0)
}

test "the largest amounts that a caller can pass are refused" {
  var job = vast(1, 1)
  largest = Usd.units(Int.max_value())
  expect job.award("steel", largest) fails :too_much_money
  expect job.add_cost("moon", largest, :approved_scope) fails :too_much_money
  job.award("steel", max_turnover - 2, :approved_scope)
  expect job.add_credit("all", largest, :approved_scope, "steel") fails :credit_too_large(_)
  expect job.add_credit("cent", 0.01, :approved_scope, "steel") fails :too_much_money
}

test "all that a transfer asks for counts toward the limit, however little it moves" {
  var terms = Contract(Rates { fee: 100, contractor_share: 100 })
  terms.add_fund(FundTerms { name: "one", amount: 1 })
  terms.add_fund(FundTerms { name: "two", amount: 0 })
  var job = Account(terms)
  expect job.transfer(
    "t",
    each(max_turnover, Usd.units(Int.max_value())),
    "one",
    "two",
  ) fails :too_much_money
  job.transfer("t", max_turnover - 1, "one", "two")
  expect job.ledger.shortfall(0) == max_turnover - 2
  expect job.add_cost("flag", 0.01, :approved_scope) fails :too_much_money
}

test "the refusal to close names the contract's first open line, in whatever order others went" {
  var terms = Contract(Rates { fee: 5, contractor_share: 25 })
  for name in ["c", "b", "a"] { terms.add_budget_line(name, 0) }
  var job = Account(terms)
  job.award("c", 0)
  expect job.close("final") fails :still_unawarded("b")
}

test "an account at the limit can be closed" {
  half = max_turnover.div(2, :down)
  var job = vast(half, 0)
  job.add_cost("storm", half, :risk(:weather))
  job.award("steel", 0)
  job.close("final")
  expect (job.statement().absorbed, job.statement().owner_total) == (0, max_turnover)
}

test "a fund that runs out at closeout has repaid the risks in the agreed order" {
  order: List<Risk> = [
    :buyout,
    :design_gap,
    :site_condition,
    :weather,
    :escalation,
    :sub_default,
    :rework,
    :negligence,
  ]

  var terms = Contract(Rates { fee: 5, contractor_share: 25 })
  terms.add_fund(FundTerms { name: "idle", amount: 1, excludes: order })
  terms.add_fund(FundTerms { name: "general", amount: 0 })
  var job = Account(terms)
  for risk in reverse order { job.add_cost(risk.name, 0.01, :risk(risk)) }
  cents = each(0..=8)
  job.transfer("top-up", Usd.units(cents), "idle", "general")
  job.close("final")
  expect order.filter(risk => job.ledger.position().absorbed_risks.get(risk) > 0) == order[cents..]
}

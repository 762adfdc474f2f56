// Sees only what another project would. The compiler checks that gmp.stet also exports every type
// that these calls and their results mention.
import gmp { Account, Contract, FundTerms, Rates, Refusal, Revision, Routing, Statement }

fn signed() -> Contract {
  var terms = Contract(Rates { fee: 5, contractor_share: 25 })
  terms.add_budget_line("steel", 800)
  terms.add_allowance("stone", 100)
  terms.add_fund(FundTerms { name: "general", amount: 100, excludes: [gmp.Risk.rework] })
  terms.send_savings_to("general")
  terms
}

test "a user can make every call, and read what it gives" {
  var job = Account(signed())
  job.award("steel", 780)
  job.settle("stone", 160)
  job.add_cost("canopy", 40, gmp.Cause.unapproved_scope)
  job.add_cost("crane", 30, :risk(:weather))
  job.add_credit("no-stair", 20, :approved_scope, "steel")
  expect job.approve("canopy").after.ceiling == 1134

  revision: Revision = job.reclassify("crane", :risk(:rework))
  expect revision.rerouted.map(entry => entry.name) == ["crane"]
  expect job.ledger.routing(3) == Routing { ceiling: 0, funds: [0], set_aside: 0, contractor: 30 }
  expect job.ledger.position().funds[0].balance == 120

  final: Statement = job.statement()
  expect (final.fee, final.owner_savings, final.contractor_savings) == (54, 90, 30)
}

test "a user can tell one refusal from another" {
  var job = Account(signed())
  expect job.award("glass", 1) fails Refusal.no_such_budget_line("glass")
  expect job.add_cost("moon", gmp.max_turnover, :approved_scope) fails Refusal.too_much_money
}

test "a user can credit a cost or a settled allowance" {
  var job = Account(signed())
  job.add_cost("storm", 70, :risk(:weather))
  job.settle("stone", 120)
  job.add_credit("insurance", 60, :risk(:weather), "storm")
  job.add_credit("rebate", 30, :approved_scope, "stone")
  expect job.statement().spent == 100
  expect job.add_credit("more", 11, :risk(:weather), "storm") fails Refusal.credit_too_large(10)
}

test "a user can move contingency and close the job, and read each figure" {
  var terms = Contract(Rates { fee: 5, contractor_share: 25 })
  terms.add_budget_line("steel", 800)
  terms.add_fund(FundTerms { name: "design", amount: 30, excludes: [:weather] })
  terms.add_fund(FundTerms { name: "general", amount: 0 })

  var job = Account(terms)
  job.add_cost("storm", 70, :risk(:weather))
  expect job.close("final") fails Refusal.still_unawarded("steel")
  job.award("steel", 780)
  job.transfer("top-up", 30, "design", "general")
  job.release("spare", 50, :buyout, "general")
  expect (job.ledger.shortfall(3), job.statement().repayable) == (30, 50)

  job.close("final")
  general = job.ledger.position().funds[1]
  expect job.ledger.is_closed() and (general.moved, general.drawn()) == (50, 50)
  expect job.add_cost("late", 1, :approved_scope) fails Refusal.job_closed
}

test "a user can name a cost's fund, and read it back from the entry" {
  var terms = signed()
  terms.add_fund(FundTerms { name: "spare", amount: 50 })

  var job = Account(terms)
  expect job.add_cost("sign", 70, :unapproved_scope, from: "h") fails Refusal.no_such_fund("h")
  job.add_cost("sign", 70, :unapproved_scope, from: "spare")
  job.add_cost("storm", 10, :risk(:weather))
  _ = job.approve("sign")
  expect job.reclassify("sign", :risk(:design_gap)).rerouted[0].after.funds == [20, 50]
  expect job.ledger.changes.map(entry => entry.fund) == [1, none]
  expect job.ledger.changes[0].fund is some(at) and job.contract.funds[at].name == "spare"
}

// Why a cost differs from the budget.
import ./money { Amount, Usd, max_turnover }

pub type Cause = approved_scope | unapproved_scope | risk(Risk)

// A cause that the contractor took on by promising a ceiling. Contingency may pay for these alone.
// The closeout repays them in this order.
pub type Risk =
  | buyout      // a subcontract's price differs from the estimate
  | design_gap  // work that the drawings implied and the budget missed
  | site_condition
  | weather
  | escalation   // a change in the price of materials or labor
  | sub_default  // a subcontractor that fails to finish
  | rework
  | negligence

// An amount for each risk.
pub type ByRisk { amounts: [Amount; Risk.all.size] }

pub fn ByRisk.new() -> ByRisk {
  claim every risk: Risk { result.get(risk) == 0 }

  ByRisk { amounts: [0; Risk.all.size] }
}

pub fn ByRisk.get(self, risk: Risk) -> Amount { @amounts[Int(risk)] }

pub spec fn ByRisk.total(self) -> Usd { @amounts.sum() }

internal fn ByRisk.add(edit self, risk: Risk, amount: Usd) {
  require 0 <= @get(risk) + amount <= max_turnover
  claim @total() == (old self).total() + amount
  claim @get(risk) == (old self).get(risk) + amount
  claim every other: Risk { other == risk or @get(other) == (old self).get(other) }
  claim if amount == 0 { self == old self }

  @amounts[Int(risk)] += amount
}

// Why a cost differs from the budget.
import ./money { Amount, Usd, max_turnover }

pub type Cause = approved_scope | unapproved_scope | risk(Risk)

// A cause that the contractor took on by promising a ceiling. Contingency may pay for these alone.
// The closeout repays them in this order.
pub type Risk =
  | buyout      // a subcontract's price differs from the estimate
  | design_gap  // work that the drawings implied and the budget missed
  | site_condition
  | weather
  | escalation   // a change in the price of materials or labor
  | sub_default  // a subcontractor that fails to finish
  | rework
  | negligence

// An amount for each risk. With this bound, adding them up needs no test for overflow.
pub type ByRisk { amounts: [Bounded; Risk.all.size] }
type Bounded = Amount where it <= max_turnover

pub fn ByRisk.new() -> ByRisk {
  claim every risk: Risk { result.get(risk) == 0 }

  ByRisk { amounts: [0; Risk.all.size] }
}

pub fn ByRisk.get(self, risk: Risk) -> Amount { @amounts[Int(risk)] }

pub spec fn ByRisk.total(self) -> Usd { @amounts.sum() }

// `total` is only for claims, so this is the code's.
internal fn ByRisk.sum(self) -> Amount {
  claim result == @total()

  @amounts.sum()
}

// Since `before`, this risk's amount has risen by this much, and no other has changed.
internal spec fn ByRisk.has_gained(self, before: ByRisk, risk: Risk, amount: Usd) -> Bool {
  @total() == before.total() + amount
    and @get(risk) == before.get(risk) + amount
    and (every other: Risk { other == risk or @get(other) == before.get(other) })
    and if amount == 0 { self == before }
}

internal fn ByRisk.add(edit self, risk: Risk, amount: Usd) {
  proved require 0 <= @get(risk) + amount <= max_turnover
  claim @has_gained(old self, risk, amount)

  @amounts[Int(risk)] += amount
}

// Meets an amount from this risk's, as far as that goes, and returns the rest of the amount.
internal fn ByRisk.use_up(edit self, risk: Risk, amount: Amount) -> Amount {
  part = min(amount, @get(risk))
  @add(risk, -part)
  amount - part
}

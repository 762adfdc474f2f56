// What the owner and the contractor sign: the rates, budget, allowances and contingency funds.
must not panic

import ./causes { ByRisk }
import ./contingency { FundTerms }
import ./money { Amount, add_turnover, max_turnover }
import ./refusals { Refusal }
import ./routing { Position }
import ./statement { Rates }

pub type Contract {
  pub readonly rates: Rates,
  pub readonly budget: Map<Text, Amount> = Map(),
  pub readonly allowances: Map<Text, Amount> = Map(),
  pub readonly funds: List<FundTerms> = [],
  pub readonly savings_fund: Size? = none,
  pub readonly total: Amount = 0,  // the original ceiling, before the fee
}
  claim @total
    == @budget.values().sum() + @allowances.values().sum() + @funds.sum(fund => fund.amount)
  claim if @savings_fund is some(at) { at < @funds.size }
  claim every at, fund in @funds {
    every earlier in 0..at { @funds[earlier].name != fund.name }
  }

  claim every name, _ in @budget { not @allowances.has(name) }
  claim @total <= max_turnover
  claim every pub method { @rates == old @rates }
  claim every pub method {
    if fails { identical(self, old self) }
  }

pub fn Contract.new(rates: Rates) -> Contract {
  claim result.rates == rates and result.savings_fund is none
  claim result.budget.is_empty() and result.allowances.is_empty() and result.funds.is_empty()

  Contract { rates }
}

pub fn Contract.add_budget_line(edit self, name: Str, amount: Amount) fails Refusal {
  claim succeeds == (old self).has_room_for(name, amount)
  claim if succeeds { @budget.get(name) == amount }
  claim every other: Text {
    other == name or @budget.get(other) == (old @budget).get(other)
  }

  claim identical(self, Contract { ..old self, budget: @budget, total: @total })

  if @has_estimate(name) { fail Refusal.name_taken(name) }
  @total = add_turnover(@total, amount) else fail Refusal.too_much_money
  @budget[name] = amount
}

// Adds a placeholder for work whose real price will move the ceiling.
pub fn Contract.add_allowance(edit self, name: Str, amount: Amount) fails Refusal {
  claim succeeds == (old self).has_room_for(name, amount)
  claim if succeeds { @allowances.get(name) == amount }
  claim every other: Text {
    other == name or @allowances.get(other) == (old @allowances).get(other)
  }

  claim identical(self, Contract { ..old self, allowances: @allowances, total: @total })

  if @has_estimate(name) { fail Refusal.name_taken(name) }
  @total = add_turnover(@total, amount) else fail Refusal.too_much_money
  @allowances[name] = amount
}

spec fn Contract.has_room_for(self, name: Str, amount: Amount) -> Bool {
  not @budget.has(name) and not @allowances.has(name) and @total + amount <= max_turnover
}

// Costs draw on the funds in the order that they're added.
pub fn Contract.add_fund(edit self, fund: FundTerms) fails Refusal {
  claim fails
    == ((old @funds).any(other => other.name == fund.name)
      or old @total + fund.amount > max_turnover)
  claim if succeeds { @funds == old @funds + [fund] }
  claim identical(self, Contract { ..old self, funds: @funds, total: @total })

  if @funds.any(other => other.name == fund.name) { fail Refusal.name_taken(fund.name) }
  @total = add_turnover(@total, fund.amount) else fail Refusal.too_much_money
  @funds.push(fund)
}

// Has savings top up a fund, where later costs can draw on them. Otherwise they're set aside.
pub fn Contract.send_savings_to(edit self, name: Str) fails Refusal {
  claim succeeds == (old @savings_fund is none and @funds.any(fund => fund.name == name))
  claim if succeeds { @savings_fund is some(at) and @funds[at].name == name }
  claim identical(self, Contract { ..old self, savings_fund: @savings_fund })

  if @savings_fund is not none { fail Refusal.savings_fund_chosen }
  @savings_fund = @find_fund(name)
}

internal fn Contract.find_fund(self, name: Str) -> Size {
  @funds.find_where(fund => fund.name == name) else fail Refusal.no_such_fund(name)
}

pub fn Contract.has_estimate(self, name: Str) -> Bool { @budget.has(name) or @allowances.has(name) }

internal fn Contract.opening(self) -> Position {
  claim @opens_with(result)

  Position.opening(@budget.values().sum() + @allowances.values().sum(), @funds, @savings_fund)
}

internal spec fn Contract.opens_with(self, position: Position) -> Bool {
  position.original == @total
    and position.turnover == @total
    and position.scope_changes == 0
    and position.allowance_changes == 0
    and position.spent == 0
    and position.absorbed == 0
    and position.unapproved == 0
    and position.set_aside == 0
    and position.dropped == 0
    and position.absorbed_risks == ByRisk()
    and position.set_aside_risks == ByRisk()
    and position.deposited_risks == ByRisk()
    and @governs(position)
    and every at, fund in position.funds {
      fund.balance == @funds[at].amount
        and fund.deposited == 0
        and fund.moved == 0
        and fund.paid == ByRisk()
    }
}

// The position has this contract's funds, in order, and sends savings to the one that it names.
pub spec fn Contract.governs(self, position: Position) -> Bool {
  position.savings_fund == @savings_fund
    and position.funds.size == @funds.size
    and every at, fund in position.funds { fund.terms == Frozen.of(@funds[at]) }
}

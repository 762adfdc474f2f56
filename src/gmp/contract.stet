// What the owner and the contractor sign: the rates, budget, allowances and contingency funds.
import ./contingency { FundTerms }
import ./money { Amount, add_turnover }
import ./refusals { Refusal }
import ./routing { Position }
import ./statement { Rates }

pub type Contract {
  pub readonly rates: Rates,
  pub readonly budget: Map<Text, Amount> = Map(),
  pub readonly allowances: Map<Text, Amount> = Map(),
  pub readonly funds: List<FundTerms> = [],
  pub readonly savings_fund: Size? = none,
  pub readonly total: Amount = 0,  // the original ceiling, before the fee
}
  claim @total
    == @budget.values().sum() + @allowances.values().sum() + @funds.sum(fund => fund.amount)
  claim if @savings_fund is some(at) { at < @funds.size }
  claim every pub method { @rates == old @rates }
  claim every pub method {
    if fails { identical(self, old self) }
  }

pub fn Contract.new(rates: Rates) -> Contract {
  claim result.rates == rates and result.savings_fund is none
  claim result.budget.is_empty() and result.allowances.is_empty() and result.funds.is_empty()

  Contract { rates }
}

pub fn Contract.add_budget_line(edit self, name: Str, amount: Amount) {
  if @has_estimate(name) { fail Refusal.name_taken(name) }
  @total = add_turnover(@total, amount) else fail Refusal.too_much_money
  @budget[name] = amount
}

// Adds a placeholder for work whose real price will move the ceiling.
pub fn Contract.add_allowance(edit self, name: Str, amount: Amount) {
  if @has_estimate(name) { fail Refusal.name_taken(name) }
  @total = add_turnover(@total, amount) else fail Refusal.too_much_money
  @allowances[name] = amount
}

// Costs draw on the funds in the order that they're added.
pub fn Contract.add_fund(edit self, fund: FundTerms) {
  if @funds.any(other => other.name == fund.name) { fail Refusal.name_taken(fund.name) }
  @total = add_turnover(@total, fund.amount) else fail Refusal.too_much_money
  @funds.push(fund)
}

// Has savings top up a fund, where later costs can draw on them. Otherwise they're set aside.
pub fn Contract.send_savings_to(edit self, name: Str) {
  if @savings_fund is not none { fail Refusal.savings_fund_chosen }
  at = @funds.find_where(fund => fund.name == name) else fail Refusal.no_such_fund(name)
  @savings_fund = at
}

pub fn Contract.has_estimate(self, name: Str) -> Bool { @budget.has(name) or @allowances.has(name) }

internal fn Contract.opening(self) -> Position {
  claim @opens_with(result)

  Position.opening(@budget.values().sum() + @allowances.values().sum(), @funds, @savings_fund)
}

internal spec fn Contract.opens_with(self, position: Position) -> Bool {
  position.original == @total
    and position.scope_changes == 0
    and position.allowance_changes == 0
    and position.spent == 0
    and position.funds.size == @funds.size
    and every at, fund in position.funds {
      fund.balance == @funds[at].amount and fund.terms.excludes == @funds[at].excludes
    }
}

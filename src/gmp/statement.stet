// The ceiling, the fee and the savings split.
import ./money { Percent, Usd, percent_of }
import ./routing { Position }

pub data Rates {
  fee: Percent,               // of the ceiling before the fee
  contractor_share: Percent,  // of the savings, less work dropped without approval
}

// The savings and `owner_total` are forecasts, which take unbought work at its estimate.
pub data Statement {
  original_ceiling: Usd,
  scope_changes: Usd,
  allowance_changes: Usd,
  fee_change: Usd,
  ceiling: Usd,
  spent: Usd,
  reimbursed: Usd,  // what the owner pays of `spent`
  absorbed: Usd,    // what the contractor pays of it
  unapproved: Usd,  // the part of `absorbed` that's unapproved scope
  repayable: Usd,   // the part of `absorbed` that the funds would repay if the job closed now
  unbought: Usd,
  fee: Usd,
  savings: Usd,
  owner_savings: Usd,
  dropped: Usd,  // the part of `owner_savings` that's set aside from unapproved scope
  contractor_savings: Usd,
  owner_total: Usd,  // costs, the fee and the contractor's share
}

// The two fees are to the nearest cent, and the contractor's share is rounded down. A percentage's
// units are millionths of the whole.
pub spec fn Statement.follows(self, rates: Rates) -> Bool {
  signed = @original_ceiling - (@fee - @fee_change)
  @fee.units == ((@ceiling - @fee).units * rates.fee.units + 500_000) / 1_000_000
    and (@fee - @fee_change).units == (signed.units * rates.fee.units + 500_000) / 1_000_000
    and @contractor_savings.units
      == (@savings - @dropped).units * rates.contractor_share.units / 1_000_000
    and @owner_savings == @savings - @contractor_savings
    and @owner_total == @reimbursed + @unbought + @fee + @contractor_savings
}

// Each figure that doesn't depend on the rates is the position's own.
pub spec fn Statement.describes(self, position: Position) -> Bool {
  @original_ceiling - (@fee - @fee_change) == position.original
    and @scope_changes == position.scope_changes
    and @allowance_changes == position.allowance_changes
    and @ceiling - @fee == position.original + position.scope_changes + position.allowance_changes
    and @spent == position.spent
    and @reimbursed == position.reimbursed
    and @absorbed == position.absorbed
    and @unapproved == position.unapproved
    and @repayable == position.repayable()
    and @unbought == position.unbought
    and @dropped == position.dropped
    and @savings == position.set_aside + position.funds.sum(fund => fund.balance)
}

pub fn Statement.new(position: Position, rates: Rates) -> Statement {
  require position.cost_ceiling() >= 0
  claim never panics
  claim result.describes(position) and result.follows(rates)
  claim result.reimbursed + result.absorbed == result.spent and result.spent == position.spent
  claim result.ceiling
    == result.original_ceiling + result.scope_changes + result.allowance_changes + result.fee_change
  claim result.owner_savings >= result.dropped >= 0 and result.contractor_savings >= 0
  claim result.owner_savings + result.contractor_savings == result.savings
  claim result.owner_total + result.owner_savings == result.ceiling
  claim result.owner_total <= result.ceiling

  original_fee = percent_of(position.original, rates.fee, :half_up)
  fee = percent_of(position.cost_ceiling(), rates.fee, :half_up)
  savings = position.set_aside + position.funds.sum(fund => fund.balance)
  contractor_savings = percent_of(savings - position.dropped, rates.contractor_share, :down)
  Statement {
    original_ceiling: position.original + original_fee,
    scope_changes: position.scope_changes,
    allowance_changes: position.allowance_changes,
    fee_change: fee - original_fee,
    ceiling: position.cost_ceiling() + fee,
    spent: position.spent,
    reimbursed: position.reimbursed,
    absorbed: position.absorbed,
    unapproved: position.unapproved,
    repayable: position.repayable(),
    unbought: position.unbought,
    fee,
    savings,
    owner_savings: savings - contractor_savings,
    dropped: position.dropped,
    contractor_savings,
    owner_total: position.reimbursed + position.unbought + fee + contractor_savings,
  }
}

// The one form that every award, settlement, cost and credit takes before it's routed.
import ./causes { Cause }
import ./money { Amount, Usd, max_turnover }

pub data Change {
  name: Text,
  budgeted: Amount,  // the budget line or allowance that this replaces, or 0
  spent: Usd,        // negative for a credit
  reason: Reason,
}

pub type Reason = settled_allowance | cause(Cause)

pub fn Change.difference(self) -> Usd {
  require @spent >= -max_turnover, @budgeted <= max_turnover

  @spent - @budgeted
}

// How far a change has to move the ceiling, before the fee.
pub spec fn Change.ceiling_move(self) -> Usd {
  if @reason is :settled_allowance | :cause(:approved_scope) { @spent - @budgeted } else { 0 }
}

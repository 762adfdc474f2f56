// The one form that every entry takes before it's routed.
import ./causes { Cause, Risk }
import ./money { Amount, Usd, max_turnover }

pub data Change {
  name: Text,
  budgeted: Amount,  // the budget line or allowance that this replaces, or 0
  spent: Usd,        // negative for a credit
  reason: Reason,
  fund: Size? = none,         // the fund that a cost names, by its place in the contract
  credit_from: Text? = none,  // the entry that a credit comes off
}

// A fund is given by its place in the contract. What's asked is kept, and not what moved, since a
// replay may find more or less to move.
pub type Reason =
  | settled_allowance
  | cause(Cause)
  | transfer(asked: Amount, from: Size, to: Size)
  | release(asked: Amount, from: Risk, to: Size)
  | closeout

// A change that only moves money that the job already has.
internal fn Change.unpriced(name: Str, reason: Reason) -> Change {
  Change { name, budgeted: 0, spent: 0, reason }
}

// Whether this is an award, a cost or a settled allowance, which are what a credit can come off.
pub fn Change.is_purchase(self) -> Bool {
  @reason is :settled_allowance | :cause(_) and @credit_from is none
}

// What a transfer or a release asks to move, or 0.
pub fn Change.asked(self) -> Amount {
  match @reason {
    :settled_allowance | :cause(_) | :closeout => 0
    :transfer(asked, _, _) | :release(asked, _, _) => asked
  }
}

// What a change adds toward the limit on amounts.
pub spec fn Change.turnover(self) -> Usd { max(@spent, -@spent) + @asked() }

// Whether a job with this many funds could have the change. That leaves out `credit_from`, which
// routing never reads. It names another entry, so `Account.add_credit` is where it's checked.
pub fn Change.is_well_formed(self, fund_count: Size) -> Bool {
  match @reason {
    :cause(_) => if @fund is some(at) { @is_cost() and at < fund_count } else { true }
    :settled_allowance => @fund is none
    :transfer(_, from, to) => @is_bare() and from < fund_count and to < fund_count and from != to
    :release(_, _, to) => @is_bare() and to < fund_count
    :closeout => @is_bare()
  }
}

fn Change.is_cost(self) -> Bool { @reason is :cause(_) and @budgeted == 0 and @spent >= 0 }

// It has no price, and names no fund.
fn Change.is_bare(self) -> Bool { @budgeted == 0 and @spent == 0 and @fund is none }

pub fn Change.difference(self) -> Usd {
  require @spent >= -max_turnover, @budgeted <= max_turnover

  @spent - @budgeted
}

// How far a change has to move the ceiling, before the fee.
pub spec fn Change.ceiling_move(self) -> Usd {
  if @reason is :settled_allowance | :cause(:approved_scope) { @spent - @budgeted } else { 0 }
}

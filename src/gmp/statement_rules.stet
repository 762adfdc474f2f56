// Rules about what one change does to the statement.
import ./changes { Change }
import ./routing { Position }
import ./routing_rules { the_contractor_absorbs_what_the_funds_cannot_pay }
import ./statement { Rates, Statement }

pub proof fn other_changes_leave_the_ceiling(position: Position, change: Change, rates: Rates) {
  require position.cost_ceiling() >= 0, position.can_take(change)
  require change.reason is not :settled_allowance, change.reason is not :cause(:approved_scope)

  spec before = Statement(position, rates)
  spec after = Statement(position.after(change), rates)
  claim after.ceiling == before.ceiling and after.fee == before.fee
}

pub proof fn an_overrun_never_adds_savings(position: Position, change: Change, rates: Rates) {
  require position.cost_ceiling() >= 0, position.can_take(change)
  require change.spent >= change.budgeted

  spec before = Statement(position, rates)
  spec after = Statement(position.after(change), rates)
  claim after.savings <= before.savings

  spec later = position.after(change)
  prove later.set_aside + later.funds.sum(fund => fund.balance)
    <= position.set_aside + position.funds.sum(fund => fund.balance)
}

pub proof fn unapproved_scope_leaves_the_contractors_share(
  position: Position,
  change: Change,
  rates: Rates,
) {
  require position.cost_ceiling() >= 0, position.can_take(change)
  require change.reason is :cause(:unapproved_scope)

  spec before = Statement(position, rates)
  spec after = Statement(position.after(change), rates)
  claim after.contractor_savings == before.contractor_savings
}

// Only the forecast may differ, since the money that's left may be in funds that cover other risks.
pub proof fn a_name_only_chooses_among_the_funds(position: Position, change: Change, rates: Rates) {
  require position.cost_ceiling() >= 0, position.can_take(change)
  require change.fund is not none

  spec without_name = Change { ..change, fund: none }
  spec named = Statement(position.after(change), rates)
  spec unnamed = Statement(position.after(without_name), rates)
  claim named == Statement { ..unnamed, repayable: named.repayable }

  if change.reason is :cause(:risk(risk)) {
    the_contractor_absorbs_what_the_funds_cannot_pay(position, change, risk)
    the_contractor_absorbs_what_the_funds_cannot_pay(position, without_name, risk)
  }

  prove position.after(change).absorbed == position.after(without_name).absorbed
}

// Only the forecast may change, since the money may now be in a fund that covers other risks.
pub proof fn moving_money_leaves_the_statement(position: Position, change: Change, rates: Rates) {
  require position.cost_ceiling() >= 0, position.can_take(change)
  require change.reason is :transfer(_, _, _) | :release(_, _, _)

  spec before = Statement(position, rates)
  spec after = Statement(position.after(change), rates)
  claim after == Statement { ..before, repayable: after.repayable }
}

// The owner pays for it out of the savings. `other_changes_leave_the_ceiling` covers the rest.
pub proof fn closing_repays_the_forecast(position: Position, change: Change, rates: Rates) {
  require position.cost_ceiling() >= 0, position.can_take(change)
  require change.reason is :closeout

  spec before = Statement(position, rates)
  spec after = Statement(position.after(change), rates)
  claim after.absorbed == before.absorbed - before.repayable
    and after.reimbursed == before.reimbursed + before.repayable
    and after.savings == before.savings - before.repayable
}

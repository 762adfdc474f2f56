// The harms that no routing may do, whatever the table in README.md says.
import ./causes { Risk }
import ./changes { Change }
import ./money { Usd }
import ./routing { Position, Routing }
import ./routing_rules {
  an_overrun_first_uses_its_own_savings, borne_for, funds_pay_for_a_risk_in_order,
  has_savings_fund_for, taken_back, the_closeout_repays_each_risk_in_turn,
  the_rest_of_a_saving_goes_where_the_contract_says,
}

pub proof fn savings_that_were_set_aside_never_pay_for_another_cause(
  before: Position,
  change: Change,
) {
  require before.can_take(change)

  spec after = before.after(change)
  spec own = match change.reason {
    :settled_allowance | :cause(:approved_scope) | :transfer(_, _, _) | :closeout => 0
    :cause(:unapproved_scope) => before.dropped
    :cause(:risk(risk)) => before.set_aside_risks.get(risk)
    :release(asked, risk, _) => min(asked, before.set_aside_risks.get(risk))
  }

  // A release is the one exception, and it can't reach work that was dropped without approval.
  claim after.set_aside >= before.set_aside - own
  claim if change.reason is not :cause(:unapproved_scope) { after.dropped == before.dropped }
}

// At most, the owner gives back what that risk had saved.
pub proof fn the_owner_never_pays_for_a_risk_that_every_fund_excludes(
  before: Position,
  change: Change,
  risk: Risk,
) {
  require before.can_take(change)
  require change.reason == :cause(:risk(risk))
  require every fund in before.funds { fund.terms.excludes.has(risk) }

  spec after = before.after(change)
  claim after.reimbursed + after.set_aside_risks.get(risk)
    <= before.reimbursed + before.set_aside_risks.get(risk) + change.budgeted
}

pub proof fn the_closeout_leaves_a_risk_that_every_fund_excludes(
  before: Position,
  change: Change,
  risk: Risk,
) {
  require before.can_take(change)
  require change.reason is :closeout
  require every fund in before.funds { fund.terms.excludes.has(risk) }

  spec after = before.after(change)
  claim after.absorbed_risks.get(risk) == before.absorbed_risks.get(risk)

  the_closeout_repays_each_risk_in_turn(before, change, risk)
}

// This is about a routing's parts. The fee isn't one, and it rises and falls with the ceiling.
pub proof fn an_overrun_repays_nobody_and_a_saving_charges_nobody(
  before: Position,
  change: Change,
) {
  require before.can_take(change)
  require change.reason is :settled_allowance | :cause(_)

  spec after = before.after(change)
  spec parts = Routing.between(before, after)
  claim every part in [parts.ceiling, parts.set_aside, parts.contractor] + parts.funds {
    if change.spent >= change.budgeted { part >= 0 } else { part <= 0 }
  }

  if change.reason is :cause(:risk(risk)) and change.spent >= change.budgeted {
    funds_pay_for_a_risk_in_order(before, change, risk)
  }
}

// The saving has nobody to repay, so it goes wholly into the savings fund or is wholly set aside.
// If the pair moved money between funds, a narrow fund could finance a risk that it excludes.
pub proof fn a_saving_and_an_equal_overrun_cancel_out(
  before: Position,
  saving: Change,
  overrun: Change,
  risk: Risk,
) {
  require before.can_take(saving), before.after(saving).can_take(overrun)
  require saving.reason == :cause(:risk(risk)), overrun.reason == saving.reason
  require overrun.spent - overrun.budgeted == saving.budgeted - saving.spent > 0
  require borne_for(before, risk) == 0

  spec between = before.after(saving)
  spec after = between.after(overrun)
  claim after.funds == before.funds
    and after.absorbed == before.absorbed
    and after.absorbed_risks == before.absorbed_risks
    and after.set_aside_risks == before.set_aside_risks

  a_saving_that_repays_nobody_is_kept_whole(before, saving, risk)
  an_overrun_within_its_own_savings_charges_nobody(between, overrun, risk)
  prove every at, fund in after.funds { fund == before.funds[at] }
}

// The rest are helpers for that last rule's proof.

// The risk has this much more saved in `richer`, and all else that a routing can move is the same.
spec fn has_saved_more(richer: Position, poorer: Position, risk: Risk, amount: Usd) -> Bool {
  top_up = if has_savings_fund_for(poorer, risk) { amount } else { 0 }
  richer.absorbed == poorer.absorbed
    and richer.absorbed_risks == poorer.absorbed_risks
    and richer.savings_fund == poorer.savings_fund
    and richer.deposited_risks.get(risk) == poorer.deposited_risks.get(risk) + top_up
    and richer.set_aside == poorer.set_aside + (amount - top_up)
    and richer.set_aside_risks.get(risk) == poorer.set_aside_risks.get(risk) + (amount - top_up)
    and richer.funds.size == poorer.funds.size
    and every at, fund in poorer.funds {
      fund.has_given_back(richer.funds[at], if poorer.savings_fund == at { top_up } else { 0 })
    }
}

proof fn a_saving_that_repays_nobody_is_kept_whole(before: Position, change: Change, risk: Risk) {
  require before.can_take(change)
  require change.reason == :cause(:risk(risk)), change.spent < change.budgeted
  require borne_for(before, risk) == 0
  claim has_saved_more(before.after(change), before, risk, change.budgeted - change.spent)

  prove before.funds.sum(fund => fund.paid.get(risk)) == 0

  the_rest_of_a_saving_goes_where_the_contract_says(before, change, risk)
}

proof fn an_overrun_within_its_own_savings_charges_nobody(
  before: Position,
  change: Change,
  risk: Risk,
) {
  require before.can_take(change)
  require change.reason == :cause(:risk(risk)), change.spent >= change.budgeted
  require change.spent - change.budgeted
    <= before.set_aside_risks.get(risk) + taken_back(before, change, risk)
  claim has_saved_more(before, before.after(change), risk, change.spent - change.budgeted)

  an_overrun_first_uses_its_own_savings(before, change, risk)
}

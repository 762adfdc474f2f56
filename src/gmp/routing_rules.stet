// The table in README.md's "Who bears a difference", as rules about one change. They hold of every
// entry in a Ledger, whose claims say that each position comes from the one before by `after`.
// routing_harms.stet has what no routing may do, whatever the table says.
import ./causes { Risk }
import ./changes { Change }
import ./contingency { cover, has_had_its_turn, have_only_paid, is_booked }
import ./money { Usd }
import ./routing { Position, Routing }

pub proof fn the_parts_make_the_difference(position: Position, change: Change) {
  require position.can_take(change)
  claim if position.after(change) returns next and Routing.between(position, next) returns parts {
    parts.ceiling + parts.funds.sum() + parts.set_aside + parts.contractor
      == change.spent - change.budgeted
  }
}

pub proof fn the_owner_alone_bears_approved_scope_and_allowances(before: Position, change: Change) {
  require before.can_take(change)
  require change.reason is :settled_allowance | :cause(:approved_scope)

  spec after = before.after(change)
  spec difference = change.spent - change.budgeted
  claim after.funds == before.funds
    and after.set_aside == before.set_aside
    and after.absorbed == before.absorbed
    and after.absorbed_risks == before.absorbed_risks
    and after.set_aside_risks == before.set_aside_risks
    and if change.reason is :settled_allowance {
      after.allowance_changes == before.allowance_changes + difference
    } else {
      after.scope_changes == before.scope_changes + difference
    }
}

pub proof fn the_contractor_alone_bears_net_unapproved_scope(before: Position, change: Change) {
  require before.can_take(change)
  require change.reason is :cause(:unapproved_scope)

  spec after = before.after(change)
  spec net = before.unapproved - before.dropped + change.spent - change.budgeted
  claim after.funds == before.funds
    and after.absorbed_risks == before.absorbed_risks
    and after.set_aside_risks == before.set_aside_risks
    and after.unapproved == max(net, 0)
    and after.dropped == max(-net, 0)
}

// What a change has to take back from the savings fund for a risk.
pub spec fn taken_back(before: Position, change: Change, risk: Risk) -> Usd {
  at = before.savings_fund else return 0
  if change.reason != :cause(:risk(risk)) or change.spent < change.budgeted { return 0 }
  min(
    change.spent - change.budgeted,
    min(before.deposited_risks.get(risk), before.funds[at].balance),
  )
}

pub proof fn an_overrun_first_uses_its_own_savings(before: Position, change: Change, risk: Risk) {
  require before.can_take(change)
  require change.reason == :cause(:risk(risk)), change.spent >= change.budgeted

  spec after = before.after(change)
  spec used = min(change.spent - change.budgeted, before.set_aside_risks.get(risk))
  claim after.set_aside == before.set_aside - used
    and after.set_aside_risks.get(risk) == before.set_aside_risks.get(risk) - used

  spec back = taken_back(before, change, risk)
  claim after.deposited_risks.get(risk) == before.deposited_risks.get(risk) - back
  claim every at, fund in after.funds {
    fund.deposited == before.funds[at].deposited - if before.savings_fund == at { back } else { 0 }
  }
}

pub proof fn a_named_fund_pays_first(before: Position, change: Change, risk: Risk, at: Size) {
  require before.can_take(change)
  require change.reason == :cause(:risk(risk)), change.fund == at

  spec after = before.after(change)
  spec fund = before.funds[at]
  spec back = taken_back(before, change, risk)
  spec rest = max(change.spent - before.set_aside_risks.get(risk) - back, 0)
  spec held = fund.balance - if before.savings_fund == at { back } else { 0 }
  claim held - after.funds[at].balance
    == if fund.terms.excludes.has(risk) { 0 } else { min(rest, held) }

  // Only a cost can name a fund, so this is an overrun.
  prove change.budgeted == 0 and change.spent >= 0 and at < before.funds.size
  an_overrun_first_uses_its_own_savings(before, change, risk)
}

pub proof fn funds_pay_for_a_risk_in_order(before: Position, change: Change, risk: Risk) {
  require before.can_take(change)
  require change.reason == :cause(:risk(risk)), change.spent >= change.budgeted

  spec after = before.after(change)
  claim every at, fund in after.funds {
    fund.balance <= before.funds[at].balance and fund.moved == before.funds[at].moved
  }

  claim every at, fund in after.funds { fund.paid.get(risk) >= before.funds[at].paid.get(risk) }
  claim every at, fund in after.funds {
    every other: Risk {
      other == risk or fund.paid.get(other) == before.funds[at].paid.get(other)
    }
  }

  claim every at, fund in after.funds {
    if fund.paid.get(risk) > before.funds[at].paid.get(risk) and change.fund != at {
      every earlier in 0..at { after.funds[earlier].cannot_pay(risk) }
    }
  }
}

pub proof fn the_contractor_absorbs_what_the_funds_cannot_pay(
  before: Position,
  change: Change,
  risk: Risk,
) {
  require before.can_take(change)
  require change.reason == :cause(:risk(risk)), change.spent >= change.budgeted

  spec after = before.after(change)
  spec available = before.set_aside_risks.get(risk) + cover(before.funds, risk)
  spec shortfall = max(change.spent - change.budgeted - available, 0)
  claim after.absorbed_risks.get(risk) == before.absorbed_risks.get(risk) + shortfall
  claim after.absorbed == before.absorbed + shortfall
}

pub proof fn a_saving_repays_the_contractor_and_then_the_funds(
  before: Position,
  change: Change,
  risk: Risk,
) {
  require before.can_take(change)
  require change.reason == :cause(:risk(risk)), change.spent < change.budgeted

  spec after = before.after(change)
  spec refund = min(change.budgeted - change.spent, before.absorbed_risks.get(risk))
  claim after.absorbed == before.absorbed - refund
    and after.absorbed_risks.get(risk) == before.absorbed_risks.get(risk) - refund

  // The last fund is repaid first.
  claim every at, fund in after.funds {
    fund.paid.get(risk) <= before.funds[at].paid.get(risk)
      and if fund.paid.get(risk) < before.funds[at].paid.get(risk) {
        every later in at + 1..after.funds.size { after.funds[later].paid.get(risk) == 0 }
      }
  }

  claim every at, fund in after.funds {
    every other: Risk {
      other == risk or fund.paid.get(other) == before.funds[at].paid.get(other)
    }
  }
}

pub spec fn has_savings_fund_for(position: Position, risk: Risk) -> Bool {
  position.savings_fund is some(at) and not position.funds[at].terms.excludes.has(risk)
}

pub proof fn the_rest_of_a_saving_goes_where_the_contract_says(
  before: Position,
  change: Change,
  risk: Risk,
) {
  require before.can_take(change)
  require change.reason == :cause(:risk(risk)), change.spent < change.budgeted

  spec after = before.after(change)
  spec owed = before.absorbed_risks.get(risk) + before.funds.sum(fund => fund.paid.get(risk))
  spec rest = max(change.budgeted - change.spent - owed, 0)
  spec top_up = if has_savings_fund_for(before, risk) { rest } else { 0 }
  claim after.set_aside == before.set_aside + (rest - top_up)
    and after.set_aside_risks.get(risk) == before.set_aside_risks.get(risk) + (rest - top_up)
    and after.deposited_risks.get(risk) == before.deposited_risks.get(risk) + top_up

  claim every at, fund in after.funds {
    fund.deposited
      == before.funds[at].deposited + if before.savings_fund == at { top_up } else { 0 }
  }
}

pub proof fn a_transfer_moves_what_it_can(before: Position, change: Change) {
  require before.can_take(change)

  spec after = before.after(change)
  claim if change.reason is :transfer(asked, from, to) {
    moved = min(asked, before.funds[from].balance)
    after.set_aside_risks == before.set_aside_risks
      and after.absorbed_risks == before.absorbed_risks
      and every at, fund in after.funds {
        gain = if at == to { moved } else if at == from { -moved } else { 0 }
        fund.has_moved(before.funds[at], gain)
      }
  }
}

pub proof fn a_release_moves_what_it_can(before: Position, change: Change) {
  require before.can_take(change)

  spec after = before.after(change)
  claim if change.reason is :release(asked, risk, to) {
    moved = min(asked, before.set_aside_risks.get(risk))
    after.set_aside == before.set_aside - moved
      and after.set_aside_risks.get(risk) == before.set_aside_risks.get(risk) - moved
      and after.absorbed_risks == before.absorbed_risks
      and every at, fund in after.funds {
        fund.has_moved(before.funds[at], if at == to { moved } else { 0 })
      }
  }
}

// What a change releases from a risk's savings, in cents.
pub spec fn released_by(before: Position, change: Change, risk: Risk) -> Int {
  if change.reason is :release(asked, from, _) and from == risk {
    min(asked, before.set_aside_risks.get(risk)).units
  } else {
    0
  }
}

pub proof fn the_closeout_repays_each_risk_in_turn(before: Position, change: Change, risk: Risk) {
  require before.can_take(change)
  require change.reason is :closeout

  spec after = before.after(change)
  spec still_owed = after.absorbed_risks.get(risk)
  claim have_only_paid(after.funds, before.funds)
  claim is_booked(after.funds, before.funds, risk, before.absorbed_risks.get(risk) - still_owed)
  claim has_had_its_turn(after.funds, before.funds, risk, still_owed)
  claim after.unapproved == before.unapproved
    and after.set_aside == before.set_aside
    and after.set_aside_risks == before.set_aside_risks
    and after.deposited_risks == before.deposited_risks
}

// So a saving repays nothing that was paid for another risk, and an overrun uses nothing it saved.
pub proof fn a_change_is_booked_to_its_own_risk(before: Position, change: Change, other: Risk) {
  require before.can_take(change)
  require change.reason != :cause(:risk(other)), change.reason is not :closeout

  spec after = before.after(change)
  claim after.absorbed_risks.get(other) == before.absorbed_risks.get(other)
  claim after.set_aside_risks.get(other).units
    == before.set_aside_risks.get(other).units - released_by(before, change, other)
  claim after.deposited_risks.get(other) == before.deposited_risks.get(other)
  claim every at, fund in after.funds { fund.paid.get(other) == before.funds[at].paid.get(other) }

  if change.reason is :cause(:risk(risk)) {
    if change.spent >= change.budgeted {
      funds_pay_for_a_risk_in_order(before, change, risk)
    } else {
      a_saving_repays_the_contractor_and_then_the_funds(before, change, risk)
    }
  }
}

// What the contractor and the funds have paid for a risk and not been repaid, in cents.
pub spec fn borne_for(position: Position, risk: Risk) -> Int {
  (position.absorbed_risks.get(risk) + position.funds.sum(fund => fund.paid.get(risk))).units
}

// What a risk has saved and not used again, in cents.
pub spec fn saved_by(position: Position, risk: Risk) -> Int {
  (position.set_aside_risks.get(risk) + position.deposited_risks.get(risk)).units
}

pub proof fn a_risk_is_borne_until_it_is_repaid(before: Position, change: Change, risk: Risk) {
  require before.can_take(change)

  spec after = before.after(change)
  spec difference = if change.reason == :cause(:risk(risk)) {
    (change.spent - change.budgeted).units
  } else {
    released_by(before, change, risk)
  }

  spec own_savings = before.set_aside_risks.get(risk) + taken_back(before, change, risk)
  spec net = borne_for(before, risk) - own_savings.units + difference
  claim borne_for(after, risk) == max(net, 0)

  spec left = after.set_aside_risks.get(risk).units
  claim left == if has_savings_fund_for(before, risk) { 0 } else { max(-net, 0) }
  claim saved_by(after, risk) == saved_by(before, risk) - own_savings.units + max(-net, 0)

  if change.reason is :closeout {
    the_closeout_repays_each_risk_in_turn(before, change, risk)
  } else if change.reason != :cause(:risk(risk)) {
    a_change_is_booked_to_its_own_risk(before, change, risk)
  } else if change.spent >= change.budgeted {
    an_overrun_first_uses_its_own_savings(before, change, risk)
    prove borne_for(after, risk)
      == borne_for(before, risk) + difference - min(difference, own_savings.units)
  } else {
    the_rest_of_a_saving_goes_where_the_contract_says(before, change, risk)
    prove borne_for(after, risk) == max(borne_for(before, risk) + difference, 0)
  }
}

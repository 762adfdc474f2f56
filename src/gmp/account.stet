// A job's account, where its events are entered. A call that fails with a Refusal changes nothing.
must not panic

import ./causes { Cause, Risk }
import ./changes { Change }
import ./contract { Contract }
import ./ledger { Ledger, totals_follow_the_changes }
import ./money { Amount, max_turnover }
import ./refusals { Refusal }
import ./revisions { Revision }
import ./statement { Statement }

pub type Account {
  pub readonly contract: Contract,
  pub readonly ledger: Ledger,
  unawarded: Map<Text, Amount>,
  unsettled: Map<Text, Amount>,
  credited: Map<Text, Amount> = Map(),  // the total of each entry's credits, if it has any
}
  claim @contract.opens_with(@ledger.positions[0])
  claim every name, amount in @unawarded { @contract.budget.get(name) == amount }
  claim every name, amount in @unsettled { @contract.allowances.get(name) == amount }
  claim every name, _ in @contract.budget { @unawarded.has(name) == (@ledger.find(name) is none) }
  claim every name, _ in @contract.allowances {
    @unsettled.has(name) == (@ledger.find(name) is none)
  }
  claim @ledger.position().unbought == @unawarded.values().sum() + @unsettled.values().sum()
  claim if @ledger.is_closed() { @unawarded.is_empty() and @unsettled.is_empty() }
  claim every name: Text { (@credited.get(name) else 0) == @ledger.credits_from(name) }

  // No entry is credited for more than its amount.
  claim every name, total in @credited {
    @ledger.find(name) is some(at)
      and @ledger.changes[at].is_purchase()
      and total <= @ledger.changes[at].spent
  }

  claim every pub method { identical(@contract, old @contract) }
  claim every pub method {
    if fails { identical(self, old self) }
  }

pub fn Account.new(contract: Contract) -> Account {
  claim identical(result.contract, contract) and result.ledger.changes.is_empty()

  Account {
    contract,
    ledger: Ledger(contract.opening()),
    unawarded: contract.budget,
    unsettled: contract.allowances,
  }
}

// Awards the subcontract for a budget line. The cause is why its price differs from the budget.
pub fn Account.award(edit self, name: Str, price: Amount, cause: Cause = :risk(:buyout))
    fails Refusal {
  claim succeeds == (@contract.budget.has(name) and (old self).can_enter(name, price))
  claim if succeeds {
    @ledger.changes
      == old @ledger.changes
        + [Change { name, budgeted: @contract.budget[name], spent: price, reason: :cause(cause) }]
  }

  @check_open()
  if not @contract.budget.has(name) { fail Refusal.no_such_budget_line(name) }
  budgeted = @unawarded.get(name) else fail Refusal.already_awarded(name)
  prove budgeted <= @unawarded.values().sum() and @unsettled.values().sum() >= 0
  @ledger.post(Change { name, budgeted, spent: price, reason: :cause(cause) })
  _ = @unawarded.swap_remove(name)
}

// Replaces an allowance with its real price, and moves the ceiling by the difference.
pub fn Account.settle(edit self, name: Str, price: Amount) fails Refusal {
  claim succeeds == (@contract.allowances.has(name) and (old self).can_enter(name, price))
  claim if succeeds {
    @ledger.changes
      == old @ledger.changes + [
        Change {
          name,
          budgeted: @contract.allowances[name],
          spent: price,
          reason: :settled_allowance,
        },
      ]
  }

  @check_open()
  if not @contract.allowances.has(name) { fail Refusal.no_such_allowance(name) }
  budgeted = @unsettled.get(name) else fail Refusal.already_settled(name)
  prove budgeted <= @unsettled.values().sum() and @unawarded.values().sum() >= 0
  @ledger.post(Change { name, budgeted, spent: price, reason: :settled_allowance })
  _ = @unsettled.swap_remove(name)
}

// Enters a cost that the budget has no line for. If it names a fund, that one pays ahead of the
// others whenever the cost's cause is a risk that it covers.
pub fn Account.add_cost(edit self, name: Str, amount: Amount, cause: Cause, from: Str? = none)
    fails Refusal {
  claim succeeds
    == ((old self).can_add(name, amount) and if from is some(named) { @has_fund(named) })
  claim if succeeds {
    @ledger.changes.last() is some(entry)
      and @ledger.changes == old @ledger.changes + [entry]
      and entry
        == Change { name, budgeted: 0, spent: amount, reason: :cause(cause), fund: entry.fund }
      and if entry.fund is some(at) { from == @contract.funds[at].name } else { from is none }
  }

  @check_new_entry(name)
  fund = from.map(named => @contract.find_fund(named))
  @ledger.post(Change { name, budgeted: 0, spent: amount, reason: :cause(cause), fund })
}

// Takes an amount off an award, a cost or a settled allowance, as for deleted work or a refund.
// `subcontract` is the name of that entry, whichever kind it is.
pub fn Account.add_credit(edit self, name: Str, amount: Amount, cause: Cause, subcontract: Str)
    fails Refusal {
  claim if succeeds {
    (old self).can_add(name, amount) and (old self).can_credit(subcontract, amount)
  }

  claim if (old self).can_add(name, amount)
      and (old self).can_credit(subcontract, amount)
      and amount <= (old @ledger).position().reimbursed {
    succeeds
  }

  claim if succeeds {
    @ledger.changes
      == old @ledger.changes + [
        Change {
          name,
          budgeted: 0,
          spent: -amount,
          reason: :cause(cause),
          credit_from: subcontract,
        },
      ]
  }

  @check_new_entry(name)
  if @unawarded.has(subcontract) { fail Refusal.no_such_subcontract(subcontract) }
  at = @ledger.find(subcontract) else fail Refusal.nothing_to_credit(subcontract)
  if not @ledger.changes[at].is_purchase() { fail Refusal.nothing_to_credit(subcontract) }
  earlier = @credited.get(subcontract) else 0
  left = @ledger.changes[at].spent - earlier
  if amount > left { fail Refusal.credit_too_large(left) }
  @ledger.post(Change {
    name,
    budgeted: 0,
    spent: -amount,
    reason: :cause(cause),
    credit_from: subcontract,
  })

  @credited[subcontract] = earlier + amount
}

// Moves an amount from one fund to another, or all that the first holds if that's less.
pub fn Account.transfer(edit self, name: Str, amount: Amount, from: Str, to: Str) fails Refusal {
  claim succeeds
    == ((old self).can_add(name, amount) and @has_fund(from) and @has_fund(to) and from != to)
  claim if succeeds {
    @ledger.changes.last() is some(entry)
      and @ledger.changes == old @ledger.changes + [entry]
      and entry.name == name
      and entry.reason is :transfer(asked, giver, receiver)
      and asked == amount
      and @contract.funds[giver].name == from
      and @contract.funds[receiver].name == to
  }

  @check_new_entry(name)
  giver = @contract.find_fund(from)
  receiver = @contract.find_fund(to)
  if giver == receiver { fail Refusal.same_fund(from) }
  @ledger.post(Change.unpriced(name, :transfer(amount, giver, receiver)))
}

// Moves savings that are set aside from a risk into a fund, or all of them if that's less. The fund
// may be one that excludes the risk.
pub fn Account.release(edit self, name: Str, amount: Amount, from: Risk, to: Str) fails Refusal {
  claim succeeds == ((old self).can_add(name, amount) and @has_fund(to))
  claim if succeeds {
    @ledger.changes.last() is some(entry)
      and @ledger.changes == old @ledger.changes + [entry]
      and entry.name == name
      and entry.reason is :release(asked, risk, receiver)
      and asked == amount
      and risk == from
      and @contract.funds[receiver].name == to
  }

  @check_new_entry(name)
  receiver = @contract.find_fund(to)
  @ledger.post(Change.unpriced(name, :release(amount, from, receiver)))
}

// Makes the final reconciliation, in which the funds repay what the contractor still absorbs for
// the risks that they cover. After it, an entry can only be approved or reclassified.
pub fn Account.close(edit self, name: Str) fails Refusal {
  claim succeeds == ((old self).can_add(name, 0) and (old self).is_bought_out())
  claim if succeeds {
    @ledger.changes
      == old @ledger.changes + [Change { name, budgeted: 0, spent: 0, reason: :closeout }]
  }

  @check_new_entry(name)
  @check_bought_out()
  @ledger.post(Change.unpriced(name, :closeout))
}

// Every budget line and every allowance has its entry.
pub spec fn Account.is_bought_out(self) -> Bool {
  (every name, _ in @contract.budget { @ledger.find(name) is not none })
    and every name, _ in @contract.allowances { @ledger.find(name) is not none }
}

pub spec fn Account.has_fund(self, name: Str) -> Bool {
  @contract.funds.any(fund => fund.name == name)
}

// The job is open, no entry has this name, and all the amounts together would still be within the
// limit.
pub spec fn Account.can_enter(self, name: Str, amount: Amount) -> Bool {
  not @ledger.is_closed()
    and @ledger.find(name) is none
    and @ledger.position().turnover + amount <= max_turnover
}

// The same, for an entry that can't have the name of a budget line or an allowance either.
pub spec fn Account.can_add(self, name: Str, amount: Amount) -> Bool {
  not @contract.budget.has(name) and not @contract.allowances.has(name) and @can_enter(name, amount)
}

// The entry is an award, a cost or a settled allowance, and has this much left after its credits.
pub spec fn Account.can_credit(self, entry: Str, amount: Amount) -> Bool {
  @ledger.find(entry) is some(at)
    and @ledger.changes[at].reason is :settled_allowance | :cause(_)
    and @ledger.changes[at].credit_from is none
    and @ledger.credits_from(entry) + amount <= @ledger.changes[at].spent
}

fn Account.check_open(self) {
  if @ledger.is_closed() { fail Refusal.job_closed }
}

// For an entry that brings its own name, as an award or a settlement doesn't.
fn Account.check_new_entry(self, name: Str) {
  @check_open()
  if @contract.has_estimate(name) or @ledger.find(name) is not none {
    fail Refusal.name_taken(name)
  }
}

fn Account.check_bought_out(self) {
  claim succeeds == @is_bought_out()
  claim if succeeds { @unawarded.is_empty() and @unsettled.is_empty() }

  // Only the contract keeps its lines in order.
  for line, _ in @contract.budget {
    if @unawarded.has(line) { fail Refusal.still_unawarded(line) }
  }

  for allowance, _ in @contract.allowances {
    if @unsettled.has(allowance) { fail Refusal.still_unsettled(allowance) }
  }

  // Both maps are empty, since a key of either would be one of the contract's, and a loop would
  // have found it. The prover has to be given a key to try.
  prove if @unawarded.keys().first() is some(line) {
    @unawarded.has(line) and @contract.budget.has(line)
  }

  prove if @unsettled.keys().first() is some(item) {
    @unsettled.has(item) and @contract.allowances.has(item)
  }
}

// Gives an award, a cost or a credit a new cause. It keeps its place, and every later draw is
// replayed.
pub fn Account.reclassify(edit self, name: Str, cause: Cause) -> Revision fails Refusal {
  claim @ledger.positions[0] == old @ledger.positions[0]
  claim @ledger.find(name) == (old @ledger).find(name)
  claim if succeeds {
    @ledger.find(name) is some(at) and @ledger.changes == (old @ledger).with_cause(at, cause)
  }

  claim if succeeds { result.reports(old self, self, name) }

  (at, old_cause) = @find_cause(name)
  spec original = @ledger
  before = @statement()
  old_routings = List.filled_by(@ledger.changes.size - at, offset => @ledger.routing(at + offset))
  @ledger.reclassify(at, cause)
  rerouted = revisions.rerouted_since(proof_only(original), @ledger, at, old_routings)
  Revision { name, old_cause, new_cause: cause, before, after: @statement(), rerouted }
}

// Records the owner's approval of a scope change that was entered without it.
pub fn Account.approve(edit self, name: Str) -> Revision fails Refusal {
  claim if succeeds {
    @ledger.find(name) is some(at)
      and (old @ledger).changes[at].reason == :cause(:unapproved_scope)
      and @ledger.changes == (old @ledger).with_cause(at, :approved_scope)
  }

  claim if succeeds { result.reports(old self, self, name) }

  (_, cause) = @find_cause(name)
  if cause is not :unapproved_scope { fail Refusal.not_awaiting_approval(name) }
  @reclassify(name, :approved_scope)
}

// Returns an entry's place in the ledger, and its cause.
fn Account.find_cause(self, name: Str) -> (Size, Cause) {
  at = @ledger.find(name) else fail Refusal.no_such_entry(name)
  match @ledger.changes[at].reason {
    :cause(cause) => (at, cause)
    :settled_allowance => fail Refusal.allowance_has_no_cause(name)
    :transfer(_, _, _) | :release(_, _, _) | :closeout => fail Refusal.move_has_no_cause(name)
  }
}

pub fn Account.statement(self) -> Statement {
  claim result.reimbursed + result.absorbed == @ledger.changes.sum(change => change.spent)
  claim result.reimbursed >= 0 and result.absorbed >= 0
  claim result.ceiling - result.fee
    == @contract.total + @ledger.changes.sum(change => change.ceiling_move())
  claim 0 <= result.owner_total <= result.ceiling
  claim result.describes(@ledger.position()) and result.follows(@contract.rates)

  proof totals_follow_the_changes(@ledger, @ledger.changes.size)

  // The ceiling isn't negative, since none of its parts is.
  prove @ledger.position().funds.sum(fund => fund.balance) >= 0
  Statement(@ledger.position(), @contract.rates)
}

// Rules about a whole job, at each point in it. `count` is how many entries have been made by then.
import ./account { Account }
import ./causes { Risk }
import ./changes { Change, Reason }
import ./ledger { Ledger }
import ./routing_rules { a_risk_is_borne_until_it_is_repaid, borne_for, released_by, saved_by }

pub proof fn the_funds_stay_as_the_contract_gives_them(job: Account, count: Size) {
  require count <= job.ledger.changes.size
  claim job.contract.governs(job.ledger.positions[count])

  if count > 0 { the_funds_stay_as_the_contract_gives_them(job, count - 1) }
}

// A ledger depends only on its opening and its changes as they now stand. So one that was
// reclassified can't be told from one that had the right causes from the start.
pub proof fn history_leaves_no_trace(a: Ledger, b: Ledger, count: Size) {
  require a.positions[0] == b.positions[0], a.changes == b.changes, count <= a.changes.size
  claim a.positions[count] == b.positions[count]

  if count > 0 { history_leaves_no_trace(a, b, count - 1) }
}

spec fn differences(changes: [Change], reason: Reason) -> Int {
  changes.sum(change => if change.reason == reason {
    (change.spent - change.budgeted).units
  } else {
    0
  })
}

spec fn overruns(changes: [Change], reason: Reason) -> Int {
  changes.sum(change => if change.reason == reason {
    max((change.spent - change.budgeted).units, 0)
  } else {
    0
  })
}

pub proof fn scope_and_allowances_are_totaled_apart(job: Account, count: Size) {
  require count <= job.ledger.changes.size

  spec now = job.ledger.positions[count]
  spec changes = job.ledger.changes[..count]
  claim now.scope_changes.units == differences(changes, :cause(:approved_scope))
  claim now.allowance_changes.units == differences(changes, :settled_allowance)

  // Unapproved scope is netted over the whole job, whatever the order of its entries.
  spec net = differences(changes, :cause(:unapproved_scope))
  claim now.unapproved.units == max(net, 0) and now.dropped.units == max(-net, 0)

  if count > 0 { scope_and_allowances_are_totaled_apart(job, count - 1) }
}

// Nobody is charged for a risk beyond its overruns, or repaid for it beyond its savings.
pub proof fn a_risk_is_borne_for_what_it_cost(job: Account, count: Size, risk: Risk) {
  require count <= job.ledger.changes.size

  spec now = job.ledger.positions[count]
  spec changes = job.ledger.changes[..count]
  spec borne = borne_for(now, risk)
  claim differences(changes, :cause(:risk(risk))) + released(job, count, risk)
    == borne - saved_by(now, risk)
  claim borne <= overruns(changes, :cause(:risk(risk)))

  if count > 0 {
    a_risk_is_borne_for_what_it_cost(job, count - 1, risk)
    a_risk_is_borne_until_it_is_repaid(job.ledger.positions[count - 1], changes[count - 1], risk)
  }
}

// All that has been released from a risk's savings, in cents.
pub spec fn released(job: Account, count: Size, risk: Risk) -> Int {
  require count <= job.ledger.changes.size
  claim result >= 0

  if count == 0 { return 0 }
  at = count - 1
  released(job, at, risk) + released_by(job.ledger.positions[at], job.ledger.changes[at], risk)
}

// Unless a fund receives a risk's savings, the contractor and the funds together bear just its net
// overrun, and just its net saving is set aside. What's released counts as spent on the risk. So
// without a release from it, the order of the entries can't change either.
pub proof fn a_risk_is_netted_over_the_job(job: Account, count: Size, risk: Risk) {
  require count <= job.ledger.changes.size
  require if job.contract.savings_fund is some(at) { job.contract.funds[at].excludes.has(risk) }

  spec now = job.ledger.positions[count]
  spec changes = job.ledger.changes[..count]
  spec net = differences(changes, :cause(:risk(risk))) + released(job, count, risk)
  claim borne_for(now, risk) == max(net, 0)
  claim now.set_aside_risks.get(risk).units == max(-net, 0)

  if count > 0 {
    a_risk_is_netted_over_the_job(job, count - 1, risk)
    the_funds_stay_as_the_contract_gives_them(job, count - 1)
    a_risk_is_borne_until_it_is_repaid(job.ledger.positions[count - 1], changes[count - 1], risk)
  }
}

pub proof fn no_entry_is_credited_for_more_than_its_amount(job: Account, at: Size) {
  require at < job.ledger.changes.size

  spec entry = job.ledger.changes[at]
  claim 0 <= job.ledger.credits_from(entry.name) <= max(entry.spent, 0)
}

// The two jobs differ only in which funds their costs name, if any.
pub proof fn naming_funds_never_moves_the_ceiling_or_the_fee(job: Account, other: Account) {
  require identical(job.contract, other.contract)
  require job.ledger.changes.size == other.ledger.changes.size
  require every at, change in job.ledger.changes {
    other.ledger.changes[at] == Change { ..change, fund: other.ledger.changes[at].fund }
  }

  claim job.statement().ceiling == other.statement().ceiling
  claim job.statement().fee == other.statement().fee
}

// This holds of every closed account, and so after a reclassification too.
pub proof fn a_closed_job_leaves_nothing_that_a_fund_could_repay(job: Account) {
  require job.ledger.is_closed()

  spec now = job.ledger.position()
  claim every risk: Risk {
    every fund in now.funds {
      if fund.balance > 0 and not fund.terms.excludes.has(risk) {
        now.absorbed_risks.get(risk) == 0
      }
    }
  }

  claim job.statement().repayable == 0 and job.statement().unbought == 0
}

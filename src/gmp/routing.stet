// Decides who bears each difference from the budget. No amount here includes the fee.
import ./causes { ByRisk, Risk }
import ./changes { Change }
import ./contingency { Fund, FundTerms }
import ./money { Amount, Usd, max_turnover, use_up }

// Where the job's money stands between two changes.
pub type Position {
  pub readonly original: Amount,  // the budget, allowances and contingency, as signed
  pub readonly scope_changes: Usd = 0,
  pub readonly allowance_changes: Usd = 0,
  pub readonly unbought: Usd,  // budget lines and allowances that are still estimates
  pub readonly spent: Usd = 0,
  pub readonly reimbursed: Usd = 0,  // by the owner
  pub readonly absorbed: Usd = 0,  // by the contractor
  pub readonly unapproved: Amount = 0,  // the part of `absorbed` that's unapproved scope
  pub readonly absorbed_risks: ByRisk = ByRisk(),  // the rest of it
  pub readonly set_aside: Amount = 0,  // savings that only their own cause or a release can use
  pub readonly dropped: Amount = 0,  // the part of `set_aside` that's unapproved scope
  pub readonly set_aside_risks: ByRisk = ByRisk(),  // the rest of it
  pub readonly funds: List<Fund>,
  pub readonly savings_fund: Size?,
  pub readonly deposited_risks: ByRisk = ByRisk(),  // what each has put in it, and not taken back
  pub readonly turnover: Amount,  // `original` and every amount entered since, whatever its sign
}
  claim if @savings_fund is some(at) { at < @funds.size }
  claim @reimbursed + @absorbed == @spent
  claim @absorbed == @unapproved + @absorbed_risks.total()
  claim @set_aside == @dropped + @set_aside_risks.total()

  // A risk's savings all go to the savings fund if that covers it, and are otherwise all set aside.
  claim if @savings_fund is some(at) { @funds[at].deposited == @deposited_risks.total() }
  claim every risk: Risk {
    if @savings_fund is some(at) and not @funds[at].terms.excludes.has(risk) {
      @set_aside_risks.get(risk) == 0
    } else {
      @deposited_risks.get(risk) == 0
    }
  }

  // Nobody is left paying for a cause while savings from it are set aside.
  claim if @dropped > 0 { @unapproved == 0 }
  claim every risk: Risk {
    if @set_aside_risks.get(risk) > 0 {
      @absorbed_risks.get(risk) == 0 and every fund in @funds { fund.paid.get(risk) == 0 }
    }
  }

  // Each cent of the ceiling is paid, still to be spent, or saved.
  claim @reimbursed + @unbought + @set_aside + @funds.sum(fund => fund.balance)
    == @original + @scope_changes + @allowance_changes

  // The limit on turnover bounds every balance, which is why no total can overflow.
  claim @turnover <= max_turnover and @unbought >= 0
  claim @original + max(@spent, -@spent) <= @turnover
  claim @unbought
      + max(@scope_changes, -@scope_changes)
      + max(@allowance_changes, -@allowance_changes)
      + @absorbed
      + @set_aside
      + @funds.sum(fund => fund.received())
    <= @turnover

// Who bore one change's difference. A part is negative for whoever gained by it.
pub data Routing { ceiling: Usd, funds: List<Usd>, set_aside: Usd, contractor: Usd }

// `estimates` is the total of the budget lines and allowances.
internal fn Position.opening(
  estimates: Amount,
  funds: [FundTerms],
  savings_fund: Size?,
) -> Position {
  require if savings_fund is some(at) { at < funds.size }
  proved require estimates + funds.sum(terms => terms.amount) <= max_turnover

  full_funds = funds.map(terms => Fund(terms))
  original = estimates + funds.sum(terms => terms.amount)
  Position { original, unbought: estimates, funds: full_funds, savings_fund, turnover: original }
}

pub fn Position.has_room_for(self, change: Change) -> Bool {
  claim result == (@turnover + change.turnover() <= max_turnover)

  room = max_turnover - @turnover - change.asked()
  -room <= change.spent <= room
}

// Whether the change is well formed and within the limit, and replaces only estimates that are
// still unbought.
pub fn Position.can_take(self, change: Change) -> Bool {
  change.is_well_formed(@funds.size) and @has_room_for(change) and change.budgeted <= @unbought
}

pub fn Position.cost_ceiling(self) -> Usd { @original + @scope_changes + @allowance_changes }

// What the funds would repay the contractor if the job closed now.
pub fn Position.repayable(self) -> Amount {
  claim never panics
  claim result <= @absorbed - @unapproved and result <= @funds.sum(fund => fund.balance)
  claim if contingency.can_repay_nothing(@funds, @absorbed_risks) { result == 0 }

  var funds = copy @funds, owed = @absorbed_risks
  contingency.reconcile(edit funds, edit owed)
}

pub fn Position.after(self, change: Change) -> Position {
  require @can_take(change)
  claim never panics
  claim terminates
  claim result.turnover == @turnover + change.turnover()
  claim result.spent == @spent + change.spent
  claim result.unbought == @unbought - change.budgeted
  claim if change.reason is not :cause(_) { result.reimbursed >= @reimbursed + change.spent }
  claim result.reimbursed >= @reimbursed + min(change.spent, 0) by { cases change.reason }
  claim result.original == @original and result.savings_fund == @savings_fund
  claim result.scope_changes + result.allowance_changes
    == @scope_changes + @allowance_changes + change.ceiling_move()

  claim result.allowance_changes
    == @allowance_changes
      + if change.reason is :settled_allowance { change.spent - change.budgeted } else { 0 }
  claim result.unapproved - result.dropped
    == @unapproved
      - @dropped
      + if change.reason is :cause(:unapproved_scope) { change.spent - change.budgeted } else { 0 }

  // A fund's balance only ever falls for an overrun whose cause is a risk that it covers, for
  // a transfer from it, or at the closeout.
  claim result.funds.size == @funds.size
  claim every at, fund in @funds { result.funds[at].terms == fund.terms }
  claim if change.reason is :cause(:risk(risk)) {
    every at, fund in @funds {
      result.funds[at].balance >= fund.balance
        or (change.spent > change.budgeted and not fund.terms.excludes.has(risk))
    }
  }

  claim if change.reason is :transfer(_, from, _) {
    every at, fund in @funds { result.funds[at].balance >= fund.balance or at == from }
  }

  claim if change.reason is not :cause(:risk(_)) | :transfer(_, _, _) | :closeout {
    every at, fund in @funds { result.funds[at].balance >= fund.balance }
  }

  claim if change.reason is :closeout {
    contingency.can_repay_nothing(result.funds, result.absorbed_risks)
  }

  // The contractor never absorbs what the owner or a fund should have paid.
  claim if result.absorbed > @absorbed {
    match change.reason {
      :cause(:unapproved_scope) => true
      :cause(:risk(risk)) => every fund in result.funds { fund.cannot_pay(risk) }
      else => false
    }
  }

  var next = self
  next.post(change)
  next
}

fn Position.post(edit self, change: Change) {
  proved require @can_take(change)
  claim never panics
  claim if change.reason is :closeout { contingency.can_repay_nothing(@funds, @absorbed_risks) }

  // These arms are the cells of the table in README.md's "Who bears a difference". Each step takes
  // what it can of the difference, and hands the rest to the next.
  difference = change.difference()
  match change.reason {
    :settled_allowance => @allowance_changes += difference
    :cause(:approved_scope) => @scope_changes += difference
    :cause(:unapproved_scope) if difference >= 0 => @unapproved += use_up(edit @dropped, difference)
    // Approval will take this off the ceiling, so no fund may spend it meanwhile.
    :cause(:unapproved_scope) => @dropped += use_up(edit @unapproved, -difference)
    :cause(:risk(risk)) if difference >= 0 => {
      // The contractor could absorb all of it, and still be within the limit.
      prove @absorbed_risks.get(risk) + difference <= max_turnover
      var rest = @set_aside_risks.use_up(risk, difference)
      rest = contingency.take_back(edit @funds, @savings_fund, edit @deposited_risks, risk, rest)
      rest = contingency.draw(edit @funds, risk, rest, change.fund)
      @absorbed_risks.add(risk, rest)
    }
    // The contractor is the last to pay for a risk, and so the first to be repaid.
    :cause(:risk(risk)) => {
      var rest = @absorbed_risks.use_up(risk, -difference)
      rest = contingency.repay(edit @funds, risk, rest)
      rest = contingency.top_up(edit @funds, @savings_fund, edit @deposited_risks, risk, rest)
      @set_aside_risks.add(risk, rest)
    }
    :transfer(asked, from, to) => contingency.transfer(edit @funds, asked, from, to)
    :release(asked, risk, to) => @funds[to].move(asked - @set_aside_risks.use_up(risk, asked))
    :closeout => _ = contingency.reconcile(edit @funds, edit @absorbed_risks)
  }

  @unbought -= change.budgeted
  @spent += change.spent
  @turnover += change.spent.abs() + change.asked()

  // The totals are worked out from their parts, so no arm has to keep them in step.
  @set_aside = @dropped + @set_aside_risks.sum()
  @absorbed = @unapproved + @absorbed_risks.sum()
  @reimbursed = @spent - @absorbed
}

// A routing is read from the balances, so it can't disagree with them.
pub fn Routing.between(before: Position, after: Position) -> Routing {
  require before.funds.size == after.funds.size
  claim never panics
  claim after.cost_ceiling() == before.cost_ceiling() + result.ceiling
  claim after.absorbed == before.absorbed + result.contractor
  claim after.set_aside == before.set_aside - result.set_aside
  claim result.funds.size == before.funds.size
  claim every at, part in result.funds {
    after.funds[at].balance == before.funds[at].balance - part
  }

  Routing {
    ceiling: after.cost_ceiling() - before.cost_ceiling(),
    funds: List.filled_by(
      before.funds.size,
      at => before.funds[at].balance - after.funds[at].balance,
    ),
    set_aside: before.set_aside - after.set_aside,
    contractor: after.absorbed - before.absorbed,
  }
}

// Compares without making a second routing, since a replay asks this of every later entry.
internal fn Routing.is_between(self, before: Position, after: Position) -> Bool {
  proved require before.funds.size == after.funds.size == @funds.size
  claim never panics
  claim result == (self == Routing.between(before, after))

  @ceiling == after.cost_ceiling() - before.cost_ceiling()
    and @set_aside == before.set_aside - after.set_aside
    and @contractor == after.absorbed - before.absorbed
    and every at, part in @funds { part == before.funds[at].balance - after.funds[at].balance }
}

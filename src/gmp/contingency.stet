// Contingency funds, and the order in which they pay and are repaid.
import ./causes { ByRisk, Risk }
import ./money { Amount, Usd, max_turnover }

pub data FundTerms { name: Text, amount: Amount, excludes: List<Risk> = [] }

pub type Fund {
  pub readonly terms: Frozen<FundTerms>,
  pub readonly deposited: Amount,  // savings, less what has been taken back
  pub readonly moved: Usd,         // the net of transfers and releases
  pub readonly paid: ByRisk,       // less what has been repaid
  pub readonly balance: Usd,
}
  claim @balance >= 0
  claim every risk in @terms.excludes { @paid.get(risk) == 0 }
  claim @balance == @terms.amount + @deposited + @moved - @paid.total()
  claim @received() <= max_turnover

// A bound on each of the fund's figures.
pub spec fn Fund.received(self) -> Usd { @terms.amount + @deposited + max(@moved, 0) }

internal fn Fund.new(terms: FundTerms) -> Fund {
  proved require terms.amount <= max_turnover
  claim never panics
  claim result.terms == Frozen.of(terms) and result.balance == terms.amount
  claim result.deposited == 0 and result.moved == 0 and result.paid == ByRisk()

  Fund { terms: Frozen.of(terms), deposited: 0, moved: 0, paid: ByRisk(), balance: terms.amount }
}

// What this fund has paid for all risks, less what has been repaid.
pub fn Fund.drawn(self) -> Usd {
  claim result == @paid.total()

  @terms.amount + @deposited + @moved - @balance
}

// The most that this fund can pay for a risk.
pub fn Fund.available(self, risk: Risk) -> Usd {
  if @terms.excludes.has(risk) { 0 } else { @balance }
}

// Puts savings in, or takes them back if the amount is negative.
internal fn Fund.deposit(edit self, amount: Usd) {
  proved require -min(@deposited, @balance) <= amount, @received() + amount <= max_turnover

  @deposited += amount
  @balance += amount
}

// Moves money in, or out if the amount is negative.
internal fn Fund.move(edit self, amount: Usd) {
  proved require -@balance <= amount, @received() + max(amount, 0) <= max_turnover

  @moved += amount
  @balance += amount
}

// Pays as much of a cost as it may, and returns the rest.
fn Fund.pay(edit self, risk: Risk, cost: Amount) -> Amount {
  part = min(cost, @available(risk))
  @paid.add(risk, part)
  @balance -= part
  cost - part
}

// Takes as much of a saving as it has paid for the risk, and returns the rest.
fn Fund.recover(edit self, risk: Risk, saving: Amount) -> Amount {
  part = min(saving, @paid.get(risk))
  @paid.add(risk, -part)
  @balance += part
  saving - part
}

// Puts a saving in the savings fund if that covers the risk, and returns what it didn't take.
// `deposits` is what each risk has put there, and not taken back.
internal fn top_up(
  edit funds: List<Fund>,
  savings_fund: Size?,
  edit deposits: ByRisk,
  risk: Risk,
  saving: Amount,
) -> Amount {
  proved require if savings_fund is some(at) {
    at < funds.size
      and deposits.get(risk) <= funds[at].deposited
      and funds[at].received() + saving <= max_turnover
  }

  spec is_covered = savings_fund is some(at) and not (old funds)[at].terms.excludes.has(risk)
  claim never panics
  claim result == if is_covered { 0 } else { saving }
  claim deposits.has_gained(old deposits, risk, saving - result)
  claim have_saved(funds, old funds, risk, saving - result)
  claim every at, fund in funds {
    (old funds)[at].has_given_back(fund, if savings_fund == at { saving - result } else { 0 })
  }

  at = savings_fund else return saving
  if funds[at].terms.excludes.has(risk) { return saving }
  funds[at].deposit(saving)
  deposits.add(risk, saving)
  0
}

// Meets an overrun from the risk's deposits, as far as the savings fund's balance goes, and returns
// the rest of the overrun.
internal fn take_back(
  edit funds: List<Fund>,
  savings_fund: Size?,
  edit deposits: ByRisk,
  risk: Risk,
  overrun: Amount,
) -> Amount {
  proved require if savings_fund is some(at) {
    at < funds.size
      and deposits.get(risk) <= funds[at].deposited
      and (deposits.get(risk) == 0 or not funds[at].terms.excludes.has(risk))
  }

  spec wanted = min(overrun, (old deposits).get(risk))
  spec taken = if savings_fund is some(at) { min(wanted, (old funds)[at].balance) } else { 0 }
  claim never panics
  claim result == overrun - taken
  claim deposits.has_gained(old deposits, risk, -taken)
  claim have_saved(funds, old funds, risk, -taken)
  claim every at, fund in funds {
    fund.has_given_back((old funds)[at], if savings_fund == at { taken } else { 0 })
  }

  claim every at, fund in funds {
    if fund.terms.excludes.has(risk) { fund.balance == (old funds)[at].balance }
  }

  at = savings_fund else return overrun
  part = min(overrun, min(deposits.get(risk), funds[at].balance))
  funds[at].deposit(-part)
  deposits.add(risk, -part)
  overrun - part
}

// Draws a cost from the fund that it names, if any, and then from the others, first to last.
// Returns what none of them could pay. One that excludes the risk pays nothing, even if it's named.
internal fn draw(edit funds: List<Fund>, risk: Risk, cost: Amount, named: Size? = none) -> Amount {
  proved require if named is some(at) { at < funds.size }
  claim result == max(cost - cover(old funds, risk), 0)
  claim have_paid(funds, old funds, risk, cost - result)
  claim have_only_paid(funds, old funds)
  claim if cost == 0 { funds == old funds }
  claim every at, fund in funds { fund.differs_only_in(risk, (old funds)[at]) }
  claim every at, fund in funds { (old funds)[at].balance - fund.balance <= cost - result }
  claim every at, fund in funds {
    if fund.terms.excludes.has(risk) { fund.balance == (old funds)[at].balance }
  }

  claim if named is some(at) {
    (old funds)[at].balance - funds[at].balance == min(cost, (old funds)[at].available(risk))
  }

  // Except to reach the fund that it names, a cost never passes over one that could have paid it.
  claim if result > 0 {
    every fund in funds { fund.cannot_pay(risk) }
  }

  claim every at, fund in funds {
    if fund.balance < (old funds)[at].balance and named != at {
      every earlier in 0..at { funds[earlier].cannot_pay(risk) }
    }
  }

  var rest = if named is some(at) { funds[at].pay(risk, cost) } else { cost }
  spec start = funds
  spec left = rest
  for edit fund in funds { rest = fund.pay(risk, rest) }

  // The prover follows the loop only from where it starts, which is after the named fund has paid.
  prove rest == max(left - cover(start, risk), 0)
  prove every at, fund in funds {
    if fund.balance < start[at].balance {
      every earlier in 0..at { funds[earlier].cannot_pay(risk) }
    }
  }

  rest
}

// Undoes a risk's draws, last fund first, and returns the part of the saving that's left over.
internal fn repay(edit funds: List<Fund>, risk: Risk, saving: Amount) -> Amount {
  claim result == max(saving - (old funds).sum(fund => fund.paid.get(risk)), 0)
  claim have_paid(funds, old funds, risk, result - saving)
  claim if result == saving { funds == old funds }
  claim every at, fund in funds { fund.differs_only_in(risk, (old funds)[at]) }
  claim every at, fund in funds {
    fund.terms == (old funds)[at].terms and fund.balance >= (old funds)[at].balance
  }

  // A saving never passes over a fund that has paid for the risk.
  claim if result > 0 {
    every fund in funds { fund.paid.get(risk) == 0 }
  }

  claim every at, fund in funds {
    if fund.balance > (old funds)[at].balance {
      every later in at + 1..funds.size { funds[later].paid.get(risk) == 0 }
    }
  }

  var rest = saving
  for at in reverse 0..funds.size { rest = funds[at].recover(risk, rest) }
  rest
}

// Moves an amount between two funds, or all that the first holds if that's less.
internal fn transfer(edit funds: List<Fund>, asked: Amount, from: Size, to: Size) {
  proved require from < funds.size, to < funds.size, from != to
  proved require funds.sum(fund => fund.received()) + asked <= max_turnover

  spec moved = min(asked, (old funds)[from].balance)
  claim never panics
  claim funds.size == (old funds).size
  claim every at, fund in funds {
    fund.has_moved((old funds)[at], if at == to { moved } else if at == from { -moved } else { 0 })
  }

  claim every at, fund in funds { at == from or fund.balance >= (old funds)[at].balance }
  claim funds.sum(fund => fund.balance) == (old funds).sum(fund => fund.balance)
  claim funds.sum(fund => fund.received()) <= (old funds).sum(fund => fund.received()) + asked

  amount = min(asked, funds[from].balance)
  funds[from].move(-amount)
  funds[to].move(amount)
}

// Draws what the contractor is owed for each risk in turn, and returns the total that it's repaid.
internal fn reconcile(edit funds: List<Fund>, edit owed: ByRisk) -> Amount {
  proved require owed.total() <= max_turnover
  claim never panics
  claim result == (old owed).total() - owed.total()
  claim funds.sum(fund => fund.balance) == (old funds).sum(fund => fund.balance) - result
  claim funds.sum(fund => fund.received()) == (old funds).sum(fund => fund.received())
  claim have_only_paid(funds, old funds)
  claim every risk: Risk {
    is_booked(funds, old funds, risk, (old owed).get(risk) - owed.get(risk))
  }

  claim every risk: Risk { has_had_its_turn(funds, old funds, risk, owed.get(risk)) }
  claim can_repay_nothing(funds, owed)
  claim if can_repay_nothing(old funds, old owed) { result == 0 }

  var repaid: Amount = 0
  for turn, risk in Risk.all {
    invariant repaid == (old owed).total() - owed.total()
    invariant funds.sum(fund => fund.balance) == (old funds).sum(fund => fund.balance) - repaid
    invariant have_only_paid(funds, old funds)
    invariant every other: Risk {
      is_booked(funds, old funds, other, (old owed).get(other) - owed.get(other))
    }

    invariant every other: Risk {
      if Int(other) < turn {
        has_had_its_turn(funds, old funds, other, owed.get(other))
      } else {
        owed.get(other) == (old owed).get(other)
      }
    }

    invariant if can_repay_nothing(old funds, old owed) { repaid == 0 }

    if owed.get(risk) == 0 { continue }
    spec before = funds
    part = owed.get(risk) - draw(edit funds, risk, owed.get(risk))
    prove is_booked(funds, before, risk, part)
    prove every other: Risk { other == risk or is_booked(funds, before, other, 0) }
    owed.add(risk, -part)
    repaid += part
  }

  repaid
}

// The rest of this file defines the words that the claims use. None of it runs.

internal spec fn Fund.cannot_pay(self, risk: Risk) -> Bool {
  @terms.excludes.has(risk) or @balance == 0
}

// The most that the funds together can pay for a risk.
pub spec fn cover(funds: [Fund], risk: Risk) -> Usd {
  funds.sum(fund => if fund.terms.excludes.has(risk) { 0 } else { fund.balance })
}

// Whatever this fund has gained or lost since `before` is booked to the one risk. That says
// nothing of its terms.
pub spec fn Fund.differs_only_in(self, risk: Risk, before: Fund) -> Bool {
  self == Fund { ..before, terms: @terms, paid: @paid, balance: @balance }
    and @paid.get(risk) - before.paid.get(risk) == before.balance - @balance
    and every other: Risk { other == risk or @paid.get(other) == before.paid.get(other) }
}

// This fund has gained this much since `before`, and has neither paid nor been repaid.
pub spec fn Fund.has_moved(self, before: Fund, amount: Usd) -> Bool {
  self == Fund { ..before, moved: @moved, balance: @balance }
    and @moved == before.moved + amount
    and @balance == before.balance + amount
}

// This much of its savings has left this fund since `before`, and nothing else has changed.
pub spec fn Fund.has_given_back(self, before: Fund, amount: Usd) -> Bool {
  self == Fund { ..before, deposited: @deposited, balance: @balance }
    and @deposited == before.deposited - amount
    and @balance == before.balance - amount
}

// Since `before`, the funds together have paid just this much for the risk, or been repaid if it's
// negative.
spec fn have_paid(funds: [Fund], before: [Fund], risk: Risk, amount: Usd) -> Bool {
  funds.size == before.size
    and funds.sum(fund => fund.paid.get(risk)) == before.sum(fund => fund.paid.get(risk)) + amount
    and funds.sum(fund => fund.balance) == before.sum(fund => fund.balance) - amount
    and funds.sum(fund => fund.received()) == before.sum(fund => fund.received())
}

// Since `before`, the funds together have gained just this much of the risk's savings, or given it
// back if it's negative.
spec fn have_saved(funds: [Fund], before: [Fund], risk: Risk, amount: Usd) -> Bool {
  funds.size == before.size
    and cover(funds, risk) == cover(before, risk) + amount
    and funds.sum(fund => fund.balance) == before.sum(fund => fund.balance) + amount
    and funds.sum(fund => fund.received()) == before.sum(fund => fund.received()) + amount
    and funds.sum(fund => fund.paid.get(risk)) == before.sum(fund => fund.paid.get(risk))
}

// No money has come into a fund since `before`, or left it except to pay for a risk.
pub spec fn have_only_paid(funds: [Fund], before: [Fund]) -> Bool {
  funds.size == before.size and every at, fund in funds {
    fund == Fund { ..before[at], paid: fund.paid, balance: fund.balance }
      and fund.balance <= before[at].balance
  }
}

// Since `before`, the funds together have paid just this much for the risk, and none was repaid.
pub spec fn is_booked(funds: [Fund], before: [Fund], risk: Risk, amount: Usd) -> Bool {
  funds.size == before.size
    and amount >= 0
    and funds.sum(fund => fund.paid.get(risk)) == before.sum(fund => fund.paid.get(risk)) + amount
    and every at, fund in funds {
      0 <= fund.paid.get(risk) - before[at].paid.get(risk) <= amount
    }
}

// Each fund that covers the risk either ran out before it paid for a later risk, or else left
// nothing of this one to a later fund or to the contractor.
pub spec fn has_had_its_turn(funds: [Fund], before: [Fund], risk: Risk, still_owed: Usd) -> Bool {
  funds.size == before.size and every at, fund in funds {
    ran_out = fund.balance == 0 and every later: Risk {
      Int(later) <= Int(risk) or fund.paid.get(later) == before[at].paid.get(later)
    }

    left_nothing = still_owed == 0 and every later in at + 1..funds.size {
      funds[later].paid.get(risk) == before[later].paid.get(risk)
    }

    fund.terms.excludes.has(risk) or ran_out or left_nothing
  }
}

// No fund that has money covers a risk for which the contractor is owed.
pub spec fn can_repay_nothing(funds: [Fund], owed: ByRisk) -> Bool {
  every risk: Risk {
    owed.get(risk) == 0 or every fund in funds { fund.cannot_pay(risk) }
  }
}

// Contingency funds, and the order in which they pay and are repaid.
import ./causes { ByRisk, Risk }
import ./money { Amount, Usd, max_turnover }

pub data FundTerms { name: Text, amount: Amount, excludes: List<Risk> = [] }

pub type Fund {
  pub readonly terms: Frozen<FundTerms>,
  pub readonly deposited: Amount,
  pub readonly moved: Usd,    // the net of transfers and releases
  pub readonly paid: ByRisk,  // less what has been repaid
  pub readonly balance: Usd,
}
  claim @balance >= 0
  claim every risk in @terms.excludes { @paid.get(risk) == 0 }
  claim @balance == @terms.amount + @deposited + @moved - @paid.total()
  claim @received() <= max_turnover

// A bound on each of the fund's figures.
pub spec fn Fund.received(self) -> Usd { @terms.amount + @deposited + max(@moved, 0) }

internal fn Fund.new(terms: FundTerms) -> Fund {
  require terms.amount <= max_turnover

  Fund { terms: Frozen.of(terms), deposited: 0, moved: 0, paid: ByRisk(), balance: terms.amount }
}

// What this fund has paid for all risks, less what has been repaid.
pub fn Fund.drawn(self) -> Usd {
  claim result == @paid.total()

  @terms.amount + @deposited + @moved - @balance
}

// The most that this fund can pay for a risk.
pub fn Fund.available(self, risk: Risk) -> Usd {
  if @terms.excludes.has(risk) { 0 } else { @balance }
}

// Whatever this fund has gained or lost since `before` is booked to the one risk.
pub spec fn Fund.differs_only_in(self, risk: Risk, before: Fund) -> Bool {
  @deposited == before.deposited
    and @moved == before.moved
    and @paid.get(risk) - before.paid.get(risk) == before.balance - @balance
    and every other: Risk { other == risk or @paid.get(other) == before.paid.get(other) }
}

internal fn Fund.deposit(edit self, amount: Amount) {
  proved require @received() + amount <= max_turnover

  @deposited += amount
  @balance += amount
}

// Moves money in, or out if the amount is negative.
internal fn Fund.move(edit self, amount: Usd) {
  proved require -@balance <= amount, @received() + max(amount, 0) <= max_turnover

  @moved += amount
  @balance += amount
}

// Pays as much of a cost as it may, and returns the rest.
fn Fund.pay(edit self, risk: Risk, cost: Amount) -> Amount {
  part = min(cost, @available(risk))
  @paid.add(risk, part)
  @balance -= part
  cost - part
}

// Takes back as much of a credit as it has paid for the risk, and returns the rest.
fn Fund.recover(edit self, risk: Risk, credit: Amount) -> Amount {
  part = min(credit, @paid.get(risk))
  @paid.add(risk, -part)
  @balance += part
  credit - part
}

// Draws a cost from the funds, first to last, and returns what none of them could pay.
internal fn draw(edit funds: List<Fund>, risk: Risk, cost: Amount) -> Amount {
  claim result <= cost
  claim result == max(
    cost - (old funds).sum(fund => if fund.terms.excludes.has(risk) { 0 } else { fund.balance }),
    0,
  )
  claim funds.sum(fund => fund.paid.get(risk))
    == (old funds).sum(fund => fund.paid.get(risk)) + (cost - result)
  claim funds.sum(fund => fund.balance) == (old funds).sum(fund => fund.balance) - (cost - result)
  claim funds.size == (old funds).size
  claim every at, fund in funds {
    fund.terms == (old funds)[at].terms and fund.balance <= (old funds)[at].balance
  }

  claim every at, fund in funds {
    if fund.terms.excludes.has(risk) { fund.balance == (old funds)[at].balance }
  }

  // A cost never passes over a fund that could have paid it.
  claim if result > 0 {
    every fund in funds { fund.terms.excludes.has(risk) or fund.balance == 0 }
  }

  claim every at, fund in funds {
    if fund.balance < (old funds)[at].balance {
      every earlier in 0..at {
        funds[earlier].terms.excludes.has(risk) or funds[earlier].balance == 0
      }
    }
  }

  claim every at, fund in funds { fund.differs_only_in(risk, (old funds)[at]) }

  var rest = cost
  for edit fund in funds { rest = fund.pay(risk, rest) }
  rest
}

// Undoes a risk's draws, last fund first, and returns the part of the credit that's left over.
internal fn repay(edit funds: List<Fund>, risk: Risk, credit: Amount) -> Amount {
  claim result <= credit
  claim funds.sum(fund => fund.paid.get(risk))
    == (old funds).sum(fund => fund.paid.get(risk)) - (credit - result)
  claim result == max(credit - (old funds).sum(fund => fund.paid.get(risk)), 0)
  claim funds.sum(fund => fund.balance) == (old funds).sum(fund => fund.balance) + (credit - result)
  claim funds.size == (old funds).size
  claim every at, fund in funds {
    fund.terms == (old funds)[at].terms and fund.balance >= (old funds)[at].balance
  }

  claim every at, fund in funds { fund.differs_only_in(risk, (old funds)[at]) }

  // A credit never passes over a fund that has paid for the risk.
  claim if result > 0 {
    every fund in funds { fund.paid.get(risk) == 0 }
  }

  claim every at, fund in funds {
    if fund.balance > (old funds)[at].balance {
      every later in at + 1..funds.size { funds[later].paid.get(risk) == 0 }
    }
  }

  var rest = credit
  for at in reverse 0..funds.size { rest = funds[at].recover(risk, rest) }
  rest
}

// Draws what the contractor is owed for each risk in turn, and returns the total that it's repaid.
internal fn reconcile(edit funds: List<Fund>, edit owed: ByRisk) -> Amount {
  proved require owed.total() <= max_turnover

  var repaid: Amount = 0
  for risk in Risk.all {
    if owed.get(risk) == 0 { continue }
    part = owed.get(risk) - draw(edit funds, risk, owed.get(risk))
    owed.add(risk, -part)
    repaid += part
  }

  repaid
}

// Compares an Account with a slow model of README.md's rules. The model keeps no balances. It lists
// every payment in cents, and works them all out again from the causes as they now stand.
import ./causes { Cause, Risk }
import ./contingency { FundTerms }
import ./drawn_jobs { Draw, Estimate, Event, Terms }
import ./money { Usd }
import ./refusals { Refusal }
import ./revisions { Rerouted, Revision }
import ./routing { Routing }
import ./statement { Rates, Statement }

const max_cents = 1_000_000_000_000_000_000

data Entry {
  name: Text,
  budgeted: Int = 0,
  spent: Int = 0,
  cause: Cause? = none,
  counts_toward: Text? = none,  // the award, cost or settlement that this is, or is a credit from
  named_fund: Text? = none,
  move: Move? = none,
  is_closeout: Bool = false,
}

data Move { asked: Int, from: Payer, to: Payer, saved_by: Cause? = none }
type Payer = ceiling | fund(Text) | set_aside | contractor
data Payment { name: Text, cause: Cause?, payer: Payer, cents: Int, kind: Kind }

// A draw is negative if it's being repaid. A surplus repays nobody, and is positive if it's being
// taken back from the savings fund.
type Kind = draw | surplus | move

fn paid_by(payments: [Payment], payer: Payer) -> Int {
  payments.sum(payment => if payment.payer == payer { payment.cents } else { 0 })
}

fn balance_of(terms: Terms, payments: [Payment], payer: Payer) -> Int {
  opening = terms.funds.sum(fund => if payer == :fund(fund.name) { fund.amount.units } else { 0 })
  opening - paid_by(payments, payer)
}

// Who is asked to bear a difference, in turn, and the most that each can take of it.
fn queue_for(
  terms: Terms,
  earlier: [Payment],
  cause: Cause?,
  is_saving: Bool,
  named_fund: Text?,
) -> List<(Payer, Int?)> {
  own = earlier.filter(payment => payment.cause == cause)
  saved = -paid_by(own, :set_aside)
  risk = match cause else :approved_scope {
    :approved_scope => return [(:ceiling, none)]
    :unapproved_scope if is_saving =>
      return [(:contractor, paid_by(own, :contractor)), (:set_aside, none)]
    :unapproved_scope => return [(:set_aside, saved), (:contractor, none)]
    :risk(named) => named
  }

  var queue = List<(Payer, Int?)>()
  if is_saving {
    alike = own.filter(payment => payment.kind is :draw)
    queue.push((:contractor, paid_by(alike, :contractor)))
    for fund in reverse terms.funds {
      queue.push((:fund(fund.name), paid_by(alike, :fund(fund.name))))
    }

    for fund in terms.funds {
      if terms.savings_fund == fund.name and not fund.excludes.has(risk) {
        queue.push((:fund(fund.name), none))
      }
    }

    queue.push((:set_aside, none))
  } else {
    queue.push((:set_aside, saved))
    others = terms.funds.filter(fund => named_fund != fund.name)
    for fund in terms.funds.filter(fund => named_fund == fund.name) + others {
      if fund.excludes.has(risk) { continue }
      queue.push((:fund(fund.name), balance_of(terms, earlier, :fund(fund.name))))
    }

    queue.push((:contractor, none))
  }

  queue
}

const closeout_order: List<Risk> = [
  :buyout,
  :design_gap,
  :site_condition,
  :weather,
  :escalation,
  :sub_default,
  :rework,
  :negligence,
]

fn closed_out(terms: Terms, earlier: [Payment], name: Text) -> List<Payment> {
  var payments = copy earlier
  for risk in closeout_order {
    cause: Cause = :risk(risk)
    for fund in terms.funds {
      if fund.excludes.has(risk) { continue }
      owed = paid_by(payments.filter(payment => payment.cause == cause), :contractor)
      cents = min(owed, balance_of(terms, payments, :fund(fund.name)))
      if cents == 0 { continue }
      payments.push(Payment { name, cause, payer: :fund(fund.name), cents, kind: :draw })
      payments.push(Payment { name, cause, payer: :contractor, cents: -cents, kind: :draw })
    }
  }

  payments
}

// Fails if the owner would ever have paid less than nothing.
fn payments_for(terms: Terms, entries: [Entry]) -> List<Payment> {
  var payments = List<Payment>()
  for at, entry in entries {
    Entry { name, cause, .. } = entry
    if entry.is_closeout { payments = closed_out(terms, payments, name) }
    if entry.move is some(move) {
      source = payments.filter(payment => move.saved_by is none or payment.cause == move.saved_by)
      cents = min(move.asked, balance_of(terms, source, move.from))
      payments.push(Payment { name, cause: move.saved_by, payer: move.from, cents, kind: :move })
      payments.push(Payment { name, cause, payer: move.to, cents: -cents, kind: :move })
    }

    var rest = entry.spent - entry.budgeted
    if rest > 0 and terms.savings_fund is some(fund) {
      payer: Payer = :fund(fund)
      surpluses = payments.filter(payment => payment.cause == cause and payment.kind is :surplus)
      cents = min(rest, min(-paid_by(surpluses, payer), balance_of(terms, payments, payer)))
      payments.push(Payment { name, cause, payer, cents, kind: :surplus })
      rest -= cents
    }

    for (payer, limit) in queue_for(terms, payments, entry.cause, rest < 0, entry.named_fund) {
      cents = rest.sign() * min(rest.abs(), limit else rest.abs())
      if cents == 0 { continue }
      kind: Kind = if cents < 0 and limit is none { :surplus } else { :draw }
      payments.push(Payment { name, cause, payer, cents, kind })
      rest -= cents
    }

    if entries[..at + 1].sum(done => done.spent) < paid_by(payments, :contractor) {
      fail Refusal.over_refund(entry.name)
    }
  }

  payments
}

data Model { terms: Terms, entries: List<Entry> = [], payments: List<Payment> = [] }

fn Model.routing(self, name: Str) -> Routing {
  own = @payments.filter(payment => payment.name == name)
  Routing {
    ceiling: Usd.units(paid_by(own, :ceiling)),
    funds: @terms.funds.map(fund => Usd.units(paid_by(own, :fund(fund.name)))),
    set_aside: Usd.units(paid_by(own, :set_aside)),
    contractor: Usd.units(paid_by(own, :contractor)),
  }
}

fn Model.shortfall(self, entry: Entry) -> Int {
  move = entry.move else return 0
  move.asked - paid_by(@payments.filter(payment => payment.name == entry.name), move.from)
}

fn Model.estimates(self) -> Int {
  (@terms.budget + @terms.allowances).sum(line => line.amount.units)
}

fn Model.original(self) -> Int { @estimates() + @terms.funds.sum(fund => fund.amount.units) }

fn Model.statement(self) -> Statement {
  Model { terms, entries, payments } = self
  original = @original()
  revised = original + paid_by(payments, :ceiling)
  original_fee = Int((i128(original) * terms.rates.fee.units + 500_000) / 1_000_000)
  fee = Int((i128(revised) * terms.rates.fee.units + 500_000) / 1_000_000)
  spent = entries.sum(entry => entry.spent)
  reimbursed = spent - paid_by(payments, :contractor)
  unbought = @estimates() - entries.sum(entry => entry.budgeted)
  savings = revised - reimbursed - unbought
  dropped = -paid_by(payments.filter(p => p.cause == :unapproved_scope), :set_aside)
  after_closing = closed_out(terms, payments, "")
  bonus = Int(i128(savings - dropped) * terms.rates.contractor_share.units / 1_000_000)
  Statement {
    original_ceiling: Usd.units(original + original_fee),
    scope_changes: Usd.units(paid_by(payments.filter(p => p.cause is not none), :ceiling)),
    allowance_changes: Usd.units(paid_by(payments.filter(p => p.cause is none), :ceiling)),
    fee_change: Usd.units(fee - original_fee),
    ceiling: Usd.units(revised + fee),
    spent: Usd.units(spent),
    reimbursed: Usd.units(reimbursed),
    absorbed: Usd.units(paid_by(payments, :contractor)),
    unapproved: Usd.units(paid_by(payments.filter(p => p.cause == :unapproved_scope), :contractor)),
    repayable: Usd.units(paid_by(payments, :contractor) - paid_by(after_closing, :contractor)),
    unbought: Usd.units(unbought),
    fee: Usd.units(fee),
    savings: Usd.units(savings),
    owner_savings: Usd.units(savings - bonus),
    dropped: Usd.units(dropped),
    contractor_savings: Usd.units(bonus),
    owner_total: Usd.units(reimbursed + unbought + fee + bonus),
  }
}

fn Model.find(self, name: Str) -> Size? { @entries.find_where(entry => entry.name == name) }

fn Model.is_closed(self) -> Bool { @entries.any(entry => entry.is_closeout) }

fn Model.require_new(self, name: Str) {
  if (@terms.budget + @terms.allowances).any(line => line.name == name) or @find(name) is not none {
    fail Refusal.name_taken(name)
  }
}

fn Model.fund(self, name: Str) -> Payer {
  if not @terms.funds.any(fund => fund.name == name) { fail Refusal.no_such_fund(name) }
  :fund(name)
}

fn Model.entries_after(self, event: Event) -> List<Entry> {
  name = event.name()
  cause = event.cause()
  if @is_closed() and event is not :approve(_) | :reclassify(_, _) { fail Refusal.job_closed }
  var entries = @entries
  match event {
    :award(_, price, _) => {
      line = @terms.budget.first_where(line => line.name == name)
        else fail Refusal.no_such_budget_line(name)
      if @find(name) is not none { fail Refusal.already_awarded(name) }
      entries.push(Entry {
        name,
        budgeted: line.amount.units,
        spent: price.units,
        cause,
        counts_toward: name,
      })
    }
    :settle(_, price) => {
      item = @terms.allowances.first_where(item => item.name == name)
        else fail Refusal.no_such_allowance(name)
      if @find(name) is not none { fail Refusal.already_settled(name) }
      entries.push(Entry {
        name,
        budgeted: item.amount.units,
        spent: price.units,
        cause,
        counts_toward: name,
      })
    }
    :cost(_, amount, _, named_fund) => {
      @require_new(name)
      if named_fund is some(fund) { _ = @fund(fund) }
      entries.push(Entry { name, spent: amount.units, cause, counts_toward: name, named_fund })
    }
    :credit(_, amount, _, from) => {
      @require_new(name)
      parts = @entries.filter(entry => entry.counts_toward == from)
      if parts.is_empty() {
        if @terms.budget.any(line => line.name == from) { fail Refusal.no_such_subcontract(from) }
        fail Refusal.nothing_to_credit(from)
      }

      left = Usd.units(parts.sum(part => part.spent))
      if amount > left { fail Refusal.credit_too_large(left) }
      entries.push(Entry { name, spent: -amount.units, cause, counts_toward: from })
    }
    :transfer(_, amount, from, to) => {
      @require_new(name)
      move = Move { asked: amount.units, from: @fund(from), to: @fund(to) }
      if from == to { fail Refusal.same_fund(from) }
      entries.push(Entry { name, move })
    }
    :release(_, amount, risk, to) => {
      @require_new(name)
      move = Move { asked: amount.units, from: :set_aside, to: @fund(to), saved_by: :risk(risk) }
      entries.push(Entry { name, move })
    }
    :close(_) => {
      @require_new(name)
      if @terms.budget.first_where(line => @find(line.name) is none) is some(line) {
        fail Refusal.still_unawarded(line.name)
      }

      if @terms.allowances.first_where(item => @find(item.name) is none) is some(item) {
        fail Refusal.still_unsettled(item.name)
      }

      entries.push(Entry { name, is_closeout: true })
    }
    :approve(_) | :reclassify(_, _) => {
      at = @find(name) else fail Refusal.no_such_entry(name)
      if entries[at].move is not none or entries[at].is_closeout {
        fail Refusal.move_has_no_cause(name)
      }

      old_cause = entries[at].cause else fail Refusal.allowance_has_no_cause(name)
      if event is :approve(_) and old_cause is not :unapproved_scope {
        fail Refusal.not_awaiting_approval(name)
      }

      entries[at].cause = cause
    }
  }

  entries
}

fn Model.after(self, event: Event) -> Model {
  entries = @entries_after(event)
  if @original() + entries.sum(entry => entry.spent.abs() + (entry.move?.asked else 0))
      > max_cents {
    fail Refusal.too_much_money
  }

  Model { terms: @terms, entries, payments: payments_for(@terms, entries) }
}

// Looks at every entry, and not only those from the reclassified one on.
fn revision_between(before: Model, after: Model, name: Str) -> Revision? {
  at = try before.find(name)
  rerouted = after.entries.map(entry => Rerouted {
    name: entry.name,
    before: before.routing(entry.name),
    after: after.routing(entry.name),
  })

  Revision {
    name,
    old_cause: try before.entries[at].cause,
    new_cause: try after.entries[at].cause,
    before: before.statement(),
    after: after.statement(),
    rerouted: rerouted.filter(entry => entry.before != entry.after),
  }
}

fn Model.enter(edit self, event: Event) -> Revision? {
  before = self
  self = @after(event)
  revision_between(before, self, event.name())
}

type Outcome = accepted(Revision?) | refused(Refusal)

fn outcome_of(action: fn() -> Revision? fails Refusal) -> Outcome {
  Outcome.accepted(action()) catch refusal { :refused(refusal) }
}

test "an account agrees with the model after every event" (draw: Draw) {
  expect_agreement(draw.terms(), draw.events())
}

type Cents = Int where 0 <= it <= 99

// Few drawn jobs end with several risks that compete for several funds. In these, every risk is
// absorbed before any fund has money.
test "a closeout with too little money agrees with the model" (
  costs: [Cents; 8],
  funds: [(Cents, [Risk; 4]); 4],
  corrections: [(Risk, Cause); 3],
) {
  var terms = Terms {
    rates: Rates { fee: 4, contractor_share: 25 },
    budget: [Estimate { name: "line", amount: 4 }],
    allowances: [],
    funds: [],
    savings_fund: none,
  }

  var events = List<Event>()
  for at, risk in Risk.all {
    events.push(:cost(risk.name, Usd.units(costs[at]), :risk(risk), none))
  }

  events.push(:award("line", 0, none))
  for at, (cents, excludes) in funds {
    terms.funds.push(FundTerms { name: "pot{at}", amount: 0, excludes: copy excludes[..] })
    events.push(:release("move{at}", Usd.units(cents), :buyout, "pot{at}"))
  }

  events.push(:close("final"))
  for (entry, cause) in corrections { events.push(:reclassify(entry.name, cause)) }
  expect_agreement(terms, events)
}

fn expect_agreement(terms: Terms, events: [Event]) {
  var job = drawn_jobs.open(terms), model = Model { terms }
  for event in events {
    expect outcome_of(() => drawn_jobs.enter(edit job, event))
      == outcome_of(() => model.enter(event))
    expect job.statement() == model.statement()
    expect job.ledger.is_closed() == model.is_closed()
    expect job.ledger.changes.map(change => change.name) == model.entries.map(entry => entry.name)
    for at, entry in model.entries {
      expect job.ledger.routing(at) == model.routing(entry.name)
      expect job.ledger.shortfall(at).units == model.shortfall(entry)
      expect job.ledger.changes[at].fund.map(place => terms.funds[place].name) == entry.named_fund
    }

    draws = model.payments.filter(payment => payment.kind is :draw)
    surpluses = model.payments.filter(payment => payment.kind is :surplus)
    moves = model.payments.filter(payment => payment.kind is :move)
    for at, fund in job.ledger.position().funds {
      FundTerms { name, amount, .. } = model.terms.funds[at]
      expect fund.balance.units == amount.units - paid_by(model.payments, :fund(name))
      expect fund.deposited.units == -paid_by(surpluses, :fund(name))
      expect fund.moved.units == -paid_by(moves, :fund(name))
      expect fund.drawn().units == paid_by(draws, :fund(name))
    }
  }
}

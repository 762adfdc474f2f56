// Compares an Account with a slow model of README.md's rules. The model keeps no balances. It lists
// every payment in cents, and works them all out again from the causes as they now stand.
import ./account { Account }
import ./causes { Cause, Risk }
import ./contingency { FundTerms }
import ./contract { Contract }
import ./money { Points, Usd }
import ./routing { Routing }
import ./statement { Rates, Statement }

type Cents = Int where 0 <= it <= 200
type Slot = Int where 0 <= it <= 3
type WholePercent = Int where 0 <= it <= 100

// With only three risks, a saving often meets a cost that has the same cause.
table FewRisks | risk: Risk {
  buyout       | :buyout
  weather      | :weather
  rework       | :rework
}

table FewCauses | cause: Cause {
  buyout        | :risk(:buyout)
  weather       | :risk(:weather)
  rework        | :risk(:rework)
  approved      | :approved_scope
  unapproved    | :unapproved_scope
}

// Every budget line and allowance is for this many cents.
const estimate = 100

data Terms {
  fee: WholePercent,
  share: WholePercent,
  funds: [(Cents, FewRisks?); 3],
  savings_fund: Slot,  // 3 for none
}

type Step =
  | award(Slot, Cents, FewCauses)
  | settle(Slot, Cents)
  | cost(Cents, FewCauses)
  | credit(Slot, Cents, FewCauses)
  | reclassify(u8, FewCauses)

data Entry { name: Text, budgeted: Int = 0, spent: Int, cause: Cause?, subcontract: Slot? = none }
type Payer = ceiling | fund(Int) | set_aside | contractor
data Payment { name: Text, cause: Cause?, payer: Payer, cents: Int, is_surplus: Bool }

fn paid_by(payments: [Payment], payer: Payer) -> Int {
  payments.filter(payment => payment.payer == payer).sum(payment => payment.cents)
}

// Who is asked to bear a difference, in turn, and the most that each can take of it.
fn queue_for(
  terms: Terms,
  earlier: [Payment],
  cause: Cause?,
  is_saving: Bool,
) -> List<(Payer, Int?)> {
  risk = match cause else :approved_scope {
    :approved_scope => return [(:ceiling, none)]
    :unapproved_scope => return [(if is_saving { :set_aside } else { :contractor }, none)]
    :risk(named) => named
  }

  var queue = List<(Payer, Int?)>()
  if is_saving {
    alike = earlier.filter(payment => payment.cause == cause and not payment.is_surplus)
    for payer in [Payer.contractor, :fund(2), :fund(1), :fund(0)] {
      queue.push((payer, paid_by(alike, payer)))
    }

    queue.push((if terms.savings_fund < 3 { :fund(terms.savings_fund) } else { :set_aside }, none))
  } else {
    for at, (cents, excluded) in terms.funds {
      if excluded?.risk != risk { queue.push((:fund(at), cents - paid_by(earlier, :fund(at)))) }
    }

    queue.push((:contractor, none))
  }

  queue
}

// Returns none if the owner would ever have paid less than nothing.
fn payments_for(terms: Terms, entries: [Entry]) -> List<Payment>? {
  var payments = List<Payment>()
  for at, entry in entries {
    var rest = entry.spent - entry.budgeted
    for (payer, limit) in queue_for(terms, payments, entry.cause, rest < 0) {
      cents = rest.sign() * min(rest.abs(), limit else rest.abs())
      is_surplus = cents < 0 and limit is none  // It repays nobody.
      payments.push(Payment { name: entry.name, cause: entry.cause, payer, cents, is_surplus })
      rest -= cents
    }

    if entries[..at + 1].sum(done => done.spent) < paid_by(payments, :contractor) { return none }
  }

  payments
}

fn model_routing(payments: [Payment], name: Str) -> Routing {
  own = payments.filter(payment => payment.name == name)
  Routing {
    ceiling: Usd.units(paid_by(own, :ceiling)),
    funds: List.filled_by(3, at => Usd.units(paid_by(own, :fund(at)))),
    set_aside: Usd.units(paid_by(own, :set_aside)),
    contractor: Usd.units(paid_by(own, :contractor)),
  }
}

fn model_statement(terms: Terms, entries: [Entry], payments: [Payment]) -> Statement {
  original = 8 * estimate + terms.funds.sum(((cents, _)) => cents)
  revised = original + paid_by(payments, :ceiling)
  original_fee = (original * terms.fee + 50) / 100
  fee = (revised * terms.fee + 50) / 100
  spent = entries.sum(entry => entry.spent)
  reimbursed = spent - paid_by(payments, :contractor)
  unbought = 8 * estimate - entries.sum(entry => entry.budgeted)
  savings = revised - reimbursed - unbought
  bonus = savings * terms.share / 100
  Statement {
    original_ceiling: Usd.units(original + original_fee),
    scope_changes: Usd.units(paid_by(payments.filter(p => p.cause is not none), :ceiling)),
    allowance_changes: Usd.units(paid_by(payments.filter(p => p.cause is none), :ceiling)),
    fee_change: Usd.units(fee - original_fee),
    ceiling: Usd.units(revised + fee),
    spent: Usd.units(spent),
    reimbursed: Usd.units(reimbursed),
    absorbed: Usd.units(paid_by(payments, :contractor)),
    unapproved: Usd.units(paid_by(payments.filter(p => p.cause == :unapproved_scope), :contractor)),
    unbought: Usd.units(unbought),
    fee: Usd.units(fee),
    savings: Usd.units(savings),
    owner_savings: Usd.units(savings - bonus),
    contractor_savings: Usd.units(bonus),
    owner_total: Usd.units(reimbursed + unbought + fee + bonus),
  }
}

fn is_allowed(terms: Terms, entries: [Entry]) -> Bool {
  for at, entry in entries {
    if entries[..at].any(other => other.name == entry.name) { return false }
    slot = entry.subcontract else continue
    subcontract = entries[..at + 1].filter(other => other.subcontract == slot)
    if subcontract[0].budgeted == 0 or subcontract.sum(part => part.spent) < 0 { return false }
  }

  payments_for(terms, entries) is not none
}

fn model_step(take entries: List<Entry>, step: Step) -> List<Entry> {
  name = "entry {entries.size}"
  match step {
    :award(slot, spent, why) => entries.push(Entry {
      name: "line {slot}",
      budgeted: estimate,
      spent,
      cause: why.cause,
      subcontract: slot,
    })
    :settle(slot, spent) =>
      entries.push(Entry { name: "allowance {slot}", budgeted: estimate, spent, cause: none })
    :cost(spent, why) => entries.push(Entry { name, spent, cause: why.cause })
    :credit(slot, cents, why) =>
      entries.push(Entry { name, spent: -cents, cause: why.cause, subcontract: slot })
    :reclassify(pick, why) => {
      edit entry = entries[Int(pick) % entries.size]
      if entry.cause is not none { entry.cause = why.cause }
    }
  }

  entries
}

fn real_step(edit job: Account, entries: [Entry], step: Step) {
  name = "entry {entries.size}"
  match step {
    :award(slot, cents, why) => job.award("line {slot}", Usd.units(cents), why.cause)
    :settle(slot, cents) => job.settle("allowance {slot}", Usd.units(cents))
    :cost(cents, why) => job.add_cost(name, Usd.units(cents), why.cause)
    :credit(slot, cents, why) => job.add_credit(name, Usd.units(cents), why.cause, "line {slot}")
    :reclassify(pick, why) => _ = job.reclassify(entries[Int(pick) % entries.size].name, why.cause)
  }
}

fn open(terms: Terms) -> Account {
  var signed = Contract(Rates { fee: Points(terms.fee), contractor_share: Points(terms.share) })
  for slot in 0..4 {
    signed.add_budget_line("line {slot}", Usd.units(estimate))
    signed.add_allowance("allowance {slot}", Usd.units(estimate))
  }

  for at, (cents, excluded) in terms.funds {
    excludes: List<Risk> = if excluded is some(one) { [one.risk] } else { [] }
    signed.add_fund(FundTerms { name: "fund {at}", amount: Usd.units(cents), excludes })
    if at == terms.savings_fund { signed.send_savings_to("fund {at}") }
  }

  Account(signed)
}

test "an account agrees with the model after every step" (terms: Terms, steps: [Step; 16]) {
  var job = open(terms), entries = List<Entry>()
  for step in steps {
    if entries.is_empty() and step is :reclassify(_, _) { continue }

    // A step that's wrongly refused or accepted shows below, as a difference from the model.
    real_step(edit job, entries, step) catch _ {}
    proposed = model_step(entries, step)
    if is_allowed(terms, proposed) { entries = proposed }

    payments = payments_for(terms, entries) else panic("these entries were allowed")
    expect job.statement() == model_statement(terms, entries, payments)
    expect job.ledger.changes.size == entries.size
    for at, entry in entries {
      expect job.ledger.routing(at) == model_routing(payments, entry.name)
    }
  }
}

// Turns generated values into jobs, for the tests of the library and of the command.
import ./account { Account }
import ./causes { Cause, Risk }
import ./contingency { FundTerms }
import ./contract { Contract }
import ./money { Amount, Usd }
import ./revisions { Revision }
import ./statement { Rates }

pub data Estimate { name: Text, amount: Amount }

pub data Terms {
  rates: Rates,
  budget: List<Estimate>,
  allowances: List<Estimate>,
  funds: List<FundTerms>,
  savings_fund: Text?,
}

pub type Event =
  | award(Text, Amount, Cause?)
  | settle(Text, Amount)
  | cost(Text, Amount, Cause, Text?)
  | credit(Text, Amount, Cause, Text)
  | transfer(Text, Amount, Text, Text)
  | release(Text, Amount, Risk, Text)
  | close(Text)
  | approve(Text)
  | reclassify(Text, Cause)

pub data Draw {
  rates: Rates,
  unit: Unit,
  third_risk: Risk,
  funds: [DrawnFund; 4],
  funds_left_out: Int where 0 <= it <= 4,
  savings_fund: Slot?,
  steps: [Step; 32],
  ending: Ending?,
}

// Few jobs would buy everything by chance. So an ending buys what's left, closes, and goes on.
data Ending { prices: [Units; 4], steps: [Step; 6] }

// Amounts are small multiples of one unit, so that they often tie. With the largest unit, most jobs
// run into the limit on their amounts.
table Unit | cents: Int {
  cent     | 1
  odd      | 7_654_321
  vast     | 500_000_000_000_000
}

type Units = Int where 0 <= it <= 200
type Slot = Int where 0 <= it <= 3

// With only three risks in a job, a saving often meets a cost that has the same cause.
type FewRisks = buyout | weather | third
type FewCauses = buyout | weather | third | approved | unapproved

data DrawnFund { amount: Units, excludes: [FewRisks?; 3] }

// A u8 picks one of the names that the job has used.
type Step =
  | award(Slot, Units, FewCauses?)
  | settle(Slot, Units)
  | cost(Units, FewCauses)
  | cost_from(Units, FewCauses, Slot)
  | credit(u8, Units, FewCauses)
  | transfer(Units, Slot, Slot)
  | release(Units, FewRisks, Slot)
  | close
  | approve(u8)
  | reclassify(u8, FewCauses)
  | misnamed(Verb, u8, u8, Units)

type Verb =
  | award
  | settle
  | cost
  | cost_from
  | credit
  | transfer
  | release
  | close
  | approve
  | reclassify

fn Draw.amount(self, units: Int) -> Amount { Usd.units(units * @unit.cents) }

fn Draw.fund(self, slot: Slot) -> Text { "pot{slot % max(4 - @funds_left_out, 1)}" }

fn Draw.risk(self, few: FewRisks) -> Risk {
  match few {
    :buyout => :buyout
    :weather => :weather
    :third => @third_risk
  }
}

fn Draw.cause(self, few: FewCauses) -> Cause {
  match few {
    :buyout => :risk(:buyout)
    :weather => :risk(:weather)
    :third => :risk(@third_risk)
    :approved => :approved_scope
    :unapproved => :unapproved_scope
  }
}

pub fn Draw.terms(self) -> Terms {
  funds = List.filled_by(4 - @funds_left_out, at => FundTerms {
    name: "pot{at}",
    amount: @amount(@funds[at].amount),
    excludes: @funds[at].excludes.filter_map(few => @risk(try few)),
  })

  Terms {
    rates: @rates,
    budget: List.filled_by(4, at => Estimate { name: "line{at}", amount: @amount(40 + 50 * at) }),
    allowances: List.filled_by(4, at => Estimate { name: "item{at}", amount: @amount(60 * at) }),
    funds,
    savings_fund: if @savings_fund is some(at) and at < funds.size { "pot{at}" } else { none },
  }
}

fn Draw.all_steps(self) -> List<Step> {
  var steps = copy @steps[..]
  ending = @ending else return steps
  for slot in 0..4 {
    if not steps.any(step => step is :award(line, _, _) and line == slot) {
      steps.push(:award(slot, ending.prices[slot], none))
    }

    if not steps.any(step => step is :settle(item, _) and item == slot) {
      steps.push(:settle(slot, ending.prices[slot]))
    }
  }

  steps.push(:close)
  steps.extend(ending.steps)
  steps
}

// Some of these will be refused.
pub fn Draw.events(self) -> List<Event> {
  var events = List<Event>(), bought = List<Text>(), entries = List<Text>(), scope = List<Text>()
  for at, step in @all_steps() {
    event: Event = match step {
      :award(slot, units, why) => :award("line{slot}", @amount(units), why.map(few => @cause(few)))
      :settle(slot, units) => :settle("item{slot}", @amount(units))
      :cost(units, why) => :cost("cost{at}", @amount(units), @cause(why), none)
      :cost_from(units, why, from) => :cost("cost{at}", @amount(units), @cause(why), @fund(from))
      :credit(pick, units, why) =>
        :credit("credit{at}", @amount(units / 2), @cause(why), one_of(bought, pick))
      :transfer(units, from, to) => :transfer("move{at}", @amount(units), @fund(from), @fund(to))
      :release(units, from, to) => :release("move{at}", @amount(units / 2), @risk(from), @fund(to))
      :close => :close("final{at}")
      :approve(pick) => :approve(one_of(scope, pick))
      :reclassify(pick, why) => :reclassify(one_of(entries, pick), @cause(why))
      :misnamed(verb, pick, other, units) => {
        names = entries + ["line0", "item0", "pot0", "Line0"]
        any_event(verb, one_of(names, pick), @amount(units), one_of(names, other))
      }
    }

    if event is :award(_, _, _) | :settle(_, _) | :cost(_, _, _, _) {
      bought.push_unique(event.name())
    }

    if event.cause() == :unapproved_scope { scope.push_unique(event.name()) }
    entries.push_unique(event.name())
    events.push(event)
  }

  events
}

fn one_of(names: [Text], pick: u8) -> Text {
  if names.is_empty() { "line0" } else { names[Int(pick) % names.size] }
}

fn any_event(verb: Verb, name: Text, amount: Amount, other: Text) -> Event {
  match verb {
    :award => :award(name, amount, none)
    :settle => :settle(name, amount)
    :cost => :cost(name, amount, :unapproved_scope, none)
    :cost_from => :cost(name, amount, :unapproved_scope, other)
    :credit => :credit(name, amount, :approved_scope, other)
    :transfer => :transfer(name, amount, "pot1", other)
    :release => :release(name, amount, :buyout, other)
    :close => :close(name)
    :approve => :approve(name)
    :reclassify => :reclassify(name, :unapproved_scope)
  }
}

pub fn Event.name(self) -> Text {
  match self {
    :award(name, _, _) | :settle(name, _) | :cost(name, _, _, _) | :credit(name, _, _, _) => name
    :transfer(name, _, _, _) | :release(name, _, _, _) | :close(name) => name
    :approve(name) | :reclassify(name, _) => name
  }
}

// The cause that the event gives its entry.
pub fn Event.cause(self) -> Cause? {
  match self {
    :award(_, _, cause) => cause else :risk(:buyout)
    :settle(_, _) | :transfer(_, _, _, _) | :release(_, _, _, _) | :close(_) => none
    :cost(_, _, cause, _) | :credit(_, _, cause, _) | :reclassify(_, cause) => cause
    :approve(_) => :approved_scope
  }
}

pub fn open(terms: Terms) -> Account {
  var signed = Contract(terms.rates)
  for line in terms.budget { signed.add_budget_line(line.name, line.amount) }
  for item in terms.allowances { signed.add_allowance(item.name, item.amount) }
  for fund in terms.funds { signed.add_fund(fund) }
  if terms.savings_fund is some(name) { signed.send_savings_to(name) }
  Account(signed)
}

pub fn enter(edit job: Account, event: Event) -> Revision? {
  match event {
    :award(name, price, none) => job.award(name, price)
    :award(name, price, some(cause)) => job.award(name, price, cause)
    :settle(name, price) => job.settle(name, price)
    :cost(name, amount, cause, none) => job.add_cost(name, amount, cause)
    :cost(name, amount, cause, some(fund)) => job.add_cost(name, amount, cause, fund)
    :credit(name, amount, cause, from) => job.add_credit(name, amount, cause, from)
    :transfer(name, amount, from, to) => job.transfer(name, amount, from, to)
    :release(name, amount, from, to) => job.release(name, amount, from, to)
    :close(name) => job.close(name)
    :approve(name) => return job.approve(name)
    :reclassify(name, cause) => return job.reclassify(name, cause)
  }

  none
}

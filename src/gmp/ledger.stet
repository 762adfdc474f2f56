// The changes in the order that they were entered, and the replay that follows a new cause.
import ./causes { Cause }
import ./changes { Change }
import ./money { Usd, max_turnover }
import ./refusals { Refusal }
import ./routing { Position, Routing }
import ./routing_rules

pub type Ledger {
  pub readonly changes: List<Change>,
  // The position before each change, and after the last, so that a replay can start anywhere.
  pub readonly positions: List<Position>,
  places: Map<Text, Size> = Map(),  // where each name is in `changes`
}
  claim @positions.size == @changes.size + 1
  claim every at, change in @changes { leads_to(@positions[at], change, @positions[at + 1]) }
  claim every position in @positions { position.reimbursed >= 0 }
  claim every position in @positions { position.funds.size == @positions[0].funds.size }
  claim every change in @changes { change.is_well_formed(@positions[0].funds.size) }
  claim every name, at in @places { at < @changes.size and @changes[at].name == name }

  // Nothing follows a closeout.
  claim every at, change in @changes {
    if change.reason is :closeout { at == @changes.size - 1 }
  }

  // So no two changes have the same name.
  claim every at, change in @changes { @places.get(change.name) == at }

spec fn leads_to(before: Position, change: Change, next: Position) -> Bool {
  before.can_take(change) and before.after(change) returns _ and before.after(change) == next
}

pub fn Ledger.new(opening: Position) -> Ledger {
  require opening.reimbursed >= 0

  Ledger { changes: [], positions: [opening] }
}

pub fn Ledger.find(self, name: Str) -> Size? { @places.get(name) }

pub fn Ledger.position(self) -> read Position { @positions[@changes.size] }

pub fn Ledger.is_closed(self) -> Bool { @changes.last() is some(last) and last.reason is :closeout }

// The total of the credits that have come off an entry.
pub spec fn Ledger.credits_from(self, name: Str) -> Usd {
  @changes.sum(change => if change.credit_from == name { -change.spent } else { 0 })
}

pub fn Ledger.routing(self, at: Size) -> Routing {
  require at < @changes.size
  claim never panics
  claim result.ceiling + result.funds.sum() + result.set_aside + result.contractor
    == @changes[at].spent - @changes[at].budgeted

  // Each part is put down to whoever's balance it moved.
  spec before = @positions[at]
  spec after = @positions[at + 1]
  claim result.ceiling == @changes[at].ceiling_move()
  claim result.set_aside == before.set_aside - after.set_aside
  claim result.contractor == after.absorbed - before.absorbed
  claim result.funds.size == before.funds.size and every index, part in result.funds {
    part == before.funds[index].balance - after.funds[index].balance
  }

  Routing.between(@positions[at], @positions[at + 1])
}

// How much less than it asked a transfer or a release moved. It's 0 for any other entry.
pub fn Ledger.shortfall(self, at: Size) -> Usd {
  require at < @changes.size
  claim never panics
  claim result == match @changes[at].reason {
    :transfer(asked, from, _) => max(asked - @positions[at].funds[from].balance, 0)
    :release(asked, risk, _) => max(asked - @positions[at].set_aside_risks.get(risk), 0)
    else => 0
  }

  proof routing_rules.a_transfer_moves_what_it_can(@positions[at], @changes[at])
  proof routing_rules.a_release_moves_what_it_can(@positions[at], @changes[at])
  match @changes[at].reason {
    :transfer(asked, _, to) | :release(asked, _, to) => asked + @routing(at).funds[to]
    else => 0
  }
}

internal fn Ledger.post(edit self, change: Change) {
  proved require change.budgeted <= @position().unbought
  proved require change.is_well_formed(@position().funds.size)
  proved require @find(change.name) is none, not @is_closed()
  claim succeeds
    == ((old self).position().has_room_for(change)
      and (old self).position().after(change).reimbursed >= 0)
  claim every name: Text {
    @find(name)
      == if succeeds and name == change.name { (old @changes).size } else { (old self).find(name) }
  }

  claim if succeeds { @changes == old @changes + [change] } else { identical(self, old self) }
  claim @positions[0] == old @positions[0]
  claim if succeeds {
    @position().unbought == (old self).position().unbought - change.budgeted
  }

  claim every name: Text {
    @credits_from(name)
      == (old self).credits_from(name)
        - if succeeds and change.credit_from == name { change.spent } else { 0 }
  }

  if not @position().has_room_for(change) { fail Refusal.too_much_money }
  @positions.push(step(@position(), change))
  @places[change.name] = @changes.size
  @changes.push(change)
}

// Gives a change a new cause, and routes it and every later change again.
internal fn Ledger.reclassify(edit self, at: Size, cause: Cause) {
  require at < @changes.size
  proved require @changes[at].reason is :cause(_)
  claim if fails { identical(self, old self) }
  claim every name: Text { @find(name) == (old self).find(name) }
  claim if succeeds { @changes == (old self).with_cause(at, cause) }

  claim every earlier in 0..=at { @positions[earlier] == (old @positions)[earlier] }

  // A new cause changes who pays, and never how much there is to pay.
  claim @position().spent == (old self).position().spent
  claim @position().unbought == (old self).position().unbought

  proof totals_follow_the_changes(self, @changes.size)
  proof totals_follow_the_changes(self, at + 1)
  revised = Change { ..@changes[at], reason: :cause(cause) }
  replayed = replay(step(@positions[at], revised), @changes[at + 1..])
  @changes[at] = revised
  @positions.truncate(at + 1)
  @positions.append(replayed)
  proof totals_follow_the_changes(self, @changes.size)
}

pub spec fn Ledger.with_cause(self, at: Size, cause: Cause) -> [Change] {
  require at < @changes.size

  @changes.with_item_at(at, Change { ..@changes[at], reason: :cause(cause) })
}

// Returns `start`, and then the position after each change.
fn replay(take start: Position, changes: [Change]) -> List<Position> {
  proved require start.turnover + changes.sum(change => change.turnover()) <= max_turnover
  proved require every change in changes { change.is_well_formed(start.funds.size) }
  proved require changes.sum(change => change.budgeted) <= start.unbought
  claim if succeeds {
    result.size == changes.size + 1 and result[0] == old start and every at, change in changes {
      leads_to(result[at], change, result[at + 1]) and result[at + 1].reimbursed >= 0
    }
  }

  claim if succeeds {
    every position in result { position.funds.size == (old start).funds.size }
  }

  var positions: List<Position> = [start]
  positions.reserve(changes.size)
  for at, change in changes {
    invariant every position in positions { position.funds.size == (old start).funds.size }
    invariant positions[at].turnover + changes[at..].sum(later => later.turnover()) <= max_turnover
    invariant changes[at..].sum(later => later.budgeted) <= positions[at].unbought

    positions.push(step(positions[at], change))
  }

  positions
}

fn step(position: Position, change: Change) -> Position {
  proved require position.can_take(change)

  next = position.after(change)
  if next.reimbursed < 0 { fail Refusal.over_refund(change.name) }
  next
}

// The totals after any number of changes are the sums of those changes.
pub proof fn totals_follow_the_changes(ledger: Ledger, count: Size) {
  require count <= ledger.changes.size

  spec opening = ledger.positions[0]
  spec now = ledger.positions[count]
  spec changes = ledger.changes[..count]
  claim now.spent == opening.spent + changes.sum(change => change.spent)
  claim now.unbought == opening.unbought - changes.sum(change => change.budgeted)
  claim now.turnover == opening.turnover + changes.sum(change => change.turnover())
  claim now.original == opening.original
  claim now.scope_changes + now.allowance_changes
    == opening.scope_changes
      + opening.allowance_changes
      + changes.sum(change => change.ceiling_move())

  if count > 0 { totals_follow_the_changes(ledger, count - 1) }
}

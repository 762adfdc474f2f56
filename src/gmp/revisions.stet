// What a reclassification or an approval reports.
must not panic

import ./account { Account }
import ./causes { Cause }
import ./ledger { Ledger }
import ./routing { Routing }
import ./statement { Statement }

// What a new cause did to the account.
pub data Revision {
  name: Text,
  old_cause: Cause,
  new_cause: Cause,
  before: Statement,
  after: Statement,
  rerouted: List<Rerouted>,  // each entry that's now borne differently, in the ledger's order
}

pub data Rerouted { name: Text, before: Routing, after: Routing }

// Lists the entries that a replay from `start` has rerouted. The ledger isn't copied before a
// replay, so `old_routings` is all that the code has of `original`.
internal fn rerouted_since(
  original: ProofOnly<Ledger>,
  replayed: Ledger,
  start: Size,
  old_routings: [Routing],
) -> List<Rerouted> {
  require start + old_routings.size == replayed.changes.size
  proved require original.changes.size == replayed.changes.size
  proved require every at in 0..=start { original.positions[at] == replayed.positions[at] }
  proved require every offset, before in old_routings { before == original.routing(start + offset) }
  claim result == rerouted_among(original, replayed, replayed.changes.size)

  proof nothing_is_rerouted_before_the_replay(original, replayed, start)
  var rerouted = List<Rerouted>()
  for offset, before in old_routings {
    // The list is complete as far as this entry.
    invariant rerouted == rerouted_among(original, replayed, start + offset)

    at = start + offset
    if not before.is_between(replayed.positions[at], replayed.positions[at + 1]) {
      after = replayed.routing(at)
      rerouted.push(Rerouted { name: replayed.changes[at].name, before, after })
    }
  }

  rerouted
}

// The revision says just how two accounts differ, where the entry with this name has a new cause.
pub spec fn Revision.reports(self, before: Account, after: Account, name: Str) -> Bool {
  before.ledger.changes.size == after.ledger.changes.size
    and @name == name
    and before.ledger.find(name) is some(at)
    and before.ledger.changes[at].reason == :cause(@old_cause)
    and after.ledger.changes[at].reason == :cause(@new_cause)
    and @before == before.statement()
    and @after == after.statement()
    and @rerouted == rerouted_among(before.ledger, after.ledger, after.ledger.changes.size)
}

// Those of the first `count` entries that two ledgers route differently.
pub spec fn rerouted_among(before: Ledger, after: Ledger, count: Size) -> [Rerouted] {
  require count <= before.changes.size, count <= after.changes.size

  if count == 0 { return [] }
  at = count - 1
  entry = Rerouted {
    name: after.changes[at].name,
    before: before.routing(at),
    after: after.routing(at),
  }

  rerouted_among(before, after, at) + if entry.before != entry.after { [entry] } else { [] }
}

proof fn nothing_is_rerouted_before_the_replay(before: Ledger, after: Ledger, start: Size) {
  require start <= before.changes.size, start <= after.changes.size
  require every at in 0..=start { before.positions[at] == after.positions[at] }
  claim rerouted_among(before, after, start) == []

  if start > 0 {
    nothing_is_rerouted_before_the_replay(before, after, start - 1)
  }
}

// Looks for harms in drawn jobs. It reads only the entries' routings, as a client would.
import ./drawn_jobs { Draw }

// A release is the one entry that may take another's savings.
fn booked_to(reason: Reason) -> Reason {
  if reason is :release(_, risk, _) { :cause(:risk(risk)) } else { reason }
}

test "what's set aside from a cause is kept for it, and used before anyone pays for it" (
  draw: Draw,
) {
  var job = drawn_jobs.open(draw.terms())
  for event in draw.events() {
    _ = drawn_jobs.enter(edit job, event) catch _ { continue }
  }

  for last, change in job.ledger.changes {
    reason = booked_to(change.reason)
    earlier = List.filled_by(last + 1, at => at)
    alike = earlier
      .filter(at => job.ledger.changes[at].reason == reason)
      .map(at => job.ledger.routing(at))

    set_aside = -earlier
      .filter(at => booked_to(job.ledger.changes[at].reason) == reason)
      .sum(at => job.ledger.routing(at).set_aside)

    expect set_aside >= 0
    if set_aside == 0 { continue }
    expect alike.sum(parts => parts.contractor) == 0
    for at in 0..job.contract.funds.size { expect alike.sum(parts => parts.funds[at]) == 0 }
  }
}

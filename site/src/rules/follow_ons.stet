// Follow-on chores aren't stored. They're found by replaying the log, so removing an entry can't
// leave one behind or lose one.
import ./calendar { Day }
import ./chores { ChoreId }
import ./entries { Entry }

pub data FollowOn { trigger: ChoreId, since: Day }

// How many times a chore should be waiting. Each trigger adds one. Doing the chore takes one away
// if there is one, so folding on a whim today doesn't use up tomorrow's wash.
pub spec fn times_owed(entries: [Entry], chore: ChoreId, today: Day) -> Int {
  spec triggered = entries.count(entry => entry.day <= today and entry.leads_to.has(chore))
  spec done = entries.count(entry => entry.day <= today and entry.chore == chore)

  // None appears without a trigger, and none goes without being done.
  claim 0 <= result <= triggered
  claim result >= triggered - done

  last = entries.last() else return 0
  before = times_owed(entries[..entries.size - 1], chore, today)
  if last.day > today { return before }
  left = if last.chore == chore { max(0, before - 1) } else { before }
  if last.leads_to.has(chore) { left + 1 } else { left }
}

// The times that a chore is still to be done, in the order that their triggers were logged.
pub fn waiting(entries: [Entry], chore: ChoreId, today: Day) -> List<FollowOn> {
  claim result.size == times_owed(entries, chore, today)

  var queue = List<FollowOn>()
  for entry in entries {
    if entry.day > today { continue }  // It came from a wrong clock.
    if entry.chore == chore and not queue.is_empty() { _ = queue.remove(0) }
    if entry.leads_to.has(chore) {
      queue.push(FollowOn { trigger: entry.chore, since: entry.day })
    }
  }

  queue
}

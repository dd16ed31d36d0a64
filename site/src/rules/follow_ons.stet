// Follow-on chores aren't stored. They're found by replaying the log, so removing an entry can't
// leave one behind or lose one.
import ./calendar { Day, earliest_day }
import ./chores { ChoreId }
import ./entries { Entry }

pub data FollowOn { trigger: ChoreId, since: Day }

// How many times a chore should be waiting at the end of a day. Each of that day's triggers adds
// one. Doing the chore then takes one away if there is one, so folding on a whim today doesn't use
// up tomorrow's wash.
pub spec fn times_owed(entries: [Entry], chore: ChoreId, day: Int) -> Int {
  decreases max(0, day - earliest_day + 1)

  spec triggered = entries.count(entry => entry.day <= day and entry.leads_to.has(chore))
  spec done = entries.count(entry => entry.day <= day and entry.chore == chore)

  // None appears without a trigger, and none goes without being done.
  claim 0 <= result <= triggered
  claim result >= triggered - done

  if day < earliest_day { return 0 }
  added = entries.count(entry => entry.day == day and entry.leads_to.has(chore))
  taken = entries.count(entry => entry.day == day and entry.chore == chore)
  max(0, times_owed(entries, chore, day - 1) + added - taken)
}

// Every time that a chore has come up, whether or not it has been settled.
spec fn brought_up(entries: [Entry], chore: ChoreId, today: Day) -> [FollowOn] {
  entries
    .filter(entry => entry.day <= today and entry.leads_to.has(chore))
    .map(entry => FollowOn { trigger: entry.chore, since: entry.day })
}

spec fn earliest_first(all: [FollowOn]) -> [FollowOn] {
  all.sorted_by(one => (one.since, Int(one.trigger)))
}

// The times that a chore is still to be done, earliest first.
pub fn waiting(entries: [Entry], chore: ChoreId, today: Day) -> List<FollowOn> {
  claim result.size == times_owed(entries, chore, today)

  // It's the earliest that have been settled.
  spec all = earliest_first(brought_up(entries, chore, today))
  claim result == all[all.size - result.size..]

  var queue = List<FollowOn>()
  for entry in entries {
    if entry.day > today { continue }  // It came from a wrong clock.
    if entry.chore == chore and not queue.is_empty() { _ = queue.remove(0) }
    if entry.leads_to.has(chore) {
      queue.push(FollowOn { trigger: entry.chore, since: entry.day })
    }
  }

  queue
}

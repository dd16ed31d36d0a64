// Follow-on chores aren't stored. They're found by replaying the log in order of day, so removing
// an entry or logging one late can't leave one behind or lose one.
import ./calendar { Day, earliest_day }
import ./chores { ChoreId }
import ./entries { Entry }

pub data FollowOn { trigger: ChoreId, since: Day }

// How many times a chore should be waiting at the end of a day. Each of that day's triggers adds
// one. Doing the chore then takes one away if there is one, so folding on a whim today doesn't use
// up tomorrow's wash.
pub spec fn times_owed(entries: [Entry], chore: ChoreId, day: Int) -> Int {
  decreases max(0, day - earliest_day + 1)

  spec triggered = entries.count(entry => entry.day <= day and entry.leads_to.has(chore))
  spec done = entries.count(entry => entry.day <= day and entry.chore == chore)

  // None appears without a trigger, and none goes without being done.
  claim 0 <= result <= triggered
  claim result >= triggered - done

  if day < earliest_day { return 0 }
  added = entries.count(entry => entry.day == day and entry.leads_to.has(chore))
  taken = entries.count(entry => entry.day == day and entry.chore == chore)
  max(0, times_owed(entries, chore, day - 1) + added - taken)
}

// Every time that a chore has come up, whether or not it has been settled.
spec fn brought_up(entries: [Entry], chore: ChoreId, today: Day) -> [FollowOn] {
  entries
    .filter(entry => entry.day <= today and entry.leads_to.has(chore))
    .map(entry => FollowOn { trigger: entry.chore, since: entry.day })
}

spec fn is_earlier(a: FollowOn, b: FollowOn) -> Bool {
  (a.since, Int(a.trigger)) < (b.since, Int(b.trigger))
}

spec fn earliest_first(all: [FollowOn]) -> [FollowOn] {
  claim is_permutation(result, all) and result.sorted(is_earlier)

  all.sorted_by(one => (one.since, Int(one.trigger)))
}

spec fn last_of(all: [FollowOn], count: Int) -> [FollowOn] {
  require 0 <= count <= all.size

  all[all.size - count..]
}

// The times that a chore is still to be done, earliest first.
pub fn waiting(entries: [Entry], chore: ChoreId, today: Day) -> List<FollowOn> {
  claim result.size == times_owed(entries, chore, today)

  // It's the earliest that have been settled.
  spec all = earliest_first(brought_up(entries, chore, today))
  claim result == last_of(all, result.size)

  history = history_of(entries, chore, today)
  var queue = List<FollowOn>()
  for at, entry in history {
    invariant queue.size == times_owed(history[..at], chore, today)
    invariant queue == last_of(brought_up(history[..at], chore, today), queue.size)

    proof one_more(history[..at], entry, chore, today)
    if entry.leads_to.has(chore) {
      queue.push(FollowOn { trigger: entry.chore, since: entry.day })
    }

    if entry.chore == chore and not queue.is_empty() { _ = queue.remove(0) }
  }

  proof same_days(history, entries, chore, today)
  proof permutation_sorted(brought_up(history, chore, today), all, is_earlier)
  queue
}

// The entries that bring a chore up or settle it, in the order in which they count. The log has no
// times, so a day's triggers come first, in the order of their chores. An entry that's dated after
// today came from a wrong clock, and waits for its day.
fn history_of(entries: [Entry], chore: ChoreId, today: Day) -> List<Entry> {
  claim is_permutation(brought_up(result, chore, today), brought_up(entries, chore, today))
  claim brought_up(result, chore, today).sorted(is_earlier)

  entries
    .filter(entry => entry.day <= today and (entry.chore == chore or entry.leads_to.has(chore)))
    .sorted_by(entry => (entry.day, not entry.leads_to.has(chore), Int(entry.chore)))
}

// Removing an entry and logging it again, under any names, leaves the same follow-ons waiting.
pub proof fn correcting_changes_nothing(
  log: [Entry],
  at: Int,
  again: Entry,
  corrected: [Entry],
  chore: ChoreId,
  today: Day,
) {
  require 0 <= at < log.size and identical(corrected, log[..at] + log[at + 1..] + [again])
  require again.chore == log[at].chore and again.day == log[at].day
  require again.leads_to == log[at].leads_to
  claim waiting(corrected, chore, today) == waiting(log, chore, today)

  prove identical(log, log[..at] + [log[at]] + log[at + 1..])

  same_days(corrected, log, chore, today)
  spec all = earliest_first(brought_up(log, chore, today))
  permutation_sorted(earliest_first(brought_up(corrected, chore, today)), all, is_earlier)
}

// Doing or skipping a follow-on that's waiting, on any day since it came up, takes away the
// earliest and no other.
pub proof fn doing_one_settles_one(log: [Entry], done: Entry, after: [Entry], today: Day) {
  spec listed = waiting(log, done.chore, today)

  require identical(after, log + [done]) and not done.leads_to.has(done.chore)
  require any one in listed { one.since <= done.day <= today }

  claim waiting(after, done.chore, today) == listed[1..]

  // More are waiting than have come up since that day.
  spec all = earliest_first(brought_up(log, done.chore, today))
  prove listed[0].since <= done.day
  prove every one in all[..all.size - listed.size + 1] { one.since <= done.day }
  prove all[..all.size - listed.size + 1].count(one => one.since > done.day) == 0
  prove all.count(one => one.since > done.day) < listed.size
  prove all.count(one => one.since > done.day) == triggered_after(log, done, today)
  one_fewer(log, done, today)
  prove identical(brought_up(after, done.chore, today), brought_up(log, done.chore, today))
  permutation_sorted(earliest_first(brought_up(after, done.chore, today)), all, is_earlier)
}

// What's owed can be worked out an entry at a time, if they're taken in that order.
proof fn one_more(earlier: [Entry], last: Entry, chore: ChoreId, day: Int) {
  decreases max(0, day - earliest_day + 1)
  require every entry in earlier { entry.day <= last.day }
  require every entry in earlier {
    if entry.day == last.day and last.leads_to.has(chore) { entry.leads_to.has(chore) }
  }

  spec before = times_owed(earlier, chore, day)
  claim times_owed(earlier + [last], chore, day)
    == if day < last.day {
      before
    } else {
      max(0, before + Int(last.leads_to.has(chore)) - Int(last.chore == chore))
    }

  if day >= earliest_day { one_more(earlier, last, chore, day - 1) }
}

// What's owed depends only on how many were triggered and done each day.
proof fn same_days(a: [Entry], b: [Entry], chore: ChoreId, today: Int) {
  decreases max(0, today - earliest_day + 1)
  require every day in earliest_day..=today {
    a.count(entry => entry.day == day and entry.leads_to.has(chore))
        == b.count(entry => entry.day == day and entry.leads_to.has(chore))
      and a.count(entry => entry.day == day and entry.chore == chore)
        == b.count(entry => entry.day == day and entry.chore == chore)
  }

  claim times_owed(a, chore, today) == times_owed(b, chore, today)

  if today >= earliest_day { same_days(a, b, chore, today - 1) }
}

spec fn triggered_after(log: [Entry], done: Entry, day: Int) -> Int {
  log.count(entry => done.day < entry.day <= day and entry.leads_to.has(done.chore))
}

// An entry that's logged late leaves one fewer owed, if some have been owed ever since its day.
proof fn one_fewer(log: [Entry], done: Entry, day: Int) {
  decreases max(0, day - earliest_day + 1)
  require not done.leads_to.has(done.chore)

  spec before = times_owed(log, done.chore, day)
  spec after = times_owed(log + [done], done.chore, day)
  claim if day < done.day { after == before }
  claim if day >= done.day and before > triggered_after(log, done, day) { after == before - 1 }

  if day >= earliest_day { one_fewer(log, done, day - 1) }
  prove if day > done.day {
    triggered_after(log, done, day)
      == triggered_after(log, done, day - 1)
        + log.count(entry => entry.day == day and entry.leads_to.has(done.chore))
  }
}

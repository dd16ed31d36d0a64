// Follow-on chores aren't stored. They're found by replaying the log in order of day, so removing
// an entry or logging one late can't leave one behind or lose one.
import ./calendar { Day, earliest_day, latest_day }
import ./chores { ChoreId }
import ./entries { Entry }

pub data FollowOn { trigger: ChoreId, since: Day }

// How many times a chore should be waiting at the end of a day. Each of that day's triggers adds
// one. Doing the chore then takes one away if there is one, so folding on a whim today doesn't use
// up tomorrow's wash.
pub spec fn times_owed(entries: [Entry], chore: ChoreId, day: Int) -> Int {
  decreases max(0, day - earliest_day + 1)

  spec triggered = entries.count(entry => entry.day <= day and entry.leads_to.has(chore))
  spec done = entries.count(entry => entry.day <= day and entry.chore == chore)

  // None appears without a trigger, and none goes without being done.
  claim 0 <= result <= triggered
  claim result >= triggered - done

  if day < earliest_day { return 0 }
  added = entries.count(entry => entry.day == day and entry.leads_to.has(chore))
  taken = entries.count(entry => entry.day == day and entry.chore == chore)
  max(0, times_owed(entries, chore, day - 1) + added - taken)
}

// Every time that a chore has come up, whether or not it has been settled.
spec fn brought_up(entries: [Entry], chore: ChoreId, today: Day) -> [FollowOn] {
  entries
    .filter(entry => entry.day <= today and entry.leads_to.has(chore))
    .map(entry => FollowOn { trigger: entry.chore, since: entry.day })
}

spec fn is_earlier(a: FollowOn, b: FollowOn) -> Bool {
  (a.since, Int(a.trigger)) < (b.since, Int(b.trigger))
}

spec fn earliest_first(all: [FollowOn]) -> [FollowOn] {
  claim is_permutation(result, all) and result.sorted(is_earlier)

  all.sorted_by(one => (one.since, Int(one.trigger)))
}

spec fn last_of(all: [FollowOn], count: Int) -> [FollowOn] {
  require 0 <= count <= all.size

  all[all.size - count..]
}

// The times that a chore is still to be done, earliest first.
pub fn waiting(entries: [Entry], chore: ChoreId, today: Day) -> List<FollowOn> {
  claim result.size == times_owed(entries, chore, today)

  // It's the earliest that have been settled.
  spec all = earliest_first(brought_up(entries, chore, today))
  claim result == last_of(all, result.size)

  replay(entries, chore, today).open
}

spec fn triggered_by(log: [Entry], chore: ChoreId, day: Int) -> Int {
  log.count(entry => entry.day <= day and entry.leads_to.has(chore))
}

// How many triggers are spoken for when a line's turn comes: those that were settled on earlier
// days, and one for each of its own day's lines that was logged before it.
spec fn place_of(log: [Entry], line: Entry) -> Int {
  eve = line.day - 1
  settled = triggered_by(log, line.chore, eve) - times_owed(log, line.chore, eve)
  settled + log.count(it => it.chore == line.chore and it.day == line.day and it.id < line.id)
}

// A line settles the next trigger in order, if that had come up by its day. This is that trigger's
// day.
pub spec fn trigger_day(log: [Entry], line: Entry) -> Day? {
  trigger = try earliest_first(brought_up(log, line.chore, latest_day)).get(place_of(log, line))
  if trigger.since <= line.day { trigger.since } else { none }
}

pub spec fn has_own_ids(log: [Entry]) -> Bool { log.all_distinct(entry => entry.id) }

// For the id of each line that settles a trigger, this has that trigger's day.
pub fn trigger_days(log: [Entry]) -> Map<Int, Day> {
  proved require has_own_ids(log)
  claim every line in log { result.get(line.id) == trigger_day(log, line) }

  var followers = Set<ChoreId>()
  for at, entry in log {
    invariant every done in log[..at] {
      every next in done.leads_to { followers.has(next) }
    }

    for next in entry.leads_to { followers.add(next) }
  }

  prove every line in log { followers.has(line.chore) or trigger_day(log, line) is none }
  var days = Map<Int, Day>()
  for chore in followers {
    invariant every line in log {
      days.get(line.id) == if _rest.has(line.chore) { none } else { trigger_day(log, line) }
    }

    spec before = days
    settled = replay(log, chore, latest_day).settled
    for id, day in settled {
      invariant every other: Int {
        days.get(other)
          == if settled.has(other) and not _rest.has(other) {
            settled.get(other)
          } else {
            before.get(other)
          }
      }

      days[id] = day
    }
  }

  days
}

data Replay { open: List<FollowOn>, settled: Map<Int, Day> }

// Each of a chore's lines in turn settles the earliest open trigger from its day or before. An
// entry that's dated after today came from a wrong clock, and waits for its day.
fn replay(entries: [Entry], chore: ChoreId, today: Day) -> Replay {
  spec all = earliest_first(brought_up(entries, chore, today))
  claim result.open.size == times_owed(entries, chore, today)
  claim result.open == last_of(all, result.open.size)
  claim if today == latest_day and has_own_ids(entries) {
    every line in entries {
      result.settled.get(line.id)
        == if line.chore == chore { trigger_day(entries, line) } else { none }
    }
  }

  triggers = all_brought_up(entries, chore, today)
  lines = entries
    .filter(entry => entry.day <= today and entry.chore == chore)
    .sorted_by(entry => (entry.day, entry.id))

  var gone = 0, settled = Map<Int, Day>()
  for at, line in lines {
    invariant gone == settled_by(entries, lines[..at], chore, today)
    invariant every id, _ in settled {
      any done in lines[..at] { done.id == id }
    }

    invariant if today == latest_day and has_own_ids(entries) {
      every done in lines[..at] { settled.get(done.id) == trigger_day(entries, done) }
    }

    proof one_more(entries, lines[..at], line, chore, today)
    proof earliest_come_first(entries, chore, today, triggers, line.day)
    proof if today == latest_day and has_own_ids(entries) {
      next_in_turn(entries, lines, at, chore)
    }

    if triggers.get(gone) is some(earliest) and earliest.since <= line.day {
      settled[line.id] = earliest.since
      gone += 1
    }
  }

  proof settled_or_owed(entries, lines, chore, today)
  proof earliest_come_first(entries, chore, today, triggers, today)
  Replay { open: triggers[gone..], settled }
}

// The log has no times, so a day's triggers go in the order of their chores.
fn all_brought_up(entries: [Entry], chore: ChoreId, today: Day) -> List<FollowOn> {
  spec all = earliest_first(brought_up(entries, chore, today))
  claim identical(result, all)

  found = entries
    .filter(entry => entry.day <= today and entry.leads_to.has(chore))
    .map(entry => FollowOn { trigger: entry.chore, since: entry.day })
    .sorted_by(one => (one.since, Int(one.trigger)))
  proof permutation_sorted(found, all, is_earlier)
  found
}

// Removing an entry and logging it again, under any names, leaves the same follow-ons waiting.
pub proof fn logging_again_changes_nothing(
  log: [Entry],
  at: Int,
  again: Entry,
  relogged: [Entry],
  chore: ChoreId,
  today: Day,
) {
  require 0 <= at < log.size and identical(relogged, log[..at] + log[at + 1..] + [again])
  require again.chore == log[at].chore and again.day == log[at].day
  require again.leads_to == log[at].leads_to
  claim waiting(relogged, chore, today) == waiting(log, chore, today)

  prove identical(log, log[..at] + [log[at]] + log[at + 1..])

  same_days(relogged, log, chore, today)
  spec all = earliest_first(brought_up(log, chore, today))
  permutation_sorted(earliest_first(brought_up(relogged, chore, today)), all, is_earlier)
}

// So does changing an entry's names where it stands.
pub proof fn new_names_change_nothing(
  log: [Entry],
  at: Int,
  changed: [Entry],
  chore: ChoreId,
  today: Day,
) {
  require 0 <= at < log.size == changed.size
  require identical(changed, log.with_item_at(at, Entry { ..log[at], doers: changed[at].doers }))
  claim waiting(changed, chore, today) == waiting(log, chore, today)

  same_days(changed, log, chore, today)
  spec all = earliest_first(brought_up(log, chore, today))
  permutation_sorted(earliest_first(brought_up(changed, chore, today)), all, is_earlier)
}

// Doing or skipping a follow-on that's waiting, on any day since it came up, takes away the
// earliest and no other.
pub proof fn doing_one_settles_one(log: [Entry], done: Entry, after: [Entry], today: Day) {
  spec listed = waiting(log, done.chore, today)

  require identical(after, log + [done]) and not done.leads_to.has(done.chore)
  require any one in listed { one.since <= done.day <= today }

  claim waiting(after, done.chore, today) == listed[1..]

  // More are waiting than have come up since that day.
  spec all = earliest_first(brought_up(log, done.chore, today))
  prove listed[0].since <= done.day
  prove every one in all[..all.size - listed.size + 1] { one.since <= done.day }
  prove all[..all.size - listed.size + 1].count(one => one.since > done.day) == 0
  prove all.count(one => one.since > done.day) < listed.size
  prove all.count(one => one.since > done.day) == triggered_after(log, done, today)
  one_fewer(log, done, today)
  prove identical(brought_up(after, done.chore, today), brought_up(log, done.chore, today))
  permutation_sorted(earliest_first(brought_up(after, done.chore, today)), all, is_earlier)
}

// What's logged for a later day never changes which day's trigger a line settles.
pub proof fn later_days_change_nothing(log: [Entry], later: Entry, after: [Entry], line: Entry) {
  require identical(after, log + [later]) and after.size <= Size.max_items()
  require line.day < later.day
  claim trigger_day(after, line) == trigger_day(log, line)

  same_days(after, log, line.chore, line.day - 1)
  prove place_of(after, line) == place_of(log, line)
  spec was = earliest_first(brought_up(log, line.chore, latest_day))
  spec now = earliest_first(brought_up(after, line.chore, latest_day))
  if trigger_day(log, line) is some(day) {
    earliest_come_first(log, line.chore, latest_day, was, day)
    earliest_come_first(after, line.chore, latest_day, now, day)
    prove triggered_by(after, line.chore, day) == triggered_by(log, line.chore, day)
    prove trigger_day(after, line) is some(other) and other <= day
  }

  if trigger_day(after, line) is some(day) {
    earliest_come_first(log, line.chore, latest_day, was, day)
    earliest_come_first(after, line.chore, latest_day, now, day)
    prove triggered_by(after, line.chore, day) == triggered_by(log, line.chore, day)
    prove trigger_day(log, line) is some(other) and other <= day
  }
}

// How many of a chore's triggers these lines have settled by the end of a day.
spec fn settled_by(log: [Entry], lines: [Entry], chore: ChoreId, day: Int) -> Int {
  decreases max(0, day - earliest_day + 1)
  claim 0 <= result <= triggered_by(log, chore, day)

  if day < earliest_day { return 0 }
  taken = lines.count(line => line.day == day)
  min(triggered_by(log, chore, day), settled_by(log, lines, chore, day - 1) + taken)
}

// That can be worked out a line at a time, if they're taken in order of day.
proof fn one_more(log: [Entry], earlier: [Entry], last: Entry, chore: ChoreId, day: Int) {
  decreases max(0, day - earliest_day + 1)
  require every line in earlier { line.day <= last.day }

  spec before = settled_by(log, earlier, chore, day)
  claim if day >= last.day { before == settled_by(log, earlier, chore, last.day) }
  claim settled_by(log, earlier + [last], chore, day)
    == if day < last.day { before } else { min(triggered_by(log, chore, last.day), before + 1) }

  if day >= earliest_day { one_more(log, earlier, last, chore, day - 1) }
}

// With all of a chore's lines so far, each trigger is either settled or owed.
proof fn settled_or_owed(log: [Entry], lines: [Entry], chore: ChoreId, today: Int) {
  decreases max(0, today - earliest_day + 1)
  require every day in earliest_day..=today {
    lines.count(line => line.day == day)
      == log.count(entry => entry.day == day and entry.chore == chore)
  }

  claim settled_by(log, lines, chore, today) + times_owed(log, chore, today)
    == triggered_by(log, chore, today)

  if today >= earliest_day { settled_or_owed(log, lines, chore, today - 1) }
}

proof fn earliest_come_first(log: [Entry], chore: ChoreId, today: Day, all: [FollowOn], day: Day) {
  require is_permutation(all, brought_up(log, chore, today)) and all.sorted(is_earlier)
  require day <= today
  claim all.size == triggered_by(log, chore, today)
  claim every i in 0..all.size { (all[i].since <= day) == (i < triggered_by(log, chore, day)) }

  prove brought_up(log, chore, today).size == triggered_by(log, chore, today)

  counted_first(all, day)
}

proof fn counted_first(all: [FollowOn], day: Day) {
  require all.sorted(is_earlier)
  claim every i in 0..all.size {
    (all[i].since <= day) == (i < all.count(one => one.since <= day))
  }
}

// The lines that come before this one are those of earlier days, and its own day's earlier ones.
proof fn next_in_turn(log: [Entry], lines: [Entry], at: Int, chore: ChoreId) {
  require 0 <= at < lines.size and has_own_ids(log)
  require is_permutation(
    lines,
    log.filter(entry => entry.day <= latest_day and entry.chore == chore),
  )
  require every j in 0..lines.size {
    every i in 0..j { (lines[i].day, lines[i].id) <= (lines[j].day, lines[j].id) }
  }

  spec line = lines[at]
  spec eve = line.day - 1
  spec ahead = log.count(it => it.chore == line.chore and it.day == line.day and it.id < line.id)
  claim every other in lines[..at] { other.id != line.id }
  claim settled_by(log, lines[..at], chore, line.day)
    == min(triggered_by(log, chore, line.day), place_of(log, line))

  prove has_own_ids(lines)
  prove line.chore == chore
  prove identical(lines, lines[..at] + lines[at..])
  prove every day in earliest_day..=eve {
    lines[..at].count(it => it.day == day)
      == log.count(entry => entry.day == day and entry.chore == chore)
  } by {
    prove lines[at..].count(it => it.day == day) == 0
    prove lines.count(it => it.day == day)
      == log.count(entry => entry.day == day and entry.chore == chore)
  }

  settled_or_owed(log, lines[..at], chore, eve)
  prove lines.count(it => it.day == line.day and it.id < line.id) == ahead
  prove lines[at..].count(it => it.day == line.day and it.id < line.id) == 0
  prove every it in lines[..at] {
    (it.day == line.day) == (it.day == line.day and it.id < line.id)
  }

  prove lines[..at].count(it => it.day == line.day) == ahead
}

// What's owed depends only on how many were triggered and done each day.
proof fn same_days(a: [Entry], b: [Entry], chore: ChoreId, today: Int) {
  decreases max(0, today - earliest_day + 1)
  require every day in earliest_day..=today {
    a.count(entry => entry.day == day and entry.leads_to.has(chore))
        == b.count(entry => entry.day == day and entry.leads_to.has(chore))
      and a.count(entry => entry.day == day and entry.chore == chore)
        == b.count(entry => entry.day == day and entry.chore == chore)
  }

  claim times_owed(a, chore, today) == times_owed(b, chore, today)

  if today >= earliest_day { same_days(a, b, chore, today - 1) }
}

spec fn triggered_after(log: [Entry], done: Entry, day: Int) -> Int {
  log.count(entry => done.day < entry.day <= day and entry.leads_to.has(done.chore))
}

// An entry that's logged late leaves one fewer owed, if some have been owed ever since its day.
proof fn one_fewer(log: [Entry], done: Entry, day: Int) {
  decreases max(0, day - earliest_day + 1)
  require not done.leads_to.has(done.chore)

  spec before = times_owed(log, done.chore, day)
  spec after = times_owed(log + [done], done.chore, day)
  claim if day < done.day { after == before }
  claim if day >= done.day and before > triggered_after(log, done, day) { after == before - 1 }

  if day >= earliest_day { one_fewer(log, done, day - 1) }
  prove if day > done.day {
    triggered_after(log, done, day)
      == triggered_after(log, done, day - 1)
        + log.count(entry => entry.day == day and entry.leads_to.has(done.chore))
  }
}

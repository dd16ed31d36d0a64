// Works out which jobs a household has.
import ./calendar { Day }
import ./chores { Chore, ChoreId }
import ./entries { Entry, last_done }
import ./follow_ons { times_owed, waiting }
import ./household { Household }
import ./jobs { Job }

// The chores that lead to this one. If there are any, it comes up after them and not by the
// calendar.
pub fn triggers_of(house: Household, id: ChoreId) -> List<Chore> {
  claim result.is_empty() == not is_a_follow_on(house.chores, id)

  house.chores.filter(other => not other.is_retired and other.leads_to.has(id))
}

spec fn is_a_follow_on(all: [Chore], id: ChoreId) -> Bool {
  any trigger in all { trigger.leads_to.has(id) and not trigger.is_retired }
}

fn jobs_for(house: Household, chore: Chore, today: Day) -> List<Job> {
  claim every job in result { identical(job.chore, chore) }
  claim result.size == times_listed(house, chore, today)
  claim result.map(timing) == timings_for(house, chore, today)
  claim every job in result { keeps_its_set_days(job, house.log, today) }

  // What's already waiting stays, even if the chore has since stopped being a follow-on.
  queue = waiting(house.log, chore.id, today)
  if not queue.is_empty() or not triggers_of(house, chore.id).is_empty() {
    return queue.map(it => Job { chore, due: it.since + chore.interval, trigger: it.trigger })
  }

  if chore.set_days is some(days) {
    return [Job { chore, due: days.due(house.log, chore.id, today) }]
  }

  last = last_done(house.log, chore.id, today) else return [Job { chore, due: chore.first_due }]
  [Job { chore, due: last + chore.interval }]
}

// Every job. Those that are due on one of their set days come first, then the others that are
// ready, and then the rest. Each part has its most pressing first.
pub fn all_jobs(house: Household, today: Day) -> List<Job> {
  claim every i in 1..result.size { are_in_order(result[i - 1], result[i], today) }
  claim every chore in house.chores {
    is_listed_rightly(house, chore, today, result.count(job => job.chore.id == chore.id))
  }

  claim every job in result {
    any chore in house.chores { identical(job.chore, chore) }
  }

  claim every chore in house.chores {
    chore.is_retired
      or is_permutation(timings_in(result, chore.id), timings_for(house, chore, today))
  }

  // By the calendar, a chore with set days is only ever due on one of them, and none is lost.
  claim every job in result { keeps_its_set_days(job, house.log, today) }

  var found = List<Job>()
  for at, chore in house.chores {
    invariant every job in found {
      Int(job.chore.id) < at and keeps_its_set_days(job, house.log, today)
    }

    invariant every i in 0..at {
      is_listed_rightly(
        house,
        house.chores[i],
        today,
        found.count(job => job.chore.id == house.chores[i].id),
      )
    }

    invariant every done in house.chores[..at] {
      done.is_retired or timings_in(found, done.id) == timings_for(house, done, today)
    }

    if not chore.is_retired { found.append(jobs_for(house, chore, today)) }
  }

  spec unsorted = found

  // Among equals the heaviest comes first, since the light ones can then even out the offers.
  found.sort_by(
    job => (
      not job.comes_first(today),
      not job.is_ready(today),
      -job.pressure(today),
      -job.chore.effort,
    )
  )
  prove every chore in house.chores {
    is_permutation(timings_in(found, chore.id), timings_in(unsorted, chore.id))
  } by {
    sorting_keeps_timings(found, unsorted, chore.id)
  }

  found
}

// A set day is only behind a job if the chore has a line from two days before it, or later.
spec fn keeps_its_set_days(job: Job, log: [Entry], today: Day) -> Bool {
  days = job.chore.set_days else return true
  job.trigger is not none
    or (days.has(job.due) and every day in days.start..job.due {
      not days.has(day)
        or any line in log { line.chore == job.chore.id and day - 2 <= line.day <= today }
    })
}

spec fn is_listed_rightly(house: Household, chore: Chore, today: Day, times: Int) -> Bool {
  times == if chore.is_retired { 0 } else { times_listed(house, chore, today) }
}

// A chore appears once for each time that it's owed. If it isn't owed, and isn't a follow-on, it
// appears just once.
spec fn times_listed(house: Household, chore: Chore, today: Day) -> Int {
  owed = times_owed(house.log, chore.id, today)
  if is_a_follow_on(house.chores, chore.id) { owed } else { max(1, owed) }
}

// When a job is due, and what led to it.
spec fn timing(job: Job) -> (Int, ChoreId?) { (job.due, job.trigger) }

spec fn timings_in(listed: [Job], id: ChoreId) -> [(Int, ChoreId?)] {
  listed.filter(job => job.chore.id == id).map(timing)
}

// A job is due one interval after its trigger, or else on its earliest open set day, or else one
// interval after it was last done.
spec fn timings_for(house: Household, chore: Chore, today: Day) -> [(Int, ChoreId?)] {
  if is_a_follow_on(house.chores, chore.id) or times_owed(house.log, chore.id, today) > 0 {
    return waiting(house.log, chore.id, today)
      .map(one => (one.since + chore.interval, some(one.trigger)))
  }

  if chore.set_days is some(days) { return [(days.due(house.log, chore.id, today), none)] }

  match last_done(house.log, chore.id, today) {
    some(last) => [(last + chore.interval, none)]
    none => [(chore.first_due, none)]
  }
}

proof fn sorting_keeps_timings(sorted: [Job], unsorted: [Job], id: ChoreId) {
  require is_permutation(sorted, unsorted)
  claim is_permutation(timings_in(sorted, id), timings_in(unsorted, id))
}

spec fn are_in_order(a: Job, b: Job, today: Day) -> Bool {
  if a.comes_first(today) != b.comes_first(today) { return a.comes_first(today) }
  if a.is_ready(today) == b.is_ready(today) {
    a.pressure(today) >= b.pressure(today)
  } else {
    a.is_ready(today)
  }
}

const most_days_ago = 6

// The days that a job can be logged for, latest first. A chore can't have been done before the
// household began, or a follow-on when there was none to do.
pub fn possible_days(house: Household, job: Job, today: Day) -> List<Day> {
  began = house.people.map(person => person.moved_in).min() else today
  days_back = (today - began).clamp(0, most_days_ago)
  days: List<Day> = List.filled_by(days_back + 1, ago => today - ago)
  if job.trigger is none { return days }
  days.filter(day => day == today or would_leave_fewer(house, job.chore, day, today))
}

// This can hold for a day before any that's waiting came up. A forgotten fold settles an earlier
// wash, which frees the next fold to settle a later one.
fn would_leave_fewer(house: Household, chore: Chore, day: Day, today: Day) -> Bool {
  trial = Entry { id: 0, chore: chore.id, day, doers: [], effort: chore.effort }
  waiting(house.log + [trial], chore.id, today).size < waiting(house.log, chore.id, today).size
}

// Compares what each person has carried with their fair share.
import ./calendar { Day }
import ./entries { Entry }
import ./follow_ons { has_own_ids, trigger_day, trigger_days }
import ./people { Person, PersonId }
import ./points { Hundredths, Part, amount_for }

pub fn at_home(housemates: [Person], day: Day) -> List<PersonId> {
  housemates.filter(person => person.is_home(day)).map(person => person.id)
}

spec fn was_home_for(person: Person, entry: Entry, triggered: Day?) -> Bool {
  person.is_home(entry.day) and (triggered is not some(day) or person.is_home(day))
}

// A line is owed equally by those who were home on its day, and also on the day of any trigger that
// it settles.
pub fn owed(housemates: [Person], entry: Entry, triggered: Day?) -> List<Part> {
  claim if housemates.any(person => was_home_for(person, entry, triggered)) {
    result.sum(part => part.amount) == if entry.doers.is_empty() { 0 } else { entry.effort * 100 }
  }

  claim every a in result {
    every b in result { a.amount - b.amount <= 1 }
  }

  // There's one part for each of those who were home, and none for anyone else.
  claim result.map(part => part.person)
    == housemates.filter(person => was_home_for(person, entry, triggered)).map(person => person.id)

  came_up = triggered else entry.day
  owing = housemates.filter(person => person.is_home(entry.day) and person.is_home(came_up))
  points.divide(entry.worth(), owing.map(person => person.id), entry.id)
}

pub data Standing { carried: Hundredths, share: Hundredths }

// This is negative for someone who's behind.
pub fn Standing.balance(self) -> Hundredths {
  claim @share + result == @carried

  @carried - @share
}

// How a person stands over their recent days.
pub fn standing(housemates: [Person], log: [Entry], person: Person, today: Day) -> Standing {
  proved require has_own_ids(log)

  spec recent = log.filter(entry => person.recent_from(today) <= entry.day <= today)
  claim result.carried == recent.sum(entry => amount_for(entry.earned(), person.id))
  claim result.share == recent.sum(entry => part_owed(housemates, log, entry, person.id))

  first = person.recent_from(today)
  triggered = trigger_days(log)
  prove every entry in log {
    share_of(entry, triggered, housemates, person.id, first, today)
      == if first <= entry.day <= today { part_owed(housemates, log, entry, person.id) } else { 0 }
  }

  Standing {
    carried: log.sum(entry => carried_of(entry, person.id, first, today)),
    share: log.sum(entry => share_of(entry, triggered, housemates, person.id, first, today)),
  }
}

spec fn part_owed(housemates: [Person], log: [Entry], line: Entry, person: PersonId) -> Hundredths {
  amount_for(owed(housemates, line, trigger_day(log, line)), person)
}

fn carried_of(entry: Entry, person: PersonId, first: Int, last: Day) -> Hundredths {
  if first <= entry.day <= last { amount_for(entry.earned(), person) } else { 0 }
}

fn share_of(
  entry: Entry,
  triggered: Map<Int, Day>,
  housemates: [Person],
  person: PersonId,
  first: Int,
  last: Day,
) -> Hundredths {
  if entry.day < first or entry.day > last { return 0 }
  amount_for(owed(housemates, entry, triggered.get(entry.id)), person)
}

// Whatever the others do during a trip, and however long it lasts, the traveler's fair share stays
// as it was, and they lose none of what they'd carried.
pub proof fn no_debt_for_days_away(
  housemates: [Person],
  log: [Entry],
  traveler: Person,
  eve: Day,
  last_day: Day,
) {
  require every other in housemates { other.id != traveler.id or other == traveler }
  require has_own_ids(log) and eve <= last_day
  require every day in eve + 1..=last_day { not traveler.is_home(day) }

  spec before = standing(housemates, log, traveler, eve)
  spec after = standing(housemates, log, traveler, last_day)
  claim after.share == before.share
  claim after.carried >= before.carried

  // The recent days begin at the same place, so it's enough to look at each entry in turn.
  people.clock_stops(traveler, eve, last_day)
  spec first = traveler.recent_from(eve)
  spec id = traveler.id
  spec days = trigger_days(log)
  prove before.share == log.sum(entry => share_of(entry, days, housemates, id, first, eve))
  prove after.share == log.sum(entry => share_of(entry, days, housemates, id, first, last_day))
  prove before.carried == log.sum(entry => carried_of(entry, id, first, eve))
  prove after.carried == log.sum(entry => carried_of(entry, id, first, last_day))
  prove every entry in log {
    share_of(entry, days, housemates, id, first, eve)
        == share_of(entry, days, housemates, id, first, last_day)
      and carried_of(entry, id, first, eve) <= carried_of(entry, id, first, last_day)
  } by {
    if eve < entry.day <= last_day {
      owes_nothing(housemates, entry, days.get(entry.id), traveler)
    }
  }
}

// Nor does a debt turn up later. On any day, before or after they're back, someone's share comes
// only from chores that were neither done nor triggered on a day when they weren't home.
pub proof fn no_debt_after_coming_back(
  housemates: [Person],
  log: [Entry],
  traveler: Person,
  today: Day,
) {
  require every other in housemates { other.id != traveler.id or other == traveler }
  require has_own_ids(log)

  spec recent = log.filter(line => traveler.recent_from(today) <= line.day <= today)
  spec theirs = recent.filter(line => was_home_for(traveler, line, trigger_day(log, line)))
  spec found = standing(housemates, log, traveler, today)
  claim found.share == theirs.sum(line => part_owed(housemates, log, line, traveler.id))
  claim found.carried >= theirs.sum(line => amount_for(line.earned(), traveler.id))

  prove every line in log {
    was_home_for(traveler, line, trigger_day(log, line))
      or (part_owed(housemates, log, line, traveler.id) == 0
        and amount_for(line.earned(), traveler.id) >= 0)
  } by {
    if not was_home_for(traveler, line, trigger_day(log, line)) {
      owes_nothing(housemates, line, trigger_day(log, line), traveler)
    }
  }

  prove found.carried == recent.sum(line => amount_for(line.earned(), traveler.id))
  prove theirs.sum(line => amount_for(line.earned(), traveler.id))
    == recent.sum(line => if was_home_for(traveler, line, trigger_day(log, line)) {
      amount_for(line.earned(), traveler.id)
    } else {
      0
    })

  sum_le(
    recent,
    line => if was_home_for(traveler, line, trigger_day(log, line)) {
      amount_for(line.earned(), traveler.id)
    } else {
      0
    },
    line => amount_for(line.earned(), traveler.id),
  )
}

proof fn owes_nothing(housemates: [Person], entry: Entry, triggered: Day?, traveler: Person) {
  require every other in housemates { other.id != traveler.id or other == traveler }
  require not was_home_for(traveler, entry, triggered)
  claim amount_for(owed(housemates, entry, triggered), traveler.id) == 0
  claim amount_for(entry.earned(), traveler.id) >= 0
}

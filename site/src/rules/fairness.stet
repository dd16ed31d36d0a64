// Compares what each person has carried with their fair share.
import ./calendar { Day }
import ./entries { Entry }
import ./people { Person, PersonId }
import ./points { Hundredths, Part, amount_for }

pub fn at_home(housemates: [Person], day: Day) -> List<PersonId> {
  housemates.filter(person => person.is_home(day)).map(person => person.id)
}

// A chore is owed equally by those who were home on the day that it was done.
pub fn owed(housemates: [Person], entry: Entry) -> List<Part> {
  claim if housemates.any(person => person.is_home(entry.day)) {
    result.sum(part => part.amount) == if entry.doers.is_empty() { 0 } else { entry.effort * 100 }
  }

  claim every a in result {
    every b in result { a.amount - b.amount <= 1 }
  }

  claim every part in result {
    housemates.any(person => person.id == part.person and person.is_home(entry.day))
  }

  claim result.size == housemates.count(person => person.is_home(entry.day))
  claim result.map(part => part.person)
    == housemates.filter(person => person.is_home(entry.day)).map(person => person.id)

  points.divide(entry.worth(), at_home(housemates, entry.day), entry.id)
}

pub data Standing { carried: Hundredths, share: Hundredths }

// This is negative for someone who's behind.
pub fn Standing.balance(self) -> Hundredths {
  claim @share + result == @carried

  @carried - @share
}

// How a person stands over their recent days.
pub fn standing(housemates: [Person], log: [Entry], person: Person, today: Day) -> Standing {
  spec recent = log.filter(entry => person.recent_from(today) <= entry.day <= today)
  claim result.carried == recent.sum(entry => amount_for(entry.earned(), person.id))
  claim result.share == recent.sum(entry => amount_for(owed(housemates, entry), person.id))

  first = person.recent_from(today)
  Standing {
    carried: log.sum(entry => carried_of(entry, person.id, first, today)),
    share: log.sum(entry => share_of(entry, housemates, person.id, first, today)),
  }
}

fn carried_of(entry: Entry, person: PersonId, first: Int, last: Day) -> Hundredths {
  if first <= entry.day <= last { amount_for(entry.earned(), person) } else { 0 }
}

fn share_of(
  entry: Entry,
  housemates: [Person],
  person: PersonId,
  first: Int,
  last: Day,
) -> Hundredths {
  if first <= entry.day <= last { amount_for(owed(housemates, entry), person) } else { 0 }
}

// Whatever the others do during a trip, and however long it lasts, the traveler's fair share stays
// as it was, and they lose none of what they'd carried.
pub proof fn no_debt_for_days_away(
  housemates: [Person],
  log: [Entry],
  traveler: Person,
  eve: Day,
  last_day: Day,
) {
  require every other in housemates { other.id != traveler.id or other == traveler }
  require eve <= last_day
  require every day in eve + 1..=last_day { not traveler.is_home(day) }

  spec before = standing(housemates, log, traveler, eve)
  spec after = standing(housemates, log, traveler, last_day)
  claim after.share == before.share
  claim after.carried >= before.carried

  // The recent days begin at the same place, so it's enough to look at each entry in turn.
  people.clock_stops(traveler, eve, last_day)
  spec first = traveler.recent_from(eve)
  spec id = traveler.id
  prove before.share == log.sum(entry => share_of(entry, housemates, id, first, eve))
  prove after.share == log.sum(entry => share_of(entry, housemates, id, first, last_day))
  prove before.carried == log.sum(entry => carried_of(entry, id, first, eve))
  prove after.carried == log.sum(entry => carried_of(entry, id, first, last_day))
  prove every entry in log {
    share_of(entry, housemates, id, first, eve) == share_of(entry, housemates, id, first, last_day)
      and carried_of(entry, id, first, eve) <= carried_of(entry, id, first, last_day)
  } by {
    if eve < entry.day <= last_day { owes_nothing(housemates, entry, traveler) }
  }
}

// Nor does a debt turn up later. On any day, before or after they're back, a chore from a day when
// someone wasn't home adds nothing to their share, wherever it is in the log.
pub proof fn no_debt_after_coming_back(
  housemates: [Person],
  log: [Entry],
  at: Int,
  rest: [Entry],
  traveler: Person,
  today: Day,
) {
  require every other in housemates { other.id != traveler.id or other == traveler }
  require 0 <= at < log.size and identical(rest, log.without(at))
  require not traveler.is_home(log[at].day)

  spec with_it = standing(housemates, log, traveler, today)
  spec without_it = standing(housemates, rest, traveler, today)
  claim with_it.share == without_it.share
  claim with_it.carried >= without_it.carried

  prove identical(log, log[..at] + [log[at]] + log[at + 1..])
  owes_nothing(housemates, log[at], traveler)
}

proof fn owes_nothing(housemates: [Person], entry: Entry, traveler: Person) {
  require every other in housemates { other.id != traveler.id or other == traveler }
  require not traveler.is_home(entry.day)
  claim amount_for(owed(housemates, entry), traveler.id) == 0
  claim amount_for(entry.earned(), traveler.id) >= 0
}

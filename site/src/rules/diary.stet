// One person's last six weeks, a day at a time.
import ./calendar { Day }
import ./entries { Entry }
import ./people { Person }
import ./points { Hundredths, amount_for }

pub const diary_days = 42

pub data DiaryDay { key day: Day, earned: Hundredths, is_home: Bool, is_recent: Bool }

pub fn diary_of(person: Person, log: [Entry], today: Day) -> List<DiaryDay> {
  first = today - diary_days + 1
  recent_from = person.recent_from(today)
  var days = List.filled_by(diary_days, i => DiaryDay {
    day: first + i,
    earned: 0,
    is_home: person.is_home(first + i),
    is_recent: first + i >= recent_from,
  })

  for entry in log {
    if first <= entry.day <= today {
      days[entry.day - first].earned += amount_for(entry.earned(), person.id)
    }
  }

  days
}

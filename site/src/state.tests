import ./kitchen { monday }
import ./rules/agenda { all_jobs }
import ./rules/diary { diary_of }
import ./rules/fixtures { ada, ben, small_house, wash }
import ./rules/offers { candidates, deal }
import ./rules/people { Trip }
import ./rules/ruts { all_ruts }
import ./rules/set_days { SetDays }

fn sample_backup() -> Text {
  var sample = small_house(monday)
  fortnightly = SetDays { weekdays: Set.of([1, 5]), weeks: 2, start: monday - 9 }
  sample.change_chore(Chore { ..sample.chore(wash), set_days: fortnightly })
  _ = sample.record(wash, [ada, ben], monday - 1)
  sample.change_person(ada, :add_trip(Trip { first: monday - 3, last: monday - 2 }))
  sample.change_person(ben, :move_out(monday))
  json.encode(Saved { house: sample })
}

// Each has one field under a wrong name, or one number changed to an extreme.
fn damaged_copies(text: Str) -> List<Text> {
  var copies = List<Text>()
  for at in 2..text.size {
    if text[at - 1] != ':' { continue }
    copies.push("{text[..at - 2]}x{text[at - 2..]}")

    var end = at
    while text[end].is_digit() { end += 1 }
    for number in [
      Int.min_value(),
      -719_528,
      -1,
      0,
      2_932_896,
      Int.max_value() - 2,
      Int.max_value() - 1,
      Int.max_value(),
    ] {
      if end > at { copies.push("{text[..at]}{number}{text[end..]}") }
    }
  }

  copies
}

test "a damaged backup is either refused, or gives a household that can be used" {
  restored = damaged_copies(sample_backup()).filter_map(text => read_backup(text))
  expect not restored.is_empty()
  for saved in restored {
    var used = copy saved.house
    expect not used.people.is_empty()
    for chore in saved.house.chores { _ = used.record(chore.id, [ada], monday) }
    _ = deal(all_jobs(used, monday), candidates(used, monday), all_ruts(used, monday))
    for person in used.people { _ = diary_of(person, used.log, monday) }
  }
}

// The browser's storage is read without a backup's extra checks.
test "a damaged save either can't be read, or still reads back after every tap" {
  opened = damaged_copies(sample_backup()).filter_map(text => json.try_decode<Saved>(text))
  expect not opened.is_empty()
  for saved in opened {
    var used = copy saved.house
    for chore in saved.house.chores {
      _ = used.record(chore.id, [ada], monday) catch Refusal(_) { continue }
      expect json.try_decode<Household>(json.encode(used)) == used
    }

    _ = deal(all_jobs(used, monday), candidates(used, monday), all_ruts(used, monday))
    for person in used.people { _ = diary_of(person, used.log, monday) }
  }
}

// A made-up household with some weeks behind it, so that a first visit has something to show.
import random
import ./agenda { all_jobs }
import ./calendar { Day }
import ./chores { Room }
import ./household { Household }
import ./offers { candidates, deal }
import ./people { PersonId, Trip }
import ./starter { new_household }

const days_lived = 40

const ada = PersonId(0)
const ben = PersonId(1)
const cleo = PersonId(2)
const dev = PersonId(3)

pub fn example_household(today: Day) -> Household {
  act_out(today) catch _ { panic("the example breaks a household's rules") }
}

fn act_out(today: Day) -> Household {
  var house = new_household(["Ada", "Ben", "Cleo", "Dev"], true, today - days_lived)
  house.change_person(dev, :add_trip(Trip { first: today - 16, last: today - 8 }))
  house.change_person(ben, :add_trip(Trip { first: today - 1, last: today + 2 }))

  var dice = random.new(1)
  for days_ago in reverse 1..=days_lived {
    day = today - days_ago
    for offer in deal(all_jobs(house, day), candidates(house, day), []) {
      chore = offer.job.chore
      offered = offer.to else continue
      if offer.job.due > day or days_ago <= days_forgotten(chore.room) { continue }
      _ = house.record(chore.id, who_does(chore.room, offered, dice.below(8) == 0), day)
    }
  }

  house
}

fn who_does(room: Room, offered: PersonId, ada_helps: Bool) -> List<PersonId> {
  if room == :bathroom { return [cleo] }
  if ada_helps and offered != ada { [ada, offered] } else { [offered] }
}

table days_forgotten(room: Room) -> Int {
  :hall     => 12
  :laundry  => 2
  :bathroom => 4
  else      => 0
}

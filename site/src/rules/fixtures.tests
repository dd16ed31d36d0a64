// A small household for the tests to share.
import ./calendar { Day }
import ./chores { Chore, ChoreId }
import ./household { Household }
import ./people { PersonId }

pub const ada = PersonId(0)
pub const ben = PersonId(1)
pub const cleo = PersonId(2)
pub const dev = PersonId(3)

pub fn four_housemates(moved_in: Day) -> Household {
  var house = Household()
  for name in ["Ada", "Ben", "Cleo", "Dev"] { house.move_in(name, moved_in) }
  house
}

pub const dishes = ChoreId(0)
pub const toilet = ChoreId(1)
pub const fold = ChoreId(2)
pub const wash = ChoreId(3)

// Nothing has been logged. The toilet is two days late, the dishes are due today, and the wash is
// due tomorrow and leads to folding.
pub fn small_house(today: Day) -> Household {
  var house = four_housemates(today - 100)

  house.add_chore(Chore {
    id: dishes,
    name: "Dishes",
    room: :kitchen,
    effort: 2,
    interval: 1,
    first_due: today,
  })

  house.add_chore(Chore {
    id: toilet,
    name: "Toilet",
    room: :bathroom,
    effort: 8,
    interval: 4,
    first_due: today - 2,
  })

  house.add_chore(Chore {
    id: fold,
    name: "Fold",
    room: :laundry,
    effort: 4,
    interval: 2,
    first_due: today,
  })

  house.add_chore(Chore {
    id: wash,
    name: "Wash",
    room: :laundry,
    effort: 1,
    interval: 5,
    first_due: today + 1,
    leads_to: Set.of([fold]),
  })

  house
}

pub const bath = ChoreId(0)

// Everyone has lived here for over a year. The only chore is Bath, which is due today.
pub fn bath_house(today: Day) -> Household {
  var house = four_housemates(today - 400)

  house.add_chore(Chore {
    id: bath,
    name: "Bath",
    room: :bathroom,
    effort: 5,
    interval: 10,
    first_due: today,
  })

  house
}

// The chores that most homes have, to start a household with.
import ./calendar { Day }
import ./chores { Chore, ChoreId, Effort, Interval, Room }
import ./household { Household }
import ./names { Name }

table Usual | label: Str             | room: Room | effort: Effort | interval: Interval {
  dishes    | "Wash up"              | :kitchen   | 3              | 1
  counters  | "Wipe the counters"    | :kitchen   | 1              | 2
  fridge    | "Clear out the fridge" | :kitchen   | 4              | 14
  vacuum    | "Vacuum"               | :living    | 4              | 7
  plants    | "Water the plants"     | :living    | 1              | 5
  toilet    | "Clean the toilet"     | :bathroom  | 4              | 5
  bath      | "Scrub the bath"       | :bathroom  | 5              | 10
  wash      | "Put a wash on"        | :laundry   | 2              | 3
  fold      | "Fold the washing"     | :laundry   | 3              | 3
  mop       | "Mop the hall"         | :hall      | 4              | 7
  post      | "Sort the post"        | :hall      | 1              | 7
  bins_out  | "Put the bins out"     | :outside   | 2              | 7
  bins_in   | "Bring the bins in"    | :outside   | 1              | 2
  lawn      | "Mow the lawn"         | :outside   | 7              | 14
}

fn Usual.leads_to(self) -> List<Usual> {
  match self {
    :wash => [:fold]
    :bins_out => [:bins_in]
    else => []
  }
}

pub fn new_household(names: [Name], has_usual_chores: Bool, today: Day) -> Household {
  var house = Household()
  for name in names { house.move_in(name, today) }
  if has_usual_chores {
    // A chore can only lead to one that's already there.
    for usual in Usual.all {
      house.add_chore(Chore { ..usual.chore(today), leads_to: Set() })
    }

    for usual in Usual.all { house.change_chore(usual.chore(today)) }
  }

  house
}

fn Usual.chore(self, today: Day) -> Chore {
  Chore {
    id: ChoreId(Int(self)),
    name: @label,
    room: @room,
    effort: @effort,
    interval: @interval,
    first_due: today + Int(self) % @interval,  // This keeps them from all falling due at once.
    leads_to: Set.of(@leads_to().map(next => ChoreId(Int(next)))),
  }
}

test "washing leads to folding" {
  house = new_household(["Ada"], true, 0)
  links = house.chores.flat_map(
    chore => chore.leads_to.map(next => "{chore.name}, {house.chore(next).name}")
  )
  expect links == ["Put a wash on, Fold the washing", "Put the bins out, Bring the bins in"]
}

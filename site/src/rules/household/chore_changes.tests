import ../fixtures { dishes, fold, small_house, wash }

test "follow-ons can't go round in a circle" {
  var house = small_house(0)
  circle = Chore { ..house.chore(fold), leads_to: Set.of([each(wash, fold)]) }
  expect house.change_chore(circle) fails Refusal.circular
}

test "a chore can't lead to one that doesn't exist" {
  var house = small_house(0)
  stray = Chore { ..house.chore(dishes), name: "Sweep", leads_to: Set.of([ChoreId(each(-1, 5))]) }
  expect house.add_chore(stray) fails Refusal.out_of_date
  expect house.change_chore(stray) fails Refusal.out_of_date
}

test "a retired chore is no part of a circle, and keeps its links when it's read back" {
  var house = small_house(0)
  house.retire_chore(wash)
  house.change_chore(Chore { ..house.chore(fold), leads_to: Set.of([wash]) })
  expect json.try_decode<Household>(json.encode(house)) == house
}

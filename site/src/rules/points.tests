const three = [PersonId(0), PersonId(1), PersonId(2)]

fn amounts(whole: Hundredths, turn: Int) -> List<Int> {
  divide(whole, three, turn).map(part => part.amount)
}

expect amounts(600, 0) == [200, 200, 200]
expect divide(500, [], 0).is_empty()

test "the odd hundredth goes to each person in turn" {
  expect amounts(100, 0) == [33, 33, 34]
  expect amounts(100, 1) == [33, 34, 33]
  expect amounts(100, 2) == [34, 33, 33]
}

test "someone who had no part gets nothing" {
  parts = divide(500, three, 0)
  expect three.map(person => amount_for(parts, person)) == [166, 167, 167]
  expect amount_for(parts, PersonId(3)) == 0
}

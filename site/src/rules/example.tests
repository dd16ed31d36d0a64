import ./jobs { Condition, room_condition }
import ./ruts { all_ruts }

test "the example has a room in each condition, a follow-on and one rut" {
  today = each(0, 20_877)
  house = example_household(today)
  listed = all_jobs(house, today)
  conditions = Room.all.map(room => room_condition(listed, room, today))
  expect Condition.all.all(condition => conditions.has(condition))
  expect listed.any(job => job.trigger is not none)
  expect all_ruts(house, today).map(rut => (rut.room, rut.person)) == [(:bathroom, cleo)]
}

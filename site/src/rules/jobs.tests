fn job(room: Room, interval: Interval, due: Day) -> Job {
  Job {
    chore: Chore { id: ChoreId(0), name: "Sweep", room, effort: 1, interval, first_due: 0 },
    due,
  }
}

test "pressure starts from nothing, and is measured in the chore's own intervals" {
  sweep = job(:hall, 4, 14)
  expect [9, 10, 11, 14, 18].map(day => sweep.pressure(day)) == [0, 0, 250, 1000, 2000]
  expect job(:kitchen, 1, 14).pressure(15) > job(:kitchen, 30, 14).pressure(20)
}

test "a job is neglected once it's more than a whole interval late" {
  sweep = job(:hall, 4, 14)
  conditions = [13, 14, 15, 18, 19].map(day => sweep.condition(day))
  expect conditions == [:fresh, :due, :slipping, :slipping, :neglected]
}

test "a room is as bad as its worst job, and one with no jobs is fresh" {
  jobs = [job(:hall, 4, 20), job(:hall, 1, 10), job(:hall, 4, 13), job(:kitchen, 4, 14)]
  expect room_condition(jobs, :hall, 14) == :neglected
  expect room_condition(jobs, :kitchen, 14) == :due
  expect room_condition(jobs, :laundry, 14) == :fresh
}

// Rules about what a household's changes do together. The page calls none of these. They're
// functions only because a lemma can't change a household.
part of household

// Removing a line and logging it again, under any names, leaves the same follow-ons waiting.
pub fn logging_again_keeps_follow_ons(
  house: Household,
  at: Size,
  doers: [PersonId],
  chore: ChoreId,
  today: Day,
) -> Bool {
  require at < house.log.size
  claim if succeeds { result }

  line = house.log[at]
  var after = copy house
  after.remove_entry(line)
  again = after.record(line.chore, doers, line.day)

  // It's another matter if it's now skipped, or the chore's follow-ons have been changed.
  if again.leads_to != line.leads_to { return true }
  proof follow_ons.logging_again_changes_nothing(house.log, at, again, after.log, chore, today)
  waiting(after.log, chore, today) == waiting(house.log, chore, today)
}

// Saving a line's form as it was opened is accepted, and changes nothing.
pub fn save_as_opened(house: Household, line: Entry) -> Household {
  require house.log.has(line)
  claim succeeds and identical(result, house)

  var after = copy house
  after.change_doers(line, house.ticked_doers(line, Set.of(line.doers)))
  after
}

const wash = ChoreId(0)
const fold = ChoreId(1)

fn washed(day: Day) -> Entry {
  Entry { id: day, chore: wash, day, doers: [], effort: 1, leads_to: Set.of([fold]) }
}

fn folded(day: Day) -> Entry { Entry { id: day, chore: fold, day, doers: [], effort: 1 } }

fn unfolded(entries: [Entry]) -> List<Day> { waiting(entries, fold, 9).map(it => it.since) }

test "each wash leads to one folding, even on the same day" {
  expect unfolded([]).is_empty()
  expect unfolded([washed(1), washed(1), washed(2)]) == [1, 1, 2]
}

test "folding settles the oldest wash" { expect unfolded([washed(1), washed(2), folded(3)]) == [2] }

test "folding with nothing waiting doesn't use up a later wash" {
  expect unfolded([folded(1), washed(2)]) == [2]
}

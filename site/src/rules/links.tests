test "a chain is followed to its end, whatever order the chores are in" {
  base = Chore {
    id: ChoreId(0),
    name: "Fold",
    room: :laundry,
    effort: 1,
    interval: 1,
    first_due: 0,
  }

  hang = Chore { ..base, id: ChoreId(1), leads_to: Set.of([base.id]) }
  wash = Chore { ..base, id: ChoreId(2), leads_to: Set.of([hang.id]) }
  all = each([base, hang, wash], [wash, hang, base])
  expect upstream(all, base.id) == [base.id, hang.id, wash.id]
  expect upstream(all, wash.id) == [wash.id]
}

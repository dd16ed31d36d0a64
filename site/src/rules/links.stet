// How one chore leads to another. A follow-on doesn't come up by the calendar, so chores that led
// round in a circle would never come up at all.
import ./chores { Chore, ChoreId }

pub spec fn has_a_circle(all: [Chore]) -> Bool {
  any group: List<ChoreId> { goes_round(all, group) }
}

// If each of a group leads to one of the group, following them has to go round in a circle.
spec fn goes_round(all: [Chore], group: [ChoreId]) -> Bool {
  not group.is_empty() and every id in group { leads_into(all, id, group) }
}

spec fn leads_into(all: [Chore], id: ChoreId, group: [ChoreId]) -> Bool {
  any chore in all {
    chore.id == id and not chore.is_retired and any next in group { chore.leads_to.has(next) }
  }
}

// A chore, and all those from which a chain of follow-ons reaches it. It can't lead to any of them.
pub fn upstream(all: [Chore], id: ChoreId) -> List<ChoreId> {
  claim is_upstream(result, all, id)

  var found: List<ChoreId> = [id]
  loop {
    invariant found.has(id)
    invariant every one in found { one == id or leads_into(all, one, found) }

    trigger = all.first_where(
      it => not it.is_retired and not found.has(it.id) and found.any(next => it.leads_to.has(next))
    ) else return found
    found.push(trigger.id)
  }
}

pub spec fn is_upstream(group: [ChoreId], all: [Chore], id: ChoreId) -> Bool {
  group.has(id)
    and every one in group { one == id or leads_into(all, one, group) }
    and every chore in all { group.has(chore.id) or not leads_into(all, chore.id, group) }
}

// Adding or changing a chore makes a circle exactly when it leads to one that's upstream of it.
pub proof fn circle_needs_a_link_back(
  before: [Chore],
  after: [Chore],
  chore: Chore,
  above: List<ChoreId>,
) {
  require not has_a_circle(before) and is_upstream(above, before, chore.id)
  require is_put_in(before, after, chore)

  spec links_back = not chore.is_retired and any next in above { chore.leads_to.has(next) }
  claim has_a_circle(after) == links_back

  if links_back {
    // Each of those upstream leads toward this chore, and it leads back to one of them.
    prove goes_round(after, above)
  } else {
    // No circle has a chore that isn't upstream, so none has this one, and so none is new.
    prove every group: List<ChoreId> { not goes_round(after, group) } by {
      prove not goes_round(before, group.filter(id => not above.has(id)))
      prove not goes_round(before, group)
    }
  }
}

// `after` has this chore, in place of any with its id, and otherwise the same as `before`.
pub spec fn is_put_in(before: [Chore], after: [Chore], chore: Chore) -> Bool {
  at = Int(chore.id)
  (every i in 0..before.size { Int(before[i].id) == i })
    and 0 <= at <= before.size
    and identical(
      after,
      if at == before.size { before + [chore] } else { before.with_item_at(at, chore) },
    )
}

pub spec fn are_links_sound(all: [Chore]) -> Bool {
  not has_a_circle(all) and every chore in all { leads_within(chore, all.size) }
}

pub spec fn leads_within(chore: Chore, count: Int) -> Bool {
  every next in chore.leads_to { 0 <= Int(next) < count }
}

// Drops each link that goes to no chore, or that closes a circle with those of earlier chores.
pub fn mend_links(all: [Chore]) -> List<Chore> {
  proved require every i in 0..all.size { Int(all[i].id) == i }
  claim are_links_sound(result) and result.size == all.size
  claim every i in 0..all.size {
    identical(result[i], Chore { ..all[i], leads_to: result[i].leads_to })
  }

  claim if are_links_sound(all) { identical(result, all) }

  var mended = List<Chore>()
  for at, chore in all {
    invariant mended.size == at and not has_a_circle(mended)
    invariant every one in mended { leads_within(one, all.size) }
    invariant if are_links_sound(all) { identical(mended, all[..at]) }

    above = upstream(mended, chore.id)
    var kept = chore
    kept.leads_to.retain(
      next => 0 <= Int(next) < all.size and (chore.is_retired or not above.has(next))
    )

    spec before = mended
    mended.push(kept)
    proof circle_needs_a_link_back(before, mended, mended[at], above)
    proof if are_links_sound(all) {
      fewer_make_no_circle(all, all[..at + 1])
      circle_needs_a_link_back(before, all[..at + 1], chore, above)
    }
  }

  mended
}

proof fn fewer_make_no_circle(all: [Chore], fewer: [Chore]) {
  require not has_a_circle(all)
  require every chore in fewer {
    chore.is_retired or any one in all { identical(one, chore) }
  }

  claim not has_a_circle(fewer)
}

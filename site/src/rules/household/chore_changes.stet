// Adds, changes and retires chores.
part of household

pub fn Household.next_chore_id(self) -> ChoreId { ChoreId(@chores.size) }

// The chore is given the next id, whichever it came with, since another tab may have taken that.
pub fn Household.add_chore(edit self, chore: Chore) -> ignorable ChoreId {
  spec wanted = Chore { ..chore, id: ChoreId(old @chores.size) }
  spec after = old @chores + [wanted]
  claim succeeds == (has_own_name(old @chores, wanted) and are_links_sound(after))
  claim if fails { identical(self, old self) }
  claim if succeeds { result == wanted.id and identical(@chores, after) }
  claim identical(self, Household { ..old self, chores: @chores })

  id = @next_chore_id()
  added = Chore { ..chore, id }
  @check_chore(added)
  @chores.push(added)
  id
}

pub fn Household.change_chore(edit self, chore: Chore) {
  spec index = Int(chore.id)
  claim succeeds
    == (0 <= index < @chores.size
      and not old @chores[index].is_retired
      and has_own_name(old @chores, chore)
      and are_links_sound((old @chores).with_item_at(index, chore)))
  claim if fails { identical(self, old self) }
  claim if succeeds { identical(@chores, (old @chores).with_item_at(index, chore)) }
  claim identical(self, Household { ..old self, chores: @chores })

  at = position(Int(chore.id), @chores.size)
  if @chores[at].is_retired { fail Refusal.out_of_date }
  @check_chore(chore)
  @chores[at] = chore
}

fn Household.check_chore(self, chore: Chore) {
  claim every after: List<Chore> {
    if is_put_in(@chores, after, chore) {
      succeeds == (has_own_name(@chores, chore) and are_links_sound(after))
    }
  }

  others = @active_chores().filter(other => other.id != chore.id)
  if others.any(other => is_same_name(other.name, chore.name)) { fail Refusal.name_taken }

  for next in chore.leads_to {
    if next != chore.id { _ = position(Int(next), @chores.size) }
  }

  above = upstream(@chores, chore.id)
  prove every after: List<Chore> {
    if is_put_in(@chores, after, chore) {
      links.has_a_circle(after)
        == (not chore.is_retired and above.any(id => chore.leads_to.has(id)))
    }
  } by {
    links.circle_needs_a_link_back(@chores, after, chore, above)
  }

  if not chore.is_retired and above.any(id => chore.leads_to.has(id)) { fail Refusal.circular }
}

spec fn has_own_name(all: [Chore], chore: Chore) -> Bool {
  every other in all {
    other.id == chore.id or other.is_retired or not is_same_name(other.name, chore.name)
  }
}

pub fn Household.retire_chore(edit self, id: ChoreId) {
  claim succeeds == (0 <= Int(id) < @chores.size)
  claim if fails { identical(self, old self) }
  claim if succeeds {
    identical(@chores, (old @chores).with_item_at(Int(id), Chore {
      ..old @chore(id),
      is_retired: true,
    }))
  }

  claim identical(self, Household { ..old self, chores: @chores })

  @chores[position(Int(id), @chores.size)].is_retired = true
}

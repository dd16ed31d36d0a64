// A box to tick for each person who may have done a chore.
import ../rules/people { Person, PersonId }
import ./marks { Face, tint }

pub view DoerPicker(listed: List<Person>, edit ticked: Set<PersonId>) {
  fn tick(person: Person, is_ticked: Bool) {
    if is_ticked { @ticked.add(person.id) } else { @ticked.swap_remove(person.id) }
  }

  <div class="doers" role="group" aria-label="Who did it?">
    for person in listed {
      has_left = person.moved_out is not none
      <label class="tint-{tint(person.id)}">
        <Face person={person}/>
        <span class="called">
          {person.name}
          if has_left { <small class="muted">"moved out"</small> }
        </span>
        <input
          type="checkbox"
          aria-label={if has_left { "{person.name}, moved out" } else { "{person.name}" }}
          checked={@ticked.has(person.id)}
          on.change={tick(person, checked)}
        />
      </label>
    }
  </div>
}

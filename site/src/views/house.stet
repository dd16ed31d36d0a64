// The house with its front taken off, so that one look shows which rooms are slipping.
import locale
import ../clock
import ../lists
import ../rules/chores { Room }
import ../rules/jobs { Condition, room_condition }
import ./filter { Filter }
import ./hold
import ./scenes { Scene }

fn condition_of(room: Room) -> Condition { room_condition(lists.jobs, room, clock.today) }

pub view House(edit chosen: Filter) {
  // The rooms can change at once, but the caption's height depends on its words.
  live listed = hold.list.suggestions.map(offer => offer.job)
  live slipping =
    Room.all.filter(room => room_condition(@listed, room, hold.top.today) is :slipping | :neglected)

  <figure class="panel">
    <div class="house">
      <div class="chimney"></div>
      <div class="roof"></div>
      <div class="walls"></div>
      for room in Room.all {
        condition = condition_of(room)
        <button
          class="plain room at-{room.name} is-{condition.name}"
          aria-label="{room.label}: {condition.label}"
          aria-pressed={@chosen == :room(room)}
          on.click={@chosen = @chosen.toggled(:room(room))}
        >
          <Scene room={room} condition={condition}/>
          <span class="label">
            <b>{room.label}</b><span class="condition">{condition.label}</span>
          </span>
        </button>
      }
    </div>
    <figcaption>
      if @slipping.is_empty() {
        "No room is slipping."
      } else {
        "Time to see to {locale.list(@slipping.map(room => "{room.in_a_sentence}"))}."
      }
    </figcaption>
  </figure>
}

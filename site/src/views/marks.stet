// The colors and icons by which people and rooms are known on every screen.
import avatar { Avatar }
import icons { Icon }
import ../rules/chores { Room }
import ../rules/people { Person, PersonId }

// style.css has a class for each, from tint-0 up.
const tint_count = 6

pub fn tint(person: PersonId) -> Int { Int(person) % tint_count }

pub view RoomIcon(room: Room) {
  <Icon
    name={match room {
      :kitchen => icons.cooking_pot
      :living => icons.sofa
      :bathroom => icons.bath
      :laundry => icons.washing_machine
      :hall => icons.door_open
      :outside => icons.trees
    }}
  />
}

pub view Face(person: Person) {
  <Avatar name={person.name} class="face tint-{tint(person.id)}" aria-hidden="true"/>
}

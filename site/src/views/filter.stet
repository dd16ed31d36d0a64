// Which jobs the list shows.
import ../rules/chores { Room }
import ../rules/offers { Offer }
import ../rules/people { PersonId }

pub type Filter = everything | room(Room) | person(id: PersonId, name: Text)

pub fn Filter.shows(self, offer: Offer) -> Bool {
  match self {
    :everything => true
    :room(room) => offer.job.chore.room == room
    :person(id, _) => offer.to == id
  }
}

pub fn Filter.heading(self) -> Text {
  match self {
    :everything => "To do"
    :room(room) => "To do: {room.label}"
    :person(_, name) => "To do: {name}"
  }
}

// A second tap on the same room or person shows everything again.
pub fn Filter.toggled(self, tapped: Filter) -> Filter {
  if self == tapped { :everything } else { tapped }
}

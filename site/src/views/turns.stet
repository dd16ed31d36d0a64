// Shows who has taken each room lately, and speaks up if it's always the same person.
import icons { Icon }
import locale
import ../clock
import ../lists
import ../rules/chores { Room }
import ../rules/household { Household }
import ../rules/offers { Candidate, relief_for }
import ../rules/ruts { Duty, Rut, Turn, recent_turns, turns_watched }
import ../state
import ../words
import ./marks { Face, RoomIcon, tint }

// This is none if nobody else is home.
pub fn relief_name(rut: Rut, house: Household, people_home: [Candidate]) -> Text? {
  house.person(try relief_for(rut, people_home)).name
}

fn in_a_sentence(duty: Duty, house: Household) -> Text {
  match duty {
    :room(room) => room.in_a_sentence
    :chore(id) => "“{house.chore(id).name}”"
  }
}

pub view RutNotice(rut: Rut, house: Household, people_home: [Candidate]) {
  <aside class="rut tint-{tint(rut.person)}">
    <Icon name={icons.repeat}/>
    <p>
      <b>"{house.person(rut.person).name} keeps getting {in_a_sentence(rut.duty, house)}:"</b>
      " {rut.taken} of the last {rut.out_of} turns."
      if relief_name(rut, house, people_home) is some(name) { " {name} could take the next." }
    </p>
  </aside>
}

pub view Turns() {
  <section>
    <hgroup>
      <h2>"Who gets which room"</h2>
      <p>
        "These are the last {turns_watched} days on which each room was worked on. Days when someone was home alone are left out."
      </p>
    </hgroup>
    <ul class="rooms">
      for room in Room.all { <RoomTurns room={room}/> }
    </ul>
  </section>
}

view RoomTurns(room: Room) {
  live turns = recent_turns(state.house, :room(room), clock.today)

  <li class="panel turns-{room.name}">
    <h3><RoomIcon room={room}/>{room.label}</h3>
    if @turns.is_empty() {
      <p class="muted">"Nobody has had a turn yet."</p>
    } else {
      <ol>
        for turn in @turns { <Takers turn={turn}/> }
      </ol>
    }
    for rut in lists.noticed_ruts if rut.room == room {
      <RutNotice rut={rut} house={state.house} people_home={lists.people_home}/>
    }
  </li>
}

view Takers(turn: Turn) {
  live takers = state.house.people.filter(person => turn.takers.has(person.id))

  <li class="turn">
    <span class="faces" role="img" aria-label={locale.list(@takers.map(person => "{person.name}"))}>
      for person in @takers { <Face person={person}/> }
    </span>
    <small>{words.date(turn.day, clock.today)}</small>
  </li>
}

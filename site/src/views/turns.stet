// Shows who has taken each room lately, and speaks up if it's always the same person.
import icons { Icon }
import locale
import ../clock
import ../lists { NoticedRut }
import ../rules/chores { Room }
import ../rules/ruts { Turn, recent_turns, turns_watched }
import ../state
import ../words
import ./marks { Face, RoomIcon, tint }

pub view RutNotice(noticed: NoticedRut) {
  <aside class="rut tint-{tint(noticed.rut.person)}">
    <Icon name={icons.repeat}/>
    <p>
      <b>"{noticed.person_name} keeps getting {noticed.duty_name}:"</b>
      " {noticed.rut.taken} of the last {noticed.rut.out_of} turns."
      if noticed.relief_name is some(name) { " {name} could take the next." }
    </p>
  </aside>
}

pub view Turns() {
  <section>
    <hgroup>
      <h2>"Who gets which room"</h2>
      <p>
        "These are the last {turns_watched} days on which each room was worked on. Days when someone was home alone are left out."
      </p>
    </hgroup>
    <ul class="rooms">
      for room in Room.all { <RoomTurns room={room}/> }
    </ul>
  </section>
}

view RoomTurns(room: Room) {
  live turns = recent_turns(state.house, :room(room), clock.today)

  <li class="panel turns-{room.name}">
    <h3><RoomIcon room={room}/>{room.label}</h3>
    if @turns.is_empty() {
      <p class="muted">"Nobody has had a turn yet."</p>
    } else {
      <ol>
        for turn in @turns { <Takers turn={turn}/> }
      </ol>
    }
    for noticed in lists.noticed_ruts if noticed.rut.room == room key noticed.rut.duty {
      <RutNotice noticed={noticed}/>
    }
  </li>
}

view Takers(turn: Turn) {
  live takers = state.house.people.filter(person => turn.takers.has(person.id))

  <li class="turn">
    <span class="faces" role="img" aria-label={locale.list(@takers.map(person => "{person.name}"))}>
      for person in @takers { <Face person={person}/> }
    </span>
    <small>{words.date(turn.day, clock.today)}</small>
  </li>
}

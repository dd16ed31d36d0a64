// The screen that the tablet shows all day.
import ../rules/chores { Room }
import ./board { Board }
import ./house { House }

pub view Today() {
  var room: Room? = none

  <div class="today">
    <div class="picture"><House chosen={edit @room}/></div>
    <Board room={edit @room}/>
  </div>
}

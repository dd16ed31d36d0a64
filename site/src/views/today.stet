// The screen that the tablet shows all day.
import ./board { Board }
import ./filter { Filter }
import ./hold
import ./house { House }
import ./housemates { Housemates }
import ./turns { RutNotice }

pub view Today() {
  var chosen = Filter.everything

  // The tablet is shared, so one person's filter mustn't hide jobs from the next to come by.
  task forget_filter {
    run while @chosen != :everything
    restart on @chosen

    await sleep(2m)
    @chosen = :everything
  }

  <div class="today">
    <div class="people"><Housemates chosen={edit @chosen}/></div>
    <div class="picture">
      <House chosen={edit @chosen}/>
      for noticed in hold.list.noticed_ruts key noticed.rut.duty {
        <RutNotice noticed={noticed}/>
      }
    </div>
    <div class="jobs"><Board chosen={edit @chosen}/></div>
  </div>
}

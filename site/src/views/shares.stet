// Compares each person's recent effort with their fair share.
import widgets/tooltips
import ../clock
import ../lists
import ../rules/diary { DiaryDay, diary_days, diary_of }
import ../rules/fairness { Standing }
import ../rules/people { Person, recent_days }
import ../rules/points { Hundredths }
import ../state
import ../words
import ./marks { Face, tint }

data Row { person: Person, standing: Standing, days: List<DiaryDay> }

fn percent(amount: Hundredths, most: Hundredths) -> Int {
  if most == 0 { 0 } else { amount * 100 / most }
}

pub view Shares() {
  live rows = state.house.residents().map(person => Row {
    person,
    standing: lists.standing(person),
    days: diary_of(person, state.house.log, clock.today),
  })

  // Every row is drawn to the same scales.
  live longest = @rows.map(row => max(row.standing.carried, row.standing.share)).max() else 0
  live busiest = @rows.flat_map(row => row.days.map(day => day.earned)).max() else 0

  <section>
    <hgroup>
      <h2>"Who has carried what"</h2>
      <p>
        "This covers each person's last {recent_days} days at home. For a newcomer, the days just before they moved in make up the number. A chore is owed equally by those who were home that day. One that follows another, as folding follows a wash, is only owed by those who were home on both days. So nobody owes anything for time away."
      </p>
    </hgroup>
    <div class="panel">
      <div class="legend">
        <p><span><i></i>"Carried"</span><span><i class="key-share"></i>"Fair share"</span></p>
        <p>
          <span>"The last {diary_days / 7} weeks:"</span>
          <span><i class="key-away"></i>"Not here"</span>
          <span><i class="key-old"></i>"Too old to count"</span>
        </p>
      </div>
      <ul>
        for row in @rows key row.person.id {
          <li class="tint-{tint(row.person.id)}">
            <div class="who">
              <Face person={row.person}/>
              <div>
                <h3>{row.person.name}</h3>
                <p class="balance">{words.balance(row.standing.balance())}</p>
              </div>
            </div>
            <Comparison standing={row.standing} most={@longest}/>
            <Diary days={row.days} most={@busiest}/>
          </li>
        }
      </ul>
    </div>
    <tooltips.Tooltips/>
  </section>
}

view Comparison(standing: Standing, most: Hundredths) {
  <div>
    <div class="track">
      <div class="carried" style.width="{percent(standing.carried, most)}%"></div>
      <div class="share" style.left="{percent(standing.share, most)}%"></div>
    </div>
    <p class="figures">
      <b>{words.in_points(standing.carried)}</b>
      " of a fair {words.amount(standing.share)}"
    </p>
  </div>
}

view Diary(days: List<DiaryDay>, most: Hundredths) {
  live worked = days.count(day => day.earned > 0)

  <div class="diary" role="img" aria-label="Did chores on {@worked} of the last {diary_days} days">
    for day in days {
      <div
        class="day"
        class.away={not day.is_home}
        class.old={not day.is_recent}
        data-tip="{words.day(day.day, clock.today)}: {words.in_points(day.earned)}"
      >
        if day.earned > 0 {
          <div class="earned" style.height="{percent(day.earned, most)}%"></div>
        }
      </div>
    }
  </div>
}

import icons { Icon }
import locale
import site
import time
import widgets/dialog
import widgets/tabs
import widgets/toasts
import ./asking
import ./replacing
import ./state
import ./views/backup { Backup }
import ./views/chore_list { ChoreList }
import ./views/history { History }
import ./views/hold
import ./views/notices { Notices }
import ./views/residents { Residents }
import ./views/shares { Shares }
import ./views/today { Today }
import ./views/touches
import ./views/turns { Turns }

// The built site works from any folder of any static host.
const config = site.Config { base: "./" }

// What can't be undone is only done after a yes, on every screen.
claim before state.retire_chore(_) { asking.is_sure returned true }

claim before state.change_person(_, change) {
  change is not :move_out(_) | :cancel_trip(_) or asking.is_sure returned true
}

// Nor can an edit retire a chore.
claim before state.change_chore(_, chore) { not chore.is_retired }

claim before state.replace_everything(_) {
  asking.is_sure returned true or state.has_saved_anything returned false
}

// No screen erases the household without going through the function that asks.
claim never uses state.replace_everything except [replacing.replace_household]

// A question that's asked any other way could outlive its household.
claim never uses dialog.confirm except [asking.is_sure]

table Screen | label: Str {
  today      | "Today"
  fair_share | "Fair share"
  log        | "Log"
  setup      | "Setup"
}

view Page() {
  var screen = Screen.today

  <div class="page" class.ignores-taps={touches.ignores_taps}>
    <header>
      <span class="logo"><Icon name={icons.house_heart}/></span>
      <div class="titles">
        <h1>"Who Did the Chores"</h1>
        <p>{locale.date(time.Date.from_day_number(hold.top.today), :full)}</p>
      </div>
      <tabs.Tabs
        id="screens"
        aria-label="Screens"
        items={Screen.all}
        selected={@screen}
        on.select={@screen = value}
      >
        view label(tab) { {tab.label} }
      </tabs.Tabs>
    </header>
    <Notices/>
    // Forms and filters hold ids, so they go when the household is replaced.
    <main key={state.numbering(:people_and_chores)}>
      <tabs.Panel id="screens" class="screen">
        match @screen {
          :today => <Today/>
          :fair_share => {
            <Shares/>
            <Turns/>
          }
          :log => <History/>
          :setup => {
            <Residents/>
            <ChoreList/>
            <Backup/>
          }
        }
      </tabs.Panel>
    </main>
    <toasts.ToastList/>
    <dialog.ConfirmDialog/>
  </div>
}

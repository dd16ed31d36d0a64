// What the page tests share. Their clock starts on Monday, March 1, 2027.
import json
import test_tabs { BoundingBox, BrowserTab, css, open_blank_tab, open_tab, role, wait }
import ./rules/calendar { Day }
import ./rules/fixtures { small_house }
import ./rules/household { Household }
import ./state { Saved }

pub const monday: Day = 20_878

pub fn february(day: Int) -> Int { monday - 29 + day }

pub fn open_with(house: Household) -> BrowserTab {
  tab = open_tab("/")
  tab.store(:unsent, "household", json.encode(Saved { house }))
  tab.reload()
  tab
}

pub fn open_small_house() -> BrowserTab { open_with(small_house(monday)) }

pub fn open_touch_screen(house: Household, width: Int, height: Int) -> BrowserTab {
  tab = open_blank_tab()
  tab.add_touch_screen()
  tab.resize(width, height)
  tab.visit("/")
  tab.store(:unsent, "household", json.encode(Saved { house }))
  tab.reload()
  tab
}

pub fn go_to(tab: BrowserTab, screen: Str) { tab.click(role(:tab, screen)) }

// Each step is a control's label, so a path can pass through a screen by its name.
pub fn click_all(tab: BrowserTab, steps: [Str]) {
  for step in steps { tab.click(step) }
}

// Picks a follow-on in the chore form that's open.
pub fn lead_to(tab: BrowserTab, chore: Str) {
  tab.type("Leads to", chore)
  tab.click(role(:option, chore))
}

// Puts a finger on the middle of a spot on the screen, whatever is there by now.
pub fn touch_spot(tab: BrowserTab, spot: BoundingBox) {
  whole = tab.bounding_box(css("html"))
  (x, y) = (spot.x + spot.width / 2.0, spot.y + spot.height / 2.0)
  tab.finger_down(css("html"), x - whole.x, y - whole.y)
}

pub fn tap_spot(tab: BrowserTab, spot: BoundingBox) {
  touch_spot(tab, spot)
  tab.finger_up()
}

// Taps a name, and waits for the list to move on.
pub fn tap_name(tab: BrowserTab, label: Str) {
  tab.click(label)
  wait(2s)
}

pub fn choose_file(tab: BrowserTab, contents: [u8]) {
  tab.add_file("backup.json", "application/json", contents)
  go_to(tab, "Setup")
  tab.type(css("input[type=file]"), "backup.json")
}

pub fn saved_text(tab: BrowserTab) -> Text { tab.stored(:unsent, "household") else "" }

// The log in a save or a backup, with each line worded as its button is.
pub fn lines_in(text: Str) -> List<Text> {
  house = json.decode<Saved>(text).house
  house.log.map(line => {
    names = line.doers.map(id => "{house.person(id).name}")
    "{names.join(" and ")} did {house.chore(line.chore).name}"
  })
}

pub fn saved_lines(tab: BrowserTab) -> List<Text> { lines_in(saved_text(tab)) }

pub fn to_do(tab: BrowserTab) -> List<Text> { tab.texts(css(".now h3")) }

pub fn column(tab: BrowserTab, number: Int) -> List<Text> {
  tab.texts(css("tbody tr > :nth-child({number})"))
}

// Each resident's fair share, as its screen gives it.
pub fn shares(tab: BrowserTab) -> List<Text> {
  go_to(tab, "Fair share")
  figures = tab.texts(css(".figures"))
  go_to(tab, "Today")
  figures.map(text => Text(text.cut_last(' ').1 else panic("no share in {text}")))
}

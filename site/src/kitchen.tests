// What the page tests share. Their clock starts on Monday, March 1, 2027.
import json
import test_tabs { BoundingBox, BrowserTab, TestFile, css, open_blank_tab, open_tab, role, wait }
import ./rules/calendar { Day }
import ./rules/fixtures { small_house }
import ./rules/household { Household }
import ./state { Saved }

pub const monday: Day = 20_878

pub fn february(day: Int) -> Int { monday - 29 + day }

// A household as the page saves it, and as a backup has it.
pub fn as_saved(house: Household, edition: Str = "", is_example: Bool = false) -> Text {
  json.encode(Saved { house, edition, is_example })
}

// Saves this as another tab would, or clears the storage if it's none. A tab that's asleep doesn't
// hear of it.
pub fn store(tab: BrowserTab, text: Str?, is_heard: Bool = true) {
  tab.store(:unsent, "household", text, is_heard: is_heard)
}

// Opens the page afresh, with this as what's saved.
pub fn reload_with(tab: BrowserTab, text: Str) {
  store(tab, text)
  tab.reload()
}

pub fn open_saved(text: Str) -> BrowserTab {
  tab = open_tab("/")
  reload_with(tab, text)
  tab
}

pub fn open_with(house: Household) -> BrowserTab { open_saved(as_saved(house)) }

pub fn open_small_house() -> BrowserTab { open_with(small_house(monday)) }

pub fn open_touch_screen(house: Household, width: Int, height: Int) -> BrowserTab {
  tab = open_blank_tab()
  tab.add_touch_screen()
  tab.resize(width, height)
  tab.visit("/")
  reload_with(tab, as_saved(house))
  tab
}

pub fn go_to(tab: BrowserTab, screen: Str) { tab.click(role(:tab, screen)) }

// Each step is a control's label, so a path can pass through a screen by its name.
pub fn click_all(tab: BrowserTab, steps: [Str]) {
  for step in steps { tab.click(step) }
}

// Picks a follow-on in the chore form that's open.
pub fn lead_to(tab: BrowserTab, chore: Str) {
  tab.type("Leads to", chore)
  tab.click(role(:option, chore))
}

// Puts a finger on the middle of a spot on the screen, whatever is there by now.
pub fn touch_spot(tab: BrowserTab, spot: BoundingBox) {
  whole = tab.bounding_box(css("html"))
  (x, y) = (spot.x + spot.width / 2.0, spot.y + spot.height / 2.0)
  tab.finger_down(css("html"), x - whole.x, y - whole.y)
}

pub fn tap_spot(tab: BrowserTab, spot: BoundingBox) {
  touch_spot(tab, spot)
  tab.finger_up()
}

// Taps a name, and waits for the list to move on.
pub fn tap_name(tab: BrowserTab, label: Str) {
  tab.click(label)
  wait(2s)
}

pub fn log_earlier(tab: BrowserTab, chore: Str, who: Str, day: Str) {
  click_all(tab, ["More ways to log {chore}", who])
  tab.type("When", day)
  tab.click("Log it")
}

// Fills in the form for a new household that's open, and sends it.
pub fn move_in(tab: BrowserTab, names: [Str]) {
  for i, name in names { tab.type("Housemate {i + 1}", name) }
  tab.click("Move in")
}

// If anything has been saved, this stops at the question.
pub fn start_household(tab: BrowserTab, names: [Str]) {
  click_all(tab, ["Setup", "Start a new household"])
  move_in(tab, names)
}

pub fn start_over(tab: BrowserTab, names: [Str]) {
  start_household(tab, names)
  tab.click("Replace")
}

pub fn download_backup(tab: BrowserTab) -> TestFile {
  click_all(tab, ["Setup", "Download a backup"])
  tab.downloads().last() else panic("nothing was downloaded")
}

pub fn choose_file(tab: BrowserTab, contents: [u8]) {
  tab.add_file("backup.json", "application/json", contents)
  go_to(tab, "Setup")
  tab.type(css("input[type=file]"), "backup.json")
}

// This is laid out as the first version saved it. Wash leads to Fold, which leads to `after_fold`.
pub fn old_backup(after_fold: Str = "", log: Str = "") -> Text {
  """
    \{"house": \{
      "people": [\{"id": 0, "name": "Ada", "moved_in": 20800}, \{"id": 1, "name": "Ben", "moved_in": 20800}],
      "chores": [
        \{"id": 0, "name": "Wash", "room": "laundry", "effort": 1, "interval": 5, "first_due": 20878, "leads_to": [1]},
        \{"id": 1, "name": "Fold", "room": "laundry", "effort": 4, "interval": 2, "first_due": 20878, "leads_to": [{after_fold}]}
      ],
      "log": [{log}],
      "next_entry": 9
    }, "is_example": false}
    """
}

pub fn saved_text(tab: BrowserTab) -> Text { tab.stored(:unsent, "household") else "" }

// The log in a save or a backup, with each line worded as its button is.
pub fn lines_in(text: Str) -> List<Text> {
  house = json.decode<Saved>(text).house
  house.log.map(line => {
    names = line.doers.map(id => "{house.person(id).name}")
    "{names.join(" and ")} did {house.chore(line.chore).name}"
  })
}

pub fn saved_lines(tab: BrowserTab) -> List<Text> { lines_in(saved_text(tab)) }

pub fn to_do(tab: BrowserTab) -> List<Text> { tab.texts(css(".now h3")) }

// When each of a chore's cards says that it's due.
pub fn due(tab: BrowserTab, chore: Str) -> List<Text> {
  (names, dues) = (tab.texts(css(".job h3")), tab.texts(css(".job strong")))
  List.filled_by(names.size, i => i).filter(i => names[i] == chore).map(i => dues[i])
}

pub fn column(tab: BrowserTab, number: Int) -> List<Text> {
  tab.texts(css("tbody tr > :nth-child({number})"))
}

// Each resident's fair share, as its screen gives it.
pub fn shares(tab: BrowserTab) -> List<Text> {
  go_to(tab, "Fair share")
  figures = tab.texts(css(".figures"))
  go_to(tab, "Today")
  figures.map(text => Text(text.cut_last(' ').1 else panic("no share in {text}")))
}

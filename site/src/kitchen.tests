// What the page tests share. Their clock starts on Monday, March 1, 2027.
import json
import test_tabs { BrowserTab, css, open_tab, wait }
import ./rules/calendar { Day }
import ./rules/fixtures { small_house }
import ./rules/household { Household }
import ./state { Saved }

pub const monday: Day = 20_878

pub fn february(day: Int) -> Int { monday - 29 + day }

pub fn open_with(house: Household) -> BrowserTab {
  tab = open_tab("/")
  tab.store(:unsent, "household", json.encode(Saved { house }))
  tab.reload()
  tab
}

pub fn open_small_house() -> BrowserTab { open_with(small_house(monday)) }

// Taps a name, and waits for the list to move on.
pub fn tap_name(tab: BrowserTab, label: Str) {
  tab.click(label)
  wait(2s)
}

pub fn choose_file(tab: BrowserTab, contents: [u8]) {
  tab.add_file("backup.json", "application/json", contents)
  tab.click("Setup")
  tab.type(css("input[type=file]"), "backup.json")
}

pub fn saved_text(tab: BrowserTab) -> Text { tab.stored(:unsent, "household") else "" }

pub fn to_do(tab: BrowserTab) -> List<Text> { tab.texts(css(".now h3")) }

pub fn column(tab: BrowserTab, number: Int) -> List<Text> {
  tab.texts(css("tbody tr > :nth-child({number})"))
}

// Each resident's fair share, as its screen gives it.
pub fn shares(tab: BrowserTab) -> List<Text> {
  tab.click("Fair share")
  figures = tab.texts(css(".figures"))
  tab.click(css("[role=tab]", text: "Today"))
  figures.map(text => Text(text.cut_last(' ').1 else panic("no share in {text}")))
}

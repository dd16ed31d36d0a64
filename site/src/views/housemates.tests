import test_tabs { css, wait }
import ../kitchen { as_saved, monday, open_small_house, open_with, store, tap_name, to_do }
import ../rules/chores { Chore }
import ../rules/names { Name }
import ../rules/starter { new_household }

with test_tabs

test "each tile says how its person stands, and what they should take next" {
  tab = open_small_house()
  expect tab.texts(css(".balance")) == ["Level", "Level", "Level", "Level"]
  expect tab.texts(css(".next"))
    == ["Next: Toilet", "Next: Dishes", "Feet up for now", "Feet up for now"]

  tap_name(tab, "Ada did Toilet")
  expect tab.texts(css(".balance")) == ["6 ahead", "2 behind", "2 behind", "2 behind"]
  expect tab.texts(css(".next"))[..2] == ["Feet up for now", "Next: Dishes"]
}

test "tapping a tile shows that person's jobs, until they've walked away" {
  tab = open_small_house()
  tab.click(css(".tile.tint-1 .who"))
  expect tab.is_visible("To do: Ben") and to_do(tab) == ["Dishes"]
  wait(2m)
  expect to_do(tab) == ["Toilet", "Dishes"]
}

test "on an upright tablet a tile has each of the usual chores in full, and To do stays put" {
  set_time_limit(120s)
  names: List<Name> = ["Ada", "Ben", "Cleo", "Dev"]
  tab = open_with(new_household(names, false, monday))
  tab.resize(768, 1024)
  to_do_starts = tab.bounding_box(css(".now")).y

  for chore in new_household(names, true, monday).chores {
    var house = new_household(names, false, monday)
    house.add_chore(Chore { ..chore, first_due: monday, leads_to: Set() })
    store(tab, as_saved(house))
    expect not tab.overflows_horizontally(css(".next", text: "Next: {chore.name}"))
    expect tab.bounding_box(css(".now")).y == to_do_starts
  }
}

import test_tabs { css, wait }
import ../kitchen { open_small_house, tap_name, to_do }

with test_tabs

test "each tile says how its person stands, and what they should take next" {
  tab = open_small_house()
  expect tab.texts(css(".balance")) == ["Level", "Level", "Level", "Level"]
  expect tab.texts(css(".next"))
    == ["Next: Toilet", "Next: Dishes", "Feet up for now", "Feet up for now"]

  tap_name(tab, "Ada did Toilet")
  expect tab.texts(css(".balance")) == ["6 ahead", "2 behind", "2 behind", "2 behind"]
  expect tab.texts(css(".next"))[..2] == ["Feet up for now", "Next: Dishes"]
}

test "tapping a tile shows that person's jobs, until they've walked away" {
  tab = open_small_house()
  tab.click(css(".tile.tint-1 .who"))
  expect tab.is_visible("To do: Ben") and to_do(tab) == ["Dishes"]
  wait(2m)
  expect to_do(tab) == ["Toilet", "Dishes"]
}

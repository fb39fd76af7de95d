import test_tabs { css }
import ./playing { burst, load, open_game }
import ./rules/players

with test_tabs

test "the notebook counts the sleepers by the year of their chance, and the rest by reason" {
  set_time_limit(120s)
  tab = open_game()
  expect tab.count(css(".counts")) == 0
  tab.type("Burst", "100")
  burst(tab)
  expect tab.texts(css(".census dd"))[1] == "20"
  expect tab.texts(css(".counts :is(dt, dd)")) == [
    "Asleep with a chance", "7 in year 3", "6 in year 4", "1 in year 5",
    "Asleep with none", "3 poor soil", "3 shade",
  ]

  load(tab, players.uphill_until(4, 3, :light, 100))
  expect tab.texts(css(".census dd"))[1] == "70"
  expect tab.texts(css(".counts dd"))
    == ["4 in year 6", "1 in year 8", "37 poor soil", "23 shade", "3 too cold", "2 too warm"]

  load(tab, players.uphill_until(12, 9999, :light, 40))
  expect tab.texts(css(".census dd"))[1] == "237"
  expect tab.texts(css(".counts :is(dt, dd)"))
    == ["Asleep with none", "63 poor soil", "8 shade", "160 too warm", "6 no room"]
}

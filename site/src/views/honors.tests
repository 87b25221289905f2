import test_tabs { css }
import ../opening { open_game, skip_season }
import ../rules/game { Game }
import ../rules/samples { finish_year, level_league, rate }

with test_tabs

test "a third title is celebrated as a dynasty, and goes on the wall" {
  var league = level_league()
  for id in 0..3 { rate(edit league, id, 99, age: 20) }
  var game = Game(league)
  for _ in 0..2 { finish_year(edit game) }
  tab = open_game(game)
  expect tab.texts(css("#dynasty")) == ["2 of 3 titles in 5 years"]

  skip_season(tab)
  expect tab.has_text(css("dialog"), "It took you 3 years and 0 trades.")
  tab.click("See how you built it")
  expect tab.texts(css("#dynasty")) == ["Built in Year 3"]
  expect tab.texts(css(".pennants li")) == ["Year 1 Puddleby", "Year 2 Puddleby", "Year 3 Puddleby"]
  expect tab.attribute(css(".featured polyline"), "points") == "0,10 14.2,10 28.5,10"
}

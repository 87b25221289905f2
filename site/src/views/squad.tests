import test_tabs { css, open_tab }
import ../page_steps { open_game }
import ../rules/game { Game }
import ../rules/samples { rate, star_league }

with test_tabs

test "the squad shows each wage, and where strength and wages are heading" {
  var league = star_league()
  rate(edit league, 0, 80, age: 30)
  rate(edit league, 1, 66, age: 22)
  league.players[1].past = [55, 61]
  tab = open_game(Game(league))
  tab.click("Squad")
  expect tab.texts(css("tbody tr:has(button) > *"))[8..] == [
    "Player 0", "Awning Starter", "30", "80", "", "£28k", "Retires", "Release",
    "Player 1", "Twirler Starter", "22", "+5 66", "", "£5k", "£17k", "Release",
  ]
  expect tab.texts(css(".outlook dd")) == ["74.8", "64.0", "64.9", "£76k", "£60k", "£110k"]
  expect tab.texts(css("#strength, #wages")) == ["74.8 1st of 8", "£76k of £110k"]
  expect tab.attribute(css("[aria-label^='Rated 66'] .so-far"), "points") == "5,25.5 20,22.5 35,20"
}

test "a release is confirmed first, and outlasts a reload" {
  tab = open_game(Game(star_league()))
  tab.click("Squad")
  tab.click("Release Player 2")
  expect tab.has_text(css("dialog"), "You can take them back until this window closes")
  tab.click("Cancel")
  expect tab.texts(css("#wages")) == ["£77k of £110k"]
  tab.click("Release Player 2")
  tab.click("Let them go")
  tab.reload()
  expect tab.texts(css("#wages")) == ["£34k of £110k"]
}

test "a release isn't carried over into a league that another tab has started" {
  set_time_limit(2m)
  tab = open_game(Game(star_league()))
  for label in ["Squad", "Release Player 2"] { tab.click(label) }
  other = open_tab("/")
  for label in ["New league", "Start over"] { other.click(label) }
  wages = other.texts(css("#wages"))
  tab.click("Let them go")
  expect other.texts(css("#wages")) == wages
  expect tab.is_visible("The game has moved on, so Player 2 wasn’t released.")
}

test "the manager is told if another tab shuts the window before a release" {
  set_time_limit(2m)
  tab = open_game(Game(star_league()))
  for label in ["Squad", "Release Player 2"] { tab.click(label) }
  open_tab("/").click("Start the season")
  tab.click("Let them go")
  expect tab.texts(css("#wages")) == ["£77k of £110k"]
  expect tab.is_visible("The game has moved on, so Player 2 wasn’t released.")
}

import test_tabs { css, open_tab, wait }
import ./page_steps { open_game, open_saved }
import ./rules/samples { finish_season, twice_traded }

with test_tabs

test "a new manager is welcomed, and can read the rules" {
  tab = open_tab("/")
  expect tab.texts(css(".welcome b"))[1] == tab.texts(css(".holdings strong"))[0]
  tab.click("How to play")
  expect tab.has_text(css("dialog"), "within £110k")
  expect tab.has_text(css("dialog"), "top 1, 2 or 3 protected")
  expect tab.has_text(css("dialog"), "whom you’ve released until that window closes")
  tab.click("Got it")
  for label in ["Start the season", "Trades"] { tab.click(label) }
  expect tab.count(css(".welcome")) == 0
  expect tab.has_text(css(".speech"), "The window is shut.")
  expect tab.count(css(".holdings button:disabled")) == 16
}

test "a new league is confirmed first, and stops the match that was on" {
  tab = open_game(twice_traded())
  for label in ["Start the season", "New league", "Cancel"] { tab.click(label) }
  expect tab.texts(css("#date")) == ["Year 1 · First half"]
  for label in ["New league", "Start over"] { tab.click(label) }
  wait(1s)
  expect tab.texts(css("#date")) == ["Year 1 · Preseason"] and tab.count(css(".welcome")) == 1
  tab.click("Start the season")
  expect tab.texts(css(".score")) == ["0 – 0"]
}

test "a save that can't be read is reported" {
  tab = open_saved("not a game")
  expect tab.is_visible("Your saved game couldn’t be read, so this is a new one.")
}

test "random clicking breaks nothing" {
  set_time_limit(3m)
  var game = twice_traded()
  if each(false, true) { finish_season(edit game) }
  tab = open_game(game)
  tab.set_frame_rate(4)
  tab.run_random_steps(80)
}

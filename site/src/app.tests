import json
import test_tabs { BrowserTab, css, open_tab, wait }
import ./page_steps { choose, open_game, open_saved, protect }
import ./rules/samples {
  finish_season, finish_year, first_league_after, first_league_without, get_under_the_limit,
  own_pick_for_fitz, play_to_round, uma_for_mizzle_2, twice_traded,
}
import ./screens { Screen }

with test_tabs

test "a new manager is welcomed, and can read the rules" {
  tab = open_tab("/")
  expect tab.texts(css(".welcome b"))[1] == tab.texts(css(".holdings strong"))[0]
  tab.click("How to play")
  expect tab.has_text(css("dialog"), "within £110k")
  expect tab.has_text(css("dialog"), "top 1, 2 or 3 protected")
  expect tab.has_text(css("dialog"), "whom you’ve released until that window closes")
  tab.click("Got it")
  for label in ["Start the season", "Trades"] { tab.click(label) }
  expect tab.count(css(".welcome")) == 0
  expect tab.has_text(css(".speech"), "The window is shut.")
  expect tab.count(css(".holdings button:disabled")) == 16
}

test "a new league is confirmed first, and stops the match that was on" {
  tab = open_game(twice_traded())
  for label in ["Start the season", "New league", "Cancel"] { tab.click(label) }
  expect tab.texts(css("#date")) == ["Year 1 · First half"]
  for label in ["New league", "Start over"] { tab.click(label) }
  wait(1s)
  expect tab.texts(css("#date")) == ["Year 1 · Preseason"] and tab.count(css(".welcome")) == 1
  tab.click("Start the season")
  expect tab.texts(css(".score")) == ["0 – 0"]
}

test "a save that can't be read is reported" {
  tab = open_saved("not a game")
  expect tab.is_visible("Your saved game couldn’t be read, so this is a new one.")
}

// Neither the page nor the row of tabs scrolls sideways, and no label in the toolbar is cut off.
fn expect_to_fit(tab: BrowserTab, width: Int) {
  for part in ["html", ".bar .gold", "[role=tablist]"] {
    expect not tab.overflows_horizontally(css(part))
  }

  boxes = tab.bounding_boxes(css(".bar :is([role=tab], #date, .gold)"))
  expect boxes.size == 7 and boxes.all(it => 0.0 <= it.x and it.x + it.width <= F64(width))
  expect boxes.all(one => boxes.all(other => one == other or not one.overlaps(other)))

  // The offers scroll in a row of their own, but each can be seen whole.
  if tab.count(css(".offers")) > 0 {
    row = tab.bounding_box(css(".offers"))
    expect tab.bounding_boxes(css(".offer")).all(it => it.width <= row.width)
  }
}

test "at the first deadline, the gold button and the tabs fit a narrow phone" {
  set_time_limit(2m)
  tab = open_tab("/")
  tab.resize(320, 800)
  for label in ["Start the season", "Skip to the deadline"] { tab.click(label) }
  expect tab.is_visible("Play the second half")
  for screen in Screen.all {
    tab.click(screen.title)
    expect_to_fit(tab, 320)
  }
}

test "from 320px up, every screen fits in every phase, early in a career and late" {
  set_time_limit(3m)

  // The 15th step of a year is its final.
  (year, steps) =
    each((1, 0), (1, 3), (1, 7), (1, 10), (1, 14), (1, 15), (30, 0), (30, 7), (30, 15), (100, 7))
  var game = twice_traded()
  for _ in 1..year { finish_year(edit game) }
  if steps > 0 { get_under_the_limit(edit game) }
  play_to_round(edit game, steps)
  expect game.league.year == year and game.league.season.rounds.size == min(steps, 14)
  tab = open_game(game)
  for screen in Screen.all {
    tab.click(screen.title)
    for width in [320, 360, 414, 480, 600, 768] {
      tab.resize(width, 800)
      expect_to_fit(tab, width)
    }
  }
}

test "every screen fits a phone" {
  set_time_limit(2m)
  var game = twice_traded()
  finish_year(edit game)
  if each(false, true) { finish_season(edit game) }
  tab = open_game(game)
  tab.resize(375, 800)
  for screen in ["Trades", "Squad", "Season", "Picks", "History"] {
    tab.click(screen)
    expect not tab.overflows_horizontally(css("html"))
  }
}

test "so does each that shows protection" {
  set_time_limit(2m)
  var game = first_league_after([own_pick_for_fitz(:top_1), uma_for_mizzle_2(:top_1)])
  is_settled = each(false, true)
  if is_settled { finish_season(edit game) }
  tab = open_game(game)
  tab.resize(375, 800)
  if not is_settled {
    for name in ["Mizzle’s Year 2 pick", "Galeport’s Year 1 pick"] { choose(tab, name) }
    protect(tab, "Galeport’s Year 1 pick", "Top 3 protected")
  }

  for screen in ["Trades", "Picks", "History"] {
    tab.click(screen)
    expect not tab.overflows_horizontally(css("html"))
  }
}

test "so does the list of releases, which takes a tap" {
  set_time_limit(2m)
  tab = open_saved(json.encode(first_league_without(["Lulu Misty"])), on_a_phone: true)
  tab.tap("Squad")
  expect not tab.overflows_horizontally(css("html"))
  tab.resize(320, 800)
  expect tab.bounding_boxes(css("#released, #released button")).all(it => it.x + it.width <= 320.0)
  tab.tap("Take back Lulu Misty")
  expect tab.texts(css("#wages")) == ["£90k of £110k"]
}

test "random clicking breaks nothing" {
  set_time_limit(3m)
  var game = twice_traded()
  if each(false, true) { finish_season(edit game) }
  tab = open_game(game)
  tab.set_frame_rate(4)
  tab.run_random_steps(80)
}

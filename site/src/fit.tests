// Every screen fits a window from 320px wide. The tests differ only in what's on the page.
import json
import test_tabs { BrowserTab, css, open_tab }
import ./page_steps { choose, open_game, open_saved, protect }
import ./rules/samples {
  finish_season, finish_year, first_league_after, first_league_without, get_under_the_limit,
  own_pick_for_fitz, play_to_round, twice_traded, uma_for_mizzle_2,
}
import ./screens { Screen }

with test_tabs

fn expect_to_fit(tab: BrowserTab, width: Int) {
  tab.resize(width, 800)

  // Neither the page nor the row of tabs scrolls sideways, and the gold button's label is whole.
  for part in ["html", ".bar .gold", "[role=tablist]"] {
    expect not tab.overflows_horizontally(css(part))
  }

  // The toolbar's parts, and any list of releases, are inside the window.
  toolbar = ".bar :is([role=tab], #date, .gold)"
  expect tab.bounding_boxes(css("{toolbar}, #released, #released button"))
    .all(it => 0.0 <= it.x and it.x + it.width <= F64(width))

  // No part of the toolbar is missing, or covers another.
  boxes = tab.bounding_boxes(css(toolbar))
  expect boxes.size == 7
  expect boxes.all(one => boxes.all(other => one == other or not one.overlaps(other)))

  // The offers scroll in a row of their own, but each can be seen whole.
  if tab.count(css(".offers")) > 0 {
    row = tab.bounding_box(css(".offers"))
    expect tab.bounding_boxes(css(".offer")).all(it => it.width <= row.width)
  }
}

fn expect_every_screen_to_fit(tab: BrowserTab) {
  for screen in Screen.all {
    tab.click(screen.title)
    for width in [320, 360, 375, 414, 480, 600, 768] { expect_to_fit(tab, width) }
  }
}

test "every screen fits in every phase, early in a career and late" {
  set_time_limit(3m)

  // The 15th step of a year is its final.
  (year, steps) = each(
    (1, 0),
    (1, 3),
    (1, 7),
    (1, 10),
    (1, 14),
    (1, 15),
    (2, 0),
    (2, 15),
    (30, 0),
    (30, 7),
    (30, 15),
    (100, 7),
  )
  var game = twice_traded()
  for _ in 1..year { finish_year(edit game) }
  if steps > 0 { get_under_the_limit(edit game) }
  play_to_round(edit game, steps)
  expect game.league.year == year and game.league.season.rounds.size == min(steps, 14)
  expect_every_screen_to_fit(open_game(game))
}

test "every screen fits once the first league has been played to its deadline on a narrow phone" {
  set_time_limit(2m)
  tab = open_tab("/")
  tab.resize(320, 800)
  for label in ["Start the season", "Skip to the deadline"] { tab.click(label) }
  expect tab.is_visible("Play the second half")
  expect_every_screen_to_fit(tab)
}

test "every screen fits with protected picks, before and after they're settled" {
  set_time_limit(2m)
  var game = first_league_after([own_pick_for_fitz(:top_1), uma_for_mizzle_2(:top_1)])
  is_settled = each(false, true)
  if is_settled { finish_season(edit game) }
  tab = open_game(game)
  tab.resize(375, 800)
  if not is_settled {
    for name in ["Mizzle’s Year 2 pick", "Galeport’s Year 1 pick"] { choose(tab, name) }
    protect(tab, "Galeport’s Year 1 pick", "Top 3 protected")
  }

  expect_every_screen_to_fit(tab)
}

test "every screen fits a touch screen with a release listed, and a tap takes it back" {
  set_time_limit(2m)
  tab = open_saved(json.encode(first_league_without(["Lulu Misty"])), on_a_phone: true)
  expect_every_screen_to_fit(tab)
  tab.resize(320, 800)
  for label in ["Squad", "Take back Lulu Misty"] { tab.tap(label) }
  expect tab.texts(css("#wages")) == ["£90k of £110k"]
}

import json
import test_tabs { css, open_tab, wait }
import ../page_steps {
  figures, listed, open_game, put_up_and_expect_a_deal, release, worth_on_cards,
}
import ../rules/game { Game }
import ../rules/league { League }
import ../rules/samples {
  finish_year, first_league_without, ned_for_xan_and_hugo, own_pick_for_squalls, own_pick_for_vic,
  play_to_round,
}
import ../rules/trade { Trade }

with test_tabs

test "a player who's taken back brings back the strength, the wages, the pick's worth and the cards" {
  set_time_limit(2m)
  tab = open_tab("/")
  release(tab, "Lulu Misty")
  expect figures(tab) == ["60.2", "£48k"] and tab.is_visible("Released this window")
  expect tab.texts(css("#released tbody tr:has(button) > *"))
    == ["Lulu Misty", "Flicker", "25", "89", "£42k", "Take back"]
  tab.click("Trades")
  expect worth_on_cards(tab, "You give", ["Puddleby’s Year 1 pick"]) == 129

  for label in ["Squad", "Take back Lulu Misty"] { tab.click(label) }
  expect figures(tab) == ["74.9", "£90k"] and not tab.is_visible("Released this window")
  tab.click("Trades")
  expect worth_on_cards(tab, "You give", ["Puddleby’s Year 1 pick"]) == 28
  expect tab.texts(css(".offer strong")) == ["Mizzle", "Squall", "Thunderby"]
  expect tab.texts(css(".offer .totals")) == [
    "Worth after the trade: you give 111, you get 136",
    "Worth after the trade: you give 79, you get 91",
    "Worth after the trade: you give 103, you get 105",
  ]
}

test "the list of releases is earliest first, outlasts a reload, and ends with the window" {
  set_time_limit(2m)
  tab = open_tab("/")
  for name in ["Uma Park", "Enzo Silva"] { release(tab, name) }
  tab.reload()
  tab.click("Squad")
  expect figures(tab) == ["66.7", "£62k"] and listed(tab) == ["Uma Park", "Enzo Silva"]
  tab.click("Take back Uma Park")
  expect figures(tab) == ["74.2", "£82k"]
  release(tab, "Uma Park")
  expect listed(tab) == ["Enzo Silva", "Uma Park"]

  wait(1s)
  for label in ["Take back Uma Park", "Start the season", "Squad"] { tab.click(label) }
  expect tab.count(css("#released")) == 0
  for label in ["Season", "Skip to the deadline", "Squad"] { tab.click(label) }
  expect tab.texts(css("#date")) == ["Year 1 · Trade deadline"]
  expect tab.count(css("#released")) == 0 and not tab.is_visible("Enzo Silva")
}

test "the whole squad can be released, and taken back in another order" {
  set_time_limit(2m)
  tab = open_tab("/")
  squad: List<Text> = ["Dev Gamp", "Uma Park", "Lulu Misty", "Ned Pluvia", "Enzo Silva"]
  for name in squad { release(tab, name) }
  expect figures(tab) == ["40.0", "£0k"] and listed(tab) == squad
  expect tab.is_visible("You have no players, so volunteers will take the court.")
  expect tab.texts(css("#released tbody tr:has(button) > *"))[12..18]
    == ["Lulu Misty", "Flicker", "25", "89", "£42k", "Take back"]

  for name in ["Lulu Misty", "Enzo Silva", "Dev Gamp", "Ned Pluvia", "Uma Park"] {
    wait(1s)
    tab.click("Take back {name}")
  }

  expect figures(tab) == ["74.9", "£90k"]
  expect tab.stored(:local, "career") == json.encode(Game(League(3)))
}

test "a thread on the wall carries on once its player is taken back" {
  set_time_limit(2m)
  tab = open_tab("/")
  tab.click(css(".offer:first-child"))
  for label in ["Make the trade", "History"] { tab.click(label) }
  wall = tab.texts(css(".note"))
  release(tab, "Juno Tempest")
  tab.click("History")
  expect tab.has_text(css(".note", showing: "Juno Tempest"), "Released in Year 1")
  for label in ["Squad", "Take back Juno Tempest", "History"] { tab.click(label) }
  expect tab.has_text(css(".note", showing: "Juno Tempest"), "Still there, rated 72 at 21")
  expect tab.texts(css(".note")) == wall
}

test "a trade that was made after the release stands" {
  set_time_limit(2m)
  tab = open_game(first_league_without(["Enzo Silva"]))
  put_up_and_expect_a_deal(tab, :galeport, ["Uma Park", "Xan Oilskin"])
  expect tab.count(css("#lost-take-backs")) == 0
  for label in ["Make the trade", "History"] { tab.click(label) }
  expect figures(tab) == ["73.9", "£81k"]
  pinned = tab.texts(css("#trade-1"))
  for label in ["Squad", "Take back Enzo Silva"] { tab.click(label) }
  expect figures(tab) == ["74.6", "£89k"] and tab.is_enabled("Release Xan Oilskin")
  tab.click("History")
  expect tab.texts(css("#trade-1")) == pinned and pinned.size == 1
}

test "neither a retirement nor a rival's release is listed" {
  set_time_limit(2m)
  var game = Game(League(3))
  for _ in 0..each(1, 3) { finish_year(edit game) }
  tab = open_game(game)
  tab.click("Squad")
  expect not game.departures.is_empty() and tab.count(css("#released")) == 0
}

test "a manager over the limit can swap one release for another, and the news forgets the first" {
  set_time_limit(2m)
  var game = Game(League(3))
  for _ in 1..8 { finish_year(edit game) }
  tab = open_game(game)
  before = tab.screen()
  expect figures(tab)[1] == "£115k" and tab.is_disabled("Start the season")
  release(tab, "Pip Costa")
  tab.click("Trades")
  expect figures(tab)[1] == "£97k" and tab.is_visible("Puddleby has released Pip Costa.")
  for label in ["Squad", "Take back Pip Costa", "Trades"] { tab.click(label) }
  expect tab.screen() == before and tab.is_disabled("Start the season")
  release(tab, "Dev Gamp")
  expect figures(tab)[1] == "£110k" and tab.is_enabled("Start the season")
}

test "the list of releases goes when another tab closes the window" {
  set_time_limit(2m)
  tab = open_tab("/")
  release(tab, "Enzo Silva")
  expect listed(tab) == ["Enzo Silva"]
  open_tab("/").click("Start the season")
  expect tab.count(css("#released")) == 0 and figures(tab)[1] == "£82k"
}

test "a tab that hasn't heard that the game has moved on takes nobody back, and says why" {
  set_time_limit(2m)
  var game = first_league_without(["Enzo Silva"])
  tab = open_game(game)
  tab.click("Squad")
  (round, reason) = each((1, "The window has closed."), (7, "The game has moved on."))
  play_to_round(edit game, round)
  tab.store(:local, "career", json.encode(game), is_heard: false)
  tab.click("Take back Enzo Silva")
  expect tab.is_visible("Enzo Silva can’t be taken back. {reason}")
  expect tab.stored(:local, "career") == json.encode(game) and figures(tab)[1] == "£82k"
}

test "a take-back in each of two tabs at once keeps both" {
  set_time_limit(2m)
  tab = open_game(first_league_without(["Uma Park", "Enzo Silva"]))
  tab.click("Squad")
  tab.store(:local, "career", json.encode(first_league_without(["Enzo Silva"])), is_heard: false)
  tab.click("Take back Enzo Silva")
  expect tab.stored(:local, "career") == json.encode(Game(League(3)))
}

test "a double click takes back just one player" {
  set_time_limit(2m)
  tab = open_game(first_league_without(["Uma Park", "Enzo Silva", "Ned Pluvia"]))
  tab.click("Squad")
  tab.double_click("Take back Enzo Silva")
  expect listed(tab) == ["Uma Park", "Ned Pluvia"]
}

pub const against_plan =
  "Your trade with Squall wouldn’t have improved its plan if they had stayed."

pub const too_cheap = "Your trade with Squall wouldn’t have met its price if they had stayed."

test "the page says why a trade stands in the way of a take-back, and nothing changes" {
  set_time_limit(2m)
  (name, trade, reason) = each<(Text, Trade, Text)>(
    (
      "Enzo Silva",
      ned_for_xan_and_hugo(),
      "You’ve traded in this window, and it would put you £1k over the wage limit.",
    ),
    ("Lulu Misty", own_pick_for_squalls(), against_plan),
    ("Lulu Misty", own_pick_for_vic(), too_cheap),
  )
  var game = first_league_without([name])
  game.make_trade(trade)
  tab = open_game(game)
  saved = tab.stored(:local, "career")
  for label in ["Squad", "Take back {name}"] { tab.click(label) }
  expect tab.is_visible("{name} can’t be taken back. {reason}")
  expect listed(tab) == [name] and tab.stored(:local, "career") == saved
}

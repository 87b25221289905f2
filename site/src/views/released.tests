import json
import test_tabs { BrowserTab, css, open_blank_tab, open_tab, wait }
import ../opening { choose, open_game, release }
import ../rules/game { Game }
import ../rules/league { League }
import ../rules/samples {
  finish_year, first_league_without, ned_for_xan_and_hugo, own_pick_for_squalls, own_pick_for_vic,
  play_to_round,
}
import ../rules/trade { Trade }

with test_tabs

fn listed(tab: BrowserTab) -> List<Text> { tab.texts(css("#released .club-name")) }

fn figures(tab: BrowserTab) -> List<Text> {
  tab.texts(css("#strength, #wages")).map(text => Text(text.cut(' ').0))
}

fn own_pick(tab: BrowserTab) -> Text {
  tab.click("Trades")
  tab.texts(css("[aria-label='You give'] .ticket"))[0]
}

test "a player who's taken back brings back the strength, the wages, the pick's worth and the cards" {
  set_time_limit(2m)
  tab = open_tab("/")
  release(tab, "Lulu Misty")
  expect figures(tab) == ["60.2", "£48k"] and tab.is_visible("Released this window")
  expect tab.texts(css("#released tbody tr:has(button) > *"))
    == ["Lulu Misty", "Flicker", "25", "89", "£42k", "Take back"]
  expect own_pick(tab).words().list().has("129")

  for label in ["Squad", "Take back Lulu Misty"] { tab.click(label) }
  expect figures(tab) == ["74.9", "£90k"] and not tab.is_visible("Released this window")
  expect own_pick(tab).words().list().has("28")
  expect tab.texts(css(".offer strong")) == ["Mizzle", "Squall", "Thunderby"]
  expect tab.texts(css(".offer .totals")) == [
    "Worth after the trade: you give 111, you get 136",
    "Worth after the trade: you give 79, you get 91",
    "Worth after the trade: you give 103, you get 105",
  ]
}

test "the list is earliest first, outlasts a reload, and ends with the window" {
  set_time_limit(2m)
  tab = open_tab("/")
  for name in ["Uma Park", "Enzo Silva"] { release(tab, name) }
  tab.reload()
  tab.click("Squad")
  expect figures(tab) == ["66.7", "£62k"] and listed(tab) == ["Uma Park", "Enzo Silva"]
  tab.click("Take back Uma Park")
  expect figures(tab) == ["74.2", "£82k"]
  release(tab, "Uma Park")
  expect listed(tab) == ["Enzo Silva", "Uma Park"]

  wait(1s)
  for label in ["Take back Uma Park", "Start the season", "Squad"] { tab.click(label) }
  expect tab.count(css("#released")) == 0
  for label in ["Season", "Skip to the deadline", "Squad"] { tab.click(label) }
  expect tab.texts(css("#date")) == ["Year 1 · Trade deadline"]
  expect tab.count(css("#released")) == 0 and not tab.is_visible("Enzo Silva")
}

test "a thread on the wall carries on once its player is taken back" {
  set_time_limit(2m)
  tab = open_tab("/")
  tab.click(css(".offer:first-child"))
  for label in ["Make the trade", "History"] { tab.click(label) }
  wall = tab.texts(css(".note"))
  release(tab, "Juno Tempest")
  tab.click("History")
  expect tab.has_text(css(".note", showing: "Juno Tempest"), "Released in Year 1")
  for label in ["Squad", "Take back Juno Tempest", "History"] { tab.click(label) }
  expect tab.has_text(css(".note", showing: "Juno Tempest"), "Still there, rated 72 at 21")
  expect tab.texts(css(".note")) == wall
}

test "a trade that was made after the release stands" {
  set_time_limit(2m)
  tab = open_game(first_league_without(["Enzo Silva"]))
  for name in ["Uma Park", "Xan Oilskin"] { choose(tab, name) }
  for label in ["Make the trade", "History"] { tab.click(label) }
  expect figures(tab) == ["73.9", "£81k"]
  pinned = tab.texts(css("#trade-1"))
  for label in ["Squad", "Take back Enzo Silva"] { tab.click(label) }
  expect figures(tab) == ["74.6", "£89k"] and tab.is_enabled("Release Xan Oilskin")
  tab.click("History")
  expect tab.texts(css("#trade-1")) == pinned and pinned.size == 1
}

test "neither a retirement nor a rival's release is listed" {
  set_time_limit(2m)
  var game = Game(League(3))
  for _ in 0..each(1, 3) { finish_year(edit game) }
  tab = open_game(game)
  tab.click("Squad")
  expect not game.departures.is_empty() and tab.count(css("#released")) == 0
}

test "a manager who's over the limit can choose someone else, and the news forgets the first" {
  set_time_limit(2m)
  var game = Game(League(3))
  for _ in 1..8 { finish_year(edit game) }
  tab = open_game(game)
  before = tab.screen()
  expect figures(tab)[1] == "£115k" and tab.is_disabled("Start the season")
  release(tab, "Pip Costa")
  tab.click("Trades")
  expect figures(tab)[1] == "£97k" and tab.is_visible("Puddleby has released Pip Costa.")
  for label in ["Squad", "Take back Pip Costa", "Trades"] { tab.click(label) }
  expect tab.screen() == before and tab.is_disabled("Start the season")
  release(tab, "Dev Gamp")
  expect figures(tab)[1] == "£110k" and tab.is_enabled("Start the season")
}

test "a window that another tab has closed is closed in this one" {
  set_time_limit(2m)
  tab = open_tab("/")
  release(tab, "Enzo Silva")
  expect listed(tab) == ["Enzo Silva"]
  open_tab("/").click("Start the season")
  expect tab.count(css("#released")) == 0 and figures(tab)[1] == "£82k"
}

test "a tab that hasn't heard that the game has moved on takes nobody back, and says why" {
  set_time_limit(2m)
  var game = first_league_without(["Enzo Silva"])
  tab = open_game(game)
  tab.click("Squad")
  (round, reason) = each((1, "The window has closed."), (7, "The game has moved on."))
  play_to_round(edit game, round)
  tab.store(:local, "career", json.encode(game), is_heard: false)
  tab.click("Take back Enzo Silva")
  expect tab.is_visible("Enzo Silva can’t be taken back. {reason}")
  expect tab.stored(:local, "career") == json.encode(game) and figures(tab)[1] == "£82k"
}

test "a take-back in each of two tabs at once keeps both" {
  set_time_limit(2m)
  tab = open_game(first_league_without(["Uma Park", "Enzo Silva"]))
  tab.click("Squad")
  tab.store(:local, "career", json.encode(first_league_without(["Enzo Silva"])), is_heard: false)
  tab.click("Take back Enzo Silva")
  expect tab.stored(:local, "career") == json.encode(Game(League(3)))
}

test "a double click takes back just one player" {
  set_time_limit(2m)
  tab = open_game(first_league_without(["Uma Park", "Enzo Silva", "Ned Pluvia"]))
  tab.click("Squad")
  tab.double_click("Take back Enzo Silva")
  expect listed(tab) == ["Uma Park", "Ned Pluvia"]
}

const too_cheap = "Your trade with Squall wouldn’t have met its price if they had stayed."

test "the page says why a trade stands in the way, and nothing changes" {
  set_time_limit(2m)
  (name, trade, reason) = each<(Text, Trade, Text)>(
    (
      "Enzo Silva",
      ned_for_xan_and_hugo(),
      "You’ve traded in this window, and it would put you £1k over the wage limit.",
    ),
    (
      "Lulu Misty",
      own_pick_for_squalls(),
      "Your trade with Squall wouldn’t have improved its plan if they had stayed.",
    ),
    ("Lulu Misty", own_pick_for_vic(), too_cheap),
  )
  var game = first_league_without([name])
  game.make_trade(trade)
  tab = open_game(game)
  saved = tab.stored(:local, "career")
  for label in ["Squad", "Take back {name}"] { tab.click(label) }
  expect tab.is_visible("{name} can’t be taken back. {reason}")
  expect listed(tab) == [name] and tab.stored(:local, "career") == saved
}

// This was saved while a take-back ignored the price. Lulu Misty and Enzo Silva have been released,
// and the Year 1 pick traded for Milo Nimbus.
const save_before_prices: [u8] = embed "../old_saves/after_milos_trade.json"

test "those who are listed in an old save are held to the rival's price" {
  set_time_limit(2m)
  tab = open_blank_tab()
  tab.store(:local, "career", save_before_prices.utf8_lossy())
  tab.visit("/")
  for label in ["Squad", "Take back Lulu Misty"] { tab.click(label) }
  expect tab.is_visible("Lulu Misty can’t be taken back. {too_cheap}")
  expect figures(tab) == ["60.9", "£45k"]
  tab.click("Take back Enzo Silva")
  expect listed(tab) == ["Lulu Misty"] and figures(tab)[1] == "£53k"
  tab.reload()
  for label in ["Squad", "Take back Lulu Misty"] { tab.click(label) }
  expect tab.is_visible("Lulu Misty can’t be taken back. {too_cheap}")
  expect listed(tab) == ["Lulu Misty"] and figures(tab)[1] == "£53k"
}

const old_save: [u8] = embed "../old_saves/after_enzos_release.json"

test "an old save opens with nobody listed, and a new release there can be taken back" {
  set_time_limit(2m)
  tab = open_blank_tab()
  tab.store(:local, "career", old_save.utf8_lossy())
  tab.visit("/")
  tab.click("Squad")
  expect figures(tab) == ["74.2", "£82k"]
  expect tab.count(css("#released")) == 0 and not tab.is_visible("Enzo Silva")
  release(tab, "Ned Pluvia")
  expect listed(tab) == ["Ned Pluvia"]
  tab.click("Take back Ned Pluvia")
  expect figures(tab) == ["74.2", "£82k"] and tab.is_enabled("Release Ned Pluvia")
}

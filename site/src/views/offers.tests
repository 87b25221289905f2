import test_tabs { css, open_tab }
import ../opening { choose, open_game }
import ../rules/game { Game }
import ../rules/samples { athlete, level_league, rate, star_league }

with test_tabs

test "each offer on the first screen is a trade that goes through as it's written" {
  tab = open_tab("/")
  offer = ".offer:nth-child({each(1, 2, 3)})"
  caller = tab.texts(css("{offer} strong"))[0]
  named = tab.texts(css("{offer} b"))
  tab.click(css(offer))
  expect tab.texts(css(".holdings [aria-pressed=true] strong")).sorted() == named.sorted()
  tab.click("Make the trade")
  expect tab.is_visible("Trade made with {caller}.")
  expect tab.texts(css("[aria-label='You get'] strong")).has(named[0])
  expect not tab.texts(css(".offer strong")).has(caller)
}

test "haggling fills in the other side of a trade" {
  tab = open_game(Game(star_league()))
  choose(tab, "Player 2")
  tab.click("Haggle for me")
  expect tab.count(css("[aria-label='You get'] [aria-pressed=true]")) == 2
  expect tab.is_enabled("Make the trade")
}

test "haggling says so when it finds nothing, until the trade is changed" {
  var league = level_league()
  rate(edit league, 12, 90)
  tab = open_game(Game(league))
  choose(tab, "Player 12")
  tab.click("Haggle for me")
  expect tab.has_text(css("#verdict"), "No small addition") and tab.is_disabled("Make the trade")
  choose(tab, "Player 2")
  expect not tab.has_text(css("#verdict"), "No small addition")
}

test "the weakest club offers its pick for the star" {
  tab = open_game(Game(star_league()))
  lines = tab.texts(css(".offer:first-child .lines > :first-child"))
  expect lines == ["Player 2 Flicker 90, age 24", "Galeport’s Year 1 pick 1st for now"]
}

test "haggling no longer says that it's hopeless once a release has made room" {
  set_time_limit(2m)
  var league = star_league()
  for id in [0, 1] { rate(edit league, id, 99) }
  league.players.push(athlete(3, :awning, 24, 99))
  tab = open_game(Game(league))
  choose(tab, "Player 2")
  tab.click("Haggle for me")
  expect tab.has_text(css("#verdict"), "No small addition")

  tab.click("Squad")
  for id in [0, 3] {
    for label in ["Release Player {id}", "Let them go"] { tab.click(label) }
  }

  tab.click("Trades")
  expect not tab.has_text(css("#verdict"), "No small addition")
  tab.click("Haggle for me")
  expect tab.is_enabled("Make the trade")
}

test "the first cards are the three that leave the manager best off, with their totals" {
  tab = open_tab("/")
  expect tab.texts(css(".offer strong")) == ["Mizzle", "Squall", "Thunderby"]
  expect tab.texts(css(".totals")) == [
    "Worth after the trade: you give 111, you get 136",
    "Worth after the trade: you give 79, you get 91",
    "Worth after the trade: you give 103, you get 105",
  ]
}

test "when every offer is a bad one, three are still shown, and ties go by town" {
  game = Game(star_league())
  expect game.offers().map(offer => market.balance(game.league, offer))
    == [-62, -72, -72, -72, -72, -72, -72]
  expect open_game(game).texts(css(".offer strong")) == ["Galeport", "Dewhurst", "Fogmouth"]
}

import test_tabs { css }
import ../page_steps { open_game }
import ../rules/samples { finish_year, level_league, rate, star_league }
import ../rules/trade { Trade }

test "the summer's raises and retirements are reported until the season starts" with test_tabs {
  var league = level_league()
  rate(edit league, 0, 60, age: 30)
  rate(edit league, 1, 99, age: 22)
  rate(edit league, 10, 60, age: 30)
  var game = Game(league)
  finish_year(edit game)
  tab = open_game(game)
  expect tab.texts(css(".news li")).filter(line => not line.contains("has sent")) == [
    "Player 1’s rookie deal is over, and you now pay £60k.",
    "Player 0 of Puddleby has retired.",
  ]
  for label in ["Start the season", "Trades"] { tab.click(label) }
  expect tab.count(css(".news")) == 0
}

test "a trade between rivals is reported the right way round" {
  var league = star_league()
  league.plans[2] = :grow
  rate(edit league, 12, 62, age: 20)
  rate(edit league, 22, 88, age: 29)
  var game = Game(league)
  game.make_trade(Trade {
    proposer: :galeport,
    partner: :mizzle,
    gives: [:player(12)],
    gets: [:player(22)],
  })

  expect headlines(game) == ["Mizzle has sent Player 22 to Galeport for Player 12."]
}

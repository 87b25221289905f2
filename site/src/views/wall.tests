import test_tabs { css, open_tab }
import ../opening { open_game }
import ../rules/game { Game }
import ../rules/league { League }
import ../rules/samples { finish_season, finish_year, twice_traded }
import ./words { ordinal }

with test_tabs

test "a trade is traced through the next one to the newcomer that it became" {
  var game = twice_traded()
  finish_season(edit game)
  position = game.league.season.draft_position(:galeport)
  wins = game.league.season.wins(:mizzle) + if game.seasons[0].champion == :mizzle { 1 } else { 0 }
  finish_year(edit game)
  newcomer = game.selections[position - 1].prospect

  tab = open_game(game)
  tab.click("History")
  expect tab.texts(css("article h3")) == ["Trade 2 Year 1, preseason", "Trade 1 Year 1, preseason"]
  expect tab.texts(css("#trade-1 h4")) == ["Puddleby got 0 wins", "Mizzle got {wins} wins"]
  expect tab.texts(css("#trade-1 strong"))
    == ["Player 22", "Galeport’s Year 1 pick", newcomer.name, "Player 2"]
  expect tab.texts(css("#trade-1 .note small"))[..5] == [
    "Flicker · 0 wins, best rating 70",
    "Sent on in trade 2",
    "Looked 1st, landed {ordinal(position)}",
    "{newcomer.role.title} · 0 wins, best rating {newcomer.rating}",
    "Still there, rated {newcomer.rating} at 20",
  ]
  tab.click("Then trade 2 brought")
  expect tab.texts(css("#trade-1 strong")) == ["Player 22", "Player 2"]
}

test "trades between rivals show only when they're asked for" {
  var game = Game(League(3))
  finish_year(edit game)
  tab = open_game(game)
  tab.click("History")
  expect tab.count(css("article")) == 0 and tab.count(css(".nothing")) == 1
  tab.click("Rivals’ trades too")
  expect tab.count(css("article")) == game.deals.size and game.deals.size > 0
}

test "each player's note gives their role" {
  tab = open_tab("/")
  tab.click(css(".offer strong", text: "Mizzle"))
  for label in ["Make the trade", "History"] { tab.click(label) }
  expect tab.texts(css(".note:not(.pick)")) == [
    "Juno Tempest Awning · 0 wins, best rating 72 Still there, rated 72 at 21",
    "Lulu Misty Flicker · 0 wins, best rating 89 Still there, rated 89 at 25",
    "Uma Park Twirler · 0 wins, best rating 73 Still there, rated 73 at 27",
  ]
}

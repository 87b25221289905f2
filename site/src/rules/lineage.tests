import ./samples { finish_season, finish_year, rate, star_league, twice_traded }
import ./trade { Trade }

const bought = Pick { year: 1, origin: :galeport }

// Puddleby has sold its star to Galeport for a pick, and Mizzle is hoarding picks.
fn after_star_sale() -> Game {
  var league = star_league()
  rate(edit league, 2, 90, age: 29)
  rate(edit league, 22, 52)
  league.players[2].wins = 100
  league.plans[2] = :hoard
  var game = Game(league)
  game.make_trade(Trade {
    proposer: :puddleby,
    partner: :galeport,
    gives: [:player(2)],
    gets: [:pick(bought)],
  })

  game
}

test "a pick waits, and then becomes the newcomer who was chosen with it" {
  var game = after_star_sale()
  story = PickStory { pick: bought, forecast: 2, selection: none, traded_in: none }
  expect threads(game, game.deals[0], :puddleby) == [Thread { pick: story }]

  finish_year(edit game)
  thread = threads(game, game.deals[0], :puddleby)[0]
  selection = game.selections.first_where(it => it.turn.pick == bought)
  expect thread.pick == PickStory { ..story, selection }
  expect thread.spell?.last.name == selection?.prospect.name and thread.spell?.ending == :kept
}

test "a player is credited only with wins since the trade, and is followed to retirement" {
  var game = after_star_sale()
  finish_season(edit game)
  titles = if game.seasons[0].champion == :galeport { 1 } else { 0 }
  spell = threads(game, game.deals[0], :galeport)[0].spell else panic("no spell")
  expect (spell.wins(), spell.titles()) == (game.league.season.wins(:galeport) + titles, titles)

  for _ in 0..2 { finish_year(edit game) }
  ended = threads(game, game.deals[0], :galeport)[0].spell else panic("no spell")
  expect ended.ending == :left(:retired, 2) and ended.best_rating() == 90 > ended.last.rating
}

test "a pick that's traded on leads to the next trade, and its newcomer counts for the last owner" {
  var game = after_star_sale()
  game.make_trade(Trade {
    proposer: :puddleby,
    partner: :mizzle,
    gives: [:pick(bought)],
    gets: [:player(22)],
  })

  finish_year(edit game)
  thread = threads(game, game.deals[0], :puddleby)[0]
  expect thread.next_deal() == 2 and thread.spell is none

  // At the deadline, Mizzle sells it back to Galeport along with a player.
  expect threads(game, game.deals[1], :mizzle)[0].next_deal() == 3
  expect threads(game, game.deals[2], :galeport)[1].spell?.first.club == :galeport
}

test "a player who is traded on stops adding to the first trade" {
  var game = twice_traded()
  finish_season(edit game)
  thread = threads(game, game.deals[0], :puddleby)[0]
  expect thread.next_deal() == 2 and thread.spell?.wins() == 0
  expect threads(game, game.deals[1], :galeport)[0].spell?.wins() == game.league.player(22)?.wins
  expect game.league.player(22)?.wins != 0
}

import ./market
import ./samples {
  bought_back_and_pledged, finish_season, finish_year, play_to_round, protecting, rate, star_league,
  twice_traded,
}
import ./trade { Trade }

const bought = Pick { year: 1, origin: :galeport }

// Puddleby has sold its star to Galeport for a pick, and Mizzle is hoarding picks.
fn after_star_sale() -> Game {
  var league = star_league()
  rate(edit league, 2, 90, age: 29)
  rate(edit league, 22, 52)
  league.players[2].wins = 100
  league.plans[2] = :hoard
  var game = Game(league)
  game.make_trade(Trade {
    proposer: :puddleby,
    partner: :galeport,
    gives: [:player(2)],
    gets: [:pick(bought)],
  })

  game
}

test "a pick waits, and then becomes the newcomer who was chosen with it" {
  var game = after_star_sale()
  story = PickStory { pick: bought, forecast: 2, selection: none, traded_in: none }
  expect threads(game, game.deals[0], :puddleby) == [Thread { pick: story }]

  finish_year(edit game)
  thread = threads(game, game.deals[0], :puddleby)[0]
  selection = game.selections.first_where(it => it.turn.pick == bought)
  expect thread.pick == PickStory { ..story, selection }
  expect thread.spell?.last.name == selection?.prospect.name and thread.spell?.ending == :kept
}

test "a player is credited only with wins since the trade, and is followed to retirement" {
  var game = after_star_sale()
  finish_season(edit game)
  titles = if game.seasons[0].champion == :galeport { 1 } else { 0 }
  spell = threads(game, game.deals[0], :galeport)[0].spell else panic("no spell")
  expect (spell.wins(), spell.titles()) == (game.league.season.wins(:galeport) + titles, titles)

  for _ in 0..2 { finish_year(edit game) }
  ended = threads(game, game.deals[0], :galeport)[0].spell else panic("no spell")
  expect ended.ending == :left(:retired, 2) and ended.best_rating() == 90 > ended.last.rating
}

test "a pick that's traded on leads to the next trade, and its newcomer counts for the last owner" {
  var game = after_star_sale()
  game.make_trade(Trade {
    proposer: :puddleby,
    partner: :mizzle,
    gives: [:pick(bought)],
    gets: [:player(22)],
  })

  finish_year(edit game)
  thread = threads(game, game.deals[0], :puddleby)[0]
  expect thread.next_deal() == 2 and thread.spell is none

  // At the deadline, Mizzle sells it back to Galeport along with a player.
  expect threads(game, game.deals[1], :mizzle)[0].next_deal() == 3
  expect threads(game, game.deals[2], :galeport)[1].spell?.first.club == :galeport
}

test "a player who is traded on stops adding to the first trade" {
  var game = twice_traded()
  finish_season(edit game)
  thread = threads(game, game.deals[0], :puddleby)[0]
  expect thread.next_deal() == 2 and thread.spell?.wins() == 0
  expect threads(game, game.deals[1], :galeport)[0].spell?.wins() == game.league.player(22)?.wins
  expect game.league.player(22)?.wins != 0
}

test "a club that loses a pick as a backup isn't credited with what its new owner does" {
  var game = bought_back_and_pledged()
  finish_year(edit game)
  is_sold_on = each(false, true)
  if is_sold_on {
    opening = Trade { proposer: :puddleby, partner: :galeport, gives: [:pick(bought.backup())] }
    game.make_trade(market.haggle(game.league, opening) else panic("no trade"))
  }

  sale = if is_sold_on { game.deals.size } else { none }
  finish_year(edit game)
  lost = threads(game, game.deals[0], :galeport)[1]
  expect lost.pick?.paid_to == :puddleby and lost.next_deal() is none and lost.spell is none
  won = threads(game, game.deals[1], :puddleby)[0]
  expect won.backup?.pick == bought.backup() and won.next_deal() == sale
  expect (won.spell is none) == is_sold_on

  // Buying it back once more starts a thread that the old payment doesn't touch.
  if sale is some(number) {
    again = threads(game, game.deals[number - 1], :galeport)[0]
    expect again.pick?.paid_to is none and again.spell is not none
  }
}

test "terms that ended with a window aren't confused with the pick's later ones" {
  var league = star_league()
  for id in [10, 11] { rate(edit league, id, 45) }
  league.picks.hand_over(bought, :puddleby)
  league.picks.protect(bought, :top_1)
  var game = Game(league)
  game.make_trade(Trade {
    proposer: :puddleby,
    partner: :galeport,
    gives: [:pick(bought), :player(0)],
    gets: [:player(10)],
  })

  play_to_round(edit game, 7)
  sale = Trade {
    proposer: :puddleby,
    partner: :galeport,
    gives: [:player(2)],
    gets: [:pick(bought)],
  }

  game.make_trade(protecting(sale, bought, :top_3))
  finish_year(edit game)
  (first, second) =
    (threads(game, game.deals[0], :galeport)[0], threads(game, game.deals[1], :puddleby)[0])
  expect first.pick?.protection == :top_1 and first.pick?.outcome == :lapsed
  expect first.next_deal() == 2 and first.backup is none and first.spell is none
  expect second.pick?.protection == :top_3 and second.pick?.outcome == :went_back
}

import ./payoff
import ./picks { Pick, picks_on_offer }
import ./samples { finish_draft, finish_season, finish_year, rate, star_league }

const sold_pick = Pick { year: 1, origin: :galeport }

const star_sale = Trade {
  proposer: :puddleby,
  partner: :galeport,
  gives: [:player(2)],
  gets: [:pick(sold_pick)],
}

test "a year stops for the deadline, and ends with a final between the top two" {
  var game = Game(star_league())
  game.play_round()
  expect game.phase() == :preseason and game.league.season.rounds.is_empty()
  game.close_window()
  expect game.make_trade(star_sale) fails Closed.window_shut
  for _ in 0..9 { game.play_round() }
  expect game.phase() == :deadline and game.league.season.rounds.size == 7
  game.close_window()
  for _ in 0..7 { game.play_round() }
  [final] = game.next_contests() else panic("no final")
  expect [final.host, final.guest] == game.league.season.standings()[..2]
  game.play_round()
  expect game.phase() == :draft and game.seasons.map(it => it.champion) == [final.winner()]
  for player in game.league.players {
    titles = if player.club == final.winner() { 1 } else { 0 }
    expect (player.wins, player.titles) == (game.league.season.wins(player.club) + titles, titles)
  }
}

test "a traded pick is used by its owner, at its original club's position" {
  var game = Game(star_league())
  game.make_trade(star_sale)
  finish_year(edit game)
  expect game.selections.map(it => it.turn.pick.origin) == game.seasons[0].standings.reversed()
  for selection in game.selections {
    owner = if selection.turn.pick == sold_pick {
      Club.puddleby
    } else {
      selection.turn.pick.origin
    }

    expect game.league.player(selection.prospect.id)?.club == owner
  }
}

test "nobody chooses out of turn, and the year waits for the draft" {
  var game = Game(star_league())
  finish_season(edit game)
  while game.turn() is some(turn) {
    before = copy game
    best = game.prospects()[0].id
    game.start_next_year()
    game.select(game.selections.last()?.prospect.id else -1)
    if turn.club.is_rival() { game.select(best) } else { game.let_rival_select() }
    expect game == before
    if turn.club.is_rival() { game.let_rival_select() } else { game.select(best) }
  }

  expect game.prospects().is_empty()
}

test "a deal records the trade, with its players as they were before it" {
  var game = Game(star_league())
  game.close_window()
  game.play_out_phase()
  star = game.league.player(2) else panic("no star")
  game.make_trade(star_sale)
  [deal] = game.deals else panic("not one deal")
  expect (deal.number, deal.year, deal.round) == (1, 1, 7)
  expect (deal.proposer, deal.partner) == (:puddleby, :galeport)
  expect deal.gave == [:player(star)] and deal.got.map(it => it.asset()) == [:pick(sold_pick)]
}

test "a rival deals once in each window" {
  var game = Game(star_league())
  game.make_trade(star_sale)
  expect game.make_trade(each(star_sale, star_sale.reversed())) fails Closed.already_dealt
  expect not game.has_dealt_with(:mizzle)
  game.close_window()
  for _ in 0..7 { game.play_round() }
  expect not game.has_dealt_with(:galeport)
}

fn offered_gains(game: Game) -> List<(Club, Int)> {
  game.offers().map(offer => (offer.partner, payoff.gain(game.league, offer)))
}

test "offers come best first, even those that leave the manager down" {
  expect offered_gains(Game(League(3))) == [
    (:mizzle, 25), (:squall, 12), (:thunderby, 2), (:dewhurst, 0), (:sopping, -2), (:fogmouth, -31),
    (:galeport, -78),
  ]
}

// The deal's record is drawn up first, so this forecasts a pick that's -1 years ahead.
test "a trade for last year's pick is refused" {
  var game = Game(star_league())
  finish_year(edit game)
  expect game.make_trade(star_sale) fails Refusal.not_owned
}

test "the manager has to get under the limit to play, and can't release a rival's player" {
  var league = star_league()
  rate(edit league, 0, 95)
  var game = Game(league)
  game.close_window()
  expect game.release(game.league.squad(:galeport)[0]) fails Refusal.not_owned
  expect game.phase() == :preseason and game.departures.is_empty()
  game.release(game.league.squad(:puddleby)[1])
  game.close_window()
  expect game.phase() == :first_half
}

test "a long career of trades keeps every pick and player, and can be saved" {
  var game = Game(League(each<u32>(1, 2, 4_294_967_295)))
  for year in 1..=12 {
    for trade in game.offers() {
      if trade.refusal(game.league) is none { game.make_trade(trade) }
    }

    finish_year(edit game)
    expect game.league.players.size + game.departures.size == 40 + 8 * year
    expect rivals().all(club => game.league.payroll(club) <= wage_limit)
    for pick in picks_on_offer(year + 1) {
      expect Club.all.count(club => game.league.assets(club).has(:pick(pick))) == 1
    }
  }

  expect game.deals.any(deal => not deal.involves(home_club))
  expect json.try_decode<Game>(json.encode(game)) == game
}

test "a save can't be read if its draft has a gap, a stolen pick or an open window" {
  var game = Game(star_league())
  game.make_trade(star_sale)
  finish_draft(edit game)
  saved = json.encode(game)
  expect json.try_decode<Game>(saved) == game

  (intact, damaged) = each(
    (`"position":2`, `"position":3`),
    (`"origin":"galeport"},"club":"puddleby"`, `"origin":"galeport"},"club":"galeport"`),
    (`"is_window_open":false`, `"is_window_open":true`),
  )
  expect json.try_decode<Game>(saved.replace(intact, damaged)) is none
}

test "a save can't be read if two players share an id, or soon would" {
  var game = Game(star_league())
  game.release(game.league.squad(:puddleby)[1])
  finish_draft(edit game)
  saved = json.encode(game)
  expect json.try_decode<Game>(saved.replace(`"id":2,`, `"id":39,`)) is not none

  // Player 0 is in the league, 1 has left, 40 and 41 have been chosen, and 48 comes next year.
  (id, twin) = each((2, 0), (2, 1), (2, 40), (2, 48), (41, 40), (41, 0))
  expect json.try_decode<Game>(saved.replace("\"id\":{id},", "\"id\":{twin},")) is none
}

import random { Rng }
import ./club { rivals }
import ./game { Game }
import ./picks { Pick }
import ./samples {
  crowded_league, first_league_after, level_league, named, own_pick_for_fitz, play_to_round,
  protecting, puddleby_1, rate, star_league, swap_of,
}

test "a star who is put up for sale brings back a starter too, so that the pick isn't spoiled" {
  opening = Trade { proposer: :puddleby, partner: :galeport, gives: [:player(2)] }
  found = haggle(star_league(), opening) else panic("no trade")
  expect found.gives == [:player(2)]
  expect found.gets == [:player(10), :pick(Pick { year: 1, origin: :galeport })]
}

test "haggling takes back a wage to keep the buyer under the limit" {
  opening = Trade { proposer: :puddleby, partner: :mizzle, gives: [:player(2)] }
  var league = star_league()
  rate(edit league, 20, 88)
  expect opening.preview(league).payroll(:mizzle) == 117
  found = haggle(league, opening) else panic("no trade")
  expect found.gets.any(asset => asset is :player(_))
}

test "nothing buys the star of a club that means to win now" {
  var league = level_league()
  rate(edit league, 12, 90)
  expect haggle(league, Trade { proposer: :puddleby, partner: :galeport, gets: [:player(12)] })
    is none
}

test "hoarders offer players for picks, and the others picks for players" {
  league = League(each<u32>(1, 2, 3))
  offers = rivals().filter_map(rival => offer(league, rival, :puddleby))
  expect offers.size >= 3
  for trade in offers {
    is_hoarder = league.plan(trade.partner) == :hoard
    expect (trade.gives[0] is :pick(_)) == is_hoarder
      and (trade.gets[0] is :player(_)) == is_hoarder
  }
}

test "haggling doesn't swap a pick that the trade improves for two that it spoils" {
  league = League(3)
  opening = Trade {
    proposer: :puddleby,
    partner: :fogmouth,
    gives: [:player(2)],
    gets: [:player(36)],
  }

  expect opening.refusal(league) is none
  found = haggle(league, opening) else panic("no trade")
  expect gain_on_the_cards(league, found) >= gain_on_the_cards(league, opening)
}

test "haggling adds a player whom the rival would give for nothing, and nobody else" {
  league = League(3)
  expect haggle(league, swap_of(league, ["Ned Pluvia"], ["Edie Amari"]))
    == swap_of(league, ["Ned Pluvia"], ["Edie Amari", "Cass Brolly"])
}

test "haggling closes a trade that takes three more of the manager's assets" {
  league = League(3)
  opening = swap_of(league, ["Puddleby’s Year 2 pick"], ["Gita Drizzle"])
  added = ["Uma Park", "Dev Gamp", "Puddleby’s Year 3 pick"].map(name => named(league, name))
  expect haggle(league, opening) == Trade { ..opening, gives: opening.gives + added }
}

test "haggling does as well as adding any one asset by hand" (seed: u32) {
  league = League(seed)
  var rng = random.new(seed)
  rival = rivals()[rng.below(7)]
  (ours, theirs) = (league.assets(:puddleby), league.assets(rival))
  for sold in ours {
    opening = Trade { proposer: :puddleby, partner: rival, gives: [sold] }
    found = haggle(league, opening)
    for one_more in theirs.map(asset => Trade { ..opening, gets: [asset] }) {
      if one_more.refusal(league) is not none { continue }
      expect found is some(haggled)
        and haggled.gives.has(sold)
        and gain_on_the_cards(league, haggled) >= gain_on_the_cards(league, one_more)
    }
  }
}

// A slow model of what the manager could do by hand: the trade, with every choice of up to three
// more assets. It leaves backups alone, as haggling must.
fn by_hand(league: League, opening: Trade) -> List<Trade> {
  var trades: List<Trade> = [opening]
  for asset in league.assets(opening.proposer) + league.assets(opening.partner) {
    if (opening.gives + opening.gets).has(asset) or league.is_pledged(asset) { continue }
    larger = trades.filter(it => size_of(it) < size_of(opening) + 3).map(it => {
      if league.owns(opening.proposer, asset) {
        Trade { ..it, gives: it.gives + [asset] }
      } else {
        Trade { ..it, gets: it.gets + [asset] }
      }
    })

    trades.append(larger)
  }

  trades
}

fn size_of(trade: Trade) -> Int { (trade.gives + trade.gets).size }

// Up to two assets from each side, in either window, and at times with a protected pick.
fn random_opening(edit game: Game, edit rng: Rng) -> Trade {
  play_to_round(edit game, 7 * rng.below(2))
  partner = rivals()[rng.below(7)]
  var ours = game.league.assets(:puddleby), theirs = game.league.assets(partner)
  rng.shuffle(edit ours)
  rng.shuffle(edit theirs)
  (gives, gets) = (ours[..rng.below(3)], theirs[..rng.between(1, 2)])
  opening = Trade { proposer: :puddleby, partner, gives, gets }
  pick = Pick { year: rng.between(1, 2), origin: if rng.chance(0.5) { :puddleby } else { partner } }
  if opening.obstacle(game.league, pick) is none {
    protecting(opening, pick, :top_2)
  } else {
    opening
  }
}

test "haggling misses no single asset, pads nothing, and stops only if three more wouldn't help" (
  seed: u32,
) {
  set_time_limit(2m)
  var game = Game(League(seed)), rng = random.new(seed)
  opening = random_opening(edit game, edit rng)
  league = game.league
  agreed = by_hand(league, opening).filter(it => it.refusal(league) is none)
  found = haggle(league, opening)
  expect (found is none) == agreed.is_empty()
  haggled = found else return
  expect haggled.gives.starts_with(opening.gives) and haggled.gets.starts_with(opening.gets)
  expect size_of(haggled) <= size_of(opening) + 3
  gain = gain_on_the_cards(league, haggled)
  for other in agreed {
    lead = gain - gain_on_the_cards(league, other)
    if size_of(other) <= size_of(opening) + 1 or haggled == opening { expect lead >= 0 }
    if size_of(other) < size_of(haggled) { expect lead > 0 }
  }
}

test "with the largest squad that the wages allow, haggling ends at a trade that it can't better" {
  set_time_limit(2m)
  league = crowded_league(41)
  expect league.payroll(:puddleby) == 109
  var trade = swap_of(league, [], ["Milo Nimbus"])
  while haggle(league, trade) is some(better) and better != trade { trade = better }
  expect trade.refusal(league) is none and haggle(league, trade) == trade
}

// Makes the trade, and then adds up the worths that the desk would show for what changed hands.
fn gain_on_the_cards(take league: League, trade: Trade) -> Int {
  trade.complete(edit league)
  (trade.gives + trade.gets).sum(asset => {
    worth(league, asset).total() * if league.owns(:puddleby, asset) { 1 } else { -1 }
  })
}

test "no offer or haggle reaches for a backup, in either window" {
  var game = first_league_after([own_pick_for_fitz(:top_3)])
  play_to_round(edit game, each(0, 7))
  haggled = rivals().filter_map(rival => {
    haggle(game.league, Trade {
      proposer: :puddleby,
      partner: rival,
      gets: [game.league.assets(rival)[1]],
    })
  })

  expect game.offers().size >= 3 and haggled.size >= 3
  for trade in game.offers() + haggled {
    expect not trade.has_pick(puddleby_1.backup()) and trade.terms.is_empty()
  }
}

test "a club whose best pick is pledged offers its next best" {
  var league = star_league()
  sold = Pick { year: 1, origin: :galeport }
  league.picks.hand_over(sold, :squall)
  league.picks.protect(sold, :top_3)
  expect offer(league, :galeport, :puddleby)?.gets[0] == :pick(Pick { ..sold, year: 3 })
}

test "haggling keeps the terms, and leaves their backup alone" {
  opening = Trade { ..own_pick_for_fitz(each(:top_1, :top_3)), gets: [] }
  found = haggle(League(3), opening) else panic("no trade")
  expect found.terms == opening.terms and not found.has_pick(puddleby_1.backup())
}

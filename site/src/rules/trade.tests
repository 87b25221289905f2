import ./plan { Plan }
import ./samples { athlete, level_league, protecting, rate, star_league }

fn pick(year: Int, origin: Club) -> Asset { :pick(Pick { year, origin }) }

fn with_galeport(gives: List<Asset>, gets: List<Asset>) -> Trade {
  Trade { proposer: :puddleby, partner: :galeport, gives, gets }
}

fn planning(take league: League, plan: Plan) -> League { League { ..league, plans: [plan; 8] } }

test "a star goes for a pick, and the trade can't be made twice" {
  var league = star_league()
  trade = with_galeport([:player(2)], [pick(2, :galeport)])
  trade.complete(edit league)
  expect league.player(2)?.club == :galeport
  expect league.owns(:puddleby, pick(2, :galeport))
    and not league.owns(:galeport, pick(2, :galeport))
  expect (league.payroll(:puddleby), league.payroll(:galeport)) == (34, 79)
  expect trade.complete(edit league) fails Refusal.not_owned
}

test "a club may land exactly on the wage limit, and not above it" {
  var league = star_league()
  trade = with_galeport([:player(2)], [pick(1, :galeport)])
  for id in [10, 11] { rate(edit league, id, 83) }
  rate(edit league, 12, 48)
  expect trade.preview(league).payroll(:galeport) == 110 and trade.refusal(league) is none
  rate(edit league, 12, 51)
  expect trade.preview(league).payroll(:galeport) == 111
  expect trade.refusal(league) == :over_limit(:galeport)
  expect trade.reversed().refusal(league) == :over_limit(:galeport)
}

test "a club that's over the limit can only make a trade that brings it under" {
  var league = star_league()
  for id in [0, 1] { rate(edit league, id, 86) }
  league.players.push(athlete(3, :flicker, 24, 60))
  expect with_galeport([:player(3)], [pick(3, :galeport)]).refusal(league) == :over_limit(:puddleby)
  expect with_galeport([:player(2)], [pick(3, :galeport)]).refusal(league) is none
}

test "each plan takes only what advances it" {
  var league = star_league()
  rate(edit league, 2, 90, age: 30)
  veteran = with_galeport([:player(2)], [:player(12)])
  expect veteran.refusal(planning(league, :win_now)) is none
  expect veteran.refusal(planning(league, each(Plan.grow, Plan.hoard)))
    == :by_rival(:against_plan(:galeport))

  first_pick = with_galeport([pick(2, :puddleby)], [:player(12)])
  expect first_pick.refusal(planning(league, :hoard)) is none
  expect first_pick.refusal(planning(league, :win_now)) == :by_rival(:against_plan(:galeport))

  rate(edit league, 0, 65, age: 20)
  youngster = with_galeport([:player(0)], [:player(10)])
  expect youngster.refusal(planning(league, :grow)) is none
  expect youngster.refusal(planning(league, :win_now)) == :by_rival(:against_plan(:galeport))
}

test "a swap of equals is no improvement" {
  expect with_galeport([:player(0)], [:player(10)]).refusal(level_league())
    == :by_rival(:against_plan(:galeport))
}

test "a small improvement doesn't buy a pick" {
  var league = level_league()
  rate(edit league, 0, 71)
  expect with_galeport([:player(0)], [:player(10)]).refusal(league) is none
  greedy = with_galeport([:player(0)], [:player(10), pick(1, :galeport)])
  expect greedy.refusal(league) == :by_rival(:too_cheap(:galeport))
}

test "a rival that proposes is held to its plan too" {
  trade = Trade { proposer: :mizzle, partner: :galeport, gives: [:player(22)], gets: [:player(12)] }
  expect trade.refusal(star_league()) == :by_rival(:against_plan(:mizzle))
}

test "a club can't give what it doesn't own, or give the same thing twice" {
  gives = each<List<Asset>>(
    [:player(22)],
    [:player(99)],
    [:player(2), :player(2)],
    [pick(1, :mizzle)],
    [pick(0, :puddleby)],
    [pick(4, :puddleby)],
  )
  expect with_galeport(gives, [:player(12)]).refusal(star_league()) == :not_owned
}

expect with_galeport([:player(2)], []).refusal(star_league()) == :one_sided

test "the named players swap clubs, and everyone else stays put" {
  var league = star_league()
  before = copy league
  with_galeport([:player(2), :player(0)], [:player(10)]).complete(edit league)
  moved = league.players.filter(player => not before.players.has(player))
  expect moved.map(player => (player.id, player.club))
    == [(0, :galeport), (2, :galeport), (10, :puddleby)]
}

const theirs = Pick { year: 1, origin: :galeport }

test "a protected pick goes to its buyer, and its backup stays put and can't be traded" {
  var league = star_league()
  sale = with_galeport([:player(2)], [:pick(theirs)])
  protecting(each(sale, sale.reversed()), theirs, :top_2).complete(edit league)
  expect league.picks.owner(theirs) == :puddleby and league.picks.protection(theirs) == :top_2
  expect picks_on_offer(1).filter(it => league.picks.is_pledged(it)) == [theirs.backup()]
  expect league.picks.owner(theirs.backup()) == :galeport

  for_backup = with_galeport([:player(0)], [pick(2, :galeport)])
  expect each(for_backup, for_backup.reversed()).refusal(league) == :pledged
}

test "only its original club can protect a pick, and only with a backup that's free" {
  var league = star_league()
  league.picks.hand_over(Pick { year: 1, origin: :mizzle }, :galeport)
  league.picks.hand_over(Pick { year: 3, origin: :galeport }, :squall)
  league.picks.protect(Pick { year: 2, origin: :puddleby }, :top_1)
  trade = with_galeport(
    [:player(2), pick(1, :puddleby), pick(2, :puddleby)],
    [pick(1, :mizzle), pick(1, :galeport), pick(2, :galeport)],
  )

  (year, origin, expected) = each<(Int, Club, Obstacle)>(
    (1, :squall, :not_in_trade),
    (2, :puddleby, :already_protected),
    (1, :mizzle, :not_original_club),
    (2, :galeport, :backup_gone),
    (1, :puddleby, :backup_protected),
    (1, :galeport, :backup_in_trade),
  )
  expect trade.obstacle(league, Pick { year, origin }) == expected
  expect protecting(trade, Pick { year, origin }, :top_3).refusal(league) == :cannot_protect
}

test "a pick two years off can't be protected" {
  year = each(1, 2, 3)
  trade = with_galeport([:player(2)], [pick(year, :galeport)])
  expect trade.obstacle(star_league(), Pick { year, origin: :galeport })
    == if year == 3 { :too_far_off } else { none }
}

test "a backup that comes home in the same trade is too late" {
  var league = star_league()
  league.picks.hand_over(theirs.backup(), :puddleby)
  trade = with_galeport([:player(2), pick(2, :galeport)], [:pick(theirs)])
  expect trade.obstacle(league, theirs) == :backup_gone
}

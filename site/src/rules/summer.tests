import ./draft { turn_at }
import ./picks { Pick }
import ./samples { athlete, level_league, rate }
import ./scouting { newcomers }

test "a newcomer joins the club that held the pick, and doesn't age until the next summer" {
  var league = level_league()
  league.picks.hand_over(Pick { year: 1, origin: :thunderby }, :mizzle)
  selection = Selection { turn: turn_at(league, 1), prospect: newcomers(1, 1)[0] }
  expect pass_summer(edit league, [selection]).is_empty()
  expect league.squad(:mizzle).map(player => player.age) == [25, 25, 25, 20]
}

test "the old retire, and only a rival is made to release its way under the limit" {
  var league = level_league()
  for id in [0, 1, 10, 11] { rate(edit league, id, 95, age: 22) }
  rate(edit league, 12, 70, age: 29)
  rate(edit league, 20, 70, age: 30)
  departures = pass_summer(edit league, [])
  expect departures.map(it => (it.player.id, it.year, it.exit))
    == [(20, 1, :retired), (10, 2, :released)]
  expect league.payroll(:galeport) <= wage_limit < league.payroll(:puddleby)
}

test "a failing contender hoards picks, unless it has sold its own" {
  var league = level_league()
  for id in [10, 20] { rate(edit league, id, 45) }
  rate(edit league, 30, 90)
  league.picks.hand_over(Pick { year: 2, origin: :mizzle }, :puddleby)
  _ = pass_summer(edit league, [])
  expect league.plans[1..4] == [:hoard, :grow, :win_now]
}

test "a crowded rival keeps an old starter, and lets a reserve go" {
  var league = level_league()
  rate(edit league, 10, 70, age: 29)
  for id in 100..104 {
    league.players.push(athlete(id, :flicker, 24, 63, club: :galeport))
  }

  expect pass_summer(edit league, []).map(it => it.player.id >= 100) == [true]
}

test "a rival that's just over the limit keeps its aging star" {
  var league = level_league()
  rate(edit league, 10, 90, age: 29)
  for id in [11, 12] { rate(edit league, id, 80) }
  league.players.push(athlete(100, :flicker, 24, 70, club: :galeport))
  expect league.payroll(:galeport) == 116
  expect trim_squad(edit league, :galeport).map(it => it.player.id) == [100]
}

test "a rival that has to let a star go doesn't throw away its newcomer as well" {
  var league = level_league()
  for id in [10, 11, 12] { rate(edit league, id, 88) }
  league.players.push(athlete(100, :flicker, 20, 55, club: :galeport))
  expect league.payroll(:galeport) == 125
  expect trim_squad(edit league, :galeport).map(it => it.player.rating) == [88]
  expect league.payroll(:galeport) == 85
}

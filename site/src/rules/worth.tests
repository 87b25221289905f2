import ./samples { athlete, star_league }

expect player_worth(athlete(1, :awning, 30, 90)) == Worth { soon: 32 }
expect player_worth(athlete(1, :awning, 28, 90)) == Worth { soon: 51, later: 9 }
expect player_worth(athlete(1, :awning, 25, 50)).total() == 0

test "a star spoils the pick of the club that he joins, and improves that of the one he leaves" {
  before = star_league()
  var after = copy before
  after.players[2].club = :galeport
  (theirs, ours) = (Pick { year: 1, origin: :galeport }, Pick { year: 1, origin: :puddleby })
  expect pick_worth(after, theirs) * 3 < pick_worth(before, theirs)
  expect pick_worth(after, ours) > 3 * pick_worth(before, ours)
}

test "a pick's worth doesn't depend on who holds it" {
  var league = star_league()
  pick = Pick { year: 2, origin: :galeport }
  before = pick_worth(league, pick)
  league.picks.hand_over(pick, :puddleby)
  expect pick_worth(league, pick) == before
}

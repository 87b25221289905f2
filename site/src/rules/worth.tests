import ./samples {
  athlete, first_league_after, mizzle_2, own_pick_for_fitz, play_to_round, puddleby_1, star_league,
  uma_for_mizzle_2,
}
import ./club { Club }
import ./game { Game }
import ./plan { Plan }

expect player_worth(athlete(1, :awning, 30, 90)) == Worth { soon: 32 }
expect player_worth(athlete(1, :awning, 28, 90)) == Worth { soon: 51, later: 9 }
expect player_worth(athlete(1, :awning, 25, 50)).total() == 0

test "a star spoils the pick of the club that he joins, and improves that of the one he leaves" {
  before = star_league()
  var after = copy before
  after.players[2].club = :galeport
  (theirs, ours) = (Pick { year: 1, origin: :galeport }, Pick { year: 1, origin: :puddleby })
  expect pick_worth(after, theirs) * 3 < pick_worth(before, theirs)
  expect pick_worth(after, ours) > 3 * pick_worth(before, ours)
}

test "a pick's worth doesn't depend on who holds it" {
  var league = star_league()
  pick = Pick { year: 2, origin: :galeport }
  before = pick_worth(league, pick)
  league.picks.hand_over(pick, :puddleby)
  expect pick_worth(league, pick) == before
}

test "the more a pick is protected, the more of its worth goes to its backup" {
  (protection, sold, backup, squalls) = each<(Protection?, Int, Int, Int)>(
    (none, 28, 30, 110),
    (:top_1, 27, 31, 109),
    (:top_2, 25, 33, 107),
    (:top_3, 22, 36, 104),
  )
  after = first_league_after([own_pick_for_fitz(protection)]).league
  expect [puddleby_1, puddleby_1.backup()].map(it => pick_worth(after, it)) == [sold, backup]
  expect [League(3), after].map(it => Plan.hoard.score(it, :squall)) == [80, squalls]
}

test "protection can make a pick cheap enough for its club to sell" {
  expect uma_for_mizzle_2(none).refusal(League(3)) == :by_rival(:too_cheap(:mizzle))
  after = first_league_after([uma_for_mizzle_2(:top_1)]).league
  expect [mizzle_2, mizzle_2.backup()].map(it => pick_worth(after, it)) == [32, 40]
}

// This follows the rule's own words, a position at a time.
fn modeled_worth(plain: League, pick: Pick, top: Int) -> Int {
  class = scouting.newcomers(plain.seed, pick.year)
  discount = if pick.year == plain.year { 1.0 } else { 0.9 }
  backup = F64(pick_worth(plain, Pick { ..pick, year: pick.year + 1 }))
  var total = 0.0
  for position in 1..=8 {
    newcomer = F64(player_worth(class[position - 1].signed_by(:puddleby)).total())
    chance = forecast.odds(plain, pick).chances[position - 1]
    total += chance * if position <= top { backup } else { newcomer * discount }
  }

  total.round().to_int() else panic("not a number")
}

test "a protected pick is worth what the rule says, and its backup is worth the rest" (
  seed: u32,
  origin: Club,
  protection: Protection,
  is_next_years: Bool,
  round: u8,
) {
  var game = Game(League(seed))
  play_to_round(edit game, round % 14)
  plain = game.league
  pick = Pick { year: if is_next_years { 2 } else { 1 }, origin }
  var league = copy plain
  league.picks.protect(pick, protection)
  share = modeled_worth(plain, pick, protection.top)
  expect pick_worth(league, pick) == share
  expect pick_worth(league, pick.backup())
    == pick_worth(plain, pick) + pick_worth(plain, pick.backup()) - share
  expect forecast.odds(league, pick) == forecast.odds(plain, pick)
}

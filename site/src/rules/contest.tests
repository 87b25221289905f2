import random

test "a match ends as soon as one side reaches the target" (seed: u32, edge: i8) {
  var rng = random.new(seed)
  contest = play(:mizzle, :squall, edge, 3, edit rng)
  winner = contest.winner()
  expect contest.baskets(winner) == 3 and contest.baskets(contest.opponent(winner)) < 3
  expect contest.rallies.last() == (winner == :mizzle)
  expect contest.baskets(:galeport) == 0
}

test "the forecast chance of a win agrees with matches that are played" {
  edge = each(-120, 0, 60)
  var rng = random.new(1), won = 0
  for _ in 0..4000 {
    if play(:mizzle, :squall, edge, league_target, edit rng).winner() == :mizzle { won += 1 }
  }

  expect (F64(won) / 4000.0 - win_chance(F64(edge))).abs() < 0.025
}

expect win_chance(100.0) > 0.8

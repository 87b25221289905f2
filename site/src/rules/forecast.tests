import random
import ./contest { league_target, play }
import ./picks { picks_on_offer }
import ./player { Role }
import ./samples { athlete, level_league, rate, star_league }
import ./worth { pick_worth }

fn play_rounds(edit league: League, count: Int, edit rng: random.Rng) {
  strengths = Club.all.map(club => league.strength(club))
  for _ in 0..count {
    round = fixtures(league.season.rounds.size).map(((host, guest)) => {
      play(host, guest, strengths[Int(host)] - strengths[Int(guest)], league_target, edit rng)
    })

    league.season.rounds.push(round)
  }
}

test "in a level league, every position is about as likely" {
  chances = odds(level_league(), Pick { year: each(1, 2, 3), origin: :mizzle }).chances
  expect (chances.sum() - 1.0).abs() < 0.000_001
  expect chances.all(chance => 0.11 < chance < 0.14)
}

test "the odds agree with seasons that are played out" {
  played = each(0, 7)
  var league = League(3), rng = random.new(5)
  play_rounds(edit league, played, edit rng)

  var counts = List.filled(8, [0.0; 8])
  for _ in 0..1000 {
    var future = copy league
    play_rounds(edit future, round_count - played, edit rng)
    for place, club in future.season.standings() { counts[Int(club)][7 - place] += 1.0 }
  }

  for origin in Club.all {
    for index, chance in odds(league, Pick { year: 1, origin }).chances {
      expect (chance - counts[Int(origin)][index] / 1000.0).abs() < 0.1
    }
  }
}

test "once the season is over, a pick's position is certain" {
  var league = star_league(), rng = random.new(5)
  play_rounds(edit league, round_count, edit rng)
  table = league.season.standings()
  expect odds(league, Pick { year: 1, origin: table[7] }).percent_within(1) == 100
  expect odds(league, Pick { year: 1, origin: table[1] }).position() == 7
}

test "a club that's about to lose its star to age has a late pick now, and an early one later" {
  var league = level_league()
  rate(edit league, 22, 95, age: 30)
  expect odds(league, Pick { year: 1, origin: :mizzle }).position() >= 7
  next_year = odds(league, Pick { year: 2, origin: :mizzle })
  expect next_year.position() == 2 and next_year.chances.max() == next_year.chances[0]
}

test "the first league's picks have the positions, chances and worths that the owner worked out" {
  (pick, expected) = each(
    (Pick { year: 1, origin: :mizzle }, (1, 70, 121)),
    (Pick { year: 2, origin: :fogmouth }, (3, 36, 52)),
    (Pick { year: 3, origin: :fogmouth }, (3, 29, 45)),
  )
  league = League(3)
  forecast = odds(league, pick)
  expect (forecast.position(), forecast.percent_within(1), pick_worth(league, pick)) == expected
}

test "a gap counts in full, then by half and then by a third, and isn't rounded" {
  (years_ahead, edge) = each((0, 7.0), (1, 3.5), (2, 2.333_333_333))

  // A reserve makes Puddleby stronger than the rest by 7 tenths, in all three years.
  var league = level_league()
  league.players.push(athlete(3, :awning, 24, 47))
  wins = outlooks(league, years_ahead, round_count)[Int(Club.puddleby)].wins
  expect (wins - 14.0 * win_chance(edge)).abs() < 0.000_001
}

// Plays a season, and looks at all 24 picks before it and after each round.
fn expect_whole_chances(take league: League) {
  var rng = random.new(league.seed)
  for played in 0..=round_count {
    if played > 0 { play_rounds(edit league, 1, edit rng) }
    for pick in picks_on_offer(league.year) {
      chances = odds(league, pick).chances
      expect chances.all(chance => chance >= 0.0) and (chances.sum() - 1.0).abs() < 1e-12
    }
  }
}

test "a pick's chances add up to 100% all season" (seed: u32) { expect_whole_chances(League(seed)) }

test "a pick's chances add up even if the best possible squad plays clubs with nobody" {
  best = List.filled_by(4, id => athlete(id, Role.all[id % 3], 24, 99))
  expect_whole_chances(League { ..level_league(), players: best[..each(0, 4)] })
}

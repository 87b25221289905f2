import random
import ./contest { league_target, play }
import ./samples { level_league, rate, star_league }

fn play_rounds(edit league: League, count: Int, edit rng: random.Rng) {
  strengths = Club.all.map(club => league.strength(club))
  for _ in 0..count {
    round = fixtures(league.season.rounds.size).map(((host, guest)) => {
      play(host, guest, strengths[Int(host)] - strengths[Int(guest)], league_target, edit rng)
    })

    league.season.rounds.push(round)
  }
}

test "in a level league, every position is about as likely" {
  chances = odds(level_league(), Pick { year: each(1, 2, 3), origin: :mizzle }).chances
  expect (chances.sum() - 1.0).abs() < 0.000_001
  expect chances.all(chance => 0.11 < chance < 0.14)
}

test "the odds agree with seasons that are played out" {
  played = each(0, 7)
  var league = League(3), rng = random.new(5)
  play_rounds(edit league, played, edit rng)

  var counts = List.filled(8, [0.0; 8])
  for _ in 0..1000 {
    var future = copy league
    play_rounds(edit future, round_count - played, edit rng)
    for place, club in future.season.standings() { counts[Int(club)][7 - place] += 1.0 }
  }

  for origin in Club.all {
    for index, chance in odds(league, Pick { year: 1, origin }).chances {
      expect (chance - counts[Int(origin)][index] / 1000.0).abs() < 0.1
    }
  }
}

test "once the season is over, the position is certain" {
  var league = star_league(), rng = random.new(5)
  play_rounds(edit league, round_count, edit rng)
  table = league.season.standings()
  expect odds(league, Pick { year: 1, origin: table[7] }).percent_first() == 100
  expect odds(league, Pick { year: 1, origin: table[1] }).position() == 7
}

test "a club that's about to lose its star to age has a late pick now, and an early one later" {
  var league = level_league()
  rate(edit league, 22, 95, age: 30)
  expect odds(league, Pick { year: 1, origin: :mizzle }).position() >= 7
  expect odds(league, Pick { year: 2, origin: :mizzle }).position() == 1
}

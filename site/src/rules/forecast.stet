// Where a future pick is likely to fall. The forecast takes each squad as it stands and ages it.
// It knows nothing of trades or newcomers to come, so it trusts those squads less in later years.
import ./club { Club, club_count }
import ./contest { win_chance }
import ./league { League }
import ./picks { Pick }
import ./season { fixtures, round_count }

// The chance of each position in the draft, from the first to the eighth. The position is settled
// once the pick's year has no rounds left to play.
pub data Odds { chances: List<F64>, is_settled: Bool }

// The position that's nearest to the average.
pub fn Odds.position(self) -> Int {
  var average = 0.0
  for index, chance in @chances { average += F64(index + 1) * chance }
  average.round().to_int_clamped(1, club_count)
}

// The chance of one of the first few positions.
pub fn Odds.percent_within(self, top: Int) -> Int {
  (@chances[..top].sum() * 100.0).round().to_int_clamped(0, 100)
}

// Nine equally likely seasons for a club, in standard deviations from its expected wins.
const fortunes = [-1.75, -1.0, -0.6, -0.28, 0.0, 0.28, 0.6, 1.0, 1.75]

pub fn odds(league: League, pick: Pick) -> Odds {
  claim result.chances.size == 8
  claim result.is_settled == (pick.year == league.year and league.season.rounds.size == 14)

  // Once its year's rounds are played, all of a pick's chance is on its true position.
  claim if result.is_settled {
    every index, chance in result.chances {
      chance == if index + 1 == league.season.draft_position(pick.origin) { 1.0 } else { 0.0 }
    }
  }

  var chances = List.filled(club_count, 0.0)
  years_ahead = pick.year - league.year
  rounds_left = round_count - if years_ahead == 0 { league.season.rounds.size } else { 0 }
  if rounds_left == 0 {
    chances[league.season.draft_position(pick.origin) - 1] = 1.0
    return Odds { chances, is_settled: true }
  }

  var others = outlooks(league, years_ahead, rounds_left)
  own = others.remove(Int(pick.origin))
  for fortune in fortunes {
    for index, chance in chances_of_outdoing(others, own.wins + fortune * own.variance.sqrt()) {
      chances[index] += chance / F64(fortunes.size)
    }
  }

  Odds { chances, is_settled: false }
}

// How many wins a club should end the season with, and how much doubt there is about that.
type Outlook { wins: F64, variance: F64 }

// The clubs are treated as independent, though one's win is another's loss. That makes the gap
// between two clubs vary by a seventh more than their wins do.
fn Outlook.add_match(edit self, chance: F64) {
  @wins += chance
  @variance += chance * (1.0 - chance) * 8.0 / 7.0
}

fn outlooks(league: League, years_ahead: Int, rounds_left: Int) -> List<Outlook> {
  strengths = Club.all.map(club => league.strength(club, seasons_ahead: years_ahead))
  var clubs = Club.all.map(club => outlook_so_far(league, club, years_ahead))
  for round in round_count - rounds_left..round_count {
    for (host, guest) in fixtures(round) {
      // The gap counts in full this year, by half next year, and by a third the year after.
      gap = strengths[Int(host)] - strengths[Int(guest)]
      chance = win_chance(F64(gap) / F64(years_ahead + 1))
      clubs[Int(host)].add_match(chance)
      clubs[Int(guest)].add_match(1.0 - chance)
    }
  }

  clubs
}

// Each summer to come adds doubt.
fn outlook_so_far(league: League, club: Club, years_ahead: Int) -> Outlook {
  if years_ahead > 0 {
    return Outlook { wins: 0.0, variance: 1.5 * F64(years_ahead) }
  }

  Outlook { wins: F64(league.season.wins(club)), variance: 0.0 }
}

// The chance that a club with this many wins finishes above none of the others, above one of them,
// and so on.
fn chances_of_outdoing(others: [Outlook], wins: F64) -> List<F64> {
  var chances = List.filled(club_count, 0.0)
  chances[0] = 1.0
  for other in others {
    // With this factor, the logistic curve is close to the normal distribution's.
    above = 1.0 / (1.0 + (1.7 * (other.wins - wins) / other.variance.sqrt()).exp())
    for count in reverse 1..club_count {
      chances[count] = chances[count] * (1.0 - above) + chances[count - 1] * above
    }

    chances[0] *= 1.0 - above
  }

  chances
}

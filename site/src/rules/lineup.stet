// Who takes the court, and how strong that makes a club.
import ./player { Player, Role }

// A volunteer from the crowd fills any place that the squad can't fill better.
pub const volunteer_rating = 40

pub fn starter(squad: [Player], role: Role) -> Player? {
  squad
    .filter(player => player.role == role and player.rating >= volunteer_rating)
    .max_by(player => player.rating)
}

pub fn is_starter(squad: [Player], player: Player) -> Bool {
  starter(squad, player.role)?.id == player.id
}

// For the claims on `strength`. Each place holds an index in the squad, and any other number there
// stands for a volunteer.
pub data Lineup { awning: Int, twirler: Int, flicker: Int, reserve: Int }

spec fn can_start(squad: [Player], index: Int, role: Role, reserve: Int) -> Bool {
  if squad.get(index) is some(player) { player.role == role and index != reserve } else { true }
}

// Each starter plays their own role, and none of them is also the reserve.
pub spec fn is_legal(lineup: Lineup, squad: [Player]) -> Bool {
  can_start(squad, lineup.awning, :awning, lineup.reserve)
    and can_start(squad, lineup.twirler, :twirler, lineup.reserve)
    and can_start(squad, lineup.flicker, :flicker, lineup.reserve)
}

// A volunteer also stands in for anyone who will have retired.
spec fn rating_of(squad: [Player], index: Int, seasons: Int) -> Int {
  player = squad.get(index) else return 40
  player.rating_in(seasons) else 40
}

pub spec fn lineup_strength(lineup: Lineup, squad: [Player], seasons: Int) -> Int {
  3 * rating_of(squad, lineup.awning, seasons)
    + 3 * rating_of(squad, lineup.twirler, seasons)
    + 3 * rating_of(squad, lineup.flicker, seasons)
    + rating_of(squad, lineup.reserve, seasons)
}

// The strength that a squad should have some seasons from now, in tenths of a rating point. The
// best in each role counts three times, and the best of the rest once.
pub fn strength(squad: [Player], seasons_ahead: Int = 0) -> Int {
  // It's that of the best lineup that the squad can field.
  claim any lineup: Lineup {
    is_legal(lineup, squad) and lineup_strength(lineup, squad, seasons_ahead) == result
  }

  claim every lineup: Lineup {
    if is_legal(lineup, squad) { lineup_strength(lineup, squad, seasons_ahead) <= result }
  }

  var starters = [volunteer_rating; 3], reserve = volunteer_rating

  // The proof keeps track of whose ratings those are.
  spec var chosen = [-1, -1, -1]
  spec var bench = -1
  for index, player in squad {
    invariant chosen.size == 3 and -1 <= bench < index
    invariant 40 <= reserve == rating_of(squad, bench, seasons_ahead)
    invariant every place in 0..3 {
      -1 <= chosen[place] < index
        and can_start(squad, chosen[place], Role.all[place], bench)
        and 40 <= starters[place] == rating_of(squad, chosen[place], seasons_ahead)
    }

    invariant every other in 0..index {
      (place, rating) = (Int(squad[other].role), rating_of(squad, other, seasons_ahead))
      rating <= starters[place] and (other == chosen[place] or rating <= reserve)
    }

    rating: Int = player.rating_in(seasons_ahead) else continue
    place = Int(player.role)
    spec (better, worse) = if rating > starters[place] {
      (index, chosen[place])
    } else {
      (chosen[place], index)
    }

    spec chosen[place] = better
    spec bench = if min(rating, starters[place]) > reserve { worse } else { bench }
    reserve = max(reserve, min(rating, starters[place]))
    starters[place] = max(rating, starters[place])
  }

  spec best = Lineup { awning: chosen[0], twirler: chosen[1], flicker: chosen[2], reserve: bench }
  prove is_legal(best, squad)
    and lineup_strength(best, squad, seasons_ahead) == 3 * starters.sum() + reserve
  3 * starters.sum() + reserve
}

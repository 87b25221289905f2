// Who takes the court, and how strong that makes a club.
import ./player { Player, Role }

// A volunteer from the crowd fills any place that the squad can't fill better.
pub const volunteer_rating = 40

pub fn starter(squad: [Player], role: Role) -> Player? {
  squad
    .filter(player => player.role == role and player.rating >= volunteer_rating)
    .max_by(player => player.rating)
}

pub fn is_starter(squad: [Player], player: Player) -> Bool {
  starter(squad, player.role)?.id == player.id
}

// The strength that a squad should have some seasons from now, in tenths of a rating point. The
// best in each role counts three times, and the best of the rest once.
pub fn strength(squad: [Player], seasons_ahead: Int = 0) -> Int {
  var starters = [volunteer_rating; 3], reserve = volunteer_rating
  for player in squad {
    rating: Int = player.rating_in(seasons_ahead) else continue
    place = Int(player.role)
    reserve = max(reserve, min(rating, starters[place]))
    starters[place] = max(rating, starters[place])
  }

  3 * starters.sum() + reserve
}

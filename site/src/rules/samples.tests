// Values that several files' tests share.
import ./club { Club }
import ./league { League }
import ./plan { Plan }
import ./player { Age, Player, Rating, Role }

pub fn athlete(id: Int, role: Role, age: Age, rating: Rating, club: Club = :puddleby) -> Player {
  Player { id, name: "Player {id}", role, club, age, rating }
}

// Each club has three players rated 70 and aged 24, who earn 17 each. Their ids are ten times the
// club's number, plus 0 for the awning, 1 for the twirler and 2 for the flicker.
pub fn level_league() -> League {
  players = Club.all.flat_map(club => {
    Role.all.map(role => athlete(Int(club) * 10 + Int(role), role, 24, 70, club: club))
  })

  League { ..League(1), players, plans: [Plan.win_now; 8] }
}

pub fn rate(edit league: League, id: Int, rating: Rating, age: Age = 24) {
  for edit player in league.players {
    if player.id == id { (player.rating, player.age) = (rating, age) }
  }
}

// Puddleby's flicker (2) is a star, and Galeport's (12) is hopeless.
pub fn star_league() -> League {
  var league = level_league()
  rate(edit league, 2, 90)
  rate(edit league, 12, 45)
  league
}

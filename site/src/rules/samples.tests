// Values that several files' tests share.
import ./club { Club }
import ./player { Age, Player, Rating, Role }

pub fn athlete(id: Int, role: Role, age: Age, rating: Rating, club: Club = :puddleby) -> Player {
  Player { id, name: "Player {id}", role, club, age, rating }
}

// What the squad's table and the list of releases share.
import fields
import ../rules/player { Player }
import ./art { Portrait }

pub data PlayerRow {
  id: Int,
  name: Text,
  role: Text,
  age: Int,
  rating: Int,
  wage: Int,
  next_wage: Int?,
}

pub PlayerRow is fields.Fields

pub fn row_for(player: Player) -> PlayerRow {
  Player { id, name, role, age, rating, .. } = player
  PlayerRow {
    id,
    name,
    role: role.title,
    age,
    rating,
    wage: player.wage(),
    next_wage: player.next_wage(),
  }
}

pub view NameCell(player: Player) {
  <strong class="club-name"><Portrait club={player.club} look={player.id}/>{player.name}</strong>
}

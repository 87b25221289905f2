// Where players come from. A league's seed fixes its first squads and every class of newcomers.
import random { Rng }
import ./club { Club, club_count, home_club }
import ./ids { is_newcomers_id }
import ./names { name_for }
import ./player { Luck, Player, Rating, Role, newcomer_age, peak_age, rating_at }

const founders_per_club = 5

pub type Occasion = founding | newcomers | summer | round(Int) | window(round: Int)

// Each occasion has its own random numbers, so that reloading the page can't change a result.
pub fn dice(seed: u32, year: Int, occasion: Occasion) -> Rng {
  index = match occasion {
    :founding => 0
    :newcomers => 1
    :summer => 2
    :round(round) => 10 + round
    :window(round) => 50 + round
  }

  random.stream(seed, year * 100 + index)
}

pub fn roll_luck(edit rng: Rng) -> Luck { rng.between(-2, 2) }

pub data Prospect { key id: Int, name: Text, role: Role, rating: Rating }

pub fn Prospect.signed_by(self, club: Club) -> Player {
  Player { id: @id, name: @name, role: @role, club, age: newcomer_age, rating: @rating }
}

pub fn Prospect.ceiling(self) -> Rating { rating_at(peak_age, newcomer_age, @rating) }

// The newcomers of a year's draft, best first. The best of a class varies far more than the rest.
pub fn newcomers(seed: u32, year: Int) -> List<Prospect> {
  claim result.size == club_count
  claim result.all_distinct(it => it.id) and every it in result { is_newcomers_id(it.id, year) }

  var rng = dice(seed, year, :newcomers)
  var ratings = [65, 61, 57, 54, 51, 48, 46].map(usual => usual + rng.between(-2, 2))
  ratings.push(rng.between(66, 77))
  ratings.sort_by(rating => -rating)

  first_id = club_count * (founders_per_club + year - 1)
  List.filled_by(club_count, rank => {
    id = first_id + rank
    Prospect { id, name: name_for(seed, id), role: Role.all[rng.below(3)], rating: ratings[rank] }
  })
}

// Five players for each club, whose wages come to no more than `budget`.
pub fn founders(seed: u32, budget: Int) -> List<Player> {
  claim result.size == 40 and every i, player in result { player.id == i }

  var rng = dice(seed, 0, :founding), players = List<Player>()
  for done, club in Club.all {
    invariant players.size == 5 * done and every i, player in players { player.id == i }

    var squad = first_squad(seed, club, edit rng)
    while squad.sum(player => player.wage()) > budget { squad = first_squad(seed, club, edit rng) }

    players.append(squad)
  }

  players
}

spec fn is_numbered_for(club: Club, squad: [Player]) -> Bool {
  squad.size == 5 and every place, player in squad { player.id == 5 * Int(club) + place }
}

fn first_squad(seed: u32, club: Club, edit rng: Rng) -> List<Player> {
  claim is_numbered_for(club, result)

  List.filled_by(founders_per_club, place => {
    id = Int(club) * founders_per_club + place
    role = Role.all[if place < 3 { place } else { rng.below(3) }]
    (rating, age) = if club == home_club {
      home_founders[place]
    } else {
      rival_founder(place, edit rng)
    }

    var player = Prospect { id, name: name_for(seed, id), role, rating }.signed_by(club)
    while player.age < age {
      invariant player.id == id

      player =
        player.after_summer(roll_luck(edit rng)) else panic("no founder is past the last age")
    }

    player
  })
}

// Each founder's rating as a newcomer, and age today. The manager always starts with the same
// dilemma: a great flicker who is about to fade, and too little help.
const home_founders = [(51, 23), (52, 27), (72, 25), (46, 21), (46, 28)]

fn rival_founder(place: Int, edit rng: Rng) -> (Int, Int) {
  rating = if place < 3 { rng.between(50, 69) } else { rng.between(40, 52) }
  (rating, rng.between(20, 29))
}

test "a class comes best first, and no two players share an id" (seed: u32) {
  var ids = founders(seed, 80).map(player => player.id)
  for year in 1..=3 {
    class = newcomers(seed, year)
    expect class == class.sorted_by(prospect => -prospect.rating)
    ids.append(class.map(prospect => prospect.id))
  }

  expect Set.of(ids).size == 40 + 3 * 8
}

// An athlete: how they improve, peak and fade, and what they're paid.
import json { Json }
import ./club { Club }

pub const newcomer_age = 20
pub const peak_age = 24
pub const last_age = 30
pub const last_rookie_age = 22
pub const rookie_wage = 5

pub type Rating = Int where 30 <= it <= 99
pub type Age = Int where newcomer_age <= it <= last_age

// How much better or worse a summer goes than the scouts expected.
pub type Luck = Int where -2 <= it <= 2

pub table Role | title: Str | job: Str {
  awning       | "Awning"   | "guards the hoop"
  twirler      | "Twirler"  | "spins the ball upcourt"
  flicker      | "Flicker"  | "shoots"
}

pub Role is Json

pub type Stage = rising | peak | fading

// `past` has the rating of each earlier season, oldest first. `wins` counts matches won as a
// starter, and `titles` counts finals won while in the squad.
pub data Player {
  key id: Int,
  name: Text,
  role: Role,
  club: Club,
  age: Age,
  rating: Rating,
  past: List<Rating> = [],
  wins: Int = 0,
  titles: Int = 0,
}

pub Player is Json

// The usual change in a rating over the summer after a season at this age.
table growth(age: Int) -> Int {
  20      => 7
  21      => 6
  22      => 4
  23      => 3
  24..=25 => 0
  26      => -3
  27      => -5
  28      => -6
  else    => -8
}

// The rating that's expected at a later age, of someone who has `rating` at `age`.
pub fn rating_at(later_age: Int, age: Int, rating: Rating) -> Rating {
  var expected = rating
  for passed in age..later_age { expected = (expected + growth(passed)).clamp(30, 99) }
  expected
}

// Says what the coming summer will do to the player.
pub fn Player.stage(self) -> Stage {
  if @age < peak_age { :rising } else if @age <= 25 { :peak } else { :fading }
}

// Returns none if the player will have retired by then.
pub fn Player.rating_in(self, seasons: Int) -> Rating? {
  claim (result is none) == (@age + seasons > 30)
  claim if seasons == 0 { result == @rating }

  // Two seasons on, it's what two summers without luck would make of them.
  claim if seasons == 2 { result == @after_summer(0)?.after_summer(0)?.rating }

  if @age + seasons > last_age { return none }
  rating_at(@age + seasons, @age, @rating)
}

// The best rating that's still to come, counting this season's.
pub fn Player.ceiling(self) -> Rating { rating_at(max(@age, peak_age), @age, @rating) }

// Wages are in thousands of pounds. After a cheap rookie deal, they follow the rating.
fn wage_for(age: Int, rating: Rating) -> Int {
  if age <= last_rookie_age { return rookie_wage }
  skill = max(rating - 40, 0)
  2 + skill * skill / 60
}

// What a player is owed, written apart from the code that works it out.
pub spec fn wage_owed(player: Player) -> Int {
  above = player.rating - 40
  if player.age <= 22 { 5 } else if above <= 0 { 2 } else { 2 + above * above / 60 }
}

pub fn Player.wage(self) -> Int {
  claim result == wage_owed(self)

  // Nobody plays for nothing, and nobody is too dear for a club to keep.
  claim 2 <= result <= 60

  wage_for(@age, @rating)
}

pub fn Player.next_wage(self) -> Int? { wage_for(@age + 1, try @rating_in(1)) }

// It's the same player a year on, and their rating has risen, held or fallen as it should at that
// age.
pub spec fn is_a_year_older(was: Player, now: Player) -> Bool {
  now == Player { ..was, age: now.age, rating: now.rating, past: now.past }
    and now.age == was.age + 1
    and now.past == was.past + [was.rating]
    and if was.age < 24 {
      now.rating > was.rating or now.rating == 99
    } else if was.age < 26 {
      -2 <= now.rating - was.rating <= 2
    } else {
      now.rating < was.rating or now.rating == 30
    }
}

// Returns the player a year older, or none if they retire.
pub fn Player.after_summer(take self, luck: Luck) -> Player? {
  claim (result is none) == (@age == last_age)
  claim if result is some(older) { is_a_year_older(self, older) }
  claim if result is some(older) {
    older.age == @age + 1 and match @stage() {
      :rising => older.rating > @rating or older.rating == 99
      :peak => (older.rating - @rating).abs() <= 2
      :fading => older.rating < @rating or older.rating == 30
    }
  }

  if @age == last_age { return none }
  rating = (@rating + growth(@age) + luck).clamp(30, 99)
  Player { ..self, age: @age + 1, rating, past: @past + [@rating] }
}

// A season's fixtures, its table, and the draft order that comes from the table.
import json { Json }
import ./club { Club, club_count }
import ./contest { Contest }

pub const round_count = 14

// Trading opens for a second time after this many rounds.
pub const deadline_round = 7

pub data Season { rounds: List<List<Contest>> = [], final: Contest? = none }
pub Season is Json

// The hosts and guests of a round. One club stays put while the others rotate round it, and the
// second half of the season repeats the first with the hosts swapped.
pub fn fixtures(round: Int) -> List<(Club, Club)> {
  List.filled_by(4, court => {
    first = Club.all[(round + court) % 7]
    second = Club.all[if court == 0 { 7 } else { (round + 7 - court) % 7 }]
    if round % 2 == 0 { (first, second) } else { (second, first) }
  })
}

pub fn Season.is_complete(self) -> Bool { @rounds.size >= round_count }

pub spec fn Season.has_rounds_left(self) -> Bool { @rounds.size < 14 and @final is none }

pub fn Season.contests_of(self, club: Club) -> List<Contest> {
  @rounds.flat_map(round => round.filter(contest => contest.involves(club)))
}

pub fn Season.wins(self, club: Club) -> Int {
  claim result == @rounds.sum(round => round.count(contest => contest.is_won_by(club)))

  @rounds.sum(round => round.count(contest => contest.winner() == club))
}

// Baskets scored, less baskets conceded.
pub fn Season.margin(self, club: Club) -> Int {
  claim result == @rounds.sum(round => round.sum(contest => contest.lead(club)))

  @contests_of(club).sum(contest => 2 * contest.baskets(club) - contest.rallies.size)
}

// The table goes by wins, then by margin, and then by town.
pub spec fn Season.is_ahead(self, one: Club, other: Club) -> Bool {
  if @wins(one) != @wins(other) { return @wins(one) > @wins(other) }
  if @margin(one) != @margin(other) { return @margin(one) > @margin(other) }
  one.town < other.town
}

// The clubs from best to worst.
pub fn Season.standings(self) -> List<Club> {
  claim result.size == club_count and is_permutation(result, Club.all)
  claim every lower in 0..result.size {
    every upper in 0..lower { @is_ahead(result[upper], result[lower]) }
  }

  Club.all.sorted_by(club => (-@wins(club), -@margin(club), club.town))
}

// The top two meet in the final, which decides the title but not the draft order.
pub fn Season.finalists(self) -> (Club, Club) {
  claim @finish(result.0) == 1 and @finish(result.1) == 2

  standings = @standings()
  (standings[0], standings[1])
}

// The club's place in the table, where 1 is the top.
pub fn Season.finish(self, club: Club) -> Int {
  claim 1 <= result <= club_count and @standings()[result - 1] == club

  1 + (@standings().find(club) else panic("every club is in the table"))
}

// Where this season's pick falls in the draft, given the club that it first belonged to.
pub fn Season.draft_position(self, origin: Club) -> Int { club_count + 1 - @finish(origin) }

pub proof fn each_pick_has_its_own_position(season: Season, one: Club, other: Club) {
  claim 1 <= season.draft_position(one) <= club_count
  claim (season.draft_position(one) == season.draft_position(other)) == (one == other)
}

pub proof fn the_draft_reverses_the_table(season: Season, one: Club, other: Club) {
  claim season.is_ahead(one, other) == (season.draft_position(one) > season.draft_position(other))
}

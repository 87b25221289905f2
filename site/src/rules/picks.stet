// Draft picks, and who owns each one.
import json { Json }
import ./club { Club }

// This year's picks can be traded, and those of the two years after it.
pub const years_on_offer = 3

// `origin` is the club whose finish decides the pick's position, whoever holds it.
pub data Pick { year: Int, origin: Club }
pub Pick is Json

pub fn Pick.title(self) -> Text { "{@origin.town}’s Year {@year} pick" }

// A pick belongs to its original club until it's traded. Clubs keep no lists of their own, so no
// pick can be lost or held twice.
pub type PickBook { traded: Map<Pick, Club> = Map() }
pub PickBook is Json

pub fn PickBook.new() -> PickBook {
  claim every pick: Pick { result.owner(pick) == pick.origin }

  PickBook {}
}

pub fn PickBook.owner(self, pick: Pick) -> Club { @traded.get(pick) else pick.origin }

pub fn PickBook.hand_over(edit self, pick: Pick, owner: Club) {
  claim @owner(pick) == owner
  claim every other: Pick { other == pick or @owner(other) == (old self).owner(other) }

  @traded[pick] = owner
}

pub fn picks_on_offer(this_year: Int) -> List<Pick> {
  claim every pick in result { this_year <= pick.year < this_year + years_on_offer }

  List.filled_by(8 * years_on_offer, i => Pick { year: this_year + i / 8, origin: Club.all[i % 8] })
}

pub fn PickBook.held_by(self, club: Club, this_year: Int) -> List<Pick> {
  // No pick is counted twice, or after its year.
  claim result.all_distinct(pick => pick)
  claim every pick in result { 0 <= pick.year - this_year <= 2 }

  picks_on_offer(this_year).filter(pick => @owner(pick) == club)
}

pub proof fn each_future_pick_has_one_owner(
  book: PickBook,
  this_year: Int,
  pick: Pick,
  club: Club,
) {
  require this_year <= pick.year < this_year + years_on_offer
  claim book.held_by(club, this_year).has(pick) == (club == book.owner(pick))
}

test "a pick that's traded twice belongs only to the last club" {
  var book = PickBook()
  pick = Pick { year: 2, origin: :mizzle }
  book.hand_over(pick, :squall)
  book.hand_over(pick, :puddleby)
  expect Club.all.map(club => book.held_by(club, 1).size) == [4, 3, 2, 3, 3, 3, 3, 3]
  expect book.held_by(:puddleby, 1).has(pick)
  expect book.held_by(:puddleby, 3).size == 3
}

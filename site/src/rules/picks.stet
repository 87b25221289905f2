// Draft picks, and who owns each one.
import json { Json }
import ./club { Club }

// This year's picks can be traded, and those of the two years after it.
pub const years_on_offer = 3

// `origin` is the club whose finish decides the pick's position, whoever holds it.
pub data Pick { year: Int, origin: Club }
pub Pick is Json

pub fn Pick.title(self) -> Text { "{@origin.town}’s Year {@year} pick" }

// What the buyer of a protected pick gets instead, if that goes back to its original club.
pub fn Pick.backup(self) -> Pick { Pick { ..self, year: @year + 1 } }

// A pick goes back if its position is `top` or better.
pub table Protection | top: Int | title: Str {
  top_1              | 1        | "Top 1 protected"
  top_2              | 2        | "Top 2 protected"
  top_3              | 3        | "Top 3 protected"
}

pub Protection is Json

// A pick belongs to its original club until it's traded. Clubs keep no lists of their own, so no
// pick can be lost or held twice. Nor are pledges listed, so none can outlast its protection.
pub type PickBook {
  traded: Map<Pick, Club> = Map(),
  pub readonly protections: Map<Pick, Protection> = Map(),
}

pub PickBook is Json

pub fn PickBook.new() -> PickBook {
  claim every pick: Pick { result.owner(pick) == pick.origin }
  claim result.protections.is_empty()

  PickBook {}
}

pub fn PickBook.owner(self, pick: Pick) -> Club { @traded.get(pick) else pick.origin }

pub fn PickBook.hand_over(edit self, pick: Pick, owner: Club) {
  claim @owner(pick) == owner
  claim every other: Pick { other == pick or @owner(other) == (old self).owner(other) }
  claim identical(@protections, old @protections)

  @traded[pick] = owner
}

pub fn PickBook.protection(self, pick: Pick) -> Protection? { @protections.get(pick) }

// The pick that this one is the backup of, if that's protected.
pub fn PickBook.pledged_for(self, backup: Pick) -> Pick? {
  pick = Pick { ..backup, year: backup.year - 1 }
  if @protections.has(pick) { pick } else { none }
}

pub fn PickBook.is_pledged(self, pick: Pick) -> Bool { @pledged_for(pick) is not none }

pub fn PickBook.protect(edit self, pick: Pick, protection: Protection) {
  @protections[pick] = protection
}

pub fn PickBook.unprotect(edit self, pick: Pick) { @protections.swap_remove(pick) }

pub fn picks_on_offer(this_year: Int) -> List<Pick> {
  claim every pick in result { this_year <= pick.year < this_year + years_on_offer }

  List.filled_by(8 * years_on_offer, i => Pick { year: this_year + i / 8, origin: Club.all[i % 8] })
}

pub fn PickBook.held_by(self, club: Club, this_year: Int) -> List<Pick> {
  // No pick is counted twice, or after its year.
  claim result.all_distinct(pick => pick)
  claim every pick in result { 0 <= pick.year - this_year <= 2 }

  picks_on_offer(this_year).filter(pick => @owner(pick) == club)
}

pub proof fn each_future_pick_has_one_owner(
  book: PickBook,
  this_year: Int,
  pick: Pick,
  club: Club,
) {
  require this_year <= pick.year < this_year + years_on_offer
  claim book.held_by(club, this_year).has(pick) == (club == book.owner(pick))
}

test "a pick that's traded twice belongs only to the last club" {
  var book = PickBook()
  pick = Pick { year: 2, origin: :mizzle }
  book.hand_over(pick, :squall)
  book.hand_over(pick, :puddleby)
  expect Club.all.map(club => book.held_by(club, 1).size) == [4, 3, 2, 3, 3, 3, 3, 3]
  expect book.held_by(:puddleby, 1).has(pick)
  expect book.held_by(:puddleby, 3).size == 3
}

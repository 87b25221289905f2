// How a pick's protection ends: with round 14 of its year, or with a window in which it came home.
import json { Json }
import ./club { Club }
import ./league { League }
import ./picks { Pick, PickBook, Protection }
import ./season { Season }

// A protection has `lapsed` if the original club held the pick as a window closed.
pub type Outcome = stayed | went_back | lapsed
pub Outcome is Json

// `holder` had the pick last. A settlement has no number, so `after_deal` places it among the
// deals.
pub data Settlement {
  pick: Pick,
  protection: Protection,
  holder: Club,
  outcome: Outcome,
  after_deal: Int,
}

pub Settlement is Json

// Each protected pick is still to be settled, and its original club has a backup to pay with. That
// club can hold the pick itself only while a window is open.
pub spec fn can_all_be_paid(league: League, is_window_open: Bool) -> Bool {
  every pick, _ in league.picks.protections {
    (pick.year == league.year + 1 or (pick.year == league.year and league.season.has_rounds_left()))
      and league.picks.owner(pick.backup()) == pick.origin
      and league.picks.protection(pick.backup()) is none
      and (is_window_open or league.picks.owner(pick) != pick.origin)
  }
}

// Ends the protection of each pick that's back with its original club.
pub fn lapse(edit book: PickBook, after_deal: Int) -> List<Settlement> {
  claim every pick: Pick {
    is_home = (old book).owner(pick) == pick.origin
    book.owner(pick) == (old book).owner(pick)
      and book.protection(pick) == if is_home { none } else { (old book).protection(pick) }
  }

  var ended = List<Settlement>()
  protections = copy book.protections
  for pick, protection in protections {
    invariant every it: Pick {
      is_done = (old book).owner(it) == it.origin and not _rest.has(it)
      book.owner(it) == (old book).owner(it)
        and book.protection(it) == if is_done { none } else { (old book).protection(it) }
    }

    if book.owner(pick) != pick.origin { continue }
    book.unprotect(pick)
    ended.push(Settlement { pick, protection, holder: pick.origin, outcome: :lapsed, after_deal })
  }

  ended
}

// Who owns a pick of any year, and on what terms, once that year's have been settled.
spec fn is_after_settling(
  pick: Pick,
  was: PickBook,
  now: PickBook,
  year: Int,
  season: Season,
) -> Bool {
  due = Pick { year, origin: pick.origin }
  goes_back = was.protection(due) is some(terms) and season.draft_position(due.origin) <= terms.top
  owner = if goes_back and pick.year == year {
    pick.origin
  } else if goes_back and pick.year == year + 1 {
    was.owner(due)
  } else {
    was.owner(pick)
  }

  now.owner(pick) == owner
    and now.protection(pick) == if pick.year == year { none } else { was.protection(pick) }
}

// Settles the year's protected picks by its table.
pub fn settle(edit book: PickBook, year: Int, season: Season, after_deal: Int) -> List<Settlement> {
  claim every pick: Pick { is_after_settling(pick, old book, book, year, season) }

  var ended = List<Settlement>()
  for done, origin in Club.all {
    invariant every it: Pick {
      if Int(it.origin) < done {
        is_after_settling(it, old book, book, year, season)
      } else {
        book.owner(it) == (old book).owner(it) and book.protection(it) == (old book).protection(it)
      }
    }

    pick = Pick { year, origin }
    protection = book.protection(pick) else continue
    holder = book.owner(pick)
    goes_back = season.draft_position(origin) <= protection.top
    book.unprotect(pick)
    if goes_back {
      book.hand_over(pick, origin)
      book.hand_over(pick.backup(), holder)
    }

    outcome: Outcome = if goes_back { :went_back } else { :stayed }
    ended.push(Settlement { pick, protection, holder, outcome, after_deal })
  }

  ended
}

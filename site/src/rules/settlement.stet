// How a pick's protection ends: with round 14 of its year, or with a window in which it came home.
import json { Json }
import ./club { Club }
import ./league { League }
import ./picks { Pick, PickBook, Protection }

// A protection has `lapsed` if the original club held the pick as a window closed.
pub type Outcome = stayed | went_back | lapsed
pub Outcome is Json

// `holder` had the pick last. A settlement has no number, so `after_deal` places it among the
// deals.
pub data Settlement {
  pick: Pick,
  protection: Protection,
  holder: Club,
  outcome: Outcome,
  after_deal: Int,
}

pub Settlement is Json

// Each protected pick is still to be settled, and its original club has a backup to pay with. That
// club can hold the pick itself only while a window is open.
pub spec fn can_all_be_paid(league: League, is_window_open: Bool) -> Bool {
  every pick, _ in league.picks.protections {
    (pick.year == league.year + 1 or (pick.year == league.year and league.season.rounds.size < 14))
      and league.picks.owner(pick.backup()) == pick.origin
      and league.picks.protection(pick.backup()) is none
      and (is_window_open or league.picks.owner(pick) != pick.origin)
  }
}

// Ends the protection of each pick that's back with its original club.
pub fn lapse(edit book: PickBook, after_deal: Int) -> List<Settlement> {
  var ended = List<Settlement>()
  for pick, protection in copy book.protections {
    if book.owner(pick) != pick.origin { continue }
    book.unprotect(pick)
    ended.push(Settlement { pick, protection, holder: pick.origin, outcome: :lapsed, after_deal })
  }

  ended
}

// Settles this year's protected picks by the table.
pub fn settle(edit league: League, after_deal: Int) -> List<Settlement> {
  var ended = List<Settlement>()
  for pick, protection in copy league.picks.protections {
    if pick.year != league.year { continue }
    holder = league.picks.owner(pick)
    goes_back = league.season.draft_position(pick.origin) <= protection.top
    league.picks.unprotect(pick)
    if goes_back {
      league.picks.hand_over(pick, pick.origin)
      league.picks.hand_over(pick.backup(), holder)
    }

    outcome: Outcome = if goes_back { :went_back } else { :stayed }
    ended.push(Settlement { pick, protection, holder, outcome, after_deal })
  }

  ended
}

// The draft, which follows the final.
import json { Json }
import ./club { Club, club_count }
import ./league { League }
import ./lineup
import ./picks { Pick, PickBook }
import ./scouting { Prospect, newcomers }

// One turn in the draft. `club` is the one that holds the pick, and so does the choosing.
pub data Turn { position: Int, pick: Pick, club: Club }
pub Turn is Json

pub data Selection { turn: Turn, prospect: Prospect }
pub Selection is Json

pub fn turn_at(league: League, position: Int) -> Turn {
  require 1 <= position <= club_count
  claim result.position == position == league.season.draft_position(result.pick.origin)
  claim result.pick.year == league.year and result.club == league.picks.owner(result.pick)

  pick = Pick { year: league.year, origin: league.season.standings()[club_count - position] }
  Turn { position, pick, club: league.picks.owner(pick) }
}

// The selections go through the years' turns in order, eight to a year, with none left out. Each
// was made by its pick's owner.
pub spec fn is_draft_record(selections: [Selection], year: Int, picks: PickBook) -> Bool {
  0 <= 8 * (year - 1) <= selections.size <= 8 * year and every i, selection in selections {
    turn = selection.turn
    turn.pick.year == 1 + i / 8
      and turn.position == 1 + i % 8
      and turn.club == picks.owner(turn.pick)
  }
}

pub fn available(league: League, made: [Selection]) -> List<Prospect> {
  // The last pick still has someone to choose.
  claim if made.size < club_count { result.size > 0 } by {
    if result.is_empty() {
      pigeonhole(newcomers(league.seed, league.year), it => it.id, made.map(it => it.prospect.id))
    }
  }

  newcomers(league.seed, league.year)
    .filter(prospect => not made.any(it => it.prospect.id == prospect.id))
}

// A rival takes the best newcomer, unless one who's nearly as good would fill a gap in its lineup.
pub fn best_fit(league: League, club: Club, prospects: [Prospect]) -> Prospect? {
  squad = league.squad(club)
  prospects.max_by(prospect => {
    8 * prospect.rating + lineup.strength(copy squad + [prospect.signed_by(club)], seasons_ahead: 2)
  })
}

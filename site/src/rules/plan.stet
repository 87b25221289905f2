// The plan that each rival states in public, and the one figure that it's trying to raise.
import json { Json }
import ./club { Club }
import ./league { Asset, League }
import ./picks { Pick }
import ./worth { pick_worth, worth }

// The last three columns say how much a club pays for each part of an asset's worth, in percent.
pub table Plan | title: Str    | goal: Str                       | soon: Int | later: Int | picks: Int {
  win_now      | "Win now"     | "Their strength this season"    | 150       | 65         | 80
  grow         | "Grow young"  | "Their strength in two seasons" | 75        | 120        | 95
  hoard        | "Hoard picks" | "The worth of their picks"      | 70        | 95         | 115
}

pub Plan is Json

// The figure that the plan's `goal` names. Strengths are in tenths of a point.
pub fn Plan.score(self, league: League, club: Club) -> Int {
  claim if self == :win_now { result == league.strength(club, seasons_ahead: 0) }
  claim if self == :grow { result == league.strength(club, seasons_ahead: 2) }
  claim if self == :hoard {
    result == league.picks.held_by(club, league.year).sum(pick => pick_worth(league, pick))
  }

  match self {
    :win_now => league.strength(club)
    :grow => league.strength(club, seasons_ahead: 2)
    :hoard => league.picks.held_by(club, league.year).sum(pick => pick_worth(league, pick))
  }
}

// What a club with this plan would say that these assets are worth.
pub fn Plan.price(self, league: League, assets: [Asset]) -> Int {
  assets.sum(asset => {
    parts = worth(league, asset)
    (parts.soon * @soon + parts.later * @later + parts.picks * @picks) / 100
  })
}

// Clubs go round from hoarding to growing to winning. One that has sold this year's pick gains
// nothing by losing, so it never hoards.
table plan_after(last: Plan, rank: Int, has_own_pick: Bool) -> Plan {
  _        | 1..=2 | _     => :win_now
  :grow    | _     | _     => :win_now
  :hoard   | _     | _     => :grow
  :win_now | 3     | _     => :win_now
  :win_now | _     | false => :grow
  :win_now | _     | true  => :hoard
}

// The plan that a club states at the start of the league's year.
pub fn next_plan(league: League, club: Club) -> Plan {
  has_own_pick = league.picks.owner(Pick { year: league.year, origin: club }) == club
  plan_after(league.plan(club), league.strength_rank(club), has_own_pick)
}

// By rank in strength. The weakest clubs are impatient, so their picks are for sale from the start.
pub table first_plan(rank: Int) -> Plan {
  1 or 7 or 8 => :win_now
  3 or 5      => :hoard
  else        => :grow
}

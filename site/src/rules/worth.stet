// What the scouts think a player or a pick is worth, on one scale for both.
import ./forecast
import ./league { Asset, League }
import ./picks { Pick, Protection }
import ./player { Player }
import ./scouting

// Worth is in three parts, since each plan prizes them differently. `soon` is what players bring
// this season and next, and `later` is what they bring after that.
pub data Worth { soon: Int = 0, later: Int = 0, picks: Int = 0 }

pub fn Worth.total(self) -> Int { @soon + @later + @picks }

pub fn worth(league: League, asset: Asset) -> Worth {
  match asset {
    :player(id) => player_worth(league.player(id) else return Worth {})
    :pick(pick) => Worth { picks: pick_worth(league, pick) }
  }
}

// How much each season counts, in percent, starting with this one.
const patience = [100, 85, 70, 58, 48, 40, 32, 25]

// A season's worth grows with the square of the rating, so one star outweighs several journeymen.
pub fn player_worth(player: Player) -> Worth {
  var soon = 0, later = 0
  for seasons, percent in patience {
    skill = max((player.rating_in(seasons) else break) - 50, 0)
    if seasons < 2 { soon += skill * skill * percent } else { later += skill * skill * percent }
  }

  Worth { soon: soon / 5000, later: later / 5000 }
}

// Protection only moves worth from a pick to its backup.
pub fn pick_worth(league: League, pick: Pick) -> Int {
  if league.picks.protection(pick) is some(protection) {
    return shares(league, pick, protection).pick
  }

  if league.picks.pledged_for(pick) is some(sold)
      and league.picks.protection(sold) is some(protection) {
    return shares(league, sold, protection).backup
  }

  ordinary_worth(league, pick)
}

pub proof fn protection_keeps_the_total(league: League, pick: Pick) {
  require league.picks.protection(pick) is not none
    and league.picks.protection(pick.backup()) is none
  claim if pick_worth(league, pick) returns share
      and pick_worth(league, pick.backup()) returns rest {
    share + rest == ordinary_worth(league, pick) + ordinary_worth(league, pick.backup())
  }
}

fn ordinary_worth(league: League, pick: Pick) -> Int {
  expected_worth(league, pick).round().to_int_clamped(0, 999)
}

// How a protected pick and its backup divide what they would ordinarily be worth.
type Shares { pick: Int, backup: Int }

fn shares(league: League, pick: Pick, protection: Protection) -> Shares {
  backup = ordinary_worth(league, pick.backup())
  both = ordinary_worth(league, pick) + backup
  share = expected_worth(league, pick, protected: protection.top, instead: backup)
    .round()
    .to_int_clamped(0, both)
  Shares { pick: share, backup: both - share }
}

// The worth of the newcomer at each position, weighted by the chance that the pick falls there. The
// first few positions may be protected, and bring something else instead.
fn expected_worth(league: League, pick: Pick, protected: Int = 0, instead: Int = 0) -> F64 {
  chances = forecast.odds(league, pick).chances
  var from_newcomer = 0.0, from_backup = 0.0
  for rank, prospect in scouting.newcomers(league.seed, pick.year) {
    if rank < protected {
      from_backup += chances[rank] * F64(instead)
    } else {
      from_newcomer += chances[rank] * F64(player_worth(prospect.signed_by(pick.origin)).total())
    }
  }

  // A newcomer's cheap wage makes up for the wait until this year's draft, but not for later ones.
  from_newcomer * (1.0 - 0.1 * F64(pick.year - league.year)) + from_backup
}

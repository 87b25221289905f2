// What the scouts think a player or a pick is worth, on one scale for both.
import ./forecast
import ./league { Asset, League }
import ./picks { Pick }
import ./player { Player }
import ./scouting

// Worth is in three parts, since each plan prizes them differently. `soon` is what players bring
// this season and next, and `later` is what they bring after that.
pub data Worth { soon: Int = 0, later: Int = 0, picks: Int = 0 }

pub fn Worth.total(self) -> Int { @soon + @later + @picks }

pub fn worth(league: League, asset: Asset) -> Worth {
  match asset {
    :player(id) => player_worth(league.player(id) else return Worth {})
    :pick(pick) => Worth { picks: pick_worth(league, pick) }
  }
}

// How much each season counts, in percent, starting with this one.
const patience = [100, 85, 70, 58, 48, 40, 32, 25]

// A season's worth grows with the square of the rating, so one star outweighs several journeymen.
pub fn player_worth(player: Player) -> Worth {
  var soon = 0, later = 0
  for seasons, percent in patience {
    skill = max((player.rating_in(seasons) else break) - 50, 0)
    if seasons < 2 { soon += skill * skill * percent } else { later += skill * skill * percent }
  }

  Worth { soon: soon / 5000, later: later / 5000 }
}

// The worth of the newcomer at each position, weighted by the chance that the pick falls there.
pub fn pick_worth(league: League, pick: Pick) -> Int {
  chances = forecast.odds(league, pick).chances
  var expected = 0.0
  for rank, prospect in scouting.newcomers(league.seed, pick.year) {
    expected += chances[rank] * F64(player_worth(prospect.signed_by(pick.origin)).total())
  }

  // A newcomer's cheap wage makes up for the wait until this year's draft, but not for later ones.
  (expected * (1.0 - 0.1 * F64(pick.year - league.year))).round().to_int_clamped(0, 999)
}

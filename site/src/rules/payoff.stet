// What a trade comes to once it's made. The cards show these figures, and offers and haggling go by
// the gain.
import ./forecast { odds }
import ./league { League }
import ./picks { Pick }
import ./trade { Trade }
import ./worth { worth }

// Where a pick is likely to fall once the trade is made.
pub fn position_after(league: League, trade: Trade, pick: Pick) -> Int {
  odds(trade.preview(league), pick).position()
}

// The worth that the proposer gives and gets, once the trade has had its effect on picks.
pub data Totals { given: Int, got: Int }

pub fn totals_after(league: League, trade: Trade) -> Totals {
  after = trade.preview(league)
  Totals {
    given: trade.gives.sum(it => worth(after, it).total()),
    got: trade.gets.sum(it => worth(after, it).total()),
  }
}

// The proposer's gain, which is below zero for a loss.
pub fn gain(league: League, trade: Trade) -> Int {
  totals = totals_after(league, trade)
  totals.got - totals.given
}

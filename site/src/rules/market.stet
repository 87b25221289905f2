// Searches for trades. It only proposes, and `Trade.refusal` decides.
import ./club { Club }
import ./league { Asset, League, wage_limit }
import ./trade { Trade }
import ./worth { worth }

// Some assets to add to one side of a trade, with their worth and wages.
type Bundle { assets: List<Asset> = [], worth: Int = 0, wages: Int = 0 }

// A way to round out a trade, with what it adds to the proposer's worth and wage bill.
type Amendment { trade: Trade, gain: Int, wages: Int }

// Every choice of up to two of a club's assets, apart from those that are already in the trade.
fn bundles(league: League, club: Club, taken: [Asset]) -> List<Bundle> {
  var found: List<Bundle> = [Bundle {}]
  for asset in league.assets(club).filter(asset => not taken.has(asset)) {
    (value, wage) = (worth(league, asset).total(), league.wage(asset))
    larger = found.filter(bundle => bundle.assets.size < 2).map(bundle => {
      Bundle {
        assets: bundle.assets + [asset],
        worth: bundle.worth + value,
        wages: bundle.wages + wage,
      }
    })

    found.append(larger)
  }

  found
}

// The ways to add up to three assets, with those that suit the proposer best first.
fn amendments(league: League, trade: Trade) -> List<Amendment> {
  claim every it in result {
    it.trade.proposer == trade.proposer and it.trade.partner == trade.partner
  }

  var found = List<Amendment>()
  theirs = bundles(league, trade.partner, trade.gets)
  for give in bundles(league, trade.proposer, trade.gives) {
    for get in theirs {
      added = give.assets.size + get.assets.size
      if added > 3 { continue }

      // Each addition costs a little, so that a trade isn't padded out for a trifling gain.
      found.push(Amendment {
        trade: Trade { ..trade, gives: trade.gives + give.assets, gets: trade.gets + get.assets },
        gain: get.worth - give.worth - 8 * added,
        wages: get.wages - give.wages,
      })
    }
  }

  found.sort_by(amendment => -amendment.gain)
  found
}

// The worth that the proposer gets, less what it gives, once the trade has had its effect on picks.
spec fn balance(league: League, trade: Trade) -> Int {
  after = trade.preview(league)
  trade.gets.sum(it => worth(after, it).total()) - trade.gives.sum(it => worth(after, it).total())
}

// Adds to a trade until it would go through, on the best terms that it finds for the proposer.
pub fn haggle(league: League, trade: Trade) -> Trade? {
  claim if result is some(found) { found.refusal(league) is none }
  claim if result is some(found) {
    found.proposer == trade.proposer and found.partner == trade.partner
  }

  // A trade that was already agreed is never lost, or made worse.
  claim if trade.refusal(league) is none {
    result is some(found) and balance(league, found) >= balance(league, trade)
  }

  after = trade.preview(league)
  own_room = wage_limit - after.payroll(trade.proposer)
  their_room = wage_limit - after.payroll(trade.partner)
  for amendment in amendments(league, trade) {
    is_affordable = -their_room <= amendment.wages <= own_room
    if is_affordable and amendment.trade.refusal(league) is none { return amendment.trade }
  }

  none
}

// A rival's offer for whichever of a club's assets does the most for its plan.
pub fn offer(league: League, rival: Club, to: Club) -> Trade? {
  claim if result is some(found) { found.refusal(league) is none }
  claim if result is some(found) { found.proposer == to and found.partner == rival }

  plan = league.plan(rival)
  wishes = league.assets(to).map(asset => Trade { proposer: to, partner: rival, gives: [asset] })
  wish = try wishes.max_by(trade => plan.score(trade.preview(league), rival))
  haggle(league, Trade { ..wish, gets: [try bait(league, rival)] })
}

// A hoarder puts up its best player, and any other club its best pick.
fn bait(league: League, rival: Club) -> Asset? {
  sells_picks = league.plan(rival) != :hoard
  for_sale = league.assets(rival).filter(asset => (asset is :pick(_)) == sells_picks)
  for_sale.max_by(asset => worth(league, asset).soon + worth(league, asset).picks)
}

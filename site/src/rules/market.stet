// Searches for trades. It only proposes, and `Trade.refusal` decides.
import ./club { Club }
import ./forecast { odds }
import ./league { Asset, League, wage_limit }
import ./picks { Pick }
import ./trade { Trade }
import ./worth { worth }

// Each asset costs a little, so that a trade isn't padded out for a trifling gain.
const cost_of_an_asset = 8

// Some assets to add to one side of a trade, with their worth and wages.
type Bundle { assets: List<Asset> = [], worth: Int = 0, wages: Int = 0 }

// A way to round out a trade. `appeal` is what it seems to add for the proposer, at today's worths.
type Amendment { trade: Trade, appeal: Int }

fn for_sale(league: League, club: Club) -> List<Asset> {
  league.assets(club).filter(asset => not league.is_pledged(asset))
}

// Every choice of up to two of a club's assets, apart from those that are already in the trade.
fn bundles(league: League, club: Club, taken: [Asset]) -> List<Bundle> {
  var found: List<Bundle> = [Bundle {}]
  for asset in for_sale(league, club).filter(asset => not taken.has(asset)) {
    (value, wage) = (worth(league, asset).total(), league.wage(asset))
    larger = found.filter(bundle => bundle.assets.size < 2).map(bundle => {
      Bundle {
        assets: bundle.assets + [asset],
        worth: bundle.worth + value,
        wages: bundle.wages + wage,
      }
    })

    found.append(larger)
  }

  found
}

fn asset_count(trade: Trade) -> Int { trade.gives.size + trade.gets.size }

// The ways to add up to three assets that leave both clubs within the wage limit.
fn amendments(league: League, trade: Trade) -> List<Amendment> {
  claim every it in result {
    it.trade.proposer == trade.proposer
      and it.trade.partner == trade.partner
      and it.trade.terms == trade.terms
      and asset_count(it.trade) >= asset_count(trade)
  }

  after = trade.preview(league)
  own_room = wage_limit - after.payroll(trade.proposer)
  their_room = wage_limit - after.payroll(trade.partner)
  var found = List<Amendment>()
  theirs = bundles(league, trade.partner, trade.gets)
  for give in bundles(league, trade.proposer, trade.gives) {
    for get in theirs {
      added = give.assets.size + get.assets.size
      if added > 3 or not (-their_room <= get.wages - give.wages <= own_room) { continue }
      found.push(Amendment {
        trade: Trade { ..trade, gives: trade.gives + give.assets, gets: trade.gets + get.assets },
        appeal: get.worth - give.worth - cost_of_an_asset * added,
      })
    }
  }

  found
}

// Where a pick is likely to fall once the trade is made.
pub fn position_after(league: League, trade: Trade, pick: Pick) -> Int {
  odds(trade.preview(league), pick).position()
}

// The worth that the proposer gives and gets, once the trade has had its effect on picks.
pub data Totals { given: Int, got: Int }

pub fn totals_after(league: League, trade: Trade) -> Totals {
  after = trade.preview(league)
  Totals {
    given: trade.gives.sum(it => worth(after, it).total()),
    got: trade.gets.sum(it => worth(after, it).total()),
  }
}

pub fn balance(league: League, trade: Trade) -> Int {
  totals = totals_after(league, trade)
  totals.got - totals.given
}

// Adds to a trade until it would go through, on the best terms that it finds for the proposer.
pub fn haggle(league: League, trade: Trade) -> Trade? {
  claim if result is some(found) { found.refusal(league) is none }
  claim if result is some(found) {
    found.proposer == trade.proposer
      and found.partner == trade.partner
      and found.terms == trade.terms
  }

  // A trade that was already agreed is never lost, or made worse.
  claim if trade.refusal(league) is none {
    result is some(found) and balance(league, found) >= balance(league, trade)
  }

  options = [trade] + amendments(league, trade).map(it => it.trade)
  options
    .filter(it => it.refusal(league) is none)
    .max_by(it => balance(league, it) - cost_of_an_asset * asset_count(it))
}

// A rival's offer for whichever of a club's assets does the most for its plan. It's the one that
// looks best today, and the trade itself may spoil the picks in it.
pub fn offer(league: League, rival: Club, to: Club) -> Trade? {
  claim if result is some(found) { found.refusal(league) is none }
  claim if result is some(found) { found.proposer == to and found.partner == rival }
  claim if result is some(found) { found.terms.is_empty() }

  plan = league.plan(rival)
  wishes = for_sale(league, to).map(asset => Trade { proposer: to, partner: rival, gives: [asset] })
  wish = try wishes.max_by(trade => plan.score(trade.preview(league), rival))
  options = amendments(league, Trade { ..wish, gets: [try bait(league, rival)] })
  options.sorted_by(it => -it.appeal).first_where(it => it.trade.refusal(league) is none)?.trade
}

// A hoarder puts up its best player, and any other club its best pick.
fn bait(league: League, rival: Club) -> Asset? {
  sells_picks = league.plan(rival) != :hoard
  choices = for_sale(league, rival).filter(asset => (asset is :pick(_)) == sells_picks)
  choices.max_by(asset => worth(league, asset).soon + worth(league, asset).picks)
}

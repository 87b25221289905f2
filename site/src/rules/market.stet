// Searches for trades, by adding assets to an opening one. That's how a rival builds its offer, and
// how the manager haggles. It only proposes, and `Trade.refusal` decides.
import ./appraiser { Appraiser }
import ./club { Club }
import ./league { Asset, League, wage_limit }
import ./payoff
import ./trade { Trade }
import ./worth { worth }

// How many assets a search may add to a trade, counting both sides.
const most_in_all = 3

// How many of those may come from one side. Only haggling's last resort goes past this.
const usual_most_per_side = 2

// Each asset costs a little, so that an addition isn't padded out for a trifling gain.
const cost_of_an_asset = 8

// Some assets to add to one side of a trade, with their worth and wages.
type Bundle { assets: List<Asset> = [], worth: Int = 0, wages: Int = 0 }

// A trade that has been added to. `worth_added` is what the additions bring the proposer, less what
// they take away, at today's worths.
type Amendment { trade: Trade, worth_added: Int }

fn for_sale(league: League, club: Club) -> List<Asset> {
  league.assets(club).filter(asset => not league.is_pledged(asset))
}

// Every choice of up to `most` of a club's assets, apart from those that are already in the trade.
fn bundles(league: League, club: Club, taken: [Asset], most: Int) -> List<Bundle> {
  var found: List<Bundle> = [Bundle {}]
  for asset in for_sale(league, club).filter(asset => not taken.has(asset)) {
    (value, wage) = (worth(league, asset).total(), league.wage(asset))
    larger = found.filter(bundle => bundle.assets.size < most).map(bundle => {
      Bundle {
        assets: bundle.assets + [asset],
        worth: bundle.worth + value,
        wages: bundle.wages + wage,
      }
    })

    found.append(larger)
  }

  found
}

fn asset_count(trade: Trade) -> Int { trade.gives.size + trade.gets.size }

// How good a trade seems for the proposer, given the worth that it brings.
fn appeal(trade: Trade, brings: Int) -> Int { brings - cost_of_an_asset * asset_count(trade) }

// The ways to add to a trade that leave both clubs within the wage limit.
fn amendments(league: League, trade: Trade, most_per_side: Int) -> List<Amendment> {
  claim every it in result {
    has_same_clubs_and_terms(it.trade, trade) and asset_count(it.trade) >= asset_count(trade)
  }

  after = trade.preview(league)
  own_room = wage_limit - after.payroll(trade.proposer)
  their_room = wage_limit - after.payroll(trade.partner)
  var found = List<Amendment>()
  theirs = bundles(league, trade.partner, trade.gets, most_per_side)
  for give in bundles(league, trade.proposer, trade.gives, most_per_side) {
    for get in theirs {
      if give.assets.size + get.assets.size > most_in_all { continue }
      if not (-their_room <= get.wages - give.wages <= own_room) { continue }
      found.push(Amendment {
        trade: Trade { ..trade, gives: trade.gives + give.assets, gets: trade.gets + get.assets },
        worth_added: get.worth - give.worth,
      })
    }
  }

  found
}

spec fn has_same_clubs_and_terms(one: Trade, other: Trade) -> Bool {
  one.proposer == other.proposer and one.partner == other.partner and one.terms == other.terms
}

// A rival's offer for whichever of a club's assets does the most for its plan. It's the one that
// looks best today, and the trade itself may spoil the picks in it.
pub fn offer(league: League, rival: Club, to: Club) -> Trade? {
  claim if result is some(found) { found.refusal(league) is none }
  claim if result is some(found) { found.proposer == to and found.partner == rival }
  claim if result is some(found) { found.terms.is_empty() }

  plan = league.plan(rival)
  wishes = for_sale(league, to).map(asset => Trade { proposer: to, partner: rival, gives: [asset] })
  wish = try wishes.max_by(trade => plan.score(trade.preview(league), rival))
  options =
    amendments(league, Trade { ..wish, gets: [try bait(league, rival)] }, usual_most_per_side)
  ranked = options.sorted_by(it => -appeal(it.trade, it.worth_added))
  ranked.first_where(it => it.trade.refusal(league) is none)?.trade
}

// A hoarder puts up its best player, and any other club its best pick.
fn bait(league: League, rival: Club) -> Asset? {
  sells_picks = league.plan(rival) != :hoard
  choices = for_sale(league, rival).filter(asset => (asset is :pick(_)) == sells_picks)
  choices.max_by(asset => worth(league, asset).soon + worth(league, asset).picks)
}

// Adds to a trade with a rival until it would go through, on the best terms that it finds for the
// proposer.
pub fn haggle(league: League, trade: Trade) -> Trade? {
  claim if result is some(found) { found.refusal(league) is none }
  claim if result is some(found) { has_same_clubs_and_terms(found, trade) }

  // A trade that was already agreed is never lost, or made worse.
  claim if trade.refusal(league) is none {
    result is some(found) and payoff.gain(league, found) >= payoff.gain(league, trade)
  }

  // It does at least as well as adding any one asset by hand, on either side.
  claim every asset in for_sale(league, trade.proposer) {
    does_as_well(league, result, Trade { ..trade, gives: trade.gives + [asset] })
  }

  claim every asset in for_sale(league, trade.partner) {
    does_as_well(league, result, Trade { ..trade, gets: trade.gets + [asset] })
  }

  // As a last resort, everything that's added may come from one side.
  proposal = best_amendment(league, trade, usual_most_per_side)
    else best_amendment(league, trade, most_in_all)
    else trade

  // The appraiser's shortcuts aren't proved, so the real figures have the last word. A tie goes to
  // the earlier option.
  options = [trade, proposal]
    + for_sale(league, trade.proposer).map(it => Trade { ..trade, gives: trade.gives + [it] })
    + for_sale(league, trade.partner).map(it => Trade { ..trade, gets: trade.gets + [it] })
  options.filter(it => it.refusal(league) is none).max_by(it => payoff.gain(league, it))
}

spec fn does_as_well(league: League, haggled: Trade?, other: Trade) -> Bool {
  other.refusal(league) is not none
    or (haggled is some(found) and payoff.gain(league, found) >= payoff.gain(league, other))
}

// A trade that haggling might settle on, and the proposer's gain once it's made.
type Candidate { trade: Trade, gain: Int }

// The best addition that closes the trade, or that gains anything at all if it's already agreed.
fn best_amendment(league: League, trade: Trade, most_per_side: Int) -> Trade? {
  claim if result is some(found) { has_same_clubs_and_terms(found, trade) }

  to_beat: Int? = if trade.refusal(league) is none { payoff.gain(league, trade) } else { none }
  var appraiser = Appraiser(league, trade.partner), helpful = List<Candidate>()
  for option in amendments(league, trade, most_per_side) {
    invariant every it in helpful { has_same_clubs_and_terms(it.trade, trade) }

    gain = appraiser.gain(option.trade) else continue
    if to_beat is some(least) and gain <= least { continue }
    helpful.push(Candidate { trade: option.trade, gain })
  }

  ranked = helpful.sorted_by(it => -appeal(it.trade, it.gain))
  ranked.first_where(it => it.trade.refusal(league) is none)?.trade
}

// Sizes up the thousands of trades that haggling looks through, without forecasting each afresh.
import ./club { Club }
import ./league { Asset, League }
import ./lineup
import ./picks { years_on_offer }
import ./plan { Plan }
import ./trade { Trade }
import ./worth { worth }

// An asset's worth, and the price that the rival puts on it.
type Figures { worth: Int, price: Int }

// The figures that have been worked out for one set of strengths.
type Known = Map<Asset, Figures>

// A trade changes a pick's worth only by its terms, and by how strong it leaves the two clubs in
// each of the years on offer. Many leave them equally strong, and those share their figures. So use
// an appraiser only for trades that have the same clubs and the same terms.
pub type Appraiser { league: League, score_before: Int, known: Map<List<Int>, Known> = Map() }

pub fn Appraiser.new(take league: League, rival: Club) -> Appraiser {
  Appraiser { score_before: league.plan(rival).score(league, rival), league }
}

// The proposer's gain, or none if the trade doesn't meet the rival's plan and its price.
pub fn Appraiser.gain(edit self, trade: Trade) -> Int? {
  (rival, after) = (trade.partner, trade.preview(@league))
  plan = after.plan(rival)

  // A hoarder's score is the worth of its picks. Those are slow to forecast, so they're looked up.
  if plan == :hoard {
    edit known = @known.get_or_insert(strengths(after, trade), Map())
    held = after.picks.held_by(rival, after.year).map(pick => Asset.pick(pick))
    if add_up(edit known, after, plan, held).worth <= @score_before { return none }
    return gain_at_a_fair_price(edit known, after, plan, trade)
  }

  // Any other score is one strength, which rules a trade out more quickly than a lookup would.
  if plan.score(after, rival) <= @score_before { return none }
  edit known = @known.get_or_insert(strengths(after, trade), Map())
  gain_at_a_fair_price(edit known, after, plan, trade)
}

fn strengths(after: League, trade: Trade) -> List<Int> {
  [trade.proposer, trade.partner].flat_map(club => {
    squad = after.squad(club)
    List.filled_by(years_on_offer, ahead => lineup.strength(squad, seasons_ahead: ahead))
  })
}

fn gain_at_a_fair_price(edit known: Known, after: League, plan: Plan, trade: Trade) -> Int? {
  given = add_up(edit known, after, plan, trade.gives)
  got = add_up(edit known, after, plan, trade.gets)
  if given.price >= got.price { got.worth - given.worth } else { none }
}

fn add_up(edit known: Known, after: League, plan: Plan, assets: [Asset]) -> Figures {
  var total = Figures { worth: 0, price: 0 }
  for asset in assets {
    figures = known.get(asset)
      else Figures { worth: worth(after, asset).total(), price: plan.price(after, [asset]) }
    total = Figures { worth: total.worth + figures.worth, price: total.price + figures.price }
    known[asset] = figures
  }

  total
}

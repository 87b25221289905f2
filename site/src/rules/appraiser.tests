import random
import ./club { rivals }
import ./payoff
import ./samples { crowded_league, protecting, puddleby_1 }

test "what an appraiser remembers from other trades never changes its answer" (seed: u32) {
  set_time_limit(2m)
  var league = crowded_league(12), rng = random.new(seed)
  rival = rivals()[rng.below(7)]
  league.plans[Int(rival)] = Plan.all[rng.below(3)]
  base = Trade { proposer: :puddleby, partner: rival, gives: [:pick(puddleby_1)] }
  opening = protecting(base, puddleby_1, if rng.chance(0.5) { :top_2 } else { none })
  ours = league.assets(:puddleby).filter(it => it is not :pick(pick) or pick.origin != :puddleby)
  var appraiser = Appraiser(league, rival)
  for _ in 0..40 {
    trade = Trade {
      ..opening,
      gives: opening.gives + ours.filter(_ => rng.chance(0.07)),
      gets: league.assets(rival).filter(_ => rng.chance(0.2)),
    }

    is_met = trade.objection(league, trade.preview(league)) is none
    expect appraiser.gain(trade) == if is_met { payoff.gain(league, trade) } else { none }
  }
}

// The trade that the manager is putting together.
import widgets/toasts
import ./career
import ./rules/club { Club, home_club }
import ./rules/league { Asset, League }
import ./rules/market
import ./rules/picks { Pick, Protection }
import ./rules/trade { Trade }

var chosen = Trade { proposer: home_club, partner: :galeport }
var failed_haggle: (Trade, League)? = none

// Anything that has since retired, been used, been pledged or changed hands drops off the table.
live on_table = Trade {
  ..@chosen,
  gives: @chosen.gives.filter(asset => career.league.can_trade(home_club, asset)),
  gets: @chosen.gets.filter(asset => career.league.can_trade(@chosen.partner, asset)),
}

// So do the terms for a pick that has left it, or can no longer be protected.
pub live trade = Trade {
  ..@on_table,
  terms: @on_table.terms.filter((pick, _) => @on_table.obstacle(career.league, pick) is none),
}

pub live is_table_empty = @trade.gives.is_empty() and @trade.gets.is_empty()
pub live is_haggled_out = @failed_haggle == (@trade, career.league)
pub live can_talk = career.game.is_window_open and not career.game.has_dealt_with(@chosen.partner)

// The desk only says that haggling is no use while that's true.
tested claim if @is_haggled_out { (market.haggle(career.league, @trade) else @trade) == @trade }

// What the manager has put up stays on the table, so that it can be shopped around.
pub fn call(partner: Club) {
  if partner != @chosen.partner { @chosen = Trade { ..@trade, partner, gets: [] } }
}

fn toggled(assets: [Asset], asset: Asset) -> List<Asset> {
  if assets.has(asset) { assets.filter(other => other != asset) } else { assets + [asset] }
}

pub fn toggle(asset: Asset) {
  @chosen = if career.league.owns(home_club, asset) {
    Trade { ..@trade, gives: toggled(@trade.gives, asset) }
  } else {
    Trade { ..@trade, gets: toggled(@trade.gets, asset) }
  }
}

pub fn set_terms(pick: Pick, protection: Protection?) {
  @chosen = @trade
  match protection {
    some(wanted) => @chosen.terms[pick] = wanted
    none => @chosen.terms.swap_remove(pick)
  }
}

pub fn put_on_table(offer: Trade) { @chosen = offer }

pub fn haggle() {
  found = market.haggle(career.league, @trade) else @trade
  if found == @trade { @failed_haggle = (found, career.league) } else { @chosen = found }
}

pub fn clear() {
  @chosen = Trade { proposer: home_club, partner: @chosen.partner }
  @failed_haggle = none
}

pub fn shake_hands() {
  career.make_trade(@trade) catch _ {
    toasts.show("That trade is no longer possible.", kind: :warning)
    return
  }

  toasts.show("Trade made with {@chosen.partner.town}.", kind: :success)
  clear()
}

// The trades that rivals are proposing.
import ../career
import ../rules/forecast { odds }
import ../rules/league { Asset, League }
import ../rules/payoff
import ../rules/picks { Pick }
import ../rules/trade { Trade }
import ../talks
import ./art { ClubName }
import ./words { ordinal }

const most_shown = 3

pub view Offers() {
  if not career.offers.is_empty() {
    <section class="part">
      <div class="heading">
        <h2>"The phone is ringing"</h2>
        <p>"The worst club picks first, so a pick is a bet against the club that it came from."</p>
      </div>
      <div class="offers">
        for trade in career.offers[..min(most_shown, career.offers.size)] key trade.partner {
          <Offer trade={trade}/>
        }
      </div>
    </section>
  }
}

fn look_at(trade: Trade) {
  talks.put_on_table(trade)
  Window.focus("verdict")
}

view Offer(trade: Trade) {
  live totals = payoff.totals_after(career.league, trade)

  <button
    class="plain offer"
    style.border-top-color={trade.partner.color}
    on.click={look_at(trade)}
  >
    <span class="caller">
      <strong><ClubName club={trade.partner}/></strong><u>"Look closer"</u>
    </span>
    <small>"Wants"</small>
    <AssetLines trade={trade} assets={trade.gives}/>
    <small>"Offers"</small>
    <AssetLines trade={trade} assets={trade.gets}/>
    <span class="totals">
      "Worth after the trade: you give {@totals.given}, you get {@totals.got}"
    </span>
  </button>
}

fn shift_text(league: League, trade: Trade, pick: Pick) -> Text {
  now = ordinal(odds(league, pick).position())
  after = ordinal(payoff.position_after(league, trade, pick))
  if now == after { "{now} either way" } else { "{now} now, {after} after" }
}

fn name_and_detail(league: League, trade: Trade, asset: Asset) -> (Text, Text)? {
  match asset {
    :player(id) => league.player(id)
      .map(player => (player.name, "{player.role.title} {player.rating}, age {player.age}"))
    :pick(pick) => (pick.title(), shift_text(league, trade, pick))
  }
}

view AssetLines(trade: Trade, assets: [Asset]) {
  <span class="lines">
    for asset in assets key asset {
      (name, detail) = name_and_detail(career.league, trade, asset) else continue
      <span><b>{name}</b>" "<small>{detail}</small></span>
      if asset is :pick(pick) and career.league.picks.protection(pick) is some(protection) {
        <span class="terms">"{protection.title}, with Year {pick.backup().year} pledged"</span>
      }
    }
  </span>
}

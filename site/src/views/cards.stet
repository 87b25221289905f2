// A player's card and a pick's ticket.
import ../rules/club { Club }
import ../rules/forecast { Odds, odds }
import ../rules/league { Asset, League }
import ../rules/picks { Pick, PickBook }
import ../rules/player { Player, last_age }
import ../rules/worth { pick_worth, player_worth }
import ./art { Crest, Portrait }
import ./words { chance_of_first, money, ordinal }

pub view AssetCard(league: League, asset: Asset) {
  match asset {
    :player(id) => if league.player(id) is some(player) { <PlayerCard player={player}/> }
    :pick(pick) => <Ticket league={league} pick={pick}/>
  }
}

fn trend(player: Player) -> Text {
  if player.age == last_age { return "last year" }
  match player.stage() {
    :rising => "↗ {player.ceiling()}"
    :peak => "at peak"
    :fading => "↘ fading"
  }
}

view PlayerCard(player: Player) {
  <span class="asset">
    <Portrait club={player.club} look={player.id}/>
    <span class="about">
      <strong>{player.name}</strong>
      <small>
        "{player.role.title}, {player.age} · {money(player.wage())} · worth {player_worth(player).total()}"
      </small>
    </span>
    <span class="figure">
      <b>"{player.rating}"</b>
      <small class="stage-{player.stage().name}">{trend(player)}</small>
    </span>
  </span>
}

fn position_text(forecast: Odds) -> Text {
  "{if forecast.is_settled { "Goes" } else { "About" }} {ordinal(forecast.position())}"
}

pub view Ticket(league: League, pick: Pick) {
  live forecast = odds(league, pick)

  <span class="asset ticket">
    <Crest club={pick.origin} size={28}/>
    <span class="about">
      <strong>{pick.title()}</strong>
      <small>"{position_text(@forecast)} · worth {pick_worth(league, pick)}"</small>
      <ProtectionTag book={league.picks} pick={pick}/>
    </span>
    <OddsChart odds={@forecast} club={pick.origin}/>
  </span>
}

pub view ProtectionTag(book: PickBook, pick: Pick) {
  if book.protection(pick) is some(protection) {
    <span class="tag protection">{protection.title}</span>
  } else if book.is_pledged(pick) {
    <span class="tag protection">"Pledged"</span>
  }
}

// A bar for the chance of each position, with the first pick on the left.
pub view OddsChart(odds: Odds, club: Club, width: Int = 62) {
  live full_height = max(odds.chances.max() else 1.0, 0.4)

  <svg
    class="odds"
    viewBox="0 0 64 40"
    width={width}
    role="img"
    aria-label="{chance_of_first(odds)} chance of the first pick"
  >
    for index, chance in odds.chances key index {
      height = (1.0 + 29.0 * chance / @full_height).round()
      <rect x={index * 8} y={30.0 - height} width="7" height={height} rx="1" fill={club.color}/>
    }
    <text y="39">"1st"</text>
    <text x="63" y="39" text-anchor="end">"8th"</text>
  </svg>
}

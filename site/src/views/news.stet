// What has happened since the last trade window.
import ../career
import ../rules/club { home_club }
import ../rules/game { Game }
import ../rules/history { Snapshot }
import ../rules/player { last_rookie_age }
import ./words { money }

// A rival's loss is only news if the player is at least this good.
const notable_rating = 78

fn summer_news(game: Game) -> List<Text> {
  var lines = List<Text>()
  for player in game.league.squad(home_club) {
    if player.age == last_rookie_age + 1 {
      lines.push("{player.name}’s rookie deal is over, and you now pay {money(player.wage())}.")
    }
  }

  for departure in game.departures {
    player = departure.player
    if player.club.is_rival() and player.rating < notable_rating { continue }
    match departure.exit {
      :retired => if departure.year == game.league.year - 1 {
        lines.push("{player.name} of {player.club.town} has retired.")
      }
      :released => if departure.year == game.league.year {
        lines.push("{player.club.town} has released {player.name}.")
      }
    }
  }

  lines
}

fn names(assets: [Snapshot]) -> Text { assets.map(asset => asset.title()).join(" and ") }

fn headlines(game: Game) -> List<Text> {
  if not game.is_window_open { return [] }
  trades = game.deals_this_window().filter(deal => not deal.involves(home_club)).map(deal => {
    "{deal.partner.town} has sent {names(deal.got)} to {deal.proposer.town} for {names(deal.gave)}."
  })

  if game.phase() == :preseason and game.league.year > 1 {
    summer_news(game) + trades
  } else {
    trades
  }
}

pub view News() {
  live lines = headlines(career.game)

  if not @lines.is_empty() {
    <section class="panel news">
      <h2>"The Daily Drip"</h2>
      <ul>
        for line in @lines { <li>{line}</li> }
      </ul>
    </section>
  }
}

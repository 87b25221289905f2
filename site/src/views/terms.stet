// The protection of each pick on the desk's table.
import ../career
import ../rules/forecast { odds }
import ../rules/league { Asset, League }
import ../rules/picks { Pick, Protection }
import ../rules/trade { Obstacle, Trade }
import ../talks
import ./words { chance_within }

pub view Terms(trade: Trade, after: League) {
  for asset in trade.gives + trade.gets key asset {
    if asset is :pick(pick) { <PickTerms pick={pick} trade={trade} after={after}/> }
  }
}

fn reason(obstacle: Obstacle, pick: Pick) -> Text {
  backup = "its backup, {pick.backup().title()},"
  match obstacle {
    :not_in_trade => "It can’t be protected, since it isn’t on the table."
    :already_protected => "Its terms go with it, and can’t be changed."
    :not_original_club =>
      "It can’t be protected, since only its original club, {pick.origin.town}, can do that."
    :too_far_off => "It can’t be protected, since it’s two years off."
    :backup_gone => "It can’t be protected, since {backup} belongs to another club."
    :backup_protected => "It can’t be protected, since {backup} is protected itself."
    :backup_in_trade => "It can’t be protected, since {backup} is on the table too."
  }
}

fn what_follows(after: League, pick: Pick, protection: Protection) -> Text {
  (origin, buyer) = (pick.origin.town, after.picks.owner(pick))
  if buyer == pick.origin {
    return "{origin} is its original club, so the protection ends with the window, unless it’s traded on."
  }

  place = if protection.top == 1 { "1st" } else { "in the top {protection.top}" }
  chance = chance_within(odds(after, pick), protection.top)
  "If it lands {place} ({chance}), {origin} keeps it, and {buyer.town} gets {pick.backup().title()} instead."
}

view PickTerms(pick: Pick, trade: Trade, after: League) {
  live obstacle = trade.obstacle(career.league, pick)
  live protection = after.picks.protection(pick)

  <div class="terms">
    <div class="title">
      <strong>{pick.title()}</strong>
      if @obstacle is none {
        <select
          aria-label="Protection for {pick.title()}"
          value={@protection?.name else ""}
          on.change={talks.set_terms(pick, Protection.from_name(value))}
        >
          <option value="">"Unprotected"</option>
          for choice in Protection.all { <option value={choice.name}>{choice.title}</option> }
        </select>
      } else if @protection is some(fixed) {
        <span class="tag protection">{fixed.title}</span>
      }
    </div>
    <div role="status">
      if @protection is some(agreed) { <p>{what_follows(after, pick, agreed)}</p> }
      if @obstacle is some(why) { <p class="muted">{reason(why, pick)}</p> }
    </div>
  </div>
}

// The history wall, where every trade is pinned up with what it became.
import ../career
import ../rules/club { Club, home_club }
import ../rules/history { Deal }
import ../rules/lineage { threads }
import ./haul { Haul }
import ./honors { Honors }

pub view Wall() {
  var shows_rivals = false
  live deals =
    career.game.deals.filter(deal => @shows_rivals or deal.involves(home_club)).reversed()

  <div class="screen">
    <Honors/>
    <section class="wall part">
      <div class="heading">
        <h2>"What every trade became"</h2>
        <p>"Wins are those won there as a starter. A total leaves out later trades."</p>
        <label>
          <input type="checkbox" role="switch" checked={edit @shows_rivals}/>"Rivals’ trades too"
        </label>
      </div>
      if @deals.is_empty() {
        <p class="nothing">
          "Nothing is pinned up yet. Make a trade, and watch here what it turns into."
        </p>
      }
      <div class="pinned">
        for deal in @deals { <Pinned deal={deal}/> }
      </div>
    </section>
  </div>
}

view Pinned(deal: Deal) {
  <article id="trade-{deal.number}">
    <h3>
      "Trade {deal.number} "
      <small>"Year {deal.year}, {if deal.round == 0 { "preseason" } else { "deadline" }}"</small>
    </h3>
    <Side deal={deal} club={deal.proposer}/>
    <Side deal={deal} club={deal.partner}/>
  </article>
}

view Side(deal: Deal, club: Club) {
  live wins = threads(career.game, deal, club).sum(thread => thread.spell?.wins() else 0)

  <div>
    <h4 style.border-color={club.color}>
      "{club.town} got "<span>{@wins.with_noun("win", "wins")}</span>
    </h4>
    <Haul deal={deal} club={club}/>
  </div>
}

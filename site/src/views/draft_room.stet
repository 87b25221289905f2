// The newcomers, and on draft day the choosing of them.
import ../career
import ../rules/club { club_count, home_club }
import ../rules/draft { turn_at }
import ../rules/lineup { starter, volunteer_rating }
import ../rules/scouting { Prospect, newcomers }
import ../rules/season { Season }
import ../rules/settlement { Settlement }
import ./art { Crest, Portrait }
import ./pick_board { PickBoard }
import ./words { ordinal }

pub view DraftRoom() {
  live turn = career.game.turn()

  task let_rivals_choose {
    run while @turn is some(now) and now.club.is_rival()

    loop {
      await sleep(700ms)
      career.let_rival_select()
    }
  }

  <div class="screen">
    <section class="part">
      <div class="heading">
        <h2>"The Year {career.league.year} draft"</h2>
        <p id="on-the-clock" role="status">
          match @turn {
            some(now) if now.club == home_club => <strong class="call">
              "You pick {ordinal(now.position)}. Choose a newcomer."
            </strong>
            some(now) => "{now.club.town} is choosing…"
            none if career.phase == :draft => "The draft is over."
            none => "These newcomers arrive after the final. The arrow shows how good each should become."
          }
        </p>
      </div>
      if career.phase == :draft { <Order/> }
      <Settlements/>
      <ul class="bare eight prospects">
        for prospect in newcomers(career.league.seed, career.league.year) {
          <ProspectCard prospect={prospect}/>
        }
      </ul>
    </section>
    <PickBoard/>
  </div>
}

view Order() {
  <ol class="bare eight order" aria-label="Draft order">
    for position in 1..=club_count {
      turn = turn_at(career.league, position)
      <li class.now={career.game.turn() == turn} class.mine={turn.club == home_club}>
        <Crest club={turn.club} size={24}/>
        <span>
          <strong>"{position}. {turn.club.town}"</strong>
          if turn.club != turn.pick.origin { <small>" from {turn.pick.origin.town}"</small> }
        </span>
      </li>
    }
  </ol>
}

fn settlement_text(season: Season, settled: Settlement) -> Text {
  (pick, holder) = (settled.pick, settled.holder.town)
  outcome = if settled.outcome == :went_back {
    "it went back to {pick.origin.town}, and {holder} gets {pick.backup().title()} instead"
  } else {
    "{holder} keeps it, and {pick.backup().title()} is no longer pledged"
  }

  position = ordinal(season.draft_position(pick.origin))
  "{pick.title()} was top {settled.protection.top} protected and landed {position}, so {outcome}."
}

view Settlements() {
  live settled = career.game.settlements.filter(
    it => it.pick.year == career.league.year and it.outcome != :lapsed
  )

  if not @settled.is_empty() {
    <ul class="bare panel settled" aria-label="Protected picks">
      for it in @settled key it.pick { <li>{settlement_text(career.league.season, it)}</li> }
    </ul>
  }
}

view ProspectCard(prospect: Prospect) {
  live taken = career.game.selections.first_where(it => it.prospect.id == prospect.id)?.turn
  live incumbent = starter(career.league.squad(home_club), prospect.role)

  <li class="panel" class.mine={@taken?.club == home_club}>
    <span class.unsigned={@taken is none}>
      <Portrait club={@taken?.club else home_club} look={prospect.id} height={84}/>
    </span>
    <strong>{prospect.name}</strong>
    <span><b>"{prospect.rating}"</b><span class="good">" ↗ {prospect.ceiling()}"</span></span>
    <small>"{prospect.role.title} · yours is {@incumbent?.rating else volunteer_rating}"</small>
    if @taken is some(turn) {
      <span class="fate">"{ordinal(turn.position)}, to {turn.club.town}"</span>
    } else if career.phase == :draft {
      <button
        class="primary small"
        aria-label="Draft {prospect.name}"
        disabled={career.game.turn()?.club != home_club}
        on.click={career.select(prospect.id)}
      >
        "Draft"
      </button>
    }
  </li>
}

// Past seasons, titles, and the dynasty that they may add up to.
import widgets/dialog
import ../career
import ../rules/club { Club, home_club }
import ../rules/history { SeasonRecord, dynasty_span, dynasty_titles, dynasty_year }
import ../screens
import ./art { Portrait, Trophy }
import ./rank_chart { Line, RankChart }

const years_charted = 20

fn finishes(seasons: [SeasonRecord], club: Club) -> Line {
  ranks = seasons.filter_map(season => season.standings.find(club)).map(index => index + 1)
  Line { club, ranks, is_featured: club == home_club }
}

pub view Honors() {
  live seasons = career.game.seasons
  live recent = @seasons.filter(season => season.year > @seasons.size - years_charted)

  if @recent.first() is some(earliest) {
    <div class="honors">
      <section class="panel part">
        <h2>"Finishes, year by year"</h2>
        <RankChart
          lines={Club.all.map(club => finishes(@recent, club))}
          first={earliest.year}
          columns={max(@recent.size, 8)}
          label="Each club’s finish in each year"
        />
      </section>
      <section class="panel part">
        <h2>"Champions"</h2>
        <Pennants seasons={@seasons}/>
      </section>
    </div>
  }
}

view Pennants(seasons: [SeasonRecord]) {
  <ol class="bare pennants">
    for season in seasons {
      <li class.home={season.champion == home_club} style.--club={season.champion.color}>
        <Trophy size={20}/>
        <b>"Year {season.year} "</b>
        {season.champion.town}
      </li>
    }
  </ol>
}

// This follows the final that completes the first dynasty.
pub view Celebration() {
  if dynasty_year(career.game.seasons) == career.league.year { <DynastyDialog/> }
}

view DynastyDialog() {
  // Once the draft has begun, a reload doesn't bring it back.
  var is_open = career.game.turn()?.position == 1
  live trades = career.game.deals.count(deal => deal.involves(home_club))

  fn go_to_wall() {
    @is_open = false
    screens.show(:history)
  }

  if @is_open {
    <dialog.Dialog aria-label="A dynasty" on.close={@is_open = false}>
      <div class="dynasty">
        <div class="parade">
          for player in career.league.squad(home_club) {
            <Portrait club={home_club} look={player.id} height={76}/>
          }
        </div>
        <h2>"A dynasty!"</h2>
        <p>
          "That’s {dynasty_titles} Golden Brollies within {dynasty_span} seasons. "
          "It took you {career.league.year} years and {@trades.with_noun("trade", "trades")}."
        </p>
        <Pennants seasons={career.game.seasons.filter(season => season.champion == home_club)}/>
        <div class="row">
          <button class="gold" on.click={go_to_wall()}>"See how you built it"</button>
          <button on.click={@is_open = false}>"Keep going"</button>
        </div>
      </div>
    </dialog.Dialog>
  }
}

// The first thing that a new manager sees: the idea of the game, beside a friendly match.
import ../career
import ../choreography { length, scene }
import ../rules/club { home_club }
import ../rules/contest { Contest }
import ../rules/history { dynasty_span, dynasty_titles }
import ../rules/scouting { newcomers }
import ./court { Court }

const friendly = Contest {
  host: home_club,
  guest: :thunderby,
  rallies: [true, false, false, true, true],
}

pub view Welcome() {
  live star = career.league.squad(home_club).max_by(player => player.rating)
  live prize = newcomers(career.league.seed, 1)[0]

  <section class="welcome">
    <div class="part">
      <h2>"Win {dynasty_titles} titles in any {dynasty_span} years. "<br/>"Losing may help."</h2>
      <p>
        "Each year the worst club gets first choice of the newcomers, and this year’s prize is "
        <b>{@prize.name}</b>
        ", who should reach a rating of {@prize.ceiling()}."
      </p>
      if @star is some(star) {
        <p>
          "You could sell your star, "<b>{star.name}</b>", for a weak club’s pick. "
          "But with your star, will that club still be weak?"
        </p>
      }
      <p>"Look at an offer below, make your own, or just start the season."</p>
    </div>
    <Friendly/>
  </section>
}

view Friendly() {
  var time = 2.5

  task play_once {
    if Window.matches_media("(prefers-reduced-motion: reduce)") { return }
    var last_frame = await Window.next_frame()
    while @time < length(friendly) {
      now = await Window.next_frame()
      @time += min(now - last_frame, 250.0) / 600.0
      last_frame = now
    }
  }

  <Court
    league={career.league}
    left={friendly.host}
    right={friendly.guest}
    scene={scene(friendly, @time)}
    time={@time}
    caption="A friendly"
  />
}

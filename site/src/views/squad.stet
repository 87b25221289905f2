// The manager's own players, and where their careers and wages are heading.
import extra/data_table { column }
import widgets/dialog
import widgets/toasts
import ../career
import ../rules/club { home_club }
import ../rules/league { wage_limit }
import ../rules/lineup { is_starter, volunteer_rating }
import ../rules/player { Player, last_age, last_rookie_age, newcomer_age, rookie_wage }
import ./player_rows { NameCell, row_for }
import ./released { Released }
import ./words { money, signed, tenths }

pub view Squad() {
  live squad = career.league.squad(home_club)
  live next_payroll = @squad.sum(player => player.next_wage() else 0)
  live columns = [
    column("name", "Player", width: 210),
    column("role", "Role"),
    column("age", "Age"),
    column("rating", "Rating"),
    column("career", "Career", width: 230, has_data: false),
    column("wage", "Wage"),
    column("next_wage", "Next year"),
    data_table.actions_column("Release", width: 100),
  ]
  live table = data_table.table(
    @squad.map(row_for),
    row => "{row.id}",
    @columns,
    default_sort: "-rating",
    is_paged: false,
  )

  <div class="screen">
    <section class="panel part">
      <div class="heading">
        <h2 id="squad-title" tabindex="-1">"Your squad"</h2>
        <p>"Players improve until 24, peak until 26, fade, and retire after {last_age}."</p>
      </div>
      <data_table.Table
        table={@table}
        label="Your squad"
        class="ledger"
        empty="You have no players, so volunteers will take the court."
      >
        view cell(row, field) {
          if career.league.player(row.id) is some(player) { <Cell player={player} field={field}/> }
        }
      </data_table.Table>
    </section>
    if not career.game.releases.is_empty() { <Released/> }
    <div class="columns">
      <section class="panel part">
        <h3>"Strength, if nobody comes or goes"</h3>
        <dl class="outlook">
          for ahead in 0..3 {
            <div>
              <dt>"Year {career.league.year + ahead}"</dt>
              <dd>{tenths(career.league.strength(home_club, seasons_ahead: ahead))}</dd>
            </div>
          }
        </dl>
        <p class="muted">
          "Your best awning, twirler and flicker count for 30% each, and your best reserve for 10%. "
          "A volunteer rated {volunteer_rating} fills any gap."
        </p>
      </section>
      <section class="panel part">
        <h3>"Wages"</h3>
        <dl class="outlook">
          <div><dt>"Now"</dt><dd>{money(career.league.payroll(home_club))}</dd></div>
          <div>
            <dt>"Next year, about"</dt>
            <dd class.bad={@next_payroll > wage_limit}>{money(@next_payroll)}</dd>
          </div>
          <div><dt>"Limit"</dt><dd>{money(wage_limit)}</dd></div>
        </dl>
        <p class="muted">
          "Each newcomer adds {money(rookie_wage)}. After the age of {last_rookie_age}, the wage follows the rating. "
          "If raises take you over the limit, trade or release someone before you play."
        </p>
      </section>
    </div>
  </div>
}

view Cell(player: Player, field: Str) {
  match field {
    "name" => <NameCell player={player}/>
    "role" => {
      "{player.role.title} "
      if is_starter(career.league.squad(home_club), player) { <span class="tag">"Starter"</span> }
    }
    "age" => "{player.age}"
    "rating" => {
      change = player.rating - (player.past.last() else player.rating)
      if change != 0 {
        <small class={if change > 0 { "good" } else { "bad" }}>
          "{signed(change)} "
        </small>
      }
      <strong>"{player.rating}"</strong>
    }
    "career" => <CareerCurve player={player}/>
    "wage" => "{money(player.wage())}"
    "next_wage" => if player.next_wage() is some(wage) { "{money(wage)}" } else { "Retires" }
    else => <button
      class="small"
      aria-label="Release {player.name}"
      disabled={not career.game.is_window_open}
      on.click={ask_to_release(player)}
    >
      "Release"
    </button>
  }
}

action ask_to_release(player: Player) {
  skip if running

  detail =
    "You can take them back until this window closes, unless a trade has relied on their going. "
      + "After that they leave the league for good, and you get nothing back."
  if await dialog.confirm(
    "Release {player.name}?",
    detail: detail,
    accept: "Let them go",
    is_destructive: true,
  ) {
    career.release(player) catch _ {
      toasts.show("The game has moved on, so {player.name} wasn’t released.", kind: :warning)
    }
  }
}

fn curve_x(age: Int) -> Int { 5 + (age - newcomer_age) * 15 }
fn curve_y(rating: Int) -> F64 { F64(106 - rating) / 2.0 }

fn curve(first_age: Int, ratings: [Int]) -> Text {
  List.filled_by(ratings.size, i => "{curve_x(first_age + i)},{curve_y(ratings[i])}").join(" ")
}

// The ratings so far as a solid line, and those to come as a dotted one.
view CareerCurve(player: Player) {
  live so_far = player.past.map(rating => Int(rating)) + [Int(player.rating)]
  live to_come = List
    .filled_by(last_age + 1 - player.age, ahead => ahead)
    .filter_map(ahead => player.rating_in(ahead))
    .map(rating => Int(rating))

  <svg
    class="curve"
    viewBox="0 0 160 42"
    width="160"
    role="img"
    aria-label="Rated {player.rating} now, with {player.ceiling()} the best to come"
  >
    <polyline class="so-far" points={curve(player.age - player.past.size, @so_far)}/>
    <polyline class="to-come" points={curve(player.age, @to_come)}/>
    <circle cx={curve_x(player.age)} cy={curve_y(player.rating)} r="3.5"/>
  </svg>
}

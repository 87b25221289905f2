// The players whom the manager has released in the open window, and can still take back.
import fields
import extra/data_table { column }
import widgets/toasts
import ../career
import ../rules/game { Closed, TakeBackRefusal }
import ../rules/player { Player }
import ./art { Portrait }
import ./words { money }

pub data ReleasedRow { id: Int, name: Text, role: Text, age: Int, rating: Int, wage: Int }
pub ReleasedRow is fields.Fields

fn row_for(player: Player) -> ReleasedRow {
  Player { id, name, role, age, rating, .. } = player
  ReleasedRow { id, name, role: role.title, age, rating, wage: player.wage() }
}

pub view Released() {
  live players = career.game.releases.map(release => release.player)
  live columns = [
    column("name", "Player", sortable: false, width: 210),
    column("role", "Role", sortable: false),
    column("age", "Age", sortable: false),
    column("rating", "Rating", sortable: false),
    column("wage", "Wage", sortable: false),
    data_table.actions_column("Take back", width: 120),
  ]
  live table = data_table.table(@players.map(row_for), row => "{row.id}", @columns, is_paged: false)

  <section class="panel part" id="released">
    <div class="heading">
      <h2 id="released-title" tabindex="-1">"Released this window"</h2>
      <p>"You can change your mind until the window closes."</p>
    </div>
    <data_table.Table table={@table} label="Released this window" class="ledger">
      view cell(row, field) {
        player = @players.first_where(it => it.id == row.id) else return
        match field {
          "name" => <strong class="club-name">
            <Portrait club={player.club} look={player.id}/>{player.name}
          </strong>
          "wage" => "{money(row.wage)}"
          // The rows shift as one leaves, so a double click's second half could hit another's.
          "actions" => <button
            class="small"
            aria-label="Take back {player.name}"
            on.click={if event.click_count < 2 { take_back(player) }}
          >
            "Take back"
          </button>
          else => "{@table.cell_text(row, field)}"
        }
      }
    </data_table.Table>
  </section>
}

fn take_back(player: Player) {
  career.take_back(player) catch refusal {
    reason = match refusal {
      Closed(_) => "The window has closed."
      TakeBackRefusal(:not_listed) => "The game has moved on."
      TakeBackRefusal(:over_limit(excess)) =>
        "You’ve traded in this window, and it would put you {money(excess)} over the wage limit."
      TakeBackRefusal(:by_rival(:against_plan(rival))) =>
        "Your trade with {rival.town} wouldn’t have improved its plan if they had stayed."
      TakeBackRefusal(:by_rival(:too_cheap(rival))) =>
        "Your trade with {rival.town} wouldn’t have met its price if they had stayed."
    }

    toasts.show("{player.name} can’t be taken back. {reason}", kind: :warning, duration: 10s)
    return
  }

  // The button has gone, and so has the list if that was its last row.
  Window.focus(if career.game.releases.is_empty() { "squad-title" } else { "released-title" })
}

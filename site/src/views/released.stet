// The players whom the manager has released in the open window, and can still take back.
import extra/data_table { column }
import widgets/toasts
import ../career
import ../rules/game { Closed, TakeBackRefusal }
import ../rules/player { Player }
import ../rules/trade { Objection }
import ./player_rows { NameCell, row_for }
import ./words { money }

pub view Released() {
  live players = career.game.releases.map(release => release.player)
  live columns = [
    column("name", "Player", sortable: false, width: 210),
    column("role", "Role", sortable: false),
    column("age", "Age", sortable: false),
    column("rating", "Rating", sortable: false),
    column("wage", "Wage", sortable: false),
    data_table.actions_column("Take back", width: 120),
  ]
  live table = data_table.table(@players.map(row_for), row => "{row.id}", @columns, is_paged: false)

  <section class="panel part" id="released">
    <div class="heading">
      <h2 id="released-title" tabindex="-1">"Released this window"</h2>
      <p>
        "You can change your mind until the window closes, unless a trade has relied on their going."
      </p>
    </div>
    <data_table.Table table={@table} label="Released this window" class="ledger">
      view cell(row, field) {
        player = @players.first_where(it => it.id == row.id) else return
        match field {
          "name" => <NameCell player={player}/>
          "wage" => "{money(row.wage)}"
          // The rows shift as one leaves, so a double click's second half could hit another's.
          "actions" => <button
            class="small"
            aria-label="Take back {player.name}"
            on.click={if event.click_count < 2 { take_back(player) }}
          >
            "Take back"
          </button>
          else => "{@table.cell_text(row, field)}"
        }
      }
    </data_table.Table>
  </section>
}

// Why a trade that has been made stands in the way of a take-back.
pub fn objection_text(objection: Objection) -> Text {
  match objection {
    :against_plan(rival) =>
      "Your trade with {rival.town} wouldn’t have improved its plan if they had stayed."
    :too_cheap(rival) =>
      "Your trade with {rival.town} wouldn’t have met its price if they had stayed."
  }
}

fn refusal_text(refusal: TakeBackRefusal) -> Text {
  match refusal {
    :not_listed => "The game has moved on."
    :by_rival(objection) => objection_text(objection)
    :over_limit(excess) =>
      "You’ve traded in this window, and it would put you {money(excess)} over the wage limit."
  }
}

fn take_back(player: Player) {
  career.take_back(player) catch refusal {
    reason: Text = match refusal {
      Closed(_) => "The window has closed."
      TakeBackRefusal(why) => refusal_text(why)
    }

    toasts.show("{player.name} can’t be taken back. {reason}", kind: :warning, duration: 10s)
    return
  }

  // The button has gone, and so has the list if that was its last row.
  Window.focus(if career.game.releases.is_empty() { "squad-title" } else { "released-title" })
}

// The players whom the manager has released in the open window, and can still take back.
import extra/data_table { column }
import widgets/toasts
import ../career
import ../rules/club { Club }
import ../rules/game { Closed, TakeBackRefusal }
import ../rules/player { Player }
import ../rules/trade { Trade }
import ./player_rows { NameCell, row_for }
import ./words { money }

pub view Released() {
  live players = career.game.releases.map(release => release.player)
  live columns = [
    column("name", "Player", sortable: false, width: 210),
    column("role", "Role", sortable: false),
    column("age", "Age", sortable: false),
    column("rating", "Rating", sortable: false),
    column("wage", "Wage", sortable: false),
    data_table.actions_column("Take back", width: 120),
  ]
  live table = data_table.table(@players.map(row_for), row => "{row.id}", @columns, is_paged: false)

  <section class="panel part" id="released">
    <div class="heading">
      <h2 id="released-title" tabindex="-1">"Released this window"</h2>
      <p>
        "You can change your mind until the window closes, unless a trade has relied on their going."
      </p>
    </div>
    <data_table.Table table={@table} label="Released this window" class="ledger">
      view cell(row, field) {
        player = @players.first_where(it => it.id == row.id) else return
        match field {
          "name" => <NameCell player={player}/>
          "wage" => "{money(row.wage)}"
          // The rows shift as one leaves, so a double click's second half could hit another's.
          "actions" => <button
            class="small"
            aria-label="Take back {player.name}"
            on.click={if event.click_count < 2 { take_back(player) }}
          >
            "Take back"
          </button>
          else => "{@table.cell_text(row, field)}"
        }
      }
    </data_table.Table>
  </section>
}

fn refusal_text(refusal: TakeBackRefusal) -> Text {
  match refusal {
    :not_listed => "The game has moved on."
    :by_rival(:against_plan(rival)) =>
      "Your trade with {rival.town} wouldn’t have improved its plan if they had stayed."
    :by_rival(:too_cheap(rival)) =>
      "Your trade with {rival.town} wouldn’t have met its price if they had stayed."
    :over_limit(excess) =>
      "You’ve traded in this window, and it would put you {money(excess)} over the wage limit."
  }
}

fn take_back(player: Player) {
  career.take_back(player) catch refusal {
    reason: Text = match refusal {
      Closed(_) => "The window has closed."
      TakeBackRefusal(why) => refusal_text(why)
    }

    toasts.show("{player.name} can’t be taken back. {reason}", kind: :warning, duration: 10s)
    return
  }

  // The button has gone, and so has the list if that was its last row.
  Window.focus(if career.game.releases.is_empty() { "squad-title" } else { "released-title" })
}

fn warning_text(refusal: TakeBackRefusal, partner: Club) -> Text {
  match refusal {
    :by_rival(:against_plan(rival)) if rival == partner =>
      "It wouldn’t improve {rival.town}’s plan if they had stayed."
    :by_rival(:too_cheap(rival)) if rival == partner =>
      "It wouldn’t meet {rival.town}’s price if they had stayed."
    :over_limit(excess) => "That would put you {money(excess)} over the wage limit."
    // An earlier trade objects to this player alone, which didn't matter while no trade needed a
    // release.
    else => "It needs a release, so each player is then judged alone. {refusal_text(refusal)}"
  }
}

// The desk's warning about those whom the trade on the table would keep from coming back.
pub view LostTakeBacks(trade: Trade) {
  live lost = career.game.take_backs_lost_by(trade)

  if not @lost.is_empty() {
    <div class="alert warning" id="lost-take-backs" role="status">
      <ul class="bare part">
        for it in @lost key it.player.id {
          <li>
            <b>{it.player.name}</b>
            " couldn’t be taken back after this trade. {warning_text(it.reason, trade.partner)}"
          </li>
        }
      </ul>
    </div>
  }
}

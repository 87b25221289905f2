// The desk's warning about those whom the trade on the table would keep from coming back.
import ../career
import ../rules/club { Club }
import ../rules/game { TakeBackRefusal }
import ../rules/trade { Trade }
import ./released { objection_text }
import ./words { money }

pub view TakeBackWarning(trade: Trade) {
  live lost = career.game.take_backs_lost_by(trade)

  if not @lost.is_empty() {
    <div class="alert warning" id="lost-take-backs" role="status">
      <ul class="bare part">
        for it in @lost key it.player.id {
          <li>
            <b>{it.player.name}</b>
            " couldn’t be taken back after this trade. {warning_text(it.reason, trade.partner)}"
          </li>
        }
      </ul>
    </div>
  }
}

// `partner` is the rival in the trade on the table.
fn warning_text(reason: TakeBackRefusal, partner: Club) -> Text {
  match reason {
    :by_rival(:against_plan(rival)) if rival == partner =>
      "It wouldn’t improve {rival.town}’s plan if they had stayed."
    :by_rival(:too_cheap(rival)) if rival == partner =>
      "It wouldn’t meet {rival.town}’s price if they had stayed."
    // Any other rival is from an earlier trade. It objects to this player coming back alone, which
    // didn't matter while no trade needed a release.
    :by_rival(earlier) =>
      "It needs a release, so each player is then judged alone. {objection_text(earlier)}"
    :over_limit(excess) => "That would put you {money(excess)} over the wage limit."
    :not_listed => panic("a trade takes nobody off the list")
  }
}

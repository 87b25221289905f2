// The rules in brief, and the way to start again.
import widgets/dialog
import ../career
import ../rules/history { dynasty_span, dynasty_titles }
import ../rules/league { wage_limit }
import ../screens
import ../talks
import ./words { money }

action ask_to_start_over() {
  skip if running

  detail = "Your squad, titles and history wall will be erased."
  if await dialog.confirm(
    "Start a new league?",
    detail: detail,
    accept: "Start over",
    is_destructive: true,
  ) {
    career.start_over(u32(Random.below(1_000_000)))
    talks.clear()
    screens.show(:desk)
  }
}

pub view HelpButtons() {
  var is_open = false

  <div class="buttons">
    <button class="small" on.click={@is_open = true}>"How to play"</button>
    <button class="small" on.click={ask_to_start_over()}>"New league"</button>
  </div>
  if @is_open {
    <dialog.Dialog aria-label="The rules" on.close={@is_open = false}>
      <div class="part rules">
        <h2 tabindex="-1" autofocus>"Umbrella basketball"</h2>
        <Rules/>
        <button class="primary" on.click={@is_open = false}>"Got it"</button>
      </div>
    </dialog.Dialog>
  }
}

view Rules() {
  <p>
    <b>"The sport. "</b>
    "An awning guards the hoop, a twirler spins the ball upcourt, and a flicker shoots. "
    "After 14 rounds, the top two clubs play for the Golden Brolly. "
    "Win {dynasty_titles} within {dynasty_span} years, and you have a dynasty."
  </p>
  <p>
    <b>"Picks. "</b>
    "The draft reverses the table. A pick’s position comes from the finish of its original club, "
    "whoever holds it. You can trade this year’s picks and those of the next two."
  </p>
  <p>
    <b>"Trades. "</b>
    "Each rival will deal with you once before the season, and once at the halfway deadline. "
    "The trade has to improve its plan, be fair at its prices, and leave both clubs’ wages "
    "within {money(wage_limit)}. “Haggle for me” adds up to three assets, from one side or both, "
    "to close a trade or get you more worth."
  </p>
  <p>
    <b>"Protection. "</b>
    "When a club trades its own pick for this year or next, you can make it top 1, 2 or 3 protected. "
    "Its pick for the following year is then pledged as the backup, and can’t be traded. "
    "If the pick lands that high after round 14, it goes back, and its last owner gets the backup. "
    "The terms go with the pick, and end early only if its own club holds it as a window closes."
  </p>
  <p>
    <b>"Releases. "</b>
    "You can take back a player whom you’ve released until that window closes, from the list under "
    "your squad. But once you’ve traded in the window, that can’t put you over the wage limit, "
    "or get round a rival’s plan or its price. "
    "If your trades would all have gone through with nobody released, everyone can come back. "
    "The desk warns you before a trade that would stop someone from coming back."
  </p>
  <p>
    <b>"Plans. "</b>
    "“Worth” is the scouts’ price. A club that means to win now pays extra for today’s stars, "
    "one that’s growing for tomorrow’s, and a hoarder for picks. Plans can change each summer."
  </p>
  <p>
    <b>"A tip. "</b>
    "Buy a distant pick from a club whose stars are old, and keep an eye on next year’s wages."
  </p>
}

// The trade desk: choose a rival, and put players and picks on the table.
import ../career
import ../rules/club { Club, home_club, rivals }
import ../rules/league { Asset, wage_limit }
import ../talks
import ./art { Crest }
import ./cards { AssetCard }
import ./news { News }
import ./offers { Offers }
import ./verdict { Verdict }
import ./welcome { Welcome }
import ./words { money, tenths }

pub view Desk() {
  <div class="screen">
    if career.phase == :preseason and career.league.year == 1 and career.game.deals.is_empty() {
      <Welcome/>
    }
    <News/>
    <Offers/>
    <section class="part">
      <div class="heading">
        <h2>"Call a rival"</h2>
        <p>"Each has a stated plan, and only takes a trade that improves it."</p>
      </div>
      <div class="rivals" role="group" aria-label="Rivals">
        for club in rivals() { <RivalButton club={club}/> }
      </div>
      <div class="table-top">
        <div class="sides">
          <Holdings club={home_club} title="You give" chosen={talks.trade.gives}/>
          <Holdings club={talks.trade.partner} title="You get" chosen={talks.trade.gets}/>
          if talks.can_talk and not talks.is_table_empty {
            <button class="primary to-verdict" on.click={Window.focus("verdict")}>
              "Hear their answer ↓"
            </button>
          }
        </div>
        <Verdict/>
      </div>
    </section>
  </div>
}

view RivalButton(club: Club) {
  <button
    class="plain rival"
    id="call-{club.name}"
    aria-pressed={club == talks.trade.partner}
    on.click={talks.call(club)}
  >
    <Crest club={club} size={32}/>
    <span>
      <strong>{club.town}</strong>
      <small>"{career.league.plan(club).title} · {tenths(career.league.strength(club))}"</small>
      <small>"{money(wage_limit - career.league.payroll(club))} to spare"</small>
    </span>
  </button>
}

fn room_text(room: Int) -> Text {
  if room > 0 { "{money(room)} under" } else if room < 0 { "{money(-room)} over" } else { "at" }
}

view Holdings(club: Club, title: Str, chosen: [Asset]) {
  live room = wage_limit - career.league.payroll(club)

  <section class="holdings" aria-label={title}>
    <div class="heading">
      <h3>{title}</h3>
      <p>"{club.town} is {room_text(@room)} the limit"</p>
    </div>
    for asset in career.league.assets(club) key asset {
      <button
        class="plain"
        aria-pressed={chosen.has(asset)}
        disabled={not talks.can_talk or career.league.is_pledged(asset)}
        on.click={talks.toggle(asset)}
      >
        <AssetCard league={career.league} asset={asset}/>
      </button>
    }
  </section>
}

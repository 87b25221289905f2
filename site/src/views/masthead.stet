// The top of every screen.
import ../career
import ../rules/club { home_club }
import ../rules/history { dynasty_span, dynasty_titles, dynasty_year, recent_titles }
import ../rules/league { wage_limit }
import ./art { Crest }
import ./help { HelpButtons }
import ./words { money, ordinal, tenths }

pub view Masthead() {
  live payroll = career.league.payroll(home_club)

  <header>
    <div class="page-width top">
      <Crest club={home_club} size={54}/>
      <hgroup>
        <h1>"Next Year’s First Pick"</h1>
        <p>"You manage the {home_club.title()} of the Umbrella Basketball League."</p>
      </hgroup>
      <dl>
        <div>
          <dt>"Strength"</dt>
          <dd id="strength">
            {tenths(career.league.strength(home_club))}
            <small>" {ordinal(career.league.strength_rank(home_club))} of 8"</small>
          </dd>
        </div>
        <div>
          <dt>"Wages"</dt>
          <dd id="wages" class.over={@payroll > wage_limit}>
            {money(@payroll)}<small>" of {money(wage_limit)}"</small>
          </dd>
        </div>
        <div>
          <dt>"Dynasty"</dt>
          <dd id="dynasty"><DynastyProgress/></dd>
        </div>
      </dl>
      <HelpButtons/>
    </div>
  </header>
}

view DynastyProgress() {
  if dynasty_year(career.game.seasons) is some(year) {
    "Built"
    <small>" in Year {year}"</small>
  } else {
    "{recent_titles(career.game.seasons, career.league.year)} of {dynasty_titles}"
    <small>" titles in {dynasty_span} years"</small>
  }
}

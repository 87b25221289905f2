// The season: the match that's on, the table, and what both are doing to the manager's picks.
import ../career
import ../choreography { Scene, club_on, length, scene }
import ../playback { Pace }
import ../rules/club { Club, home_club }
import ../rules/contest { Contest }
import ../rules/league { League }
import ../rules/picks { Pick }
import ../rules/season { Season, fixtures, round_count }
import ../screens
import ./art { Crest, Trophy }
import ./cards { Ticket }
import ./court { Court }
import ./rank_chart { Line, RankChart }
import ./standings { Standings }

pub view Matchday() {
  <div class="screen matchday">
    <section class="part" aria-label="The match">
      <Match/>
      <Controls/>
      <Results/>
      if not career.league.season.rounds.is_empty() { <PickRace/> }
    </section>
    <div class="part">
      <Standings/>
      for pick in career.league.picks.held_by(home_club, career.league.year) key pick {
        if pick.year == career.league.year { <Ticket league={career.league} pick={pick}/> }
      }
    </div>
  </div>
}

// The manager's match in a round, which has no rallies if it hasn't been played.
fn own_contest(season: Season, round: Int) -> Contest? {
  if round < season.rounds.size { return playback.featured(season.rounds[round]) }
  playback.featured(fixtures(round).map(((host, guest)) => Contest { host, guest, rallies: [] }))
}

// Between matches, the court shows the end of the last one.
view Match() {
  live season = career.league.season
  live is_on = playback.contest is not none
  live round = if @is_on { @season.rounds.size + 1 } else { max(@season.rounds.size, 1) }
  live shown = playback.contest else @season.final else own_contest(@season, @round - 1)

  if @shown is some(contest) {
    <Court
      league={career.league}
      left={club_on(contest, :left)}
      right={club_on(contest, :right)}
      scene={scene(contest, if @is_on { playback.clock } else { length(contest) })}
      time={playback.clock}
      caption={if career.phase is :final | :draft { "The final" } else { "Round {@round}" }}
    />
  }
}

view Controls() {
  <div class="controls">
    match career.phase {
      :preseason => <p>
        "{round_count} rounds lie ahead, and the first to three baskets wins each match."
      </p>
      :first_half => <PaceAndSkip label="Skip to the deadline"/>
      :deadline => {
        <p role="status">
          <strong>"Trade deadline. "</strong>"It’s your last chance to deal this year."
        </p>
        <button on.click={screens.show(:desk)}>"Answer the phone"</button>
      }
      :second_half => <PaceAndSkip label="Skip to the final"/>
      :final => <PaceAndSkip label="Skip to the result"/>
      :draft => if career.league.season.final is some(final) {
        <p class="champions" role="status">
          <Trophy size={36}/>"The {final.winner().title()} win the Golden Brolly."
        </p>
      }
    }
  </div>
}

view PaceAndSkip(label: Str) {
  <div class="row">
    "Speed"
    <div class="segmented" role="group" aria-label="Speed">
      for pace in Pace.all {
        <button aria-pressed={pace == playback.pace} on.click={playback.set_pace(pace)}>
          {pace.title}
        </button>
      }
    </div>
  </div>
  <button on.click={career.play_out_phase()}>{label}</button>
}

view Results() {
  <ol class="bare results" aria-label="Your matches">
    for round in 0..round_count {
      contest = own_contest(career.league.season, round) else continue
      rival = contest.opponent(home_club)
      (ours, theirs) = (contest.baskets(home_club), contest.baskets(rival))
      <li
        class.won={ours > theirs}
        class.lost={ours < theirs}
        tabindex="0"
        data-tip="Round {round + 1}: {rival.town}"
      >
        <Crest club={rival}/>
        <span class="sr-only">"{rival.town} "</span>
        <b>
          if contest.rallies.is_empty() { "·" } else { "{ours}–{theirs}" }
        </b>
      </li>
    }
  </ol>
}

// Where a club's pick would have fallen, had the season ended after each round.
fn pick_line(league: League, origin: Club) -> Line {
  var so_far = Season {}, ranks = List<Int>()
  for round in league.season.rounds {
    so_far.rounds.push(round)
    ranks.push(so_far.draft_position(origin))
  }

  Line {
    club: origin,
    ranks,
    is_featured: league.picks.owner(Pick { year: league.year, origin }) == home_club,
  }
}

view PickRace() {
  <section class="panel part">
    <div class="heading">
      <h3>"The race for the first pick"</h3>
      <p>"Round by round, with the picks that you hold in bold."</p>
    </div>
    <RankChart
      lines={Club.all.map(club => pick_line(career.league, club))}
      first={1}
      columns={round_count}
      label="Each pick’s position after each round"
    />
  </section>
}

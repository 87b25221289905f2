// The league table, beside the draft order that it would give.
import fields
import extra/data_table { column }
import ../career
import ../rules/club { Club, home_club }
import ../rules/league { League }
import ../rules/picks { Pick }
import ./art { ClubName, Crest }
import ./words { ordinal, signed }

pub data StandingsRow {
  place: Int,
  club: Club,
  wins: Int,
  losses: Int,
  margin: Int,
  position: Int,
  owner: Club,
}

pub StandingsRow is fields.Fields

fn row_for(league: League, club: Club) -> StandingsRow {
  season = league.season
  StandingsRow {
    place: season.finish(club),
    club,
    wins: season.wins(club),
    losses: season.rounds.size - season.wins(club),
    margin: season.margin(club),
    position: season.draft_position(club),
    owner: league.picks.owner(Pick { year: league.year, origin: club }),
  }
}

pub view Standings() {
  live rows = career.league.season.standings().map(club => row_for(career.league, club))
  live columns = [
    column("club", "Club", sortable: false),
    column("wins", "W–L", sortable: false),
    column("margin", "+/−", sortable: false),
    column("owner", "Its pick", sortable: false),
  ]
  live table = data_table.table(@rows, row => row.club.name, @columns)

  <section class="panel part" id="standings">
    <h2>"The table"</h2>
    <data_table.Table table={@table} label="The table" cards={false} class="ledger">
      view cell(row, field) {
        match field {
          "club" => <span class="club-name" class.ours={row.club == home_club}>
            "{row.place} "<ClubName club={row.club}/>
          </span>
          "wins" => "{row.wins}–{row.losses}"
          "margin" => "{signed(row.margin)}"
          else => <PickCell row={row}/>
        }
      }
    </data_table.Table>
    <small class="muted">"The top two meet in the final. The bottom club’s pick goes first."</small>
  </section>
}

view PickCell(row: StandingsRow) {
  live has_begun = not career.league.season.rounds.is_empty()

  if @has_begun { "{ordinal(row.position)} " }
  if row.owner == home_club {
    <span class="tag yours">"Yours"</span>
  } else if row.owner != row.club {
    <span class="tag">"→ {row.owner.town}"</span>
  }
}

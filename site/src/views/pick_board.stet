// Every pick that can be traded, with its owner and its forecast.
import fields
import extra/data_table { column }
import ../career
import ../rules/club { Club, home_club }
import ../rules/forecast { odds }
import ../rules/league { League }
import ../rules/picks { Pick, years_on_offer }
import ../rules/scouting { newcomers }
import ./art { ClubName }
import ./cards { OddsChart, ProtectionTag }
import ./words { chance_of_first, ordinal, tenths }

pub data BoardRow { club: Club, plan: Text, strength: Int }
pub BoardRow is fields.Fields

fn row_for(league: League, club: Club) -> BoardRow {
  plan = if club.is_rival() { league.plan(club).title } else { "Up to you" }
  BoardRow { club, plan, strength: league.strength(club) }
}

fn year_column(league: League, year: Int) -> data_table.Column {
  best = newcomers(league.seed, year)[0]
  column("{year}", "Year {year} · best newcomer ↗ {best.ceiling()}", width: 235, has_data: false)
}

pub view PickBoard() {
  live rows = Club.all.map(club => row_for(career.league, club))
  live years =
    List.filled_by(years_on_offer, ahead => year_column(career.league, career.league.year + ahead))
  live columns = [
    column("club", "Original club", sortable: false),
    column("plan", "Plan"),
    column("strength", "Strength"),
  ] + @years
  live table = data_table.table(@rows, row => row.club.name, @columns)

  <section class="panel part">
    <div class="heading">
      <h2>"Who owns every pick"</h2>
      <p>
        "The bars show each position’s chance. "
        "Later years are rougher guesses, since newcomers and trades are still to come."
      </p>
    </div>
    <data_table.Table table={@table} label="Who owns every pick" class="ledger">
      view cell(row, field) {
        match field {
          "club" => <strong><ClubName club={row.club}/></strong>
          "plan" => "{row.plan}"
          "strength" => "{tenths(row.strength)}"
          else => if field.to_int() is some(year) {
            <Holding pick={Pick { year, origin: row.club }}/>
          }
        }
      }
    </data_table.Table>
  </section>
}

view Holding(pick: Pick) {
  live owner = career.league.picks.owner(pick)
  live forecast = odds(career.league, pick)

  <span
    class="club-name"
    tabindex="0"
    data-tip="About {ordinal(@forecast.position())}. Its chance of going first is {chance_of_first(@forecast)}."
  >
    <OddsChart odds={@forecast} club={pick.origin} width={56}/>
    <span class="tags">
      <span
        class="owner"
        class.tag={@owner != pick.origin or @owner == home_club}
        class.yours={@owner == home_club}
      >
        if @owner == home_club { "Yours" } else { {@owner.town} }
      </span>
      <ProtectionTag book={career.league.picks} pick={pick}/>
    </span>
  </span>
}

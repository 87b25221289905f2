// What happens between the draft and the next season.
import json { Json }
import ./club { Club, rivals }
import ./draft { Selection }
import ./league { League, wage_limit }
import ./lineup
import ./plan { next_plan }
import ./player { Player }
import ./scouting { dice, roll_luck }
import ./season { Season }
import ./worth { player_worth }

const largest_rival_squad = 6

pub type Exit = retired | released
pub Exit is Json

// Someone who has left the league, as they were when they left.
pub data Departure { player: Player, year: Int, exit: Exit }
pub Departure is Json

// Moves the league on a year, and returns those who left it.
pub fn pass_summer(edit league: League, selections: [Selection]) -> List<Departure> {
  claim league.year == old league.year + 1 and identical(league.picks, old league.picks)

  var departures = age_players(edit league)
  for selection in selections {
    league.players.push(selection.prospect.signed_by(selection.turn.club))
  }

  league.year += 1
  league.season = Season {}
  for club in rivals() { departures.append(trim_squad(edit league, club)) }
  for club in rivals() { league.plans[Int(club)] = next_plan(league, club) }
  departures
}

fn age_players(edit league: League) -> List<Departure> {
  var rng = dice(league.seed, league.year, :summer), retired = List<Departure>()
  for player in replace(edit league.players, []) {
    match player.after_summer(roll_luck(edit rng)) {
      some(older) => league.players.push(older)
      none => retired.push(Departure { player, year: league.year, exit: :retired })
    }
  }

  retired
}

// Raises can take a club over the limit. A rival then lets go of its worst value for money.
fn trim_squad(edit league: League, club: Club) -> List<Departure> {
  var released = List<Departure>()
  while surplus_player(league, club) is some(player) { released.push(release(edit league, player)) }
  released
}

fn surplus_player(league: League, club: Club) -> Player? {
  squad = league.squad(club)
  if squad.size > largest_rival_squad {
    return squad.min_by(player => (lineup.is_starter(squad, player), player_worth(player).total()))
  }

  excess = league.payroll(club) - wage_limit
  if excess <= 0 { return none }

  // A saving beyond the excess is no use, so a star isn't let go to cover a small one.
  squad.min_by(player => 100 * cost_of_losing(squad, player) / min(player.wage(), excess))
}

fn cost_of_losing(squad: [Player], player: Player) -> Int {
  rest = squad.filter(other => other.id != player.id)
  player_worth(player).total() + lineup.strength(squad) - lineup.strength(rest)
}

pub fn release(edit league: League, player: Player) -> Departure {
  league.players.retain(other => other.id != player.id)
  Departure { player, year: league.year, exit: :released }
}

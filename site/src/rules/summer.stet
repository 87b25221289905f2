// What happens between the draft and the next season.
import json { Json }
import ./club { Club, rivals }
import ./draft { Selection }
import ./ids { bearers }
import ./league { League, wage_limit }
import ./lineup
import ./plan { next_plan }
import ./player { Player, is_a_year_older, wage_owed }
import ./scouting { dice, roll_luck }
import ./season { Season }
import ./worth { player_worth }

const largest_rival_squad = 6

pub type Exit = retired | released
pub Exit is Json

// Someone who has left the league, as they were when they left.
pub data Departure { player: Player, year: Int, exit: Exit }
pub Departure is Json

// The player is in the league, at the same club, unless that's a rival and has just let them go.
pub spec fn stays_unless_released(player: Player, league: League, left: [Departure]) -> Bool {
  league.players.has(player)
    or (player.club.is_rival()
      and left.has(Departure { player, year: league.year, exit: :released }))
}

// The player retired at the end of last year, at 30, or else went into this one a year older.
pub spec fn has_aged(player: Player, league: League, left: [Departure]) -> Bool {
  if player.age == 30 {
    any it in left {
      it.player == player and it.exit == :retired and it.year + 1 == league.year
    }
  } else {
    any older: Player {
      is_a_year_older(player, older) and stays_unless_released(older, league, left)
    }
  }
}

// The club is within the wage limit, and couldn't have kept anyone whom it released as well.
spec fn has_cut_just_enough(club: Club, league: League, left: [Departure]) -> Bool {
  league.payroll(club) <= 110 and every it in left {
    if it.exit == :released and it.player.club == club {
      league.squad(club).size >= 6 or league.payroll(club) + it.player.wage() > 110
    }
  }
}

// Moves the league on a year, and returns those who left it.
pub fn pass_summer(edit league: League, selections: [Selection]) -> List<Departure> {
  proved require every id: Int {
    bearers(id, league.players, []) + selections.count(it => it.prospect.id == id) <= 1
  }

  claim league.year == old league.year + 1 and identical(league.picks, old league.picks)
  claim league.seed == old league.seed and league.season == Season {}

  // Everyone who was here or was chosen is either here now or has left, and there's nobody else.
  claim every id: Int {
    bearers(id, league.players, result)
      == bearers(id, old league.players, []) + selections.count(it => it.prospect.id == id)
  }

  claim every player in (old league).players { has_aged(player, league, result) }
  claim every it in selections {
    stays_unless_released(it.prospect.signed_by(it.turn.club), league, result)
  }

  claim every club: Club {
    if club.is_rival() { has_cut_just_enough(club, league, result) }
  }

  var departures = age_players(edit league)
  sign_newcomers(edit league.players, selections)
  league.year += 1
  league.season = Season {}
  departures.append(trim_rivals(edit league))
  for club in rivals() { league.plans[Int(club)] = next_plan(league, club) }
  departures
}

spec fn has_no_twins(league: League) -> Bool {
  every id: Int { bearers(id, league.players, []) <= 1 }
}

// Only the players have changed, and those who are missing are just those who `left`.
spec fn accounts_for(left: [Departure], was: League, now: League) -> Bool {
  identical(now, League { ..was, players: now.players }) and every id: Int {
    bearers(id, now.players, left) == bearers(id, was.players, [])
  }
}

spec fn retires_or_ages(player: Player, league: League, retired: [Departure]) -> Bool {
  if player.age == 30 {
    return retired.has(Departure { player, year: league.year, exit: :retired })
  }

  any older in league.players { is_a_year_older(player, older) }
}

fn age_players(edit league: League) -> List<Departure> {
  claim accounts_for(result, old league, league)
  claim every player in (old league).players { retires_or_ages(player, league, result) }
  claim every it in result { it.exit == :retired }

  var rng = dice(league.seed, league.year, :summer), retired = List<Departure>()
  for done, player in replace(edit league.players, []) {
    invariant every it in (old league).players[..done] { retires_or_ages(it, league, retired) }
    invariant every id: Int {
      bearers(id, league.players, retired) == bearers(id, (old league).players[..done], [])
    }

    match player.after_summer(roll_luck(edit rng)) {
      some(older) => league.players.push(older)
      none => retired.push(Departure { player, year: league.year, exit: :retired })
    }
  }

  retired
}

fn sign_newcomers(edit players: List<Player>, selections: [Selection]) {
  claim players == old players + selections.map(it => it.prospect.signed_by(it.turn.club))

  for selection in selections {
    players.push(selection.prospect.signed_by(selection.turn.club))
  }
}

spec fn is_trimmed(released: [Departure], was: League, now: League) -> Bool {
  accounts_for(released, was, now)
    and every player in was.players { stays_unless_released(player, now, released) }
}

// All those who left were this club's, and every other squad is as it was.
spec fn concerns_only(club: Club, left: [Departure], was: League, now: League) -> Bool {
  (every it in left { it.player.club == club })
    and (every other: Club { other == club or now.squad(other) == was.squad(other) })
}

fn trim_rivals(edit league: League) -> List<Departure> {
  proved require has_no_twins(league)
  claim is_trimmed(result, old league, league)
  claim every club in rivals() { has_cut_just_enough(club, league, result) }

  var released = List<Departure>()
  for done, club in rivals() {
    invariant is_trimmed(released, old league, league)
    invariant every it in released { rivals()[..done].has(it.player.club) }
    invariant every earlier in rivals()[..done] { has_cut_just_enough(earlier, league, released) }

    released.append(trim_squad(edit league, club))
  }

  released
}

// Raises can take a club over the limit. A rival then lets go of its worst value for money.
fn trim_squad(edit league: League, club: Club) -> List<Departure> {
  proved require has_no_twins(league) and club.is_rival()
  claim is_trimmed(result, old league, league) and concerns_only(club, result, old league, league)
  claim has_cut_just_enough(club, league, result)

  var cuts = List<Departure>()
  while surplus_player(league, club) is some(player) {
    invariant is_trimmed(cuts, old league, league)
    invariant concerns_only(club, cuts, old league, league)

    cuts.push(release(edit league, player))
  }

  // A large saving can make room for some who were cut before it, so go back through them.
  var released = List<Departure>()
  while cuts.pop() is some(cut) {
    invariant identical(league, League { ..old league, players: league.players })
    invariant every id: Int {
      bearers(id, league.players, released) + bearers(id, [], cuts)
        == bearers(id, old league.players, [])
    }

    invariant every it in old league.players {
      stays_unless_released(it, league, cuts) or stays_unless_released(it, league, released)
    }

    invariant every it in cuts { it.player.club == club }
    invariant concerns_only(club, released, old league, league)
    invariant has_cut_just_enough(club, league, released)

    if has_room_for(league, cut.player) {
      league.players.push(cut.player)
    } else {
      released.push(cut)
    }
  }

  released
}

fn has_room_for(league: League, player: Player) -> Bool {
  league.squad(player.club).size < largest_rival_squad
    and league.payroll(player.club) + player.wage() <= wage_limit
}

fn surplus_player(league: League, club: Club) -> Player? {
  claim if result is some(player) { league.players.has(player) and player.club == club }
  claim if result is none { league.payroll(club) <= wage_limit }

  squad = league.squad(club)
  if squad.size > largest_rival_squad {
    return squad.min_by(player => (lineup.is_starter(squad, player), player_worth(player).total()))
  }

  excess = league.payroll(club) - wage_limit
  if excess <= 0 { return none }

  // A saving beyond the excess is no use, so a star isn't let go to cover a small one.
  squad.min_by(player => 100 * cost_of_losing(squad, player) / min(player.wage(), excess))
}

fn cost_of_losing(squad: [Player], player: Player) -> Int {
  rest = squad.filter(other => other.id != player.id)
  player_worth(player).total() + lineup.strength(squad) - lineup.strength(rest)
}

pub fn release(edit league: League, player: Player) -> Departure {
  proved require league.players.has(player) and bearers(player.id, league.players, []) == 1
  claim accounts_for([result], old league, league)
  claim concerns_only(player.club, [result], old league, league)
  claim result == Departure { player, year: league.year, exit: :released }
  claim league.players == (old league).players.filter(other => other.id != player.id)
  claim every other in (old league).players { other == player or league.players.has(other) }
  claim league.payroll(player.club) == (old league).payroll(player.club) - player.wage()

  league.players.retain(other => other.id != player.id)
  proof a_wage_leaves_with_its_player(old league.players, player)
  prove every club: Club {
    club == player.club or league.squad(club) == (old league).squad(club)
  } by {
    if club != player.club {
      losing_an_outsider_keeps_a_squad(old league.players, player.id, club)
    }
  }

  Departure { player, year: league.year, exit: :released }
}

proof fn losing_an_outsider_keeps_a_squad(players: [Player], id: Int, club: Club) {
  require every it in players { it.id != id or it.club != club }
  claim players.filter(it => it.id != id).filter(it => it.club == club)
    == players.filter(it => it.club == club)

  if players.size > 0 {
    losing_an_outsider_keeps_a_squad(players[..players.size - 1], id, club)
  }
}

proof fn a_wage_leaves_with_its_player(players: [Player], player: Player) {
  require every it in players { it.id != player.id or it == player }

  spec squad = players.filter(it => it.club == player.club)
  spec rest = players.filter(it => it.id != player.id).filter(it => it.club == player.club)
  claim squad.sum(it => wage_owed(it))
    == rest.sum(it => wage_owed(it)) + players.count(it => it.id == player.id) * wage_owed(player)

  if players.size > 0 {
    a_wage_leaves_with_its_player(players[..players.size - 1], player)
  }
}

// What the claims mean by saying that no two players share an id. Trades and releases find a player
// by id, and the history wall finds those who have left in the same way.
import ./draft { Selection }
import ./game { Game }
import ./league { League }
import ./player { Player }
import ./summer { Departure }

// The founders' ids are below 40, and each year's newcomers take the next eight.
pub spec fn is_newcomers_id(id: Int, year: Int) -> Bool { 32 + 8 * year <= id < 40 + 8 * year }

pub spec fn is_issued_before(id: Int, year: Int) -> Bool { id < 32 + 8 * year }

// How many players have this id, counting those who have left.
pub spec fn bearers(id: Int, players: [Player], departures: [Departure]) -> Int {
  players.count(it => it.id == id) + departures.count(it => it.player.id == id)
}

spec fn is_own_id(id: Int, league: League, departures: [Departure]) -> Bool {
  bearers(id, league.players, departures) == 1 and is_issued_before(id, league.year)
}

// No player, past or present, shares an id with another, or with a newcomer who's still to come.
pub spec fn are_unique(league: League, departures: [Departure]) -> Bool {
  (every it in league.players { is_own_id(it.id, league, departures) })
    and (every it in departures { is_own_id(it.player.id, league, departures) })
}

// Each choice is one of its year's newcomers, and none is chosen twice.
pub spec fn are_chosen_once(selections: [Selection]) -> Bool {
  every i, selection in selections {
    is_newcomers_id(selection.prospect.id, selection.turn.pick.year)
      and every earlier in 8 * (i / 8)..i {
        selections[earlier].prospect.id != selection.prospect.id
      }
  }
}

// Looking a player up never finds someone else, whether in the league or among those who have left.
pub proof fn an_id_finds_its_own_player(game: Game, player: Player) {
  require game.league.players.has(player)
  claim game.league.player(player.id) == player
  claim every departure in game.departures { departure.player.id != player.id }
}

// What's kept until a window closes, so that the manager can take back a release.
import json { Json }
import ./club { home_club }
import ./league { League }
import ./player { Player }
import ./summer { Departure }
import ./trade { Objection, Trade }

// `place` is where the player stood among the league's players. They have to go back there, since
// that order deals out each summer's luck, and decides which of two equals starts.
// `earlier_bargains` counts those that had been made by then.
pub data Release { player: Player, place: Int, earlier_bargains: Int }
pub Release is Json

// A trade, and the league that it was judged in. Anyone who's taken back is added to that league.
pub data Bargain { trade: Trade, before: League }
pub Bargain is Json

pub spec fn all_satisfy_rivals(bargains: [Bargain]) -> Bool {
  every it in bargains { it.trade.satisfies_rivals(it.before) }
}

// What a rival would say against the first of these trades that it would turn down.
pub fn first_objection(bargains: [Bargain]) -> Objection? {
  claim (result is none) == all_satisfy_rivals(bargains)

  for it in bargains {
    if it.trade.objection(it.before, it.trade.preview(it.before)) is some(found) { return found }
  }

  none
}

// They're the same trades, with the player in the squad for those that came after their release.
pub spec fn are_as_if_kept(was: [Bargain], now: [Bargain], release: Release) -> Bool {
  now.size == was.size and every i, bargain in was {
    (had, has) = (bargain.before.players, now[i].before.players)
    identical(now[i], Bargain { ..bargain, before: League { ..bargain.before, players: has } })
      and has == if i < release.earlier_bargains { had } else { had + [release.player] }
  }
}

pub fn as_if_kept(take bargains: List<Bargain>, release: Release) -> List<Bargain> {
  claim are_as_if_kept(old bargains, result, release)

  for later in release.earlier_bargains..bargains.size {
    bargains[later].before.players.push(release.player)
  }

  bargains
}

// The same trades, as they would have stood if none of these releases had been made.
pub fn as_if_all_kept(take bargains: List<Bargain>, releases: [Release]) -> List<Bargain> {
  for release in releases { bargains = as_if_kept(bargains, release) }
  bargains
}

// These are the manager's releases of this year, and nobody has left since.
pub spec fn are_latest(releases: [Release], departures: [Departure], year: Int) -> Bool {
  releases.size <= departures.size and every i, release in releases {
    release.player.club == home_club
      and departures[departures.size - releases.size + i]
        == Departure { player: release.player, year, exit: :released }
  }
}

// Leaves the list as if that release had never been made, and returns where its player now belongs.
pub fn withdraw(edit releases: List<Release>, index: Int) -> Int {
  claim releases.size == old releases.size - 1 and every i, it in releases {
    it.player == (old releases)[if i < index { i } else { i + 1 }].player
  }

  claim if index == releases.size {
    releases == (old releases)[..index] and result == (old releases)[index].place
  }

  var place = releases.remove(index).place
  for later in index..releases.size {
    if releases[later].place < place { place -= 1 } else { releases[later].place += 1 }
  }

  place
}

// Two leagues that differ by one player differ by just that player's wage.
pub proof fn one_more_player(fewer: League, more: League, player: Player, place: Int) {
  require 0 <= place <= fewer.players.size
  require more.players == fewer.players[..place] + [player] + fewer.players[place..]
  claim more.payroll(player.club) == fewer.payroll(player.club) + player.wage()
  claim if every it in fewer.players { it.id != player.id } {
    more.players.filter(it => it.id != player.id) == fewer.players
  }

  (ahead, behind) = (fewer.players[..place], fewer.players[place..])
  filter_join(ahead + [player], behind, it => it.id != player.id)
  if every it in fewer.players { it.id != player.id } {
    filter_all(ahead, it => it.id != player.id)
    filter_all(behind, it => it.id != player.id)
  }
}

pub proof fn losing_an_id_removes_its_place(players: [Player], place: Int) {
  require 0 <= place < players.size and players.count(it => it.id == players[place].id) == 1
  claim players.filter(it => it.id != players[place].id) == players.without(place)

  (ahead, player, behind) = (players[..place], players[place], players[place + 1..])
  filter_all(behind, it => it.id != player.id)
}

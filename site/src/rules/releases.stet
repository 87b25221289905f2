// What's kept until a window closes, so that the manager can take back a release.
import json { Json }
import ./club { Club, home_club }
import ./league { League }
import ./player { Player }
import ./summer { Departure }
import ./trade { Trade }

// `place` is where the player stood among the league's players. They have to go back there, since
// that order deals out each summer's luck, and decides which of two equals starts.
// `earlier_bargains` counts those that had been made by then.
pub data Release { player: Player, place: Int, earlier_bargains: Int }
pub Release is Json

// A trade, and the league that it was judged in. Anyone who's taken back is added to that league.
pub data Bargain { trade: Trade, before: League }
pub Bargain is Json

// A rival in the trade whose plan it doesn't improve.
pub fn Bargain.loser(self) -> Club? {
  after = @trade.preview(@before)
  [@trade.proposer, @trade.partner].first_where(club => {
    plan = @before.plan(club)
    club.is_rival() and plan.score(after, club) <= plan.score(@before, club)
  })
}

// The same trades, with the player in the squad for those that came after their release.
pub fn as_if_kept(take bargains: List<Bargain>, release: Release) -> List<Bargain> {
  for later in release.earlier_bargains..bargains.size {
    bargains[later].before.players.push(release.player)
  }

  bargains
}

// These are the manager's releases of this year, and nobody has left since.
pub spec fn are_latest(releases: [Release], departures: [Departure], year: Int) -> Bool {
  releases.size <= departures.size and every i, release in releases {
    release.player.club == home_club
      and departures[departures.size - releases.size + i]
        == Departure { player: release.player, year, exit: :released }
  }
}

// Leaves the list as if that release had never been made, and returns where its player now belongs.
pub fn withdraw(edit releases: List<Release>, index: Int) -> Int {
  var place = releases.remove(index).place
  for later in index..releases.size {
    if releases[later].place < place { place -= 1 } else { releases[later].place += 1 }
  }

  place
}

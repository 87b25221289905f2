// What's kept until a window closes, so that the manager can take back a release.
import json { Json }
import ./club { home_club }
import ./player { Player }
import ./summer { Departure }

// `place` is where the player stood among the league's players. They have to go back there, since
// that order deals out each summer's luck, and decides which of two equals starts.
pub data Release { player: Player, place: Int }
pub Release is Json

// These are the manager's releases of this year, and nobody has left since.
pub spec fn are_latest(releases: [Release], departures: [Departure], year: Int) -> Bool {
  releases.size <= departures.size and every i, release in releases {
    release.player.club == home_club
      and departures[departures.size - releases.size + i]
        == Departure { player: release.player, year, exit: :released }
  }
}

// Leaves the list as if that release had never been made, and returns where its player now belongs.
pub fn withdraw(edit releases: List<Release>, index: Int) -> Int {
  var place = releases.remove(index).place
  for later in index..releases.size {
    if releases[later].place < place { place -= 1 } else { releases[later].place += 1 }
  }

  place
}

// One match. Every rally ends in a basket, so there are no draws.
import json { Json }
import random { Rng }
import ./club { Club }

pub const league_target = 3
pub const final_target = 5

// Each of the `rallies` is true if the host won it.
pub data Contest { host: Club, guest: Club, rallies: List<Bool> }
pub Contest is Json

// The host's baskets, and then the guest's.
pub spec fn Contest.score(self) -> (Int, Int) {
  (@rallies.count(is_hosts => is_hosts), @rallies.count(is_hosts => not is_hosts))
}

// `play` never leaves the score level.
pub spec fn Contest.is_won_by(self, club: Club) -> Bool {
  (hosts, guests) = @score()
  (club == @host and hosts > guests) or (club == @guest and guests >= hosts)
}

// The club's baskets less those that it conceded, or 0 if it wasn't playing.
pub spec fn Contest.lead(self, club: Club) -> Int {
  if club != @host and club != @guest { return 0 }
  (hosts, guests) = @score()
  (if club == @host { hosts } else { -hosts }) + (if club == @guest { guests } else { -guests })
}

// The chance of winning one rally, for a side that's stronger by `edge` tenths of a point.
fn rally_chance(edge: F64) -> F64 { 1.0 / (1.0 + (-edge / 115.0).exp()) }

// The chance of winning a league match, which is that of winning three rallies out of five.
pub fn win_chance(edge: F64) -> F64 {
  won = rally_chance(edge)
  lost = 1.0 - won
  won * won * won * (1.0 + 3.0 * lost + 6.0 * lost * lost)
}

// Plays until one side has `target` baskets.
pub fn play(host: Club, guest: Club, host_edge: Int, target: Int, edit rng: Rng) -> Contest {
  claim result.host == host and result.guest == guest

  // One side reaches the target and the other doesn't, so there's never a draw.
  claim if host != guest and target > 0 {
    (hosts, guests) = result.score()
    min(hosts, guests) < target == max(hosts, guests)
  }

  var contest = Contest { host, guest, rallies: [] }
  while contest.baskets(host) < target and contest.baskets(guest) < target {
    contest.rallies.push(rng.chance(rally_chance(F64(host_edge))))
  }

  contest
}

pub fn Contest.involves(self, club: Club) -> Bool { club == @host or club == @guest }

pub fn Contest.opponent(self, club: Club) -> Club {
  if club == @host { @guest } else { @host }
}

pub fn Contest.baskets(self, club: Club) -> Int {
  claim result
    == (if club == @host { @score().0 } else { 0 }) + (if club == @guest { @score().1 } else { 0 })

  @rallies.count(is_hosts => club == if is_hosts { @host } else { @guest })
}

pub fn Contest.winner(self) -> Club {
  claim every club: Club { (club == result) == @is_won_by(club) }

  if @baskets(@host) > @baskets(@guest) { @host } else { @guest }
}

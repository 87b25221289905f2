// What the claims in releases.stet mean, and then the lemmas that prove them. None of this runs in
// play, except that `are_latest` is checked as a save is read. It's kept apart from the working
// code that it looks like, so that one slip can't change both.
import ./club { home_club }
import ./game { Release, TradeToRecheck }
import ./league { League }
import ./player { Player }
import ./summer { Departure }

// Each trade meets its rival's plan and price, in the league that it's judged in.
pub spec fn all_satisfy_rivals(trades: [TradeToRecheck]) -> Bool {
  every it in trades { it.trade.satisfies_rivals(it.before) }
}

// They're the same trades, with the player in the squad for those that came after their release.
pub spec fn are_as_if_kept(was: [TradeToRecheck], now: [TradeToRecheck], release: Release) -> Bool {
  now.size == was.size and every i, made in was {
    (had, has) = (made.before.players, now[i].before.players)
    identical(now[i], TradeToRecheck { ..made, before: League { ..made.before, players: has } })
      and has == if i < release.earlier_trades { had } else { had + [release.player] }
  }
}

// The listed players who had already gone when the trade with this index was made.
pub spec fn missing_from(index: Int, releases: [Release]) -> [Player] {
  releases.filter(it => it.earlier_trades <= index).map(it => it.player)
}

// They're the same trades, with everyone who was missing from each back in the squad.
pub spec fn are_as_if_all_kept(
  was: [TradeToRecheck],
  now: [TradeToRecheck],
  releases: [Release],
) -> Bool {
  now.size == was.size and every i, made in was {
    (had, has) = (made.before.players, now[i].before.players)
    identical(now[i], TradeToRecheck { ..made, before: League { ..made.before, players: has } })
      and has == had + missing_from(i, releases)
  }
}

// The trade would satisfy its rival with these players in the league too, listed in some order.
// Any order will do, since `as_if_kept` adds each player at the end, and so the order depends on
// who was taken back first. It makes no difference to a rival, which goes by strengths and worths,
// and this way the proofs don't have to show that.
pub spec fn satisfies_with(made: TradeToRecheck, missing: [Player]) -> Bool {
  any players: List<Player> {
    is_permutation(players, made.before.players + missing)
      and made.trade.satisfies_rivals(League { ..made.before, players })
  }
}

// Every trade would satisfy its rival with everyone who's listed back.
pub spec fn need_no_release(trades: [TradeToRecheck], releases: [Release]) -> Bool {
  every i, it in trades { satisfies_with(it, missing_from(i, releases)) }
}

// Each trade satisfies its rival as it stands, or would with everyone who's still listed back.
pub spec fn cheat_no_rival(trades: [TradeToRecheck], releases: [Release]) -> Bool {
  every i, it in trades {
    it.trade.satisfies_rivals(it.before) or satisfies_with(it, missing_from(i, releases))
  }
}

// These are the manager's releases of this year, and nobody has left since.
pub spec fn are_latest(releases: [Release], departures: [Departure], year: Int) -> Bool {
  releases.size <= departures.size and every i, release in releases {
    release.player.club == home_club
      and departures[departures.size - releases.size + i]
        == Departure { player: release.player, year, exit: :released }
  }
}

// `rest` is the list without the release at `index`. Only the others' places may have changed.
pub spec fn is_withdrawn(listed: [Release], rest: [Release], index: Int) -> Bool {
  rest.size == listed.size - 1 and every i, it in rest {
    it == Release { ..listed[if i < index { i } else { i + 1 }], place: it.place }
  }
}

// Taking one player back moves them from those who are missing into the league, and no more.
pub proof fn a_take_back_cheats_no_rival(
  was: [TradeToRecheck],
  now: [TradeToRecheck],
  listed: [Release],
  rest: [Release],
  index: Int,
) {
  require 0 <= index < listed.size and is_withdrawn(listed, rest, index)
  require 0 <= listed[index].earlier_trades <= now.size
  require cheat_no_rival(was, listed) and are_as_if_kept(was, now, listed[index])
  require all_satisfy_rivals(now[listed[index].earlier_trades..]) or need_no_release(was, listed)
  claim cheat_no_rival(now, rest)

  prove every i, it in now {
    it.trade.satisfies_rivals(it.before) or satisfies_with(it, missing_from(i, rest))
  } by {
    missing_after_withdrawal(listed, rest, index, i)
    same_players(was[i], it, missing_from(i, listed), missing_from(i, rest))
  }
}

proof fn same_players(was: TradeToRecheck, now: TradeToRecheck, out: [Player], rest: [Player]) {
  require identical(now, TradeToRecheck {
    ..was,
    before: League { ..was.before, players: now.before.players },
  })

  require is_permutation(was.before.players + out, now.before.players + rest)
  claim if satisfies_with(was, out) { satisfies_with(now, rest) }
}

proof fn missing_after_withdrawal(listed: [Release], rest: [Release], index: Int, at: Int) {
  require 0 <= index < listed.size and is_withdrawn(listed, rest, index)
  claim is_permutation(
    missing_from(at, listed),
    missing_from(at, [listed[index]]) + missing_from(at, rest),
  )

  same_missing(listed[..index], rest[..index], at)
  same_missing(listed[index + 1..], rest[index..], at)
  prove listed == listed[..index] + [listed[index]] + listed[index + 1..]
  prove rest == rest[..index] + rest[index..]
}

proof fn same_missing(one: [Release], other: [Release], at: Int) {
  require one.size == other.size
    and every i, it in other { it == Release { ..one[i], place: it.place } }
  claim missing_from(at, one) == missing_from(at, other)

  if one.size > 0 { same_missing(one[..one.size - 1], other[..one.size - 1], at) }
}

// Two leagues that differ by one player differ by just that player's wage.
pub proof fn one_more_player(fewer: League, more: League, player: Player, place: Int) {
  require 0 <= place <= fewer.players.size
  require more.players == fewer.players[..place] + [player] + fewer.players[place..]
  claim more.payroll(player.club) == fewer.payroll(player.club) + player.wage()
  claim if every it in fewer.players { it.id != player.id } {
    more.players.filter(it => it.id != player.id) == fewer.players
  }

  (ahead, behind) = (fewer.players[..place], fewer.players[place..])
  if every it in fewer.players { it.id != player.id } {
    filter_all(ahead, it => it.id != player.id)
    filter_all(behind, it => it.id != player.id)
  }
}

pub proof fn losing_an_id_removes_its_place(players: [Player], place: Int) {
  require 0 <= place < players.size and players.count(it => it.id == players[place].id) == 1
  claim players.filter(it => it.id != players[place].id) == players.without(place)
}

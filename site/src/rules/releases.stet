// Releasing a player, and taking them back before the window closes. `Game.judge_take_back` has the
// rule. The spec functions and lemmas that the claims here use are in release_proofs.stet.
part of game

// `place` is where the player stood among the league's players. They have to go back there, since
// that order deals out each summer's luck, and decides which of two equals starts.
// `earlier_trades` counts the trades to recheck that had been made by then.
pub data Release { player: Player, place: Int, earlier_trades: Int }
pub Release is Json { earlier_trades as "earlier_bargains" }

// A trade that was made while someone could be taken back, and the league that it was judged in.
// Anyone who's taken back is added to that league. Unlike a `Deal`, it lasts only for its window.
pub data TradeToRecheck { trade: Trade, before: League }
pub TradeToRecheck is Json

pub type TakeBackRefusal = not_listed | by_rival(Objection) | over_limit(excess: Int)

pub data LostTakeBack { player: Player, reason: TakeBackRefusal }

// This takes the whole player, since an id would also match someone in another league.
pub fn Game.release(edit self, player: Player) {
  // Just that player leaves, and only if they're the manager's and a window is open.
  claim succeeds
    == (old @is_window_open and player.club == home_club and (old @league.players).has(player))
  claim if succeeds {
    @league.players == (old @league.players).filter(other => other != player)
      and @departures
        == old @departures + [Departure { player, year: @league.year, exit: :released }]
      and @releases.map(it => it.player) == (old @releases).map(it => it.player) + [player]
  } else {
    identical(self, old self)
  }

  // It keeps what's needed to put them back, and nothing else changes.
  claim if succeeds {
    (old @league.players).find(player) is some(place)
      and @league.players == (old @league.players).without(place)
      and @league.payroll(home_club) == (old @league).payroll(home_club) - player.wage()
      and @releases
        == old @releases + [Release { player, place, earlier_trades: @trades_to_recheck.size }]
  }

  claim differs_only_in_who_has_left(old self, self)
    and identical(@trades_to_recheck, old @trades_to_recheck)

  if not @is_window_open { fail Closed.window_shut }
  if player.club != home_club { fail Refusal.not_owned }
  place = @league.players.find(player) else fail Refusal.not_owned
  @departures.push(summer.release(edit @league, player))
  @releases.push(Release { player, place, earlier_trades: @trades_to_recheck.size })
  proof release_proofs.losing_an_id_removes_its_place(old @league.players, place)
}

spec fn differs_only_in_who_has_left(was: Game, now: Game) -> Bool {
  identical(now.league, League { ..was.league, players: now.league.players })
    and now.is_window_open == was.is_window_open
    and identical(now.deals, was.deals)
    and now.selections == was.selections
    and now.seasons == was.seasons
    and now.settlements == was.settlements
}

// A take-back that's allowed: the player's index in the list, and the trades with them put back.
type Comeback { index: Int, trades: List<TradeToRecheck> }

// A trade stands, so taking a player back mustn't get round the rules that it had to meet. This
// fails with a `TakeBackRefusal` if it would.
fn Game.judge_take_back(self, player: Player) -> Comeback {
  index = @releases.find_where(it => it.player == player) else fail TakeBackRefusal.not_listed
  release = @releases[index]

  // Nobody is listed twice.
  prove every other, it in @releases { other == index or it.player.id != player.id }

  // Each trade since the release has to meet its rival's plan and price with the player back.
  trades = as_if_kept(@trades_to_recheck, release)
  if first_objection(trades[release.earlier_trades..]) is some(objection) {
    // Or else every trade has to with all who are listed back. They come back one at a time, and a
    // trade may suit a rival with all of them but not with some.
    all_back = as_if_all_kept(@trades_to_recheck, @releases)
    if first_objection(all_back) is not none { fail TakeBackRefusal.by_rival(objection) }
  }

  // A manager who has traded has to stay within the wage limit. Wages rise only in the summer, so a
  // trade in an earlier window never comes into this.
  excess = @league.payroll(home_club) + player.wage() - wage_limit
  if excess > 0 and @has_traded_this_year() { fail TakeBackRefusal.over_limit(excess) }
  Comeback { index, trades }
}

fn Game.has_traded_this_year(self) -> Bool {
  @deals.any(deal => deal.year == @league.year and deal.involves(home_club))
}

// What a rival would say against the first of these trades that it would turn down.
fn first_objection(trades: [TradeToRecheck]) -> Objection? {
  claim (result is none) == all_satisfy_rivals(trades)

  for it in trades {
    if it.trade.objection(it.before, it.trade.preview(it.before)) is some(found) { return found }
  }

  none
}

// The same trades, as they would have stood if this release hadn't been made.
fn as_if_kept(take trades: List<TradeToRecheck>, release: Release) -> List<TradeToRecheck> {
  claim are_as_if_kept(old trades, result, release)

  for later in release.earlier_trades..trades.size {
    trades[later].before.players.push(release.player)
  }

  trades
}

// The same trades, as they would have stood if none of these releases had been made.
fn as_if_all_kept(take trades: List<TradeToRecheck>, releases: [Release]) -> List<TradeToRecheck> {
  claim are_as_if_all_kept(old trades, result, releases)
  claim if all_satisfy_rivals(result) { need_no_release(old trades, releases) }

  for done, release in releases {
    invariant are_as_if_all_kept(old trades, trades, releases[..done])

    trades = as_if_kept(trades, release)
  }

  prove every i, it in old trades {
    if it.trade.satisfies_rivals(trades[i].before) { satisfies_with(it, missing_from(i, releases)) }
  } by {
    players = trades[i].before.players
    prove is_permutation(players, it.before.players + missing_from(i, releases))
    prove identical(trades[i].before, League { ..it.before, players })
  }

  trades
}

// Returns none if the player can come back.
pub fn Game.take_back_refusal(self, player: Player) -> TakeBackRefusal? {
  claim (result == :not_listed) == every it in @releases { it.player != player }

  // Only a trade can stand in the way, and the wages are the reason only if no rival objects.
  claim every it in @releases {
    if it.player == player {
      as_if = as_if_kept(@trades_to_recheck, it)
      suits_rivals = all_satisfy_rivals(as_if[it.earlier_trades..])
        or all_satisfy_rivals(as_if_all_kept(@trades_to_recheck, @releases))
      over = @league.payroll(home_club) + player.wage() - 110
      if not suits_rivals {
        result is some(:by_rival(_))
      } else if over > 0 and @has_traded_this_year() {
        result is some(:over_limit(excess)) and excess == over
      } else {
        result is none
      }
    }
  }

  // Whoever may come back, no trade is left that needed them gone.
  claim every it in @releases {
    if it.player == player and result is none {
      0 <= it.earlier_trades <= @trades_to_recheck.size
        and (all_satisfy_rivals(as_if_kept(@trades_to_recheck, it)[it.earlier_trades..])
          or need_no_release(@trades_to_recheck, @releases))
    }
  }

  _ = @judge_take_back(player) catch refusal { return refusal }
  none
}

// It's as though they had never gone.
pub fn Game.take_back(edit self, player: Player) {
  claim if fails { identical(self, old self) }
  claim if succeeds {
    old @is_window_open and any it in old @releases { it.player == player }
  }

  // They're in the squad once, just as they were, and nothing says that they ever left.
  claim if succeeds {
    player.club == home_club
      and @league.players.has(player)
      and @league.players.count(it => it.id == player.id) == 1
      and (every it in @departures { it.player.id != player.id })
      and (every it in @releases { it.player.id != player.id })
  }

  // Nobody else comes, goes or leaves the list, and no trade is undone.
  claim if succeeds {
    @league.players.filter(it => it.id != player.id) == old @league.players
  }

  claim every was in old @releases {
    was.player == player or any it in @releases { it.player == was.player }
  }

  claim every it in @releases {
    any was in old @releases { it.player == was.player }
  }

  claim differs_only_in_who_has_left(old self, self)

  // The latest release is undone to the letter.
  claim if succeeds and (old @releases).last() is some(latest) and latest.player == player {
    players = old @league.players
    @league.players == players[..latest.place] + [player] + players[latest.place..]
      and old @releases == @releases + [latest]
      and (old @departures)[..old @departures.size - 1] == @departures
      and (latest.earlier_trades != @trades_to_recheck.size
        or identical(@trades_to_recheck, old @trades_to_recheck))
  }

  // Each trade since the release is now judged with them in the squad.
  claim every it in old @releases {
    if succeeds and it.player == player {
      are_as_if_kept(old @trades_to_recheck, @trades_to_recheck, it)
    }
  }

  claim succeeds == (old @take_back_refusal(player) is none)

  if not @is_window_open { fail Closed.window_shut }
  Comeback { index, trades } = @judge_take_back(player)
  @trades_to_recheck = trades
  _ = @departures.remove(@departures.size - @releases.size + index)
  place = withdraw(edit @releases, index)
  @league.players.insert(place, player)
  proof release_proofs.one_more_player(old @league, @league, player, place)
  proof if cheat_no_rival(old @trades_to_recheck, old @releases) {
    release_proofs.a_take_back_cheats_no_rival(
      old @trades_to_recheck,
      @trades_to_recheck,
      old @releases,
      @releases,
      index,
    )
  }
}

// Leaves the list as if that release had never been made, and returns where its player now belongs.
fn withdraw(edit releases: List<Release>, index: Int) -> Int {
  claim is_withdrawn(old releases, releases, index)
  claim if index == releases.size {
    releases == (old releases)[..index] and result == (old releases)[index].place
  }

  var place = releases.remove(index).place
  for later in index..releases.size {
    if releases[later].place < place { place -= 1 } else { releases[later].place += 1 }
  }

  place
}

// Those whom the desk warns of.
pub fn Game.take_backs_lost_by(self, trade: Trade) -> List<LostTakeBack> {
  // They're exactly those who can come back now, and couldn't once the trade was made.
  claim every player: Player {
    (any it in result { it.player == player })
      == (@take_back_refusal(player) is none
        and @after_making(trade) is some(after)
        and after.take_back_refusal(player) is not none)
  }

  // The reason is the one that they would then be refused for.
  claim every it in result {
    @after_making(trade) is some(after) and after.take_back_refusal(it.player) == it.reason
  }

  free = @releases.map(it => it.player).filter(player => @take_back_refusal(player) is none)
  if free.is_empty() { return [] }
  after = @after_making(trade) else return []
  free.filter_map(player => LostTakeBack { player, reason: try after.take_back_refusal(player) })
}

// The game as `make_trade` would leave it, or none if that would refuse the trade.
fn Game.after_making(self, trade: Trade) -> Game? {
  claim if @is_window_open and trade.proposer == home_club and not @has_dealt_with(trade.partner) {
    (result is not none) == trade.suits_both(@league)
  }

  claim if result is some(after) {
    identical(after.league, trade.preview(@league))
      and after.releases == @releases
      and after.deals.size == @deals.size + 1
      and (@releases.is_empty()
        or identical(
          after.trades_to_recheck,
          @trades_to_recheck + [TradeToRecheck { trade, before: @league }],
        ))
  }

  var after = copy self
  after.make_trade(trade) catch _ { return none }
  after
}

// What every method of a Game has to keep true, including any that's added later. The claims that
// hold them to it are below that type.
import ./club { Club }
import ./forecast { odds }
import ./game { Game }
import ./payoff
import ./picks { Pick }
import ./player { Player }
import ./release_proofs
import ./summer { Departure }
import ./trade { Trade }
import ./worth { worth }

// The departures that can't be taken back.
spec fn final_departures(game: Game) -> [Departure] {
  game.departures[..game.departures.size - game.releases.size]
}

// What has been written down is never changed or lost, except for a release that isn't yet final.
pub spec fn keeps_its_records(was: Game, now: Game) -> Bool {
  was.deals.is_prefix_of(now.deals)
    and was.selections.is_prefix_of(now.selections)
    and final_departures(was).is_prefix_of(final_departures(now))
    and was.seasons.is_prefix_of(now.seasons)
    and was.settlements.is_prefix_of(now.settlements)
    and was.league.seed == now.league.seed
}

// The pick was protected, and round 14 of its year has just ended.
spec fn is_settled(pick: Pick, was: Game, now: Game) -> Bool {
  was.league.picks.protection(pick) is not none
    and pick.year == was.league.year
    and was.league.season.rounds.size < 14 <= now.league.season.rounds.size
}

// Either there's one new deal, which says just how picks have moved, or none has moved but those
// that were settled, and their backups.
pub spec fn only_a_deal_or_settling_moves_picks(was: Game, now: Game) -> Bool {
  if now.deals.size == was.deals.size {
    return every pick: Pick {
      now.league.picks.owner(pick) == was.league.picks.owner(pick)
        or is_settled(pick, was, now)
        or (was.league.picks.pledged_for(pick) is some(sold) and is_settled(sold, was, now))
    }
  }

  now.deals.size == was.deals.size + 1 and every pick: Pick {
    deal = now.deals[was.deals.size]
    deal.explains(pick, was.league.picks.owner(pick), now.league.picks.owner(pick))
  }
}

// A protected pick keeps its terms until it's settled, or its original club holds it as a window
// closes. Settling sends it back, and the backup to its last owner, just if it's within the terms.
pub spec fn keeps_to_the_terms(was: Game, now: Game) -> Bool {
  (before, after) = (was.league.picks, now.league.picks)
  every pick, protection in before.protections {
    holder = before.owner(pick)
    if is_settled(pick, was, now) {
      goes_back = now.league.season.draft_position(pick.origin) <= protection.top
      after.protection(pick) is none
        and after.protection(pick.backup()) is none
        and after.owner(pick) == (if goes_back { pick.origin } else { holder })
        and after.owner(pick.backup()) == (if goes_back { holder } else { pick.origin })
    } else if was.is_window_open and not now.is_window_open and holder == pick.origin {
      after.protection(pick) is none
    } else {
      after.protection(pick) == protection
    }
  }
}

// However its terms end, a buyer is left with just one of the two picks, and the original club with
// the other. Nothing is then left to settle again. `Game` claims what this requires.
pub proof fn a_protected_pick_is_paid_once(was: Game, now: Game, pick: Pick, backup: Pick) {
  require keeps_to_the_terms(was, now) and was.league.picks.protection(pick) is not none
  require backup.origin == pick.origin and backup.year == pick.year + 1

  spec buyer = was.league.picks.owner(pick)
  spec book = now.league.picks
  claim if buyer != pick.origin and book.protection(pick) is none {
    (book.owner(pick) == buyer and book.owner(backup) == pick.origin)
      or (book.owner(pick) == pick.origin and book.owner(backup) == buyer)
  }

  // Until then the backup is there to be paid, and that can't be put off past the pick's draft.
  claim if book.protection(pick) is not none {
    book.owner(backup) == pick.origin
      and book.is_pledged(backup)
      and every selection in now.selections { selection.turn.pick != pick }
  }
}

// A deal leaves both of its clubs within the limit, whichever method made it. Nor does anything
// else take a club over it, except the manager's while there's a window in which to get back under.
pub spec fn keeps_the_wage_limit(was: Game, now: Game) -> Bool {
  every club: Club {
    has_dealt = any deal in now.deals[was.deals.size..] { deal.involves(club) }
    (if has_dealt { now.league.payroll(club) <= 110 })
      and (if can_carry_on(club, was) { can_carry_on(club, now) })
  }
}

spec fn can_carry_on(club: Club, game: Game) -> Bool {
  game.league.payroll(club) <= 110 or (club == :puddleby and game.is_window_open)
}

// Whoever has been taken back, a manager who has traded this year is within the wage limit, and
// the trades that a take-back bears on still meet the rivals' plans and prices.
pub spec fn keeps_faith_with_trades(game: Game) -> Bool {
  release_proofs.cheat_no_rival(game.trades_to_recheck, game.releases)
    and every deal in game.deals {
      deal.year <= game.league.year
        and if deal.year == game.league.year and deal.involves(:puddleby) {
          game.league.payroll(:puddleby) <= 110
        }
    }
}

// Releasing a player and taking them straight back is never refused, and leaves the game just as it
// was, so nothing that happens afterward can differ. This is here only to be proved.
pub fn release_and_take_back(edit game: Game, player: Player) {
  proved require keeps_faith_with_trades(game)
  require game.is_window_open and player.club == :puddleby and game.league.players.has(player)
  claim succeeds and identical(game, old game)

  game.release(player)
  game.take_back(player)
}

// No pick has been used twice, and this year's went at the positions that their original clubs
// earned.
pub spec fn drafts_by_the_table(game: Game) -> Bool {
  game.selections.all_distinct(selection => selection.turn.pick)
    and every selection in game.selections {
      turn = selection.turn
      if turn.pick.year == game.league.year {
        turn.position == game.league.season.draft_position(turn.pick.origin)
      }
    }
}

pub proof fn each_pick_is_used_once_by_its_owner(game: Game, pick: Pick) {
  require drafts_by_the_table(game)
  claim if 1 <= pick.year < game.league.year {
    game.selections.count(it => it.turn.pick == pick) == 1
  }

  claim every selection in game.selections {
    if selection.turn.pick == pick {
      pick.year <= game.league.year and selection.turn.club == game.league.picks.owner(pick)
    }
  }

  // That year had eight turns, with eight different original clubs.
  if 1 <= pick.year < game.league.year {
    turns = game.selections[8 * (pick.year - 1)..8 * pick.year]
    pigeonhole(turns, it => it.turn.pick.origin, Club.all)
    prove any it in turns { it.turn.pick == pick }
    prove any it in game.selections { it.turn.pick == pick }
    if game.selections.find_where(it => it.turn.pick == pick) is some(at) {
      count_differs_at(game.selections, at, it => it.turn.pick == pick, _ => false)
    }
  }
}

// What an offer's card says will be so after the trade is so. `Game.make_trade` claims what this
// requires.
pub proof fn a_card_comes_true(was: Game, now: Game, trade: Trade, pick: Pick) {
  require identical(now.league, trade.preview(was.league))

  claim if payoff.totals_after(was.league, trade) returns promised {
    promised.given == trade.gives.sum(it => worth(now.league, it).total())
      and promised.got == trade.gets.sum(it => worth(now.league, it).total())
  }

  claim if payoff.position_after(was.league, trade, pick) returns promised {
    promised == odds(now.league, pick).position()
  }
}

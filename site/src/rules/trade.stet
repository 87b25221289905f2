// The rules of a trade. `complete` is the only way that the game carries one out.
import json { Json }
import ./club { Club }
import ./league { Asset, League, wage_limit }
import ./picks { Pick, PickBook, Protection, picks_on_offer, years_on_offer }
import ./player { Player }
import ./worth { pick_worth }

// `gives` goes from the proposer to the partner, and `gets` comes back. `terms` has the protection
// that this trade adds, and not any that a pick already has.
pub data Trade {
  proposer: Club,
  partner: Club,
  gives: List<Asset> = [],
  gets: List<Asset> = [],
  terms: Map<Pick, Protection> = Map(),
}

pub Trade is Json

pub type Refusal =
  | one_sided
  | not_owned
  | pledged
  | cannot_protect
  | over_limit(Club)
  | by_rival(Objection)

// Why a rival turns down a trade that's otherwise allowed.
pub type Objection = against_plan(Club) | too_cheap(Club)

// Why a trade can't protect a pick.
pub type Obstacle =
  | not_in_trade
  | already_protected
  | not_original_club
  | too_far_off
  | backup_gone
  | backup_protected
  | backup_in_trade

pub fn Trade.involves(self, club: Club) -> Bool { club == @proposer or club == @partner }

// The same trade, as the partner sees it.
pub fn Trade.reversed(self) -> Trade {
  Trade { proposer: @partner, partner: @proposer, gives: @gets, gets: @gives, terms: @terms }
}

pub fn Trade.has_pick(self, pick: Pick) -> Bool {
  @gives.has(:pick(pick)) or @gets.has(:pick(pick))
}

// Returns none if the trade may protect the pick.
pub fn Trade.obstacle(self, league: League, pick: Pick) -> Obstacle? {
  if not @has_pick(pick) { return :not_in_trade }
  if league.picks.protection(pick) is not none { return :already_protected }
  if league.picks.owner(pick) != pick.origin { return :not_original_club }
  backup = pick.backup()
  if backup.year >= league.year + years_on_offer { return :too_far_off }
  if league.picks.owner(backup) != pick.origin { return :backup_gone }
  if league.picks.protection(backup) is not none { return :backup_protected }
  if @has_pick(backup) { return :backup_in_trade }
  none
}

fn Trade.club_after(self, player: Player) -> Club {
  if player.club == @proposer and @gives.has(:player(player.id)) { return @partner }
  if player.club == @partner and @gets.has(:player(player.id)) { return @proposer }
  player.club
}

fn hand_over_picks(edit book: PickBook, assets: [Asset], owner: Club) {
  claim every pick: Pick {
    book.owner(pick) == if assets.has(:pick(pick)) { owner } else { (old book).owner(pick) }
  }

  claim identical(book.protections, old book.protections)

  for asset in assets {
    if asset is :pick(pick) { book.hand_over(pick, owner) }
  }
}

fn protect_picks(edit book: PickBook, terms: Map<Pick, Protection>) {
  claim every pick: Pick {
    book.owner(pick) == (old book).owner(pick)
      and book.protection(pick)
        == if terms.has(pick) { terms.get(pick) } else { (old book).protection(pick) }
  }

  for pick, protection in terms {
    invariant every it: Pick {
      is_done = terms.has(it) and not _rest.has(it)
      book.owner(it) == (old book).owner(it)
        and book.protection(it) == if is_done { terms.get(it) } else { (old book).protection(it) }
    }

    book.protect(pick, protection)
  }
}

fn Trade.exchange(self, edit league: League) {
  hand_over_picks(edit league.picks, @gives, @partner)
  hand_over_picks(edit league.picks, @gets, @proposer)
  protect_picks(edit league.picks, @terms)
  league.players = league.players.map(player => Player { ..player, club: @club_after(player) })
}

// The league as it would be after the trade, whether or not that's allowed.
pub fn Trade.preview(self, league: League) -> League {
  var after = copy league
  @exchange(edit after)
  after
}

fn can_give(league: League, club: Club, assets: [Asset]) -> Bool {
  assets.all(asset => league.owns(club, asset) and assets.count(other => other == asset) == 1)
}

// Why the partner says no, if it does. It prices picks as they'd be after the trade, so it knows
// what a new star would do to its own. The manager's club has no stated plan, and never objects.
fn Trade.partners_objection(self, before: League, after: League) -> Objection? {
  if not @partner.is_rival() { return none }
  plan = before.plan(@partner)
  if plan.score(after, @partner) <= plan.score(before, @partner) { return :against_plan(@partner) }
  if plan.price(after, @gives) < plan.price(after, @gets) { return :too_cheap(@partner) }
  none
}

pub fn Trade.objection(self, before: League, after: League) -> Objection? {
  @partners_objection(before, after) else @reversed().partners_objection(before, after)
}

fn Trade.protection_refusal(self, league: League) -> Refusal? {
  claim if @proposer != @partner
      and are_own_assets(league, @proposer, @gives)
      and are_own_assets(league, @partner, @gets) {
    (result is none) == @respects_protection(league)
  }

  if league.picks.protections.any((pick, _) => @has_pick(pick.backup())) { return :pledged }
  if @terms.any((pick, _) => @obstacle(league, pick) is not none) { return :cannot_protect }
  none
}

// Returns none if the trade would go through.
pub fn Trade.refusal(self, league: League) -> Refusal? {
  if @proposer == @partner or @gives.is_empty() or @gets.is_empty() { return :one_sided }
  if not (can_give(league, @proposer, @gives) and can_give(league, @partner, @gets)) {
    return :not_owned
  }

  if @protection_refusal(league) is some(refusal) { return refusal }
  after = @preview(league)
  if after.payroll(@proposer) > wage_limit { return :over_limit(@proposer) }
  if after.payroll(@partner) > wage_limit { return :over_limit(@partner) }
  :by_rival(try @objection(league, after))
}

// Whether the partner is a hoarder whose plan is met, though the trade brings it no pick.
pub fn Trade.only_lifts_kept_picks(self, league: League) -> Bool {
  // What the desk then says is true: they get no pick, and those that they keep are worth more.
  claim if result and @proposer != @partner {
    after = @preview(league)
    kept = after.picks.held_by(@partner, league.year)
    kept.all(pick => league.picks.owner(pick) == @partner)
      and kept.sum(pick => pick_worth(after, pick)) > kept.sum(pick => pick_worth(league, pick))
  }

  // A hoarder never takes such a trade without the desk saying why.
  claim if @partner.is_rival() and league.plan(@partner) == :hoard and @suits_both(league) {
    result or any asset in @gives { asset is :pick(_) }
  }

  plan = league.plan(@partner)
  if plan != :hoard or @gives.any(asset => asset is :pick(_)) { return false }
  after = @preview(league)
  proof fewer_picks_are_worth_no_more(league, after.picks, @partner, picks_on_offer(league.year))
  plan.score(after, @partner) > plan.score(league, @partner)
}

proof fn fewer_picks_are_worth_no_more(league: League, book: PickBook, club: Club, picks: [Pick]) {
  claim if every it in picks { book.owner(it) != club or league.picks.owner(it) == club } {
    picks.filter(it => book.owner(it) == club).sum(it => pick_worth(league, it))
      <= picks.filter(it => league.picks.owner(it) == club).sum(it => pick_worth(league, it))
  }

  if picks.size > 0 {
    fewer_picks_are_worth_no_more(league, book, club, picks[..picks.size - 1])
  }
}

// There's at least one asset, each is the club's to give, and none is named twice.
pub spec fn are_own_assets(league: League, club: Club, assets: [Asset]) -> Bool {
  assets.size > 0 and every asset in assets {
    assets.count(other => other == asset) == 1 and match asset {
      :player(id) => any player in league.players { player.id == id and player.club == club }
      :pick(pick) => 0 <= pick.year - league.year <= 2 and league.picks.owner(pick) == club
    }
  }
}

// If the partner is a rival, it gains by its plan and isn't shortchanged.
spec fn satisfies_partner(trade: Trade, before: League, after: League) -> Bool {
  (club, plan) = (trade.partner, before.plan(trade.partner))
  club == :puddleby
    or (plan.score(after, club) > plan.score(before, club)
      and plan.price(after, trade.gives) >= plan.price(after, trade.gets))
}

pub spec fn Trade.satisfies_rivals(self, league: League) -> Bool {
  satisfies_partner(self, league, @preview(league))
    and satisfies_partner(@reversed(), league, @preview(league))
}

// The partner can give its side, and afford the other.
spec fn is_open_to_partner(trade: Trade, before: League, after: League) -> Bool {
  are_own_assets(before, trade.partner, trade.gets) and after.payroll(trade.partner) <= 110
}

// No backup is in the trade. Each pick that it protects is this year's or next year's, has no terms
// yet, and is being given by its original club, which owns the backup, unprotected, and keeps it.
pub spec fn Trade.respects_protection(self, league: League) -> Bool {
  book = league.picks
  (every pick, _ in book.protections { not @has_pick(pick.backup()) }) and every pick, _ in @terms {
    is_given_by_origin = (pick.origin == @proposer and @gives.has(:pick(pick)))
      or (pick.origin == @partner and @gets.has(:pick(pick)))
    is_given_by_origin
      and pick.year - league.year <= 1
      and book.protection(pick) is none
      and book.owner(pick.backup()) == pick.origin
      and book.protection(pick.backup()) is none
      and not @has_pick(pick.backup())
  }
}

pub spec fn Trade.suits_both(self, league: League) -> Bool {
  @proposer != @partner
    and @respects_protection(league)
    and is_open_to_partner(self, league, @preview(league))
    and is_open_to_partner(@reversed(), league, @preview(league))
    and @satisfies_rivals(league)
}

pub fn Trade.complete(self, edit league: League) {
  claim if fails { identical(league, old league) } else { identical(league, @preview(old league)) }

  // A trade goes through exactly when it suits both clubs.
  claim succeeds == @suits_both(old league)

  // No completed trade leaves either club over the wage limit.
  claim if succeeds {
    league.payroll(@proposer) <= wage_limit and league.payroll(@partner) <= wage_limit
  }

  // A rival only takes part in a trade that improves the plan that it had stated.
  claim if succeeds {
    every club: Club {
      if @involves(club) and club.is_rival() {
        (old league).plan(club).score(league, club)
          > (old league).plan(club).score(old league, club)
      }
    }
  }

  // Each pick that's named goes from its owner to the other club, and no other pick moves.
  claim if succeeds {
    every pick: Pick {
      (was, now) = ((old league).picks.owner(pick), league.picks.owner(pick))
      if @gives.has(:pick(pick)) {
        was == @proposer and now == @partner and pick.year >= league.year
      } else if @gets.has(:pick(pick)) {
        was == @partner and now == @proposer and pick.year >= league.year
      } else {
        was == now
      }
    }
  }

  // A pick keeps the terms that it has, and gains only those that the trade sets.
  claim every pick: Pick {
    (was, now) = ((old league).picks.protection(pick), league.picks.protection(pick))
    now == if succeeds and was is none { @terms.get(pick) } else { was }
  }

  // Each player who's named goes to the other club, and nobody else moves. Nobody is lost or
  // altered.
  claim league.players.size == (old league).players.size
  claim every i, was in (old league).players {
    is_given = succeeds and was.club == @proposer and @gives.has(:player(was.id))
    is_got = succeeds and was.club == @partner and @gets.has(:player(was.id))
    club = if is_given { @partner } else if is_got { @proposer } else { was.club }
    league.players[i] == Player { ..was, club }
  }

  claim every club: Club {
    @involves(club) or league.squad(club) == (old league).squad(club)
  }

  // Two different clubs each give something, and only what's theirs.
  claim if succeeds {
    @proposer != @partner
      and are_own_assets(old league, @proposer, @gives)
      and are_own_assets(old league, @partner, @gets)
  }

  // No result is rewritten, and no plan.
  claim identical(league, League { ..old league, players: league.players, picks: league.picks })

  if @refusal(league) is some(refusal) { fail refusal }
  league = @preview(league)
  prove every club: Club {
    @involves(club) or league.squad(club) == (old league).squad(club)
  } by {
    if not @involves(club) { same_squad(old league.players, league.players, club) }
  }
}

proof fn same_squad(was: [Player], now: [Player], club: Club) {
  require was.size == now.size and every i, player in was {
    now[i] == player or (player.club != club and now[i].club != club)
  }

  claim now.filter(it => it.club == club) == was.filter(it => it.club == club)

  if was.size > 0 { same_squad(was[..was.size - 1], now[..now.size - 1], club) }
}

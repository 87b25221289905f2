// A whole career: the league, where it is in the year, and the record of what has happened. Only
// its methods can change it, and each ignores or refuses a call that comes at the wrong time.
// Those that release a player or take one back are in releases.stet.
import json { Json }
import ./club { Club, club_count, home_club, rivals }
import ./contest { Contest, final_target, league_target }
import ./draft { Selection, Turn }
import ./history { Deal, SeasonRecord }
import ./ids
import ./league { League, wage_limit }
import ./market
import ./payoff
import ./picks { Pick }
import ./player { Player }
import ./promises {
  drafts_by_the_table, keeps_faith_with_trades, keeps_its_records, keeps_the_wage_limit,
  keeps_to_the_terms, only_a_deal_or_settling_moves_picks,
}
import ./release_proofs {
  all_satisfy_rivals, are_as_if_all_kept, are_as_if_kept, cheat_no_rival, is_withdrawn,
  missing_from, need_no_release, satisfies_with,
}
import ./scouting { Prospect, dice }
import ./season { deadline_round, fixtures }
import ./settlement { Settlement, can_all_be_paid }
import ./summer { Departure }
import ./trade { Objection, Refusal, Trade }

part releases

pub type Phase = preseason | first_half | deadline | second_half | final | draft

pub type Closed = window_shut | already_dealt

pub type Game {
  pub readonly league: League,
  pub readonly is_window_open: Bool = true,
  pub readonly deals: List<Deal> = [],
  pub readonly selections: List<Selection> = [],
  pub readonly departures: List<Departure> = [],
  pub readonly seasons: List<SeasonRecord> = [],
  pub readonly settlements: List<Settlement> = [],
  // The manager's releases in the open window, earliest first.
  pub readonly releases: List<Release> = [],
  // The trades that were made in it while there was someone to take back.
  pub readonly trades_to_recheck: List<TradeToRecheck> = [],
}
  // allow(slow-guard): a career adds only eight players a year.
  claim ids.are_unique(@league, @departures) and ids.are_chosen_once(@selections)
  claim draft.is_draft_record(@selections, @league.year, @league.picks)
  // This year's picks are used only after the final, when they can no longer be traded.
  claim if @selections.size > 8 * (@league.year - 1) {
    @league.season.final is not none and not @is_window_open
  }
  // Nothing is traded once the year's picks have been settled.
  claim if @is_window_open { @league.season.has_rounds_left() }
  claim can_all_be_paid(@league, @is_window_open)
  // Only the manager's own releases can be taken back, and none outlasts its window.
  claim release_proofs.are_latest(@releases, @departures, @league.year)
  claim @is_window_open or @releases.is_empty()
  claim every method except [release, take_back, close_window] { @releases == old @releases }
  claim every method except [make_trade, take_back, close_window] {
    @releases.is_empty() or identical(@trades_to_recheck, old @trades_to_recheck)
  }
  claim every method { keeps_its_records(old self, self) }
  claim every method { only_a_deal_or_settling_moves_picks(old self, self) }
  claim every method { keeps_to_the_terms(old self, self) }
  // Only the manager's trades add protection.
  claim every method except [make_trade] {
    every pick, _ in @league.picks.protections { (old @league).picks.protections.has(pick) }
  }
  claim every method { keeps_the_wage_limit(old self, self) }
  // Rivals never trade on the manager's behalf.
  claim every method except [make_trade] {
    every deal in @deals[old @deals.size..] { not deal.involves(home_club) }
  }
  // Only close_window, which checks the manager's wages, leads on to the matches.
  claim every method except [close_window] {
    if old @is_window_open { @is_window_open and @league.season == old @league.season }
  }
  // A plan that's been stated stands for the whole year.
  claim every method except [start_next_year] {
    @league.year == old @league.year and @league.plans == old @league.plans
  }
  // The results that place this year's picks are never changed or lost.
  claim every method except [start_next_year] {
    (old @league.season.rounds).is_prefix_of(@league.season.rounds)
  }
  // A new game starts out so. Unlike the first claims, these aren't tested as a save is read.
  claim every method {
    if keeps_faith_with_trades(old self) { keeps_faith_with_trades(self) }
  }
  claim every method {
    if drafts_by_the_table(old self) { drafts_by_the_table(self) }
  }

pub Game is Json { trades_to_recheck as "bargains" }

pub fn Game.new(take league: League) -> Game {
  require league.year == 1
  proved require ids.are_unique(league, [])
  proved require league.season.has_rounds_left() and can_all_be_paid(league, true)
  claim identical(result.league, league) and drafts_by_the_table(result)
  claim keeps_faith_with_trades(result) and result.releases.is_empty()

  Game { league }
}

pub fn Game.phase(self) -> Phase {
  is_early = @league.season.rounds.size < deadline_round
  if @is_window_open {
    return if is_early { :preseason } else { :deadline }
  }

  if @league.season.final is not none { return :draft }
  if @league.season.is_complete() { :final } else if is_early { :first_half } else { :second_half }
}

pub fn Game.deals_this_window(self) -> List<Deal> {
  @deals.filter(deal => deal.year == @league.year and deal.round == @league.season.rounds.size)
}

// A rival makes at most one trade with the manager in each window.
pub fn Game.has_dealt_with(self, rival: Club) -> Bool {
  @deals_this_window().any(deal => deal.involves(rival) and deal.involves(home_club))
}

// The offers that would leave the manager best off come first, and ties go by town.
pub fn Game.offers(self) -> List<Trade> {
  claim every later in 0..result.size {
    every earlier in 0..later {
      lead = payoff.gain(@league, result[earlier]) - payoff.gain(@league, result[later])
      lead > 0 or (lead == 0 and result[earlier].partner.town <= result[later].partner.town)
    }
  }

  // No offer is kept from the manager while its rival is free to deal.
  claim every rival: Club {
    if @is_window_open and rival.is_rival() and not @has_dealt_with(rival) {
      if market.offer(@league, rival, home_club) is some(offer) {
        any it in result { identical(it, offer) }
      }
    }
  }

  if not @is_window_open { return [] }
  callers = rivals().filter(rival => not @has_dealt_with(rival))
  prove every rival: Club {
    if rival.is_rival() and not @has_dealt_with(rival) { callers.has(rival) }
  }

  offers = callers.filter_map(rival => market.offer(@league, rival, home_club))
  prove every rival in callers {
    if market.offer(@league, rival, home_club) is some(offer) {
      any it in offers { identical(it, offer) }
    }
  }

  spec unranked = offers
  ranked = offers.sorted_by(offer => (-payoff.gain(@league, offer), offer.partner.town))
  proof permutation_has_same_items(ranked, unranked)
  ranked
}

pub fn Game.make_trade(edit self, trade: Trade) {
  claim if fails { identical(self, old self) } else { @deals.size == old @deals.size + 1 }

  // The league changes by just this trade, and the new deal is a true record of it.
  claim if succeeds {
    deal = @deals[old @deals.size]
    identical(@league, trade.preview(old @league))
      and deal.is_record_of(trade, old @league)
      and deal.number == @deals.size
  }

  // It's kept for any take-back that might bear on it.
  claim if succeeds and not @releases.is_empty() {
    identical(
      @trades_to_recheck,
      old @trades_to_recheck + [TradeToRecheck { trade, before: old @league }],
    )
  } else {
    identical(@trades_to_recheck, old @trades_to_recheck)
  }

  // The only protection that's added is what the trade names.
  claim every pick: Pick {
    was = (old @league).picks.protection(pick)
    @league.picks.protection(pick)
      == if succeeds and was is none { trade.terms.get(pick) } else { was }
  }

  // Nobody changes clubs without being named in the deal.
  claim every player in old @league.players {
    @league.players.has(player)
      or (trade.involves(player.club) and was_just_traded(player, old self, self))
  }

  // In a window, any trade that suits both clubs goes through, except for the manager's second
  // with the same rival.
  spec is_repeat = trade.involves(home_club) and any deal in old @deals {
    deal.year == old @league.year
      and deal.round == old @league.season.rounds.size
      and deal.involves(trade.proposer)
      and deal.involves(trade.partner)
  }

  claim succeeds == (old @is_window_open and not is_repeat and trade.suits_both(old @league))

  // These repeat the brief's rules at the one door that the page has to a trade.
  claim every club: Club {
    if succeeds and trade.involves(club) {
      plan = (old @league).plan(club)
      @league.payroll(club) <= wage_limit
        and (club == home_club or plan.score(@league, club) > plan.score(old @league, club))
    }
  }

  if not @is_window_open { fail Closed.window_shut }
  rival = if trade.proposer == home_club { trade.partner } else { trade.proposer }
  if trade.involves(home_club) and @has_dealt_with(rival) { fail Closed.already_dealt }
  deal = Deal(@deals.size + 1, @league, trade)
  made = TradeToRecheck { trade, before: @league }
  trade.complete(edit @league)
  @deals.push(deal)
  if not @releases.is_empty() { @trades_to_recheck.push(made) }
  prove every player in old @league.players {
    @league.players.has(player) or was_just_traded(player, old self, self)
  } by {
    // A player who was named is found by their id.
    ids.an_id_finds_its_own_player(old self, player)

    // So the deal has their snapshot.
    history.a_record_shows_each_named_player(@deals[old @deals.size], trade, old @league, player)
  }
}

// The season can't go on while the manager's club is over the wage limit.
pub fn Game.close_window(edit self) {
  claim identical(@league, League { ..old @league, picks: @league.picks })
  claim @is_window_open == (old @is_window_open and @league.payroll(home_club) > 110)
  claim if @is_window_open { identical(self, old self) }

  if @league.payroll(home_club) > wage_limit { return }
  @settlements.append(settlement.lapse(edit @league.picks, @deals.size))
  @releases.clear()
  @trades_to_recheck.clear()
  @is_window_open = false
}

// There's one new deal, and it shows the player just like this as they were traded.
spec fn was_just_traded(player: Player, was: Game, now: Game) -> Bool {
  now.deals.get(was.deals.size) is some(deal)
    and (deal.gave.has(:player(player)) or deal.got.has(:player(player)))
}

// As a window opens, one rival that wants to win goes shopping at one that's hoarding.
fn Game.open_window(edit self) {
  proved require @league.season.has_rounds_left() and @releases.is_empty()
  claim @is_window_open and @departures == old @departures
  claim @league.season == old @league.season
  claim every pick: Pick {
    @league.picks.protection(pick) == (old @league).picks.protection(pick)
  }

  claim every player in old @league.players {
    @league.players.has(player)
      or (player.club.is_rival() and was_just_traded(player, old self, self))
  }

  @is_window_open = true
  var rng = dice(@league.seed, @league.year, :window(@league.season.rounds.size))
  buyer = rng.choice(rivals().filter(club => @league.plan(club) == :win_now)) else return
  seller = rng.choice(rivals().filter(club => @league.plan(club) == :hoard)) else return
  trade = market.offer(@league, seller, buyer) else return
  @make_trade(trade) catch _ { panic("an offer is always a trade that would go through") }
}

// The matches that come next, already decided, so that the page can show them before they count.
pub fn Game.next_contests(self) -> List<Contest> {
  claim result.is_empty() == (@is_window_open or @league.season.final is not none)

  round = @league.season.rounds.size
  pairs: List<(Club, Club)> = match @phase() {
    :preseason | :deadline | :draft => return []
    :first_half | :second_half => fixtures(round)
    :final => [@league.season.finalists()]
  }

  target = if @phase() == :final { final_target } else { league_target }
  var rng = dice(@league.seed, @league.year, :round(round))
  pairs.map(((host, guest)) => {
    contest.play(host, guest, @league.strength(host) - @league.strength(guest), target, edit rng)
  })
}

pub fn Game.play_round(edit self) {
  // The matches that count are those that were shown, and the final stays out of the table.
  spec rounds = old @league.season.rounds
  claim @league.season.rounds
    == if old @phase() is :first_half | :second_half {
      rounds + [old @next_contests()]
    } else {
      rounds
    }

  // Rivals trade only as a window opens.
  claim @is_window_open or @deals.size == old @deals.size

  contests = @next_contests()
  if contests.is_empty() { return }

  // The table can still change, since none of this year's picks has been used.
  prove every made in @selections { made.turn.pick.year < @league.year }
  for played in contests { @league.credit_win(played.winner()) }
  if @phase() == :final { return @crown(contests[0]) }
  @league.season.rounds.push(contests)
  if @league.season.rounds.size == deadline_round { return @open_window() }
  if @league.season.is_complete() {
    @settlements.append(
      settlement.settle(edit @league.picks, @league.year, @league.season, @deals.size)
    )
  }
}

pub fn Game.play_out_phase(edit self) {
  phase = @phase()
  while @phase() == phase and not @next_contests().is_empty() {
    invariant @is_window_open or @deals.size == old @deals.size

    @play_round()
  }
}

fn Game.crown(edit self, final: Contest) {
  proved require @phase() == :final

  @league.season.final = final
  for edit player in @league.players {
    if player.club == final.winner() { player.titles += 1 }
  }

  @seasons.push(SeasonRecord {
    year: @league.year,
    standings: @league.season.standings(),
    champion: final.winner(),
  })
}

pub fn Game.selections_in(self, year: Int) -> List<Selection> {
  claim if year == @league.year { result == @selections[8 * (year - 1)..] }

  @selections.filter(selection => selection.turn.pick.year == year)
}

// Returns none outside the draft, and once it's over.
pub fn Game.turn(self) -> Turn? {
  claim (result is not none) == (@phase() == :draft and @selections.size < 8 * @league.year)

  made = @selections_in(@league.year).size
  if @phase() == :draft and made < club_count { draft.turn_at(@league, made + 1) } else { none }
}

pub fn Game.prospects(self) -> List<Prospect> {
  claim every it in result {
    ids.is_newcomers_id(it.id, @league.year)
      and every made in @selections { made.prospect.id != it.id }
  }

  draft.available(@league, @selections_in(@league.year))
}

// The manager takes a newcomer.
pub fn Game.select(edit self, id: Int) {
  claim if old @turn()?.club == home_club and any it in old @prospects() { it.id == id } {
    @selections.size == old @selections.size + 1
      and @selections.last() is some(made)
      and made.turn == old @turn()
      and made.prospect.id == id
  } else {
    identical(self, old self)
  }

  turn = @turn() else return
  prospect = @prospects().first_where(it => it.id == id) else return
  if turn.club == home_club { @selections.push(Selection { turn, prospect }) }
}

pub fn Game.let_rival_select(edit self) {
  claim if old @turn() is some(due) and due.club != home_club {
    @selections.size == old @selections.size + 1
      and @selections.last() is some(made)
      and made.turn == due
      and (old @prospects()).has(made.prospect)
  } else {
    identical(self, old self)
  }

  // Nobody else uses a pick of the manager's.
  claim every made in @selections[old @selections.size..] { made.turn.club != home_club }

  turn = @turn() else return
  prospect = draft.best_fit(@league, turn.club, @prospects()) else return
  if turn.club.is_rival() { @selections.push(Selection { turn, prospect }) }
}

pub fn Game.start_next_year(edit self) {
  spec year = old @league.year
  spec is_due = old @phase() == :draft and old @selections.size == 8 * year
  claim if is_due { @league.year == year + 1 } else { identical(self, old self) }

  // Each newcomer joins the club that owned the pick. A rival may at once release or trade them.
  claim every made in old @selections {
    newcomer = made.prospect.signed_by(made.turn.club)
    if is_due and made.turn.pick.year == year {
      newcomer.id == made.prospect.id
        and newcomer.club == (old @league).picks.owner(made.turn.pick)
        and (summer.stays_unless_released(newcomer, @league, @departures)
          or (newcomer.club.is_rival() and was_just_traded(newcomer, old self, self)))
    }
  }

  if @phase() != :draft or @turn() is not none { return }
  selections = @selections_in(@league.year)

  // No newcomer has the id of anyone who came before.
  prove every id: Int {
    ids.bearers(id, @league.players, @departures) == 0 or ids.is_issued_before(id, @league.year)
  }

  prove every id: Int {
    selections.count(it => it.prospect.id == id) == 0 or ids.is_newcomers_id(id, @league.year)
  }

  prove every id: Int {
    ids.bearers(id, @league.players, @departures) + selections.count(it => it.prospect.id == id)
      <= 1
  }

  @departures.append(summer.pass_summer(edit @league, selections))
  @open_window()
}

// Plays whole careers at random, beside an onlooker who follows each traded asset as it goes. The
// history wall works that out afterward from the game's records, and the two have to agree.
import json
import random { Rng }
import ./club { Club, home_club, rivals }
import ./game { Game }
import ./league { Asset, League }
import ./lineage { Ending, threads }
import ./market
import ./picks { Pick, Protection, picks_on_offer }
import ./player { Player }
import ./trade { Trade }

// What one asset has become so far, for the club that got it.
data Story {
  pick: Pick? = none,
  landed: Int? = none,
  terms: Protection? = none,
  have_terms_ended: Bool = false,
  went_back: Bool = false,
  backup: Pick? = none,
  backup_landed: Int? = none,
  paid_to: Club? = none,
  player: Int? = none,
  wins: Int = 0,
  titles: Int = 0,
  ending: Ending = :kept,
}

data Haul { deal: Int, club: Club, stories: List<Story> }

fn take_a_step(edit game: Game, edit rng: Rng) {
  if game.is_window_open { return use_the_window(edit game, edit rng) }
  if game.phase() != :draft { return game.play_round() }
  turn = game.turn() else return game.start_next_year()
  if turn.club.is_rival() { return game.let_rival_select() }
  game.select(rng.choice(game.prospects())?.id else panic("nobody is left to choose"))
}

fn use_the_window(edit game: Game, edit rng: Rng) {
  if rng.below(4) > 0 {
    if rng.below(2) == 0 { return move_a_sold_pick(edit game, edit rng) }
    rival = rivals()[rng.below(7)]
    if game.has_dealt_with(rival) { return }
    offer = market.offer(game.league, rival, home_club) else return
    game.make_trade(with_random_terms(game.league, offer, edit rng))
  } else if game.league.payroll(home_club) > 110 or rng.below(5) == 0 {
    game.release(rng.choice(game.league.squad(home_club)) else return)
  } else {
    game.close_window()
  }
}

// The rules may refuse a take-back, and the wall has to be right either way.
fn dither(edit game: Game, edit rng: Rng) {
  if rng.below(2) == 0 {
    return game.release(rng.choice(game.league.squad(home_club)) else return)
  }

  _ = game.take_back(rng.choice(game.releases)?.player else return) catch _ {}
}

// Offers seldom resell a pick or take one home, so this swaps one for whatever will be accepted.
fn move_a_sold_pick(edit game: Game, edit rng: Rng) {
  league = copy game.league
  sold = picks_on_offer(league.year).filter(it => league.picks.owner(it) != it.origin)
  pick = rng.choice(sold) else return
  seller = league.picks.owner(pick)
  buyer = if seller.is_rival() {
    home_club
  } else {
    rng.choice([pick.origin, rivals()[rng.below(7)]]) else return
  }

  swaps = league.assets(buyer)
    .map(asset => Trade { proposer: seller, partner: buyer, gives: [:pick(pick)], gets: [asset] })
  swap = rng.choice(swaps.filter(it => it.refusal(league) is none)) else return
  if not game.has_dealt_with(if seller.is_rival() { seller } else { buyer }) {
    game.make_trade(swap)
  }
}

// Protects some of the trade's picks, as far as the rival will still agree.
fn with_random_terms(league: League, offer: Trade, edit rng: Rng) -> Trade {
  var agreed = copy offer
  for asset in offer.gives + offer.gets {
    :pick(pick) = asset else continue
    var asked = copy agreed
    asked.terms[pick] = Protection.all.get(rng.below(4)) else continue
    if asked.refusal(league) is none { agreed = asked }
  }

  agreed
}

// Of two who are rated the same, the one who has been in the league longer starts.
fn starts(player: Player, league: League) -> Bool {
  peers = league.players.filter(it => it.club == player.club and it.role == player.role)
  player.rating >= 40 and peers.sorted_by(it => -it.rating)[0] == player
}

fn Story.watch(edit self, club: Club, was: Game, now: Game) {
  is_back = now.league.players.any(it => it.id == @player)
  if @ending is :left(:released, _) and is_back { @ending = :kept }
  if @ending == :kept and @player is some(id) { @watch_player(id, club, was, now) }
  pick = @pick else return
  @watch_terms(pick, was, now)
  @watch_pick(@backup else pick, club, was, now)

  // Where a pick lands is part of its story, even once it has left the club.
  turn = was.turn() else return
  if turn.pick == pick { @landed = position(was, pick) }
  if turn.pick == @backup { @backup_landed = position(was, turn.pick) }
}

fn position(game: Game, pick: Pick) -> Int {
  8 - (game.league.season.standings().find(pick.origin) else panic("not in the table"))
}

fn Story.watch_terms(edit self, pick: Pick, was: Game, now: Game) {
  terms = @terms else return
  if @have_terms_ended { return }
  if was.is_window_open and not now.is_window_open {
    @have_terms_ended = was.league.picks.owner(pick) == pick.origin
  } else if now.league.year == pick.year and now.league.season.rounds.size == 14 {
    @have_terms_ended = true
    @went_back = position(now, pick) <= terms.top
    if @went_back and @ending == :kept { @backup = Pick { ..pick, year: pick.year + 1 } }
  }
}

// This is the pick that the club should now be holding, unless it has parted with it.
fn Story.watch_pick(edit self, pick: Pick, club: Club, was: Game, now: Game) {
  if @ending != :kept or @paid_to is not none { return }
  owner = now.league.picks.owner(pick)
  if owner == club {
    if was.turn()?.pick != pick { return }
    @player = was.prospects().first_where(it => not now.prospects().has(it))?.id
  } else if now.deals.size > was.deals.size {
    @ending = :traded(now.deals.size)
  } else {
    @paid_to = owner
  }
}

fn Story.watch_player(edit self, id: Int, club: Club, was: Game, now: Game) {
  is_summer = now.league.year > was.league.year
  before = was.league.player(id)
  if before is none and not is_summer { return }  // A newcomer hasn't joined yet.
  if before is some(player) and was.next_contests().any(it => it.winner() == club) {
    if starts(player, was.league) { @wins += 1 }
    if was.phase() == :final { @titles += 1 }
  }

  @ending = match now.league.player(id) {
    some(player) if player.club == club => :kept
    some(_) => :traded(now.deals.size)
    none if is_summer and before?.age == 30 => :left(:retired, was.league.year)
    none => :left(:released, now.league.year)
  }
}

fn new_story(game: Game, asset: Asset) -> Story {
  match asset {
    :player(id) => Story { player: id }
    :pick(pick) => Story { pick, terms: game.league.picks.protection(pick) }
  }
}

fn on_the_wall(game: Game, haul: Haul) -> List<Story> {
  threads(game, game.deals[haul.deal - 1], haul.club).map(thread => Story {
    pick: thread.pick?.pick,
    landed: thread.pick?.selection?.turn.position,
    terms: thread.pick?.protection,
    have_terms_ended: thread.pick?.outcome is not none,
    went_back: thread.pick?.outcome == :went_back,
    backup: thread.backup?.pick,
    backup_landed: thread.backup?.selection?.turn.position,
    paid_to: thread.pick?.paid_to,
    player: thread.spell?.last.id,
    wins: thread.spell?.wins() else 0,
    titles: thread.spell?.titles() else 0,
    ending: if thread.next_deal() is some(next) {
      :traded(next)
    } else {
      thread.spell?.ending else :kept
    },
  })
}

fn watch_career(seed: u32, years: Int, dithers: Bool = false) -> List<Story> {
  var game = Game(League(seed)), rng = random.new(seed), hauls = List<Haul>()
  while game.league.year <= years {
    was = copy game
    if dithers and game.is_window_open and rng.below(2) == 0 {
      dither(edit game, edit rng)
    } else {
      take_a_step(edit game, edit rng)
    }

    for edit haul in hauls {
      for edit story in haul.stories { story.watch(haul.club, was, game) }
    }

    for deal in game.deals[was.deals.size..] {
      for (club, received) in [(deal.proposer, deal.got), (deal.partner, deal.gave)] {
        hauls.push(Haul {
          deal: deal.number,
          club,
          stories: received.map(it => new_story(game, it.asset())),
        })
      }
    }

    for haul in hauls { expect on_the_wall(game, haul) == haul.stories }
    expect_fair_play(was, game)
  }

  expect json.try_decode<Game>(json.encode(game)) == game
  hauls.flat_map(haul => haul.stories)
}

// No club plays while it's over the limit, and nobody changes clubs without a deal.
fn expect_fair_play(was: Game, now: Game) {
  expect now.is_window_open or Club.all.all(club => now.league.payroll(club) <= 110)
  named = now.deals[was.deals.size..].flat_map(deal => deal.gave + deal.got).map(it => it.asset())
  for player in now.league.players {
    before = was.league.player(player.id) else continue
    expect (player.club != before.club) == named.has(:player(player.id))
  }
}

test "the history wall agrees with an onlooker" (seed: u32) {
  set_time_limit(2m)
  _ = watch_career(seed, 3)
}

test "the wall and an onlooker agree over a long career, which has every kind of ending" {
  set_time_limit(2m)
  stories = watch_career(3, 15)
  expect stories.any(it => it.player is none and it.ending is :traded(_))
  expect stories.any(it => it.landed is not none and it.ending is :traded(_))
  expect stories.any(it => it.ending is :left(:retired, _))
  expect stories.any(it => it.ending is :left(:released, _))
  expect stories.any(it => it.titles > 0)
}

test "the wall and an onlooker agree as protected picks stay, go back and are sold on" {
  set_time_limit(2m)
  stories = watch_career(6, 15)
  expect stories.any(it => it.have_terms_ended and not it.went_back and it.player is not none)
  expect stories.any(it => it.went_back and it.backup is none)
  expect stories.any(it => it.backup is not none and it.player is not none)
  expect stories.any(it => it.backup is not none and it.ending is :traded(_))
}

test "the wall and an onlooker agree as the manager keeps releasing players and taking them back" {
  set_time_limit(2m)
  _ = watch_career(each<u32>(1, 2, 3, 4), 6, dithers: true)
}

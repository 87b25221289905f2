// Values that several files' tests share.
import ./club { Club }
import ./game { Game }
import ./league { Asset, League, wage_limit }
import ./picks { Pick, Protection, picks_on_offer }
import ./plan { Plan }
import ./player { Age, Player, Rating, Role }
import ./trade { Trade }

pub fn athlete(id: Int, role: Role, age: Age, rating: Rating, club: Club = :puddleby) -> Player {
  Player { id, name: "Player {id}", role, club, age, rating }
}

// These stay below the newcomers' ids, which start at 40.
const first_ids = [0, 10, 20, 30, 5, 15, 25, 35]

// Each club has three players rated 70 and aged 24, who earn 17 each. Their ids are the club's
// first id, plus 0 for the awning, 1 for the twirler and 2 for the flicker.
pub fn level_league() -> League {
  players = Club.all.flat_map(club => {
    Role.all.map(role => athlete(first_ids[Int(club)] + Int(role), role, 24, 70, club: club))
  })

  League { ..League(1), players, plans: [Plan.win_now; 8] }
}

pub fn rate(edit league: League, id: Int, rating: Rating, age: Age = 24) {
  for edit player in league.players {
    if player.id == id { (player.rating, player.age) = (rating, age) }
  }
}

// Puddleby's flicker (2) is a star, and Galeport's (12) is hopeless.
pub fn star_league() -> League {
  var league = level_league()
  rate(edit league, 2, 90)
  rate(edit league, 12, 45)
  league
}

// The first league, where the manager has this many players, and every pick but Squall's.
// They're all cheap, and every fifth is a rookie who may be good.
pub fn crowded_league(players: Int) -> League {
  var league = League(3)
  league.players.retain(it => it.club != :puddleby)
  for i in 0..players {
    (age, rating) = if i % 5 == 0 { (21, 50 + i * 7 % 31) } else { (23 + i % 8, 40 + i % 7) }
    league.players.push(athlete(-1 - i, Role.all[i % 3], age, rating))
  }

  for pick in picks_on_offer(1) {
    if pick.origin != :squall { league.picks.hand_over(pick, :puddleby) }
  }

  league
}

pub fn play_to_round(edit game: Game, round: Int) {
  for _ in game.league.season.rounds.size..round {
    game.close_window()
    game.play_round()
  }
}

// Releases the best paid, for as long as that's needed.
pub fn get_under_the_limit(edit game: Game) {
  while game.league.payroll(:puddleby) > wage_limit {
    best_paid = game.league.squad(:puddleby).max_by(player => player.wage())
    game.release(best_paid else panic("nobody is being paid"))
  }
}

// Plays to the end of the final.
pub fn finish_season(edit game: Game) {
  while game.phase() != :draft {
    get_under_the_limit(edit game)
    game.close_window()
    game.play_round()
  }
}

// Plays on to the end of the draft. The manager always takes the best newcomer.
pub fn finish_draft(edit game: Game) {
  finish_season(edit game)
  while game.turn() is some(turn) {
    if turn.club.is_rival() { game.let_rival_select() } else { game.select(game.prospects()[0].id) }
  }
}

// Plays on to the next preseason.
pub fn finish_year(edit game: Game) {
  finish_draft(edit game)
  game.start_next_year()
}

pub fn player_named(league: League, name: Str) -> Player {
  league.players.first_where(it => it.name == name) else panic("no such player")
}

// A player, or a pick by its title.
pub fn named(league: League, name: Str) -> Asset {
  if picks_on_offer(league.year).first_where(it => it.title() == name) is some(pick) {
    return :pick(pick)
  }

  :player(player_named(league, name).id)
}

// The manager's trade with whichever rival has the first thing that's asked for.
pub fn swap_of(league: League, gives: [Text], gets: [Text]) -> Trade {
  wanted = gets.map(name => named(league, name))
  partner = Club.all.first_where(club => league.owns(club, wanted[0])) else panic("no owner")
  Trade {
    proposer: :puddleby,
    partner,
    gives: gives.map(name => named(league, name)),
    gets: wanted,
  }
}

pub fn protecting(trade: Trade, pick: Pick, protection: Protection?) -> Trade {
  Trade { ..trade, terms: Map.of_pairs([(pick, protection else return trade)]) }
}

pub const puddleby_1 = Pick { year: 1, origin: :puddleby }
pub const mizzle_1 = Pick { year: 1, origin: :mizzle }
pub const mizzle_2 = Pick { year: 2, origin: :mizzle }

fn own_pick_for(name: Text) -> Trade { swap_of(League(3), [puddleby_1.title()], [name]) }

// The next three are trades that can be made as the first league begins.
pub fn own_pick_for_fitz(protection: Protection?) -> Trade {
  protecting(own_pick_for("Fitz Chen"), puddleby_1, protection)
}

pub fn uma_for_mizzle_2(protection: Protection?) -> Trade {
  protecting(swap_of(League(3), ["Uma Park"], [mizzle_2.title()]), mizzle_2, protection)
}

pub fn uma_and_ned_for_mizzle_1(protection: Protection?) -> Trade {
  purchase = swap_of(League(3), ["Uma Park", "Ned Pluvia"], [mizzle_1.title()])
  protecting(purchase, mizzle_1, protection)
}

pub fn first_league_after(trades: [Trade]) -> Game {
  var game = Game(League(3))
  for trade in trades { game.make_trade(trade) }
  game
}

pub fn first_league_without(names: [Text]) -> Game {
  var game = Game(League(3))
  for name in names { game.release(player_named(game.league, name)) }
  game
}

// Squall, which hoards picks, takes any of these three once Lulu Misty has been released.
pub fn own_pick_for_milo() -> Trade { own_pick_for("Milo Nimbus") }

pub fn own_pick_for_vic() -> Trade { own_pick_for("Vic Weir") }

pub fn own_pick_for_squalls() -> Trade { own_pick_for("Squall’s Year 1 pick") }

// The manager can afford this once Enzo Silva has been released.
pub fn ned_for_xan_and_hugo() -> Trade {
  swap_of(League(3), ["Ned Pluvia"], ["Xan Oilskin", "Hugo Torrent"])
}

// Puddleby has swapped its star for Mizzle's flicker, and sold that flicker on for Galeport's pick.
pub fn twice_traded() -> Game {
  var game = Game(star_league())
  game.make_trade(swap_of(game.league, ["Player 2"], ["Player 22"]))
  game.make_trade(swap_of(game.league, ["Player 22"], ["Galeport’s Year 1 pick"]))
  game
}

// Mizzle's Year 1 pick was bought top 3 protected, and has just been sold back at the deadline.
pub fn sold_back_to_mizzle() -> Game {
  var game = first_league_after([uma_and_ned_for_mizzle_1(:top_3)])
  play_to_round(edit game, 7)
  game.make_trade(swap_of(game.league, [mizzle_1.title(), "Dev Gamp"], ["Kit Spoke"]))
  game
}

// Galeport got its Year 2 pick back in trade 1, and at the deadline pledged it for the star.
pub fn bought_back_and_pledged() -> Game {
  var league = star_league()
  for id in [10, 11] { rate(edit league, id, 45) }
  pick = Pick { year: 1, origin: :galeport }
  league.picks.hand_over(pick.backup(), :puddleby)
  var game = Game(league)
  game.make_trade(swap_of(game.league, ["Player 0", pick.backup().title()], ["Player 10"]))
  play_to_round(edit game, 7)
  game.make_trade(protecting(swap_of(game.league, ["Player 2"], [pick.title()]), pick, :top_3))
  game
}

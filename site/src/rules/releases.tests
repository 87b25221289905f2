import random { Rng }
import ./club { Club, rivals }
import ./league { League }
import ./player { Rating }
import ./samples {
  rate, finish_year, first_league_without, ned_for_xan_and_hugo, own_pick_for_milo,
  own_pick_for_squalls, own_pick_for_vic, play_to_round, player_named, swap_of,
}

fn founder(name: Str) -> Player { player_named(League(3), name) }

test "take-backs in any order leave the game as if only the other releases had been made" (
  seed: u32,
) {
  // By Year 3 the squad has newcomers, who stand apart from the rest in the league's order.
  var start = Game(League(seed)), rng = random.new(seed)
  for _ in 0..2 { finish_year(edit start) }
  var game = copy start, gone = List<Player>()
  for _ in 0..30 {
    player = rng.choice(start.league.squad(home_club)) else panic("no squad")
    if gone.has(player) {
      game.take_back(player)
      gone.retain(it => it != player)
    } else {
      game.release(player)
      gone.push(player)
    }

    var plain = copy start
    for it in gone { plain.release(it) }
    expect game == plain and game.releases.map(it => it.player) == gone
  }
}

test "a year in which releases were taken back goes as if nothing had been done" {
  var game = first_league_without(["Dev Gamp"]), untouched = Game(League(3))
  game.take_back(founder("Dev Gamp"))
  play_to_round(edit game, 7)
  lulu = player_named(game.league, "Lulu Misty")
  game.release(lulu)
  game.take_back(lulu)
  finish_year(edit game)
  finish_year(edit untouched)
  expect game == untouched
  expect (game.seasons[0].standings[3], game.seasons[0].champion) == (:puddleby, :sopping)
  squad = game.league.squad(home_club)
  expect squad.map(it => "{it.name} {it.rating}")[..5]
    == ["Dev Gamp 70", "Uma Park 66", "Lulu Misty 90", "Ned Pluvia 58", "Enzo Silva 55"]
  expect squad[5..].map(it => it.name) == ["Ned Mackintosh"]

  // A rival's release is never listed.
  yara = game.departures.first_where(it => it.player.name == "Yara Cloudsley") else panic("stayed")
  expect (yara.player.club, yara.year, yara.exit) == (:fogmouth, 2, :released)
  expect game.releases.is_empty()
  expect game.take_back(yara.player) fails TakeBackRefusal.not_listed
}

test "a release is final once its window has closed" {
  var game = first_league_without(["Enzo Silva"])
  game.close_window()
  expect game.take_back(founder("Enzo Silva")) fails Closed.window_shut
  play_to_round(edit game, 7)
  expect game.phase() == :deadline and game.releases.is_empty()
  expect game.take_back(founder("Enzo Silva")) fails TakeBackRefusal.not_listed
  finish_year(edit game)
  expect game.league.player(founder("Enzo Silva").id) is none
}

test "nobody is taken back twice, or in place of someone with the same id" {
  var game = first_league_without(["Enzo Silva"])
  enzo = founder("Enzo Silva")
  expect game.take_back(Player { ..enzo, rating: 99 }) fails TakeBackRefusal.not_listed
  game.take_back(enzo)
  expect game.take_back(enzo) fails TakeBackRefusal.not_listed
  expect game == Game(League(3))
}

test "a window that the wages keep open keeps its releases, and a retirement is never one" {
  var game = Game(League(3))
  for _ in 1..8 { finish_year(edit game) }
  before = copy game
  cheapest = game.league.squad(home_club).min_by(it => it.wage()) else panic("no squad")
  game.release(cheapest)
  expect game.league.payroll(home_club) > 110
  game.close_window()
  for it in before.departures {
    expect game.take_back(it.player) fails TakeBackRefusal.not_listed
  }

  game.take_back(cheapest)
  expect game == before
}

test "a release can't lend a trade room under the wage limit" {
  var game = first_league_without(["Enzo Silva"])
  game.make_trade(ned_for_xan_and_hugo())
  before = copy game
  expect game.take_back(founder("Enzo Silva")) fails TakeBackRefusal.over_limit(1)
  expect game == before

  // Someone else can go in his place, but then they can't come back either.
  hugo = player_named(game.league, "Hugo Torrent")
  game.release(hugo)
  game.take_back(founder("Enzo Silva"))
  expect game.league.payroll(home_club) == 104
  expect game.take_back(hugo) fails TakeBackRefusal.over_limit(1)
}

test "after a trade, a take-back may go right up to the limit" {
  (rating, payroll) = each<(Rating, Int)>((72, 110), (73, 111))
  var league = League(3)
  rate(edit league, founder("Uma Park").id, rating)
  var game = Game(league)
  game.release(founder("Enzo Silva"))
  game.make_trade(ned_for_xan_and_hugo())
  expect game.league.payroll(home_club) + founder("Enzo Silva").wage() == payroll
  _ = game.take_back(founder("Enzo Silva")) catch _ {}
  expect game.league.players.has(founder("Enzo Silva")) == (payroll == 110)
}

test "a take-back that a rival and the wages both stop is refused for the rival" {
  var game = first_league_without(["Lulu Misty"])
  game.make_trade(own_pick_for_vic())
  lulu = founder("Lulu Misty")
  expect game.league.payroll(home_club) + lulu.wage() == 117
  expect game.take_back(lulu) fails TakeBackRefusal.by_rival(:too_cheap(:squall))
}

test "a release can't make a trade seem to improve a hoarder's plan" {
  swap = own_pick_for_squalls()
  expect swap.refusal(League(3)) == :by_rival(:against_plan(:squall))
  var game = first_league_without(["Lulu Misty"])
  game.make_trade(each(swap, swap.reversed()))
  game = json.decode<Game>(json.encode(game))
  before = copy game
  expect game.take_back(founder("Lulu Misty")) fails TakeBackRefusal.by_rival(
    :against_plan(:squall)
  )
  expect game == before

  // The trade has no hold on someone who's released after it.
  game.release(founder("Dev Gamp"))
  game.take_back(founder("Dev Gamp"))
  expect game == before
}

test "where either of two releases would have done for a hoarder, just one can be taken back" {
  (first, second) = each(("Dev Gamp", "Lulu Misty"), ("Lulu Misty", "Dev Gamp"))
  var game = first_league_without(["Dev Gamp", "Lulu Misty"])
  game.make_trade(own_pick_for_squalls())
  game.take_back(founder(first))
  expect game.take_back(founder(second)) fails TakeBackRefusal.by_rival(:against_plan(:squall))
}

test "a release can't make a trade seem to meet a rival's price" {
  sale = own_pick_for_milo()
  expect sale.refusal(League(3)) == :by_rival(:too_cheap(:squall))
  var game = first_league_without(["Lulu Misty", "Enzo Silva"])
  game.make_trade(each(sale, sale.reversed()))
  before = copy game
  expect game.take_back(founder("Lulu Misty")) fails TakeBackRefusal.by_rival(:too_cheap(:squall))
  expect game == before

  // The price didn't depend on Enzo's going.
  game.take_back(founder("Enzo Silva"))
  expect game.take_back(founder("Lulu Misty")) fails TakeBackRefusal.by_rival(:too_cheap(:squall))
}

test "two players whose going a trade didn't need both come back, in either order" {
  pair = each(["Ned Pluvia", "Enzo Silva"], ["Lulu Misty", "Uma Park"])
  var start = Game(League(3))
  play_to_round(edit start, 7)
  players = pair.map(name => player_named(start.league, name))
  swap = swap_of(start.league, ["Dev Gamp"], ["Hana Spout"])
  var game = copy start
  for player in players { game.release(player) }
  game.make_trade(swap)
  for player in each(players, players.reversed()) { game.take_back(player) }
  start.make_trade(swap)
  expect game.league == start.league and game.league.payroll(home_club) == 82
}

test "a card stands in the way of a take-back just if it needed the release" {
  player = each(League(3).squad(home_club))
  start = first_league_without([player.name])
  for offer in start.offers() {
    var game = copy start
    game.make_trade(offer)
    if offer.refusal(League(3)) is none {
      game.take_back(player)
      expect game.league == offer.preview(League(3))
    } else {
      expect game.take_back(player) fails TakeBackRefusal.by_rival(:too_cheap(offer.partner))
    }
  }
}

fn swaps_with(league: League, partner: Club) -> List<Trade> {
  league.assets(home_club).flat_map(sold => {
    league.assets(partner)
      .map(it => Trade { proposer: home_club, partner, gives: [sold], gets: [it] })
  })
}

test "if the trades would all have gone through with nobody released, everyone can come back" (
  seed: u32,
) {
  set_time_limit(2m)

  // `plain` makes the same trades, and releases nobody.
  var plain = Game(League(seed)), rng = random.new(seed)
  play_to_round(edit plain, 7 * rng.below(2))
  var game = copy plain
  for partner in rivals() {
    if rng.choice(game.league.squad(home_club)) is some(player) and game.releases.size < 3 {
      game.release(player)
    }

    // It's rare for one of these to be close, so each is tried before the window goes on with one.
    swaps = swaps_with(game.league, partner)
      .filter(it => it.refusal(game.league) is none and it.refusal(plain.league) is none)
    for swap in swaps {
      var tried = copy game, listed = game.releases.map(it => it.player)
      tried.make_trade(swap)
      rng.shuffle(edit listed)
      for player in listed { tried.take_back(player) }
      expect tried.league == swap.preview(plain.league)
    }

    swap = rng.choice(swaps) else continue
    game.make_trade(swap)
    plain.make_trade(swap)
  }
}

type Move = release(Player) | trade(Trade)

// A slow model, which knows nothing of taking back. It plays a window's moves from its start.
fn replay(start: League, moves: [Move]) -> League {
  var league = copy start
  for move in moves {
    match move {
      :release(player) => league.players.retain(it => it.id != player.id)
      :trade(trade) => league = trade.preview(league)
    }
  }

  league
}

// What a rival says against the earliest trade that it would refuse, from the move at `from` on.
fn objection_in_replay(start: League, moves: [Move], from: Int) -> Objection? {
  for at in from..moves.size {
    :trade(trade) = moves[at] else continue
    (rival, before, after) =
      (trade.partner, replay(start, moves[..at]), replay(start, moves[..at + 1]))
    plan = before.plan(rival)
    if plan.score(after, rival) <= plan.score(before, rival) { return :against_plan(rival) }
    if plan.price(after, trade.gives) < plan.price(after, trade.gets) { return :too_cheap(rival) }
  }

  none
}

fn refusal_in_replay(start: League, moves: [Move], player: Player) -> TakeBackRefusal? {
  at = moves.find(:release(player)) else return :not_listed
  (rest, trades) = (moves[..at] + moves[at + 1..], moves.filter(it => it is :trade(_)))
  if objection_in_replay(start, rest, at) is some(objection)
      and objection_in_replay(start, trades, 0) is not none {
    return :by_rival(objection)
  }

  excess = replay(start, rest).payroll(home_club) - 110
  if excess > 0 and not trades.is_empty() { :over_limit(excess) } else { none }
}

fn random_swap(game: Game, edit rng: Rng) -> Trade? {
  partner = try rng.choice(rivals().filter(club => not game.has_dealt_with(club)))
  gives = [try rng.choice(game.league.assets(home_club))]
  swaps = game.league.assets(partner)
    .map(asset => Trade { proposer: home_club, partner, gives, gets: [asset] })
  rng.choice(swaps.filter(it => it.refusal(game.league) is none))
}

test "among trades, a take-back and a warning go by playing the window without that release" (
  seed: u32,
) {
  set_time_limit(2m)
  start = League(seed)
  var game = Game(start), rng = random.new(seed), moves = List<Move>()
  for _ in 0..30 {
    match rng.below(3) {
      0 => {
        player = rng.choice(game.league.squad(home_club)) else continue
        game.release(player)
        moves.push(:release(player))
      }
      1 => {
        swap = random_swap(game, edit rng) else continue
        lost = game.releases
          .filter(it => refusal_in_replay(start, moves, it.player) is none)
          .filter_map(it => {
            reason = try refusal_in_replay(start, moves + [:trade(swap)], it.player)
            LostTakeBack { player: it.player, reason }
          })

        expect game.take_backs_lost_by(swap) == lost
        game.make_trade(swap)
        moves.push(:trade(swap))
      }
      else => {
        player = rng.choice(game.releases)?.player else continue
        before = copy game
        var refusal: TakeBackRefusal? = none
        _ = game.take_back(player) catch TakeBackRefusal(reason) { refusal = reason }
        expect refusal == refusal_in_replay(start, moves, player)
        if refusal is none {
          moves.retain(it => it != :release(player))
        } else {
          expect game == before
        }

        expect game.league == replay(start, moves) and game.deals == before.deals
      }
    }
  }
}

test "a save can't be read if it lists someone who can't be taken back" {
  game = first_league_without(["Enzo Silva"])
  saved = json.encode(game)
  expect json.try_decode<Game>(saved) == game

  (intact, damaged) = each(
    (`"is_window_open":true`, `"is_window_open":false`),
    (`"exit":"released"`, `"exit":"retired"`),
    (`"year":1,"exit"`, `"year":0,"exit"`),
    (`"club":"puddleby"`, `"club":"mizzle"`),
  )
  expect json.try_decode<Game>(saved.replace(intact, damaged)) is none
}

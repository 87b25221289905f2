import random
import ./game { Closed, Game, TakeBackRefusal }
import ./league { League }
import ./samples { finish_year, first_league_without, play_to_round, player_named }

fn founder(name: Str) -> Player { player_named(League(3), name) }

test "whatever the order, it's as though only the releases that stand had been made" (seed: u32) {
  // By Year 3 the squad has newcomers, who stand apart from the rest in the league's order.
  var start = Game(League(seed)), rng = random.new(seed)
  for _ in 0..2 { finish_year(edit start) }
  var game = copy start, gone = List<Player>()
  for _ in 0..30 {
    player = rng.choice(start.league.squad(home_club)) else panic("no squad")
    if gone.has(player) {
      game.take_back(player)
      gone.retain(it => it != player)
    } else {
      game.release(player)
      gone.push(player)
    }

    var plain = copy start
    for it in gone { plain.release(it) }
    expect game == plain and game.releases.map(it => it.player) == gone
  }
}

test "a year in which releases were taken back goes as if nothing had been done" {
  var game = first_league_without(["Dev Gamp"]), untouched = Game(League(3))
  game.take_back(founder("Dev Gamp"))
  play_to_round(edit game, 7)
  lulu = player_named(game.league, "Lulu Misty")
  game.release(lulu)
  game.take_back(lulu)
  finish_year(edit game)
  finish_year(edit untouched)
  expect game == untouched
  expect (game.seasons[0].standings[3], game.seasons[0].champion) == (:puddleby, :sopping)
  squad = game.league.squad(home_club)
  expect squad.map(it => "{it.name} {it.rating}")[..5]
    == ["Dev Gamp 70", "Uma Park 66", "Lulu Misty 90", "Ned Pluvia 58", "Enzo Silva 55"]
  expect squad[5..].map(it => it.name) == ["Ned Mackintosh"]

  // A rival's release is never listed.
  yara = game.departures.first_where(it => it.player.name == "Yara Cloudsley") else panic("stayed")
  expect (yara.player.club, yara.year, yara.exit) == (:fogmouth, 2, :released)
  expect game.releases.is_empty()
  expect game.take_back(yara.player) fails TakeBackRefusal.not_listed
}

test "a release is final once its window has closed" {
  var game = first_league_without(["Enzo Silva"])
  game.close_window()
  expect game.take_back(founder("Enzo Silva")) fails Closed.window_shut
  play_to_round(edit game, 7)
  expect game.phase() == :deadline and game.releases.is_empty()
  expect game.take_back(founder("Enzo Silva")) fails TakeBackRefusal.not_listed
  finish_year(edit game)
  expect game.league.player(founder("Enzo Silva").id) is none
}

test "nobody is taken back twice, or in place of someone with the same id" {
  var game = first_league_without(["Enzo Silva"])
  enzo = founder("Enzo Silva")
  expect game.take_back(Player { ..enzo, rating: 99 }) fails TakeBackRefusal.not_listed
  game.take_back(enzo)
  expect game.take_back(enzo) fails TakeBackRefusal.not_listed
  expect game == Game(League(3))
}

test "a window that the wages keep open keeps its releases, and a retirement is never one" {
  var game = Game(League(3))
  for _ in 1..8 { finish_year(edit game) }
  before = copy game
  cheapest = game.league.squad(home_club).min_by(it => it.wage()) else panic("no squad")
  game.release(cheapest)
  expect game.league.payroll(home_club) > 110
  game.close_window()
  for it in before.departures {
    expect game.take_back(it.player) fails TakeBackRefusal.not_listed
  }

  game.take_back(cheapest)
  expect game == before
}

// This was saved before a release could be taken back.
const old_save: [u8] = embed "../old_saves/after_enzos_release.json"

test "a release in an old save is final, and a new one there isn't" {
  saved = json.decode<Game>(old_save)
  var game = copy saved
  expect game.league == first_league_without(["Enzo Silva"]).league and game.releases.is_empty()
  game.release(founder("Ned Pluvia"))
  expect game.take_back(founder("Enzo Silva")) fails TakeBackRefusal.not_listed
  game.take_back(founder("Ned Pluvia"))
  expect game == saved
}

test "a save can't be read if it lists someone who can't be taken back" {
  game = first_league_without(["Enzo Silva"])
  saved = json.encode(game)
  expect json.try_decode<Game>(saved) == game

  (intact, damaged) = each(
    (`"is_window_open":true`, `"is_window_open":false`),
    (`"exit":"released"`, `"exit":"retired"`),
    (`"year":1,"exit"`, `"year":0,"exit"`),
    (`"club":"puddleby"`, `"club":"mizzle"`),
  )
  expect json.try_decode<Game>(saved.replace(intact, damaged)) is none
}

import ./game { Game }
import ./picks { picks_on_offer }
import ./samples {
  finish_draft, finish_year, first_league_after, mizzle_1, mizzle_2, own_pick_for_fitz,
  play_to_round, puddleby_1, rate, sold_back_to_mizzle, star_league, uma_and_ned_for_mizzle_1,
  uma_for_mizzle_2,
}
import ./worth { pick_worth }

fn owners(game: Game, pick: Pick) -> (Club, Club) {
  (game.league.picks.owner(pick), game.league.picks.owner(pick.backup()))
}

fn marked(game: Game) -> List<Pick> {
  book = game.league.picks
  picks_on_offer(game.league.year)
    .filter(it => book.protection(it) is not none or book.is_pledged(it))
}

// The position at which the pick was used, by whom, and on whom.
fn use_of(game: Game, pick: Pick) -> (Int, Club, Text)? {
  made = try game.selections.first_where(it => it.turn.pick == pick)
  (made.turn.position, made.turn.club, made.prospect.name)
}

test "a pick that lands outside its protection stays with its last owner, and frees the backup" {
  var game = first_league_after([own_pick_for_fitz(:top_3)])
  play_to_round(edit game, 13)
  expect game.deals[1].got.map(it => it.title()).sorted()
    == ["Milo Nimbus", "Oona Ito", "Puddleby’s Year 1 pick"]
  expect marked(game) == [puddleby_1, puddleby_1.backup()]
  game.play_round()
  expect marked(game).is_empty() and owners(game, puddleby_1) == (:fogmouth, :puddleby)
  finish_draft(edit game)
  expect use_of(game, puddleby_1) == (5, :fogmouth, "Enzo Eaves")
}

test "a pick within its protection goes back, and its last owner gets the backup, with no deal" {
  var game = first_league_after([own_pick_for_fitz(:top_1), uma_for_mizzle_2(:top_1)])
  play_to_round(edit game, 13)
  expect game.deals[2].got.map(it => it.title()).sorted() == ["Oona Ito", "Puddleby’s Year 1 pick"]
  expect owners(game, puddleby_1) == (:fogmouth, :puddleby)
  game.play_round()
  expect owners(game, puddleby_1) == (:puddleby, :fogmouth) and game.deals.size == 3

  // Next year's pick waits for next year.
  expect marked(game) == [mizzle_2, mizzle_2.backup()]
    and owners(game, mizzle_2) == (:puddleby, :mizzle)
  finish_draft(edit game)
  expect use_of(game, puddleby_1) == (1, :puddleby, "Bea Haddad")
}

test "third place is outside the top 2, and within the top 3" {
  (protection, expected) =
    each<(Protection, (Club, Club))>((:top_2, (:puddleby, :mizzle)), (:top_3, (:mizzle, :puddleby)))
  var game = first_league_after([uma_and_ned_for_mizzle_1(protection)])
  finish_draft(edit game)
  expect use_of(game, mizzle_1) is some((3, club, _)) and club == expected.0
  expect owners(game, mizzle_1) == expected
}

test "a backup is used at its own club's position, a year later" {
  var game = first_league_after([uma_and_ned_for_mizzle_1(:top_3)])
  finish_year(edit game)
  expect use_of(game, mizzle_1) == (3, :mizzle, "Dev Zephyr")
  expect use_of(game, puddleby_1)?.2 == "Bea Haddad"
  finish_draft(edit game)
  expect use_of(game, mizzle_2) == (4, :puddleby, "Hugo Sato")
}

test "a pick that's sold back stays protected until the window closes, and then never moves" {
  var game = sold_back_to_mizzle()
  expect marked(game) == [mizzle_1, mizzle_2]
  expect marked(game).map(it => pick_worth(game.league, it)) == [33, 57]
  game.close_window()
  expect marked(game).is_empty()
  play_to_round(edit game, 14)
  expect owners(game, mizzle_1) == (:mizzle, :mizzle)
  expect game.settlements.map(it => it.outcome) == [:lapsed]
}

test "a protection doesn't lapse while the manager's wages keep the window open" {
  var league = star_league()
  rate(edit league, 0, 95)
  league.picks.protect(puddleby_1, :top_1)
  var game = Game(league)
  game.close_window()
  expect marked(game) == [puddleby_1, puddleby_1.backup()]
}

test "several picks are settled at once, each by its own club's finish" {
  var league = League(3)
  for origin in Club.all {
    league.picks.hand_over(Pick { year: 1, origin }, Club.all[(Int(origin) + 1) % 8])
    league.picks.protect(Pick { year: 1, origin }, :top_3)
  }

  var game = Game(league)
  play_to_round(edit game, 13)
  was = copy game
  game.play_round()
  for place, origin in game.league.season.standings() {
    pick = Pick { year: 1, origin }
    (holder, _) = owners(was, pick)
    expect owners(game, pick) == if place >= 5 { (origin, holder) } else { (holder, origin) }
  }
}

test "a save can't be read if a protected pick couldn't be paid" {
  game = first_league_after([uma_for_mizzle_2(:top_1)])
  saved = json.encode(game)
  expect json.try_decode<Game>(saved) == game

  terms = `"protections":[[{"year":2,"origin":"mizzle"},"top_1"]]`
  year = each(0, 1, 3)
  expect json.try_decode<Game>(saved.replace(terms, terms.replace("2", "{year}"))) is none
}

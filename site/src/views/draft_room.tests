import test_tabs { BrowserTab, becomes_true, css, open_tab, wait }
import ../page_steps { open_game, skip_season }
import ../rules/club { Club }
import ../rules/game { Game }
import ../rules/league { League }
import ../rules/picks { Pick }
import ../rules/samples {
  finish_season, finish_year, first_league_after, own_pick_for_fitz, play_to_round,
  sold_back_to_mizzle, star_league, uma_for_mizzle_2,
}
import ../rules/trade { Trade }

with test_tabs

test "the board names one owner for each of the 24 picks" {
  var league = star_league()
  league.picks.hand_over(Pick { year: 2, origin: :galeport }, :puddleby)
  league.picks.hand_over(Pick { year: 3, origin: :puddleby }, :squall)
  tab = open_game(Game(league))
  tab.click("Picks")
  owners = tab.texts(css(".owner"))
  expect owners.size == 24
  expect owners[..6] == ["Yours", "Yours", "Squall", "Galeport", "Yours", "Galeport"]

  // Galeport is far the weakest, so its tallest bar is the first and its shortest the last.
  bars = "tbody tr:nth-child(2) > :nth-child(4) rect"
  expect tab.attribute(css("{bars}:first-of-type"), "height") == "30"
  expect tab.attribute(css("{bars}:last-of-type"), "height") == "1"
}

test "the board says that later years are rougher guesses" {
  tab = open_tab("/")
  tab.click("Picks")
  expect tab.has_text(
    css(".panel .heading p"),
    "Later years are rougher guesses, since newcomers and trades are still to come.",
  )
}

// The board gives a pick's chance twice: in its tooltip, and as the label of its bars.
fn expect_chance(tab: BrowserTab, origin: Club, year: Int, chance: Str) {
  cell = "tbody tr:nth-child({Int(origin) + 1}) > :nth-child({year + 3})"
  expect tab.attribute(css("{cell} .odds"), "aria-label") == "{chance} chance of the first pick"
  expect tab.attribute(css("{cell} [data-tip]"), "data-tip") is some(tip)
    and tip.ends_with("Its chance of going first is {chance}.")
}

test "a long shot has a chance of under 1%" {
  tab = open_tab("/")
  tab.click("Picks")
  expect_chance(tab, :sopping, 1, "under 1%")
  expect_chance(tab, :dewhurst, 1, "1%")
  expect_chance(tab, :fogmouth, 2, "36%")
}

test "after round 14, the bottom club's pick has 100% and the other seven have 0%" {
  var game = Game(League(3))
  play_to_round(edit game, 14)
  tab = open_game(game)
  tab.click("Picks")
  for place, club in game.league.season.standings() {
    expect_chance(tab, club, 1, if place == 7 { "100%" } else { "0%" })
  }
}

test "even a club with no players isn't sure to pick first until that year's last round" {
  (rounds, theirs, ours) = each((13, "over 99%", "under 1%"), (14, "100%", "0%"))
  var league = star_league()
  league.players.retain(player => player.club != :galeport)
  var game = Game(league)
  play_to_round(edit game, rounds)
  tab = open_game(game)
  tab.click("Picks")
  expect_chance(tab, :galeport, 1, theirs)
  expect_chance(tab, :puddleby, 2, "under 1%")
  for (screen, panel) in [
    ("Season", ".matchday"),
    ("Trades", "[aria-label='You give'] > :nth-child(5)"),
  ] {
    tab.click(screen)
    expect tab.attribute(css("{panel} .odds"), "aria-label") == "{ours} chance of the first pick"
  }
}

test "the draft reverses the table, and a bought pick brings in a newcomer" {
  var league = star_league()
  league.players.retain(player => player.club != :galeport)
  league.picks.hand_over(Pick { year: 1, origin: :galeport }, :puddleby)
  league.picks.hand_over(Pick { year: 1, origin: :puddleby }, :squall)
  tab = open_game(Game(league))
  skip_season(tab)
  table = tab.texts(css("tbody .club-name .club-name"))

  // This year's best newcomer is rated 77, which is worth 34 soon and 107 later.
  expect tab.texts(css(".ticket small")) == ["Goes 1st · worth 141"]
  tab.click("Go to the draft")
  expect tab.texts(css(".prospects li:first-child strong ~ *"))
    == ["77 ↗ 97", "Flicker · yours is 90", "Draft"]
  order = tab.texts(css(".order li"))
  expect order[0] == "1. Puddleby from Galeport"
  for place, town in table { expect order[7 - place].ends_with(town) }

  wait(5s)
  expect tab.is_visible("You pick 1st. Choose a newcomer.") and tab.is_disabled("Start Year 2")
  name = tab.texts(css(".prospects strong"))[2]
  tab.click("Draft {name}")
  expect becomes_true(6s, () => tab.is_visible("The draft is over."))
  expect tab.texts(css(".fate"))[2] == "1st, to Puddleby"

  // The second click mustn't start the season, which would shut the trade window unseen.
  tab.double_click(css("button.gold"))
  expect tab.texts(css("#date")) == ["Year 2 · Preseason"]
  expect tab.texts(css("[aria-label='You give'] strong")).has(name)
}

test "two tabs that watch one draft make each choice once, and leave the manager's alone" {
  var game = Game(star_league())
  finish_season(edit game)
  tabs = [open_game(game), open_tab("/")]
  for tab in tabs { tab.click("Go to the draft") }
  wait(10s)
  for tab in tabs {
    expect tab.count(css(".fate")) == game.league.season.draft_position(:puddleby) - 1
  }
}

test "the board and the tickets show the terms and the pledge" {
  tab = open_game(first_league_after([own_pick_for_fitz(:top_3), uma_for_mizzle_2(:top_1)]))
  tab.click(css("#call-mizzle"))
  expect tab.texts(css(".ticket:has(.protection) :is(strong, .protection)")) == [
    "Puddleby’s Year 2 pick",
    "Pledged",
    "Mizzle’s Year 2 pick",
    "Top 1 protected",
    "Mizzle’s Year 3 pick",
    "Pledged",
  ]
  tab.click("Picks")
  expect tab.texts(css(".tags"))[..9] == [
    "Squall Top 3 protected",
    "Yours Pledged",
    "Yours",
    "Galeport",
    "Galeport",
    "Galeport",
    "Mizzle",
    "Yours Top 1 protected",
    "Mizzle Pledged",
  ]
  expect tab.count(css(".protection")) == 4
}

test "the draft says how its protected pick was settled, once round 14 is played" {
  set_time_limit(2m)
  (trades, expected) = each<(List<Trade>, Text)>(
    (
      [own_pick_for_fitz(:top_3)],
      "Puddleby’s Year 1 pick was top 3 protected and landed 5th, so Fogmouth keeps it, and Puddleby’s Year 2 pick is no longer pledged.",
    ),
    (
      [own_pick_for_fitz(:top_1), uma_for_mizzle_2(:top_1)],
      "Puddleby’s Year 1 pick was top 1 protected and landed 1st, so it went back to Puddleby, and Fogmouth gets Puddleby’s Year 2 pick instead.",
    ),
  )
  var game = first_league_after(trades)
  play_to_round(edit game, 13)
  tab = open_game(game)
  tab.click("Picks")
  expect tab.count(css(".settled")) == 0 and tab.texts(css(".tags"))[1] == "Yours Pledged"
  for label in ["Season", "Skip to the final", "Skip to the result", "Go to the draft"] {
    tab.click(label)
  }

  expect tab.texts(css(".settled li")) == [expected]
  expect tab.count(css("tbody tr:first-child .protection")) == 0
  if trades.size == 2 {
    expect tab.texts(css(".tags"))[..2] == ["Yours", "Fogmouth"]
    tab.click("Draft Bea Haddad")
    expect tab.texts(css(".fate")) == ["1st, to Puddleby"]
  }
}

test "the draft says nothing of a protection that ended with a window, or of last year's" {
  var game = sold_back_to_mizzle()
  if each(false, true) {
    game = first_league_after([own_pick_for_fitz(:top_3)])
    finish_year(edit game)
  }

  finish_season(edit game)
  tab = open_game(game)
  tab.click("Picks")
  expect game.settlements.size == 1 and tab.count(css(".settled, .protection")) == 0
}

import random
import test_tabs { BrowserTab, becomes_true, css, open_tab }
import ../page_steps { on_the_table, open_game, skip_season }
import ../rules/club { rivals }
import ../rules/game { Game }
import ../rules/league { Asset, League }
import ../rules/payoff
import ../rules/samples {
  bought_back_and_pledged, finish_draft, finish_season, finish_year, first_league_after,
  own_pick_for_fitz, play_to_round, sold_back_to_mizzle, swap_of, twice_traded,
  uma_and_ned_for_mizzle_1, uma_for_mizzle_2,
}
import ../rules/trade { Trade }
import ./words { ordinal }

with test_tabs

test "a trade is traced through the next one to the newcomer that it became" {
  var game = twice_traded()
  finish_season(edit game)
  position = game.league.season.draft_position(:galeport)
  wins = game.league.season.wins(:mizzle) + if game.seasons[0].champion == :mizzle { 1 } else { 0 }
  finish_year(edit game)
  newcomer = game.selections[position - 1].prospect

  tab = open_game(game)
  tab.click("History")
  expect tab.texts(css("article h3")) == ["Trade 2 Year 1, preseason", "Trade 1 Year 1, preseason"]
  expect tab.texts(css("#trade-1 h4")) == ["Puddleby got 0 wins", "Mizzle got {wins} wins"]
  expect tab.texts(css("#trade-1 strong"))
    == ["Player 22", "Galeport’s Year 1 pick", newcomer.name, "Player 2"]
  expect tab.texts(css("#trade-1 .note small"))[..5] == [
    "Flicker · 0 wins, best rating 70",
    "Sent on in trade 2",
    "Looked 1st, landed {ordinal(position)}",
    "{newcomer.role.title} · 0 wins, best rating {newcomer.rating}",
    "Still there, rated {newcomer.rating} at 20",
  ]
  tab.click("Then trade 2 brought")
  expect tab.texts(css("#trade-1 strong")) == ["Player 22", "Player 2"]
}

// README.md walks a newcomer through this year, so keep the two in step.
test "selling Lulu Misty to Mizzle spoils the pick that she brought, and the wall shows it" {
  set_time_limit(2m)
  tab = open_tab("/")
  tab.click(css(".offer:first-child"))
  expect on_the_table(tab)
    == ["Lulu Misty", "Uma Park", "Juno Tempest", "Mizzle’s Year 1 pick", "Mizzle’s Year 2 pick"]
  tab.click("Make the trade")
  skip_season(tab)
  expect tab.is_visible("The Mizzle Moths win the Golden Brolly.")

  tab.click("Go to the draft")
  order = tab.texts(css(".order li"))
  expect (order[0], order[6]) == ("1. Puddleby", "7. Puddleby from Mizzle")
  tab.click("Draft Bea Haddad")
  expect becomes_true(10s, () => tab.is_visible("You pick 7th. Choose a newcomer."))
  tab.click("Draft Gus Yilmaz")

  tab.click("History")
  expect tab.texts(css("#trade-1 h4")) == ["Puddleby got 1 win", "Mizzle got 22 wins"]
  [pick, newcomer, _, _] = notes(tab, 1, 1) else panic("not four notes")
  expect pick == "Mizzle’s Year 1 pick Looked 1st, landed 7th"
  expect newcomer.starts_with("Gus Yilmaz ")
  expect notes(tab, 1, 2)[0]
    == "Lulu Misty Flicker · 11 wins, best rating 89 Still there, rated 89 at 25 1 title"
}

test "trades between rivals show only when they're asked for" {
  var game = Game(League(3))
  finish_year(edit game)
  tab = open_game(game)
  tab.click("History")
  expect tab.count(css("article")) == 0 and tab.count(css(".nothing")) == 1
  tab.click("Rivals’ trades too")
  expect tab.count(css("article")) == game.deals.size and game.deals.size > 0
}

test "each player's note gives their role" {
  tab = open_tab("/")
  tab.click(css(".offer strong", text: "Mizzle"))
  for label in ["Make the trade", "History"] { tab.click(label) }
  expect tab.texts(css(".note:not(.pick)")) == [
    "Juno Tempest Awning · 0 wins, best rating 72 Still there, rated 72 at 21",
    "Lulu Misty Flicker · 0 wins, best rating 89 Still there, rated 89 at 25",
    "Uma Park Twirler · 0 wins, best rating 73 Still there, rated 73 at 27",
  ]
}

fn open_wall(game: Game) -> BrowserTab {
  tab = open_game(game)
  for label in ["History", "Rivals’ trades too"] { tab.click(label) }
  tab
}

// The notes on what the proposer (1) or the partner (2) got, without those of later trades.
fn notes(tab: BrowserTab, deal: Int, side: Int) -> List<Text> {
  tab.texts(css("#trade-{deal} > div:nth-of-type({side}) > .haul > li > .note"))
}

test "only the last owner of a pick that went back carries on, and with the backup" {
  var game = first_league_after([own_pick_for_fitz(:top_1), uma_for_mizzle_2(:top_1)])
  finish_draft(edit game)
  tab = open_wall(game)
  expect notes(tab, 1, 2) == [
    "Puddleby’s Year 1 pick Looked 5th, landed 1st Top 1 protected Sent on in trade 3 Went back to Puddleby",
  ]
  expect notes(tab, 3, 1).filter(it => it.contains("pick")) == [
    "Puddleby’s Year 1 pick Looked 3rd, landed 1st Top 1 protected Went back to Puddleby",
    "Puddleby’s Year 2 pick The backup, not yet used",
  ]
  expect notes(tab, 2, 1) == ["Mizzle’s Year 2 pick Looked 3rd, not yet used Top 1 protected"]
  expect not tab.has_text(css(".wall"), "Bea Haddad")
}

test "a thread runs from the pick that went back to its backup, and on to the newcomer" {
  var game = first_league_after([uma_and_ned_for_mizzle_1(:top_3)])
  for _ in 0..2 { finish_year(edit game) }
  [pick, backup, newcomer] = notes(open_wall(game), 1, 1) else panic("not three notes")
  expect pick == "Mizzle’s Year 1 pick Looked 1st, landed 3rd Top 3 protected Went back to Mizzle"
  expect backup == "Mizzle’s Year 2 pick The backup, landed 4th"
  expect newcomer.starts_with("Hugo Sato ")
}

test "a protected pick that stays becomes its own newcomer" {
  var game = first_league_after([uma_and_ned_for_mizzle_1(:top_2)])
  finish_draft(edit game)
  [pick, newcomer] = notes(open_wall(game), 1, 1) else panic("not two notes")
  expect pick == "Mizzle’s Year 1 pick Looked 1st, landed 3rd Top 2 protected"
  expect newcomer.starts_with("{game.selections[2].prospect.name} ")
}

test "a note says when a protection ended early" {
  var game = sold_back_to_mizzle()
  game.close_window()
  expect notes(open_wall(game), 1, 1) == [
    "Mizzle’s Year 1 pick Looked 1st, not yet used Top 3 protected, until Mizzle had it again Sent on in trade 3",
  ]
}

test "a note says when its pick was lost as a backup" {
  var game = bought_back_and_pledged()
  finish_season(edit game)
  expect notes(open_wall(game), 1, 2)[1].ends_with("not yet used Went to Puddleby as a backup")
}

fn open_every_link(tab: BrowserTab) {
  shut = "#trade-1 button[aria-expanded=false]"
  while tab.texts(css(shut)).first() is some(label) { tab.click(css(shut, text: label)) }
}

fn expect_readable_notes(tab: BrowserTab) {
  for width in [1280, 375, 320] {
    tab.resize(width, 800)
    notes = tab.bounding_boxes(css("#trade-1 .note"))
    expect notes.filter(note => note.width < 180.0) == []
    for i, words in tab.bounding_boxes(css("#trade-1 .note > div")) {
      expect words.x + words.width <= notes[i].x + notes[i].width
    }

    for part in [".wall", "html"] { expect not tab.overflows_horizontally(css(part)) }
  }
}

const onward_from_lulu: List<Text> = [
  "Lulu Misty", "Otto Okafor", "Fogmouth’s Year 2 pick", "Milo Nimbus", "Jai Novak", "Dot Ribbs",
  "Bram Dampier", "Xan Oilskin", "Sopping’s Year 2 pick", "Kofi Quill", "Cass Brolly", "Wren Weiss",
  "Tam Trickle", "Isla Sleet",
]

test "the last of 13 trades in a chain can be read" {
  set_time_limit(2m)
  var game = Game(League(3))
  for link in 0..13 {
    if link == 6 { play_to_round(edit game, 7) }
    game.make_trade(swap_of(game.league, [onward_from_lulu[link]], [onward_from_lulu[link + 1]]))
  }

  tab = open_game(game)
  tab.click("History")
  open_every_link(tab)
  expect tab.texts(css("#trade-1 > div:first-of-type strong")) == onward_from_lulu[1..]
  expect_readable_notes(tab)
}

// For three years, the manager trades on the latest of what trade 1 has led to, one asset at a
// time. A trade that brings two forks the chain.
fn tangled_career(seed: u32) -> Game {
  var game = Game(League(3))
  var rng = random.new(seed)
  var latest: List<Asset> = [game.league.assets(:puddleby)[0]]
  for window in 0..6 {
    if window % 2 == 1 { play_to_round(edit game, 7) } else if window > 0 { finish_year(edit game) }
    for partner in rivals() {
      theirs = game.league.assets(partner)
      for sold in latest.reversed() {
        agreed = theirs.chunks(rng.between(1, 2))
          .map(gets => Trade { proposer: :puddleby, partner, gives: [sold], gets })
          .filter(it => it.refusal(game.league) is none)
        trade = agreed.max_by(it => payoff.gain(game.league, it)) else continue
        game.make_trade(trade)
        latest = latest.filter(it => it != sold) + trade.gets
        break
      }
    }
  }

  game
}

test "however deep in a chain a note is, it can be read, and its link says where it came from" {
  set_time_limit(2m)
  game = tangled_career(each<u32>(1, 6, 8))
  tab = open_game(game)
  tab.click("History")
  open_every_link(tab)
  expect tab.count(css("#trade-1 .onward")) >= 9
  expect_readable_notes(tab)

  // So a longer chain would fit too.
  deep = tab.bounding_boxes(css("#trade-1 .onward .note"))
  expect deep.all(note => note.width == deep[0].width)

  // Each trade gave one asset, so its source is the last one before it that brought that.
  links = tab.texts(css("#trade-1 .onward .onward > button"))
  expected = links.map(link => {
    deal = game.deals[(link.words().list()[2].to_int() else panic("no number")) - 1]
    source = game.deals[..deal.number - 1].last_where(
      it => it.got.any(got => got.asset() == deal.gave[0].asset())
    )
    "Following on from trade {source?.number else 0}"
  })

  expect tab.texts(css("#trade-1 .source")) == expected
}

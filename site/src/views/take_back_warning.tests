import test_tabs { BrowserTab, css, wait }
import ../page_steps { choose, figures, listed, open_game, put_up_and_expect_a_deal, release }
import ../rules/game { Game }
import ../rules/league { League }
import ../rules/samples { finish_year, first_league_without, play_to_round, player_named, swap_of }
import ./released { against_plan, too_cheap }

with test_tabs

fn warnings(tab: BrowserTab) -> List<Text> { tab.texts(css("#lost-take-backs li")) }

const lost = "couldn’t be taken back after this trade."

test "the desk names whoever an agreed trade would lose on price, even if wages would too" {
  set_time_limit(2m)
  (released, bought, after) = each<(List<Text>, Text, List<Text>)>(
    (["Lulu Misty", "Enzo Silva"], "Milo Nimbus", ["60.9", "£45k"]),
    (["Lulu Misty"], "Vic Weir", ["64.4", "£75k"]),
  )
  tab = open_game(first_league_without(released))
  put_up_and_expect_a_deal(tab, :squall, ["Puddleby’s Year 1 pick", bought])
  expect warnings(tab) == ["Lulu Misty {lost} It wouldn’t meet Squall’s price if they had stayed."]

  // There's nothing to warn of while the trade isn't agreed.
  choose(tab, "Squall’s Year 1 pick")
  choose(tab, "Oona Ito")
  expect tab.is_disabled("Make the trade") and warnings(tab).is_empty()
  for name in ["Squall’s Year 1 pick", "Oona Ito"] { choose(tab, name) }
  tab.click("Make the trade")
  expect figures(tab) == after and warnings(tab).is_empty()
  for label in ["Squad", "Take back Lulu Misty"] { tab.click(label) }
  expect tab.is_visible("Lulu Misty can’t be taken back. {too_cheap}") and figures(tab) == after
}

test "the desk warns that the wages would stop a take-back, which another release can mend" {
  set_time_limit(2m)
  tab = open_game(first_league_without(["Enzo Silva"]))
  put_up_and_expect_a_deal(tab, :galeport, ["Ned Pluvia", "Xan Oilskin", "Hugo Torrent"])
  expect warnings(tab) == ["Enzo Silva {lost} That would put you £1k over the wage limit."]
  for label in ["Make the trade", "Squad", "Take back Enzo Silva"] { tab.click(label) }
  expect figures(tab) == ["76.2", "£103k"] and listed(tab) == ["Enzo Silva"]
  release(tab, "Hugo Torrent")
  expect figures(tab)[1] == "£96k"
  tab.click("Take back Enzo Silva")
  expect figures(tab)[1] == "£104k"
}

test "the desk warns that a rival's plan would stop a take-back, even on that rival's own offer" {
  set_time_limit(2m)
  var game = Game(League(3))
  for _ in 1..7 { finish_year(edit game) }
  game.release(player_named(game.league, "Kit Thimble"))
  tab = open_game(game)
  expect tab.texts(css(".offer:first-child b")) == [
    "Puddleby’s Year 7 pick",
    "Ned Mackintosh",
    "Pip Costa",
    "Bea Haddad",
    "Squall’s Year 8 pick",
  ]
  tab.click(css(".offer:first-child"))
  expect warnings(tab)
    == ["Kit Thimble {lost} It wouldn’t improve Squall’s plan if they had stayed."]
  for label in ["Make the trade", "Squad", "Take back Kit Thimble"] { tab.click(label) }
  expect figures(tab) == ["66.0", "£89k"]
  expect tab.is_visible("Kit Thimble can’t be taken back. {against_plan}")
}

fn first_deadline_without(names: [Text]) -> Game {
  var game = Game(League(3))
  play_to_round(edit game, 7)
  for name in names { game.release(player_named(game.league, name)) }
  game
}

test "the desk doesn't warn of a trade that needs no release, and both players come back" {
  set_time_limit(2m)
  (released, after) = each<(List<Text>, List<Text>)>(
    (["Ned Pluvia", "Enzo Silva"], ["66.4", "£69k"]),
    (["Lulu Misty", "Uma Park"], ["52.3", "£20k"]),
  )
  tab = open_game(first_deadline_without(released))
  put_up_and_expect_a_deal(tab, :squall, ["Dev Gamp", "Hana Spout"])
  expect warnings(tab).is_empty()
  for label in ["Make the trade", "Squad"] { tab.click(label) }
  expect figures(tab) == after
  for name in released {
    wait(1s)
    tab.click("Take back {name}")
  }

  expect figures(tab) == ["66.5", "£82k"]
}

test "the desk's warning explains how a second trade brings an earlier rival's objection into play" {
  set_time_limit(2m)
  var game = first_deadline_without(["Ned Pluvia", "Enzo Silva"])
  game.make_trade(swap_of(game.league, ["Dev Gamp"], ["Hana Spout"]))
  tab = open_game(game)
  put_up_and_expect_a_deal(tab, :fogmouth, [
    "Lulu Misty",
    "Puddleby’s Year 3 pick",
    "Oona Ito",
    "Fogmouth’s Year 2 pick",
    "Fogmouth’s Year 3 pick",
  ])
  why = "It needs a release, so each player is then judged alone. {against_plan}"
  expect warnings(tab) == ["Ned Pluvia {lost} {why}", "Enzo Silva {lost} {why}"]
}

test "of two trades that needed a release, only the first is warned of, and named in the refusal" {
  set_time_limit(2m)
  trades: List<(Club, List<Text>)> = [
    (:thunderby, ["Uma Park", "Thunderby’s Year 1 pick"]),
    (:squall, ["Puddleby’s Year 1 pick", "Milo Nimbus"]),
  ]
  [first, second] = each(trades, trades.reversed()) else panic("not two trades")
  town = first.0.town
  tab = open_game(first_league_without(["Lulu Misty"]))
  put_up_and_expect_a_deal(tab, first.0, first.1)
  expect warnings(tab) == ["Lulu Misty {lost} It wouldn’t meet {town}’s price if they had stayed."]
  tab.click("Make the trade")
  put_up_and_expect_a_deal(tab, second.0, second.1)
  expect warnings(tab).is_empty()
  for label in ["Make the trade", "Squad", "Take back Lulu Misty"] { tab.click(label) }
  expect figures(tab) == ["58.1", "£33k"]
  reason = "Your trade with {town} wouldn’t have met its price if they had stayed."
  expect tab.is_visible("Lulu Misty can’t be taken back. {reason}")
}

test "the desk doesn't warn of someone whom the wages already stop, even if that becomes final" {
  set_time_limit(2m)
  tab = open_game(first_league_without(["Lulu Misty"]))
  put_up_and_expect_a_deal(tab, :galeport, ["Ned Pluvia", "Xan Oilskin", "Hugo Torrent"])
  expect warnings(tab) == ["Lulu Misty {lost} That would put you £1k over the wage limit."]
  tab.click("Make the trade")
  expect figures(tab) == ["61.5", "£69k"]
  put_up_and_expect_a_deal(tab, :squall, ["Puddleby’s Year 1 pick", "Milo Nimbus"])
  expect warnings(tab).is_empty()
  for label in ["Make the trade", "Squad", "Take back Lulu Misty"] { tab.click(label) }
  expect figures(tab) == ["61.5", "£74k"]
  expect tab.is_visible("Lulu Misty can’t be taken back. {too_cheap}")
}

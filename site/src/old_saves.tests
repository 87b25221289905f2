// Careers that earlier code saved still open and play on. They're in old_saves/, oldest first here.
import json
import test_tabs { css }
import ./page_steps { figures, listed, open_saved, release }
import ./rules/club { home_club }
import ./rules/game { Game, TakeBackRefusal }
import ./rules/league { League }
import ./rules/samples { finish_year, first_league_without, play_to_round, player_named }
import ./rules/trade { Trade }

with test_tabs

// This was saved while forecasts still counted the whole gap between clubs in later years.
const save_before_rough_forecasts: [u8] = embed "old_saves/after_mizzles_offer.json"

test "a save with older forecasts keeps its squads, its owners and how each pick looked" {
  tab = open_saved(save_before_rough_forecasts.utf8_lossy())
  tab.click(css("#call-mizzle"))
  expect tab.texts(css("[aria-label='You give'] .asset:not(.ticket) strong"))
    == ["Juno Tempest", "Dev Gamp", "Enzo Silva", "Ned Pluvia"]
  theirs = tab.texts(css("[aria-label='You get'] strong"))
  expect theirs.has("Lulu Misty") and theirs.has("Uma Park")
  tab.click("Picks")
  expect tab.texts(css(".owner"))[6..9] == ["Yours", "Yours", "Mizzle"]
  tab.click("History")
  expect tab.texts(css(".note.pick")) == [
    "Mizzle’s Year 1 pick Looked 1st, not yet used",
    "Mizzle’s Year 2 pick Looked 2nd, not yet used",
  ]
}

// The first league at its third deadline, as it was played and saved before picks could be
// protected. In each window the manager haggled over the best card.
const save_before_protection: [u8] = embed "old_saves/third_deadline.json"

test "a career with no protection plays just as it did, and its save reads back" {
  saved = json.decode<Game>(save_before_protection)
  var game = Game(League(3))
  for deal in saved.deals.filter(it => it.involves(:puddleby)) {
    if deal.year > game.league.year { finish_year(edit game) }
    play_to_round(edit game, deal.round)
    card = game.offers()[0]
    (gives, gets) = (deal.gave.map(it => it.asset()), deal.got.map(it => it.asset()))
    expect gives.starts_with(card.gives) and gets.starts_with(card.gets)
    game.make_trade(Trade { ..card, gives, gets })
  }

  expect game == saved
}

test "a save from before protection opens with its squads, owners and wall, and no terms" {
  tab = open_saved(save_before_protection.utf8_lossy())
  expect tab.texts(css("#date")) == ["Year 3 · Trade deadline"]
  expect tab.texts(css("[aria-label='You give'] strong")) == [
    "Ada Berg",
    "Dev Zephyr",
    "Uma Gutter",
    "Otto Deluge",
    "Ned Pluvia",
    "Enzo Eaves",
    "Arlo Cirrus",
    "Puddleby’s Year 3 pick",
    "Squall’s Year 3 pick",
    "Puddleby’s Year 4 pick",
    "Squall’s Year 4 pick",
    "Puddleby’s Year 5 pick",
    "Squall’s Year 5 pick",
  ]
  expect tab.count(css(".protection")) == 0
  tab.click("Picks")
  expect tab.texts(css(".tags"))[..3] == ["Yours", "Yours", "Yours"]
  expect tab.count(css(".protection")) == 0
  tab.click("History")
  expect tab.count(css("article")) == 6 and not tab.has_text(css(".wall"), "protected")
}

// This was saved before a release could be taken back. Enzo Silva has been released.
const save_before_take_backs: [u8] = embed "old_saves/after_enzos_release.json"

test "a release in a save from before take-backs is final, and a new one there isn't" {
  saved = json.decode<Game>(save_before_take_backs)
  var game = copy saved
  expect game.league == first_league_without(["Enzo Silva"]).league and game.releases.is_empty()
  game.release(player_named(League(3), "Ned Pluvia"))
  expect game.take_back(player_named(League(3), "Enzo Silva")) fails TakeBackRefusal.not_listed
  game.take_back(player_named(League(3), "Ned Pluvia"))
  expect game == saved
}

test "a save from before take-backs opens with nobody listed, until there's a new release" {
  set_time_limit(2m)
  tab = open_saved(save_before_take_backs.utf8_lossy())
  tab.click("Squad")
  expect figures(tab) == ["74.2", "£82k"]
  expect tab.count(css("#released")) == 0 and not tab.is_visible("Enzo Silva")
  release(tab, "Ned Pluvia")
  expect listed(tab) == ["Ned Pluvia"]
  tab.click("Take back Ned Pluvia")
  expect figures(tab) == ["74.2", "£82k"] and tab.is_enabled("Release Ned Pluvia")
}

// This was saved while a take-back ignored the price. Lulu Misty and Enzo Silva have been released,
// and the Year 1 pick traded for Milo Nimbus.
const save_before_prices: [u8] = embed "old_saves/after_milos_trade.json"

test "those who are listed in an old save are held to the rival's price" {
  set_time_limit(2m)
  reason = "Your trade with Squall wouldn’t have met its price if they had stayed."
  tab = open_saved(save_before_prices.utf8_lossy())
  for label in ["Squad", "Take back Lulu Misty"] { tab.click(label) }
  expect tab.is_visible("Lulu Misty can’t be taken back. {reason}")
  expect figures(tab) == ["60.9", "£45k"]
  tab.click("Take back Enzo Silva")
  expect listed(tab) == ["Lulu Misty"] and figures(tab)[1] == "£53k"
  tab.reload()
  for label in ["Squad", "Take back Lulu Misty"] { tab.click(label) }
  expect tab.is_visible("Lulu Misty can’t be taken back. {reason}")
  expect listed(tab) == ["Lulu Misty"] and figures(tab)[1] == "£53k"
}

// This was saved while each take-back was judged alone. At the first deadline, Ned Pluvia and Enzo
// Silva have been released, and Dev Gamp traded for Hana Spout.
const save_with_two_lost: [u8] = embed "old_saves/after_hanas_trade.json"

test "two in an old save whose going a trade didn't need both come back, in either order" {
  var game = json.decode<Game>(save_with_two_lost)
  players = game.releases.map(it => it.player)
  for player in each(players, players.reversed()) { game.take_back(player) }
  expect (game.league.strength(home_club), game.league.payroll(home_club)) == (665, 82)
}

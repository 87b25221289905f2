// The desk's "Haggle for me" button. The search behind it is tested in rules/market.tests.
import test_tabs { css, open_tab }
import ../page_steps { choose, figures, on_the_table, open_game, put_up, release }
import ../rules/game { Game }
import ../rules/league { League }
import ../rules/payoff
import ../rules/samples { athlete, level_league, rate, star_league, swap_of }

with test_tabs

// The manager's gain from a trade in the first league, or none if it would be refused.
fn gain_if_agreed(gives: [Text], gets: [Text]) -> Int? {
  trade = swap_of(League(3), gives, gets)
  if trade.refusal(League(3)) is none { payoff.gain(League(3), trade) } else { none }
}

test "haggling fills in the other side of a trade" {
  tab = open_game(Game(star_league()))
  choose(tab, "Player 2")
  tab.click("Haggle for me")
  expect tab.count(css("[aria-label='You get'] [aria-pressed=true]")) == 2
  expect tab.is_enabled("Make the trade")
}

test "haggling adds one asset for a small gain, or three from one side to close a trade" {
  tab = open_tab("/")
  put_up(tab, :dewhurst, ["Ned Pluvia", "Edie Amari"])
  tab.click("Haggle for me")
  expect on_the_table(tab) == ["Ned Pluvia", "Edie Amari", "Cass Brolly"]
  expect tab.texts(css(".conditions b"))[3] == "£98k of £110k"
  expect tab.texts(css(".strengths dd"))[2].ends_with("→ 71.8")

  tab.click("Clear")
  put_up(tab, :sopping, ["Puddleby’s Year 2 pick", "Gita Drizzle"])
  tab.click("Haggle for me")
  expect on_the_table(tab)
    == ["Uma Park", "Dev Gamp", "Puddleby’s Year 2 pick", "Puddleby’s Year 3 pick", "Gita Drizzle"]
  tab.click("Make the trade")
  expect tab.texts(css("#strength"))[0].starts_with("68.0 ")
  expect tab.texts(css("#wages")) == ["£60k of £110k"]
}

test "haggling passes over a little more gain that would take two more assets" {
  tab = open_tab("/")
  put_up(tab, :mizzle, ["Uma Park"])
  tab.click("Haggle for me")
  expect on_the_table(tab) == ["Uma Park", "Mizzle’s Year 3 pick"]
  tab.click("Make the trade")
  expect figures(tab) == ["70.0", "£70k"]

  expect gain_if_agreed(["Uma Park"], ["Mizzle’s Year 3 pick"]) == 14
  expect gain_if_agreed(["Uma Park", "Dev Gamp"], ["Mizzle’s Year 2 pick", "Mizzle’s Year 3 pick"])
    == 19
}

test "haggling passes over a better trade that would take three assets from one side" {
  tab = open_tab("/")
  put_up(tab, :galeport, ["Lulu Misty"])
  tab.click("Haggle for me")
  expect on_the_table(tab) == ["Lulu Misty", "Otto Okafor", "Quin Duarte"]
  tab.click("Make the trade")
  expect figures(tab) == ["71.0", "£83k"]

  expect gain_if_agreed(["Lulu Misty"], ["Otto Okafor", "Quin Duarte"]) == -19
  three: List<Text> = ["Otto Okafor", "Galeport’s Year 2 pick", "Galeport’s Year 3 pick"]
  expect gain_if_agreed(["Lulu Misty"], three) == -7
}

test "haggling again adds more, even the manager's star, until it finds nothing better" {
  tab = open_tab("/")
  put_up(tab, :dewhurst, ["Ned Pluvia", "Edie Amari"])
  tab.click("Haggle for me")
  expect on_the_table(tab) == ["Ned Pluvia", "Edie Amari", "Cass Brolly"]
  for is_haggled_out in [false, true] {
    tab.click("Haggle for me")
    expect tab.is_visible("Haggling found nothing better.") == is_haggled_out
    expect on_the_table(tab).sorted() == [
      "Cass Brolly",
      "Dewhurst’s Year 2 pick",
      "Edie Amari",
      "Lark Rainford",
      "Lulu Misty",
      "Ned Pluvia",
    ]
  }

  tab.click("Make the trade")
  expect figures(tab) == ["75.5", "£101k"]
}

test "haggling finds nothing better only once the rival has no more to give" {
  tab = open_game(Game(star_league()))
  choose(tab, "Player 2")
  for assets in [3, 5] {
    tab.click("Haggle for me")
    expect on_the_table(tab).size == assets and not tab.is_visible("Haggling found nothing better.")
  }

  tab.click("Haggle for me")
  expect tab.is_visible("Haggling found nothing better.") and tab.is_enabled("Make the trade")
}

test "the desk says that haggling found no deal, until the trade is changed" {
  var league = level_league()
  rate(edit league, 12, 90)
  tab = open_game(Game(league))
  choose(tab, "Player 12")
  tab.click("Haggle for me")
  expect tab.has_text(css("#verdict"), "No small addition") and tab.is_disabled("Make the trade")
  choose(tab, "Player 2")
  expect not tab.has_text(css("#verdict"), "No small addition")
}

test "haggling no longer says that it's hopeless once a release has made room" {
  set_time_limit(2m)
  var league = star_league()
  for id in [0, 1] { rate(edit league, id, 99) }
  league.players.push(athlete(3, :awning, 24, 99))
  tab = open_game(Game(league))
  choose(tab, "Player 2")
  tab.click("Haggle for me")
  expect tab.has_text(css("#verdict"), "No small addition")

  for name in ["Player 0", "Player 3"] { release(tab, name) }
  tab.click("Trades")
  expect not tab.has_text(css("#verdict"), "No small addition")
  tab.click("Haggle for me")
  expect tab.is_enabled("Make the trade")
}

import test_tabs { BrowserTab, css, open_tab }
import ../page_steps { choose, on_the_table, open_game, put_up, release, worth_on_cards }
import ../rules/game { Game }
import ../rules/samples { level_league, rate, star_league }

with test_tabs

test "selling a star shows how it spoils the pick, and then moves both" {
  tab = open_game(Game(star_league()))
  choose(tab, "Player 2")
  expect tab.is_disabled("Make the trade")
  choose(tab, "Galeport’s Year 1 pick")
  expect tab.texts(css(".speech")) == ["It’s a deal."]

  // Galeport pays 150% of the star's 59 for soon and 65% of 55 for later, and 80% of the pick's 10.
  expect tab.texts(css(".conditions b"))
    == ["59.5 → 73.5", "get 124, give 8", "£79k of £110k", "£34k of £110k"]
  expect tab.texts(css(".strengths dd")) == ["73.0 → 58.0"; 3]
  shifts = tab.texts(css(".shift span"))
  expect shifts[0].starts_with("Puddleby’s Year 1 pick About 7th → 1st")
  expect shifts[1] == "Galeport’s Year 1 pick About 1st → 8th · worth 125 → 10"

  tab.click("Make the trade")
  tab.reload()
  expect tab.texts(css("[aria-label='You get'] strong")) == [
    "Player 2",
    "Player 10",
    "Player 11",
    "Player 12",
    "Galeport’s Year 2 pick",
    "Galeport’s Year 3 pick",
  ]
  expect tab.texts(css("[aria-label='You give'] strong")).has("Galeport’s Year 1 pick")
  expect tab.texts(css("[aria-label='You give'] .ticket small"))[1] == "About 8th · worth 10"
  expect tab.has_text(css(".speech"), "One trade is enough")
}

test "a card has the player's age, wage, worth and rating" {
  tab = open_game(Game(star_league()))
  expect tab.texts(css(".holdings .asset"))[0]
    == "Player 2 Flicker, 24 · £43k · worth 114 90 at peak"
  expect tab.texts(css("#call-galeport small")) == ["Win now · 59.5", "£74k to spare"]
  expect tab.texts(css(".holdings p"))
    == ["Puddleby is £33k under the limit", "Galeport is £74k under the limit"]
}

test "a club that pays exactly £110k is at the limit" {
  (rating, payroll, expected) = each(
    (45, 109, "Galeport is £1k under the limit"),
    (48, 110, "Galeport is at the limit"),
    (51, 111, "Galeport is £1k over the limit"),
  )
  var league = level_league()
  for (id, to) in [(10, 99), (11, 92), (12, rating)] { rate(edit league, id, to) }
  expect league.payroll(:galeport) == payroll
  expect open_game(Game(league)).texts(css(".holdings p"))[1] == expected
}

fn expect_refusal(tab: BrowserTab, reply: Str, unmet: List<Text>) {
  expect tab.texts(css(".speech")) == [reply]
  expect tab.texts(css(".unmet .mark + span")) == unmet
  expect tab.is_disabled("Make the trade")
}

test "a rival says why it refuses" {
  var league = star_league()
  rate(edit league, 20, 99)
  tab = open_game(Game(league))
  choose(tab, "Player 0")
  choose(tab, "Player 10")
  expect_refusal(tab, "No. That doesn’t improve our plan.", ["Their strength this season"])
  tab.click("Clear")
  for name in ["Player 1", "Galeport’s Year 1 pick"] { choose(tab, name) }
  expect_refusal(tab, "It suits our plan, but you’re asking too much.", ["At their prices"])
  put_up(tab, :mizzle, ["Player 1", "Player 2", "Mizzle’s Year 1 pick"])
  expect_refusal(tab, "That leaves us over the wage limit.", ["Their wages"])
}

test "a rival states its plan, asks for two sides, and says when the manager can't afford a trade" {
  tab = open_tab("/")
  put_up(tab, :sopping, [])
  expect tab.texts(css(".speech"))
    == ["Make us stronger this season, and we’ll pay in picks or youngsters."]
  choose(tab, "Ned Pluvia")
  expect tab.texts(css(".speech")) == ["Go on. Each of us has to put something in."]
  choose(tab, "Pip Hailey")
  expect tab.texts(css(".speech")) == ["That leaves you over the wage limit."]
  expect tab.texts(css(".conditions b"))[3] == "£128k of £110k"
  expect tab.is_disabled("Make the trade")
}

test "a player who is released in another tab drops off the table" {
  tab = open_game(Game(star_league()))
  for name in ["Player 2", "Player 12"] { choose(tab, name) }
  expect tab.is_enabled("Make the trade")
  release(open_tab("/"), "Player 2")
  expect tab.is_disabled("Make the trade")
  expect on_the_table(tab) == ["Player 12"]
}

const no_pick = "They get no pick, but this makes the picks they keep worth more."

test "the desk explains why a hoarder takes a trade that brings it no pick" {
  tab = open_tab("/")
  put_up(tab, :squall, ["Lulu Misty", "Vic Weir"])
  expect tab.texts(css(".speech")) == ["It’s a deal."] and tab.is_visible(no_pick)
  expect tab.texts(css(".conditions b"))[0] == "80 → 88"

  // Those are the very figures on their tickets.
  tickets = css("[aria-label='You get'] .ticket strong")
  expect worth_on_cards(tab, "You get", tab.texts(tickets)) == 80
  tab.click("Make the trade")
  expect worth_on_cards(tab, "You get", tab.texts(tickets)) == 88 and not tab.is_visible(no_pick)
}

test "the desk doesn't say that a hoarder gets no pick when it gets one" {
  tab = open_tab("/")
  tab.click(css(".offer strong", text: "Squall"))
  expect tab.is_enabled("Make the trade") and not tab.is_visible(no_pick)
}

test "the desk's note for hoarders isn't shown for another plan, whether that's met or not" {
  tab = open_tab("/")
  (sold, is_agreed) = each(("Lulu Misty", true), ("Ned Pluvia", false))
  put_up(tab, :mizzle, [sold, "Juno Tempest"])
  expect tab.is_enabled("Make the trade") == is_agreed and not tab.is_visible(no_pick)
}

test "the desk's note that a hoarder gets no pick goes by its plan, and not by its price" {
  var league = level_league()
  league.plans[1] = :hoard
  tab = open_game(Game(league))
  for name in ["Player 0", "Player 10"] { choose(tab, name) }
  expect_refusal(tab, "No. That doesn’t improve our plan.", ["The worth of their picks"])
  expect not tab.is_visible(no_pick)
  choose(tab, "Player 11")
  expect_refusal(tab, "It suits our plan, but you’re asking too much.", ["At their prices"])
  expect tab.is_visible(no_pick)
}

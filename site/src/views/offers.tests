import test_tabs { css, open_tab }
import ../page_steps { card_text, on_the_table, open_game, worth_on_cards }
import ../rules/game { Game }
import ../rules/payoff
import ../rules/picks { Pick }
import ../rules/samples { finish_year, play_to_round, star_league }

with test_tabs

test "each offer on the first screen is a trade that goes through as it's written" {
  tab = open_tab("/")
  offer = ".offer:nth-child({each(1, 2, 3)})"
  caller = tab.texts(css("{offer} strong"))[0]
  named = tab.texts(css("{offer} b"))
  tab.click(css(offer))
  expect on_the_table(tab).sorted() == named.sorted()
  tab.click("Make the trade")
  expect tab.is_visible("Trade made with {caller}.")
  expect tab.texts(css("[aria-label='You get'] strong")).has(named[0])
  expect not tab.texts(css(".offer strong")).has(caller)
}

test "the weakest club offers its pick for the star" {
  tab = open_game(Game(star_league()))
  lines = tab.texts(css(".offer:first-child .lines > :first-child"))
  expect lines == ["Player 2 Flicker 90, age 24", "Galeport’s Year 1 pick 1st now, 8th after"]
}

test "the first cards are the three that leave the manager best off, with their totals" {
  tab = open_tab("/")
  expect tab.texts(css(".offer strong")) == ["Mizzle", "Squall", "Thunderby"]
  expect tab.texts(css(".totals")) == [
    "Worth after the trade: you give 111, you get 136",
    "Worth after the trade: you give 79, you get 91",
    "Worth after the trade: you give 103, you get 105",
  ]
}

test "when every offer is a bad one, three are still shown, and ties go by town" {
  game = Game(star_league())
  expect game.offers().map(offer => payoff.gain(game.league, offer))
    == [-62, -72, -72, -72, -72, -72, -72]
  expect open_game(game).texts(css(".offer strong")) == ["Galeport", "Dewhurst", "Fogmouth"]
}

test "a card gives each pick's position before and after, whether it's wanted or offered" {
  tab = open_tab("/")
  expect tab.texts(css(".offer:nth-child(1) .lines > span")) == [
    "Lulu Misty Flicker 89, age 25",
    "Uma Park Twirler 73, age 27",
    "Mizzle’s Year 1 pick 1st now, 6th after",
    "Juno Tempest Awning 72, age 21",
    "Mizzle’s Year 2 pick 3rd now, 5th after",
  ]
  wanted_by_squall = tab.texts(css(".offer:nth-child(2) .lines"))[0]
  expect wanted_by_squall.contains("Puddleby’s Year 3 pick 4th either way")
}

test "Mizzle's offer brings the 136 that its card promised" {
  tab = open_tab("/")
  tab.click(css(".offer:first-child"))
  tab.click("Make the trade")
  ours = tab.texts(css("[aria-label='You give'] .about"))
  expect ours.has("Mizzle’s Year 1 pick About 6th · worth 26")
  expect ours.has("Mizzle’s Year 2 pick About 5th · worth 27")
  expect ours.has("Juno Tempest Awning, 21 · £5k · worth 83")
}

test "whatever a card promises, the desk shows once the trade is made" {
  set_time_limit(2m)
  (seed, year, round) = each<(u32, Int, Int)>((1, 1, 0), (3, 1, 7), (4, 2, 0), (5, 2, 7))
  var game = Game(League(seed))
  for _ in 1..year { finish_year(edit game) }
  play_to_round(edit game, round)
  expect game.league.season.rounds.size == round

  tab = open_game(game)
  card = ".offer:nth-child({each(1, 2, 3)})"
  wanted = tab.texts(css("{card} .lines:nth-child(3) b"))
  offered = tab.texts(css("{card} .lines:nth-child(5) b"))
  details = tab.texts(css("{card} .lines small"))
  totals = tab.texts(css("{card} .totals"))
  tab.click(css(card))
  before = wanted.map(name => card_text(tab, "You give", name))
    + offered.map(name => card_text(tab, "You get", name))

  tab.click("Make the trade")
  given = worth_on_cards(tab, "You get", wanted)
  got = worth_on_cards(tab, "You give", offered)
  expect totals == ["Worth after the trade: you give {given}, you get {got}"]
  for index, name in wanted + offered {
    if not name.ends_with(" pick") { continue }
    after = card_text(tab, if wanted.has(name) { "You get" } else { "You give" }, name)
    (was, now) = (before[index].words().list()[1], after.words().list()[1])
    expect details[index] == if was == now { "{now} either way" } else { "{was} now, {now} after" }
  }
}

test "a card gives a protected pick's terms and pledge, and counts its protected worth" {
  var league = star_league()
  pick = Pick { year: 1, origin: :galeport }
  league.picks.hand_over(pick, :squall)
  league.picks.protect(pick, :top_1)
  tab = open_game(Game(league))
  card = ".offer:first-child"
  offered = tab.texts(css("{card} .lines:nth-child(5) b"))
  expect offered[0] == "Galeport’s Year 1 pick"
  expect tab.texts(css(".offer .terms")) == ["Top 1 protected, with Year 2 pledged"]
  totals = tab.texts(css("{card} .totals"))[0]
  for target in [css(card), css("#verdict .primary")] { tab.click(target) }
  expect card_text(tab, "You give", offered[0]).ends_with("Top 1 protected")
  expect totals.ends_with("you get {worth_on_cards(tab, "You give", offered)}")
}

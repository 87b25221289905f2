import test_tabs { BrowserTab, css, open_tab }
import ../page_steps { choose, open_game, protect, put_up, worth_on_cards }
import ../rules/samples {
  first_league_after, own_pick_for_fitz, play_to_round, uma_and_ned_for_mizzle_1, uma_for_mizzle_2,
}

with test_tabs

const own_pick = "Puddleby’s Year 1 pick"
const own_backup = "Puddleby’s Year 2 pick"

fn said(tab: BrowserTab) -> List<Text> { tab.texts(css(".terms p")) }

fn prices(tab: BrowserTab) -> Text { tab.texts(css(".conditions b"))[1] }

test "the desk gives each protection's chance and figures, and the tickets bear them out" {
  (terms, chance, pick_worth, backup_worth, squalls) = each<(Text, Text?, Int, Int, Text)>(
    ("Unprotected", none, 28, 30, "80 → 110"),
    ("Top 1 protected", "1st (under 1%)", 27, 31, "80 → 109"),
    ("Top 2 protected", "in the top 2 (5%)", 25, 33, "80 → 107"),
    ("Top 3 protected", "in the top 3 (17%)", 22, 36, "80 → 104"),
  )
  tab = open_tab("/")
  put_up(tab, :squall, [own_pick, "Fitz Chen"])
  for choice in ["Top 2 protected", terms] { protect(tab, own_pick, choice) }
  expect said(tab).first() == chance.map(
    it => "If it lands {it}, Puddleby keeps it, and Squall gets {own_backup} instead."
  )
  expect tab.texts(css(".speech")) == ["It’s a deal."]
  expect tab.texts(css(".conditions b"))[0] == squalls
  if chance is not none {
    expect tab.texts(css(".shift span"))
      .any(it => it.starts_with(own_backup) and it.ends_with("→ {backup_worth}"))
  }

  tab.click("Make the trade")
  expect worth_on_cards(tab, "You get", [own_pick]) == pick_worth
  expect worth_on_cards(tab, "You give", [own_backup]) == backup_worth
}

test "protecting a rival's pick wins it over, and a reload changes nothing" {
  tab = open_tab("/")
  put_up(tab, :mizzle, ["Uma Park", "Mizzle’s Year 2 pick"])
  expect tab.has_text(css(".speech"), "asking too much") and prices(tab) == "get 25, give 32"
  protect(tab, "Mizzle’s Year 2 pick", "Top 1 protected")
  expect tab.texts(css(".speech")) == ["It’s a deal."] and prices(tab) == "get 25, give 25"
  expect said(tab)
    == ["If it lands 1st (18%), Mizzle keeps it, and Puddleby gets Mizzle’s Year 3 pick instead."]
  tab.click("Make the trade")
  if each(false, true) { tab.reload() }
  put_up(tab, :mizzle, [])
  expect worth_on_cards(tab, "You give", ["Mizzle’s Year 2 pick"]) == 32
  expect worth_on_cards(tab, "You get", ["Mizzle’s Year 3 pick"]) == 40
}

test "the likelier a pick is to go back, the less its club asks" {
  (terms, chance, asked) = each(("Top 2 protected", "(69%)", 32), ("Top 3 protected", "(87%)", 30))
  tab = open_tab("/")
  put_up(tab, :mizzle, ["Uma Park", "Ned Pluvia", "Mizzle’s Year 1 pick"])
  protect(tab, "Mizzle’s Year 1 pick", terms)
  expect said(tab)[0].contains(chance) and prices(tab) == "get 32, give {asked}"
}

fn expect_no_choice(tab: BrowserTab, pick: Str, why: Str) {
  expect not tab.is_visible("Protection for {pick}")
  expect said(tab).first() == "It can’t be protected, since {why}."
}

test "the desk says that a pick two years off can't be protected" {
  tab = open_tab("/")
  choose(tab, "Puddleby’s Year 3 pick")
  expect_no_choice(tab, "Puddleby’s Year 3 pick", "it’s two years off")
}

test "putting the backup on the table drops the terms, and the desk says why" {
  tab = open_tab("/")
  choose(tab, own_pick)
  if each(false, true) { protect(tab, own_pick, "Top 3 protected") }
  choose(tab, own_backup)
  expect_no_choice(tab, own_pick, "its backup, {own_backup}, is on the table too")
  choose(tab, own_backup)
  expect tab.is_visible("Protection for {own_pick}") and said(tab).is_empty()
}

test "selling the backup in another tab drops the terms, and the desk says why" {
  tab = open_tab("/")
  choose(tab, own_pick)
  protect(tab, own_pick, "Top 3 protected")
  other = open_tab("/")
  put_up(other, :squall, [own_backup, "Fitz Chen"])
  other.click("Make the trade")
  expect_no_choice(tab, own_pick, "its backup, {own_backup}, belongs to another club")
}

test "a pick that was bought can't be protected" {
  tab = open_tab("/")
  for target in [css(".offer:first-child"), css("#verdict .primary")] { tab.click(target) }
  put_up(tab, :squall, ["Mizzle’s Year 1 pick"])
  expect_no_choice(tab, "Mizzle’s Year 1 pick", "only its original club, Mizzle, can do that")
}

test "a protected pick is sold on only with its terms" {
  tab = open_game(first_league_after([uma_for_mizzle_2(:top_1)]))
  put_up(tab, :squall, ["Mizzle’s Year 2 pick", "Fitz Chen"])
  expect prices(tab) == "get 36, give 1" and tab.count(css("select")) == 0
  expect tab.texts(css(".terms .tag")) == ["Top 1 protected"]
  expect said(tab)[0].ends_with("Mizzle keeps it, and Squall gets Mizzle’s Year 3 pick instead.")
  expect said(tab)[1] == "Its terms go with it, and can’t be changed."
  tab.click("Make the trade")
  expect tab.is_visible("Trade made with Squall.")
}

test "the desk says that a pick which is sold back loses its protection with the window" {
  var game = first_league_after([uma_and_ned_for_mizzle_1(:top_3)])
  play_to_round(edit game, 7)
  tab = open_game(game)
  put_up(tab, :mizzle, ["Mizzle’s Year 1 pick", "Dev Gamp", "Kit Spoke"])
  expect prices(tab) == "get 55, give 35" and tab.is_enabled("Make the trade")
  expect said(tab)[0]
    == "Mizzle is its original club, so the protection ends with the window, unless it’s traded on."
}

test "a backup can't be put on the table, in either window" {
  var game = first_league_after([own_pick_for_fitz(:top_3)])
  play_to_round(edit game, each(0, 7))
  tab = open_game(game)
  expect tab.texts(css(".holdings button:disabled strong")) == [own_backup]
}

test "a pick that's pledged in another tab drops off the table" {
  tab = open_tab("/")
  choose(tab, own_backup)
  other = open_tab("/")
  put_up(other, :squall, [own_pick, "Fitz Chen"])
  protect(other, own_pick, "Top 1 protected")
  other.click("Make the trade")
  expect tab.count(css(".holdings [aria-pressed=true]")) == 0
}

test "the terms outlast haggling and a call to another rival, but not the pick's leaving the table" {
  tab = open_tab("/")
  choose(tab, own_pick)
  protect(tab, own_pick, "Top 3 protected")
  put_up(tab, :squall, [])
  tab.click("Haggle for me")
  expect tab.is_enabled("Make the trade") and tab.value("Protection for {own_pick}") == "top_3"
  for _ in 0..2 { choose(tab, own_pick) }
  expect tab.value("Protection for {own_pick}") == ""
    and not said(tab).any(it => it.contains("keeps it"))
}

// Whatever a mouse can find out or reach, a keyboard can too.
import test_tabs { css, open_tab, role, wait }
import ./page_steps { choose, open_game, put_up }
import ./rules/club { rivals }
import ./rules/game { Game }
import ./rules/picks { Pick }
import ./rules/samples { first_league_without, rate, star_league, twice_traded }
import ./screens { Screen }

with test_tabs

test "the keyboard can bring up a pick's chance of going first" {
  tab = open_tab("/")
  tab.click("Picks")
  tab.focus("Strength")
  tab.press("tab")
  wait(1s)
  expect tab.has_text(role(:tooltip), "Its chance of going first is")
}

test "Tab reaches every tooltip on every screen" {
  set_time_limit(2m)
  tab = open_game(twice_traded())
  tab.click(each(Screen.all).title)
  tips = tab.count(css("[data-tip]"))
  var reached = 0
  for _ in 0..tab.count(css(".bar .gold, main :is(button:enabled, input, [tabindex='0'])")) {
    tab.press("tab")
    reached += tab.count(css("[data-tip]:focus"))
  }

  expect reached == tips
}

test "going back through a rival's assets doesn't put the focus under the toolbar" {
  set_time_limit(2m)
  tab = open_tab("/")
  tab.resize(1280, 500)
  tab.focus(css("[aria-label='You get'] button:last-child"))
  for _ in 0..7 {
    tab.press("shift+tab")
    expect not tab.bounding_box(css(":focus")).overlaps(tab.bounding_box(css(".bar")))
  }
}

test "nothing that stays in view covers the focus, on any screen" {
  set_time_limit(2m)

  // The warning about wages makes the toolbar as tall as it gets.
  var league = star_league()
  rate(edit league, 0, 95)
  tab = open_game(Game(league))
  tab.resize(each(375, 1280), 500)
  choose(tab, "Player 2")
  tab.click(each(Screen.all).title)
  stops = tab.count(css(".bar .gold, main :is(button:enabled, input, [tabindex='0'])"))
  focused = css("main :is(button:not(.to-verdict), input, [data-tip]):focus")
  for key in ["tab", "shift+tab"] {
    for _ in 0..stops {
      tab.press(key)
      if tab.count(focused) == 0 { continue }
      box = tab.bounding_box(focused)
      expect not tab.bounding_boxes(css(".bar, .to-verdict")).any(cover => cover.overlaps(box))
    }
  }
}

test "the keyboard can protect a pick and make the trade" {
  set_time_limit(2m)
  tab = open_tab("/")
  tab.resize(each(375, 1280), 500)
  put_up(tab, :squall, ["Puddleby’s Year 1 pick", "Fitz Chen"])
  tab.focus("Make the trade")
  tab.press("shift+tab")
  expect tab.is_focused("Protection for Puddleby’s Year 1 pick")
  expect not tab.bounding_box(css(":focus")).overlaps(tab.bounding_box(css(".bar")))
  for _ in 0..2 { tab.press("down") }
  expect tab.has_text(css(".terms"), "If it lands in the top 2")
  for key in ["tab", "enter"] { tab.press(key) }
  expect tab.texts(css(".holdings .protection")) == ["Pledged", "Top 2 protected"]
}

test "the focus stays on screen when the terms make the desk's answer taller than the window" {
  set_time_limit(2m)
  var league = star_league()
  for origin in rivals() {
    for year in 1..=2 { league.picks.hand_over(Pick { year, origin }, :puddleby) }
  }

  tab = open_game(Game(league))
  tab.resize(1280, 600)
  for town in ["Mizzle", "Squall", "Sopping", "Puddleby"] { choose(tab, "{town}’s Year 1 pick") }
  tab.focus(css("[aria-label='You get'] button:last-child"))
  for _ in 0..3 {
    tab.press("tab")
    box = tab.bounding_box(css("#verdict :focus"))
    expect box.y + box.height <= 600.0 and not box.overlaps(tab.bounding_box(css(".bar")))
  }
}

test "the keyboard can take players back, and keeps its place in view as the list shrinks" {
  set_time_limit(2m)
  tab = open_game(first_league_without(["Uma Park", "Enzo Silva"]))
  tab.resize(each(375, 1280), 500)
  tab.click("Squad")
  tab.focus("Release Ned Pluvia")
  for (name, key, heading) in [
    ("Uma Park", "enter", "#released-title"),
    ("Enzo Silva", "space", "#squad-title"),
  ] {
    // The table itself is the first stop.
    for _ in 0..2 { tab.press("tab") }
    expect tab.is_focused("Take back {name}")
    tab.press(key)
    expect tab.is_focused(css(heading))
    (box, bar) = (tab.bounding_box(css(":focus")), tab.bounding_box(css(".bar")))
    expect bar.y + bar.height <= box.y and box.y + box.height <= 500.0
  }

  expect tab.texts(css("#wages")) == ["£90k of £110k"]
}

import test_tabs { css, open_tab, wait }
import ../page_steps { open_game, skip_season }
import ../rules/game { Game }
import ../rules/samples { finish_year, level_league, rate }
import ../screens { Screen }

with test_tabs

fn after_two_titles() -> Game {
  var league = level_league()
  for id in 0..3 { rate(edit league, id, 99, age: 20) }
  var game = Game(league)
  for _ in 0..2 { finish_year(edit game) }
  game
}

test "a third title is celebrated as a dynasty, and goes on the wall" {
  tab = open_game(after_two_titles())
  expect tab.texts(css("#dynasty")) == ["2 of 3 titles in 5 years"]

  skip_season(tab)
  expect tab.has_text(css("dialog"), "It took you 3 years and 0 trades.")
  tab.click("See how you built it")
  expect tab.texts(css("#dynasty")) == ["Built in Year 3"]
  expect tab.texts(css(".pennants li")) == ["Year 1 Puddleby", "Year 2 Puddleby", "Year 3 Puddleby"]
  expect tab.attribute(css(".featured polyline"), "points") == "0,10 14.2,10 28.5,10"
}

fn before_third_title() -> Game {
  var game = after_two_titles()
  for _ in 0..2 {
    game.close_window()
    game.play_out_phase()
  }

  game
}

test "the celebration isn't cut short when the draft starts behind it" {
  set_time_limit(2m)
  tab = open_game(before_third_title())
  tab.set_frame_rate(4)
  for label in ["Play the final", "Picks"] { tab.click(label) }
  wait(30s)
  expect tab.count(css(".fate")) > 0 and tab.is_visible("A dynasty!")
  tab.reload()
  expect not tab.is_visible("A dynasty!")
}

test "the celebration stays until it's dismissed, on any screen of either of two tabs" {
  set_time_limit(2m)
  (one, other) = (open_game(before_third_title()), open_tab("/"))
  one.set_frame_rate(4)
  for label in ["Play the final", "Downpour"] { one.click(label) }
  [one, other][each(0, 1)].click(each(Screen.all).title)
  wait(10s)
  for tab in [one, other] {
    expect tab.is_visible("A dynasty!")
    tab.click("Keep going")
    wait(5s)
    expect not tab.is_visible("A dynasty!")
  }
}

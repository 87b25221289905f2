import json
import test_tabs { css, open_tab, wait }
import ../page_steps { open_game }
import ../rules/game { Game }
import ../rules/picks { Pick }
import ../rules/samples { rate, star_league }

with test_tabs

test "the table shows each record, and who holds each pick" {
  var league = star_league()
  league.picks.hand_over(Pick { year: 1, origin: :galeport }, :puddleby)
  league.picks.hand_over(Pick { year: 1, origin: :puddleby }, :mizzle)
  league.season.rounds.push([
    Contest { host: :galeport, guest: :puddleby, rallies: [false, true, false, false] },
  ])
  tab = open_game(Game(league))
  tab.click("Season")
  expect tab.texts(css("tbody tr:first-child > *")) == ["1 Puddleby", "1–0", "+2", "8th → Mizzle"]
  expect tab.texts(css("tbody tr:last-child > *")) == ["8 Galeport", "0–1", "−2", "1st Yours"]
  expect tab.texts(css(".results .won")) == ["Galeport 3–1"]
  expect tab.texts(css(".town, .score")) == ["Puddleby", "Galeport", "3 – 1"]
  expect tab.texts(css(".starter-right .detail")) == ["Awning 70", "Twirler 70", "Flicker 45"]
  expect tab.attribute(css(".featured polyline"), "points") == "0,10"
  expect tab.texts(css(".featured")) == ["Galeport"]
  expect tab.texts(css(".ticket strong")) == ["Galeport’s Year 1 pick"]
}

test "play stops at the deadline, with the same results whether it's watched or skipped" {
  watched = open_tab("/")
  watched.set_frame_rate(4)
  watched.click("Start the season")
  watched.click("Downpour")
  wait(30s)
  expect watched.is_visible("Play the second half") and watched.count(css(".won, .lost")) == 7

  skipped = open_tab("/", browser: "other")
  skipped.click("Start the season")
  wait(1s)
  skipped.reload()
  skipped.click("Play on")
  skipped.click("Skip to the deadline")
  expect skipped.texts(css("tbody tr")) == watched.texts(css("tbody tr"))
}

test "a pause holds the ball in the air" {
  tab = open_tab("/")
  tab.click("Start the season")
  wait(400ms)
  tab.click("Pause")
  held = tab.attribute(css(".ball"), "transform")
  wait(5s)
  expect tab.attribute(css(".ball"), "transform") == held
  tab.click("Play on")
  wait(100ms)
  expect tab.attribute(css(".ball"), "transform") != held
}

test "two tabs that play at once both stop at the deadline" {
  (one, other) = (open_tab("/"), open_tab("/"))
  for tab in [one, other] { tab.set_frame_rate(4) }
  one.click("Start the season")
  other.click("Play on")
  wait(40s)
  for tab in [one, other] {
    expect tab.is_visible("Play the second half") and tab.count(css(".won, .lost")) == 7
  }
}

test "play that another tab has stopped doesn't start again by itself" {
  set_time_limit(2m)
  (one, other) = (open_tab("/"), open_tab("/"))
  for tab in [one, other] { tab.set_frame_rate(4) }
  one.click("Start the season")
  for label in ["New league", "Start over"] { other.click(label) }
  wait(1s)
  for label in ["Start the season", "Pause"] { other.click(label) }
  wait(20s)
  expect other.count(css(".won, .lost")) == 0
}

type Elsewhere = shut_window | play_round | skip | start_over
type Changes = List<Elsewhere> where it.size <= 6

test "a press of play lasts for one phase, and each match is shown from its start" (
  changes: Changes,
) {
  set_time_limit(2m)
  var game = Game(star_league())
  game.close_window()
  tab = open_game(game)
  tab.set_frame_rate(4)
  tab.click("Play on")
  wait(2s)

  var is_same_phase = true, is_same_match = true
  for change in changes {
    match change {
      :shut_window => game.close_window()
      :play_round => game.play_round()
      :skip => game.play_out_phase()
      :start_over => game = Game(star_league())
    }

    tab.store(:local, "career", json.encode(game))
    is_same_phase = is_same_phase and game.phase() == :first_half
    is_same_match = is_same_match and change == :shut_window
    expect tab.is_visible("Pause") == is_same_phase
    if not game.next_contests().is_empty() {
      expect (tab.texts(css(".score")) != ["0 – 0"]) == is_same_match
    }
  }
}

test "a club that's over the limit is told why it can't start" {
  var league = star_league()
  rate(edit league, 0, 95)
  tab = open_game(Game(league))
  expect tab.is_disabled("Start the season")
  expect tab.has_text(css("[role=alert].over"), "You’re £2k over the wage limit.")
}

test "the game goes on when the browser can't save it" {
  tab = open_tab("/")
  tab.set_storage_full(true)
  tab.click("Start the season")
  tab.click("Skip to the deadline")
  expect tab.count(css(".won, .lost")) == 7
}

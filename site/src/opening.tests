// Steps that the page tests share.
import json
import test_tabs { BrowserTab, css, open_blank_tab, wait }
import ./rules/game { Game }

pub fn open_game(game: Game) -> BrowserTab {
  tab = open_blank_tab()
  tab.store(:local, "career", json.encode(game))
  tab.visit("/")
  tab
}

// Puts a player or a pick on the trade desk's table, or takes it off.
pub fn choose(tab: BrowserTab, name: Str) { tab.click(css(".holdings strong", text: name)) }

pub fn protect(tab: BrowserTab, pick: Str, terms: Str) { tab.type("Protection for {pick}", terms) }

pub fn release(tab: BrowserTab, name: Str) {
  for label in ["Squad", "Release {name}", "Let them go"] { tab.click(label) }
}

// Goes from the preseason to the end of the final.
pub fn skip_season(tab: BrowserTab) {
  for label in ["Start the season", "Skip to the deadline"] { tab.click(label) }
  wait(1s)
  for label in ["Play the second half", "Skip to the final", "Skip to the result"] {
    tab.click(label)
  }
}

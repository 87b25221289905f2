// Opens the page in the middle of a game.
import json
import test_tabs { BrowserTab, open_blank_tab }
import ./rules/game { Game }

pub fn open_game(game: Game) -> BrowserTab {
  tab = open_blank_tab()
  tab.store(:local, "career", json.encode(game))
  tab.visit("/")
  tab
}

// What the page tests share: ways to open the page, to act on it, and to read it back.
import json
import test_tabs { BrowserTab, css, open_blank_tab, wait }
import ./rules/club { Club }
import ./rules/game { Game }

// Opens the page in a browser that has this text as its saved career.
pub fn open_saved(saved: Str, on_a_phone: Bool = false) -> BrowserTab {
  tab = open_blank_tab()
  if on_a_phone {
    tab.add_touch_screen()
    tab.resize(375, 800)
  }

  tab.store(:local, "career", saved)
  tab.visit("/")
  tab
}

pub fn open_game(game: Game) -> BrowserTab { open_saved(json.encode(game)) }

// Puts a player or a pick on the trade desk's table, or takes it off.
pub fn choose(tab: BrowserTab, name: Str) { tab.click(css(".holdings strong", text: name)) }

// Calls a rival, and chooses these players and picks from either side.
pub fn put_up(tab: BrowserTab, rival: Club, names: [Text]) {
  tab.click(css("#call-{rival.name}"))
  for name in names { choose(tab, name) }
}

pub fn put_up_and_expect_a_deal(tab: BrowserTab, rival: Club, names: [Text]) {
  put_up(tab, rival, names)
  expect tab.texts(css(".speech")) == ["It’s a deal."]
}

pub fn protect(tab: BrowserTab, pick: Str, terms: Str) { tab.type("Protection for {pick}", terms) }

pub fn release(tab: BrowserTab, name: Str) {
  for label in ["Squad", "Release {name}", "Let them go"] { tab.click(label) }
}

// Goes from the preseason to the end of the final.
pub fn skip_season(tab: BrowserTab) {
  for label in ["Start the season", "Skip to the deadline"] { tab.click(label) }
  wait(1s)
  for label in ["Play the second half", "Skip to the final", "Skip to the result"] {
    tab.click(label)
  }
}

// The manager's strength and wages, from the top of the page.
pub fn figures(tab: BrowserTab) -> List<Text> {
  tab.texts(css("#strength, #wages")).map(text => Text(text.cut(' ').0))
}

// The names of what's on the table, with the manager's side first.
pub fn on_the_table(tab: BrowserTab) -> List<Text> {
  tab.texts(css(".holdings [aria-pressed=true] strong"))
}

// The players under "Released this window".
pub fn listed(tab: BrowserTab) -> List<Text> { tab.texts(css("#released .club-name")) }

// What an asset's card on the desk says after its name. `side` is "You give" or "You get".
pub fn card_text(tab: BrowserTab, side: Str, name: Str) -> Text {
  cards = tab.texts(css("[aria-label='{side}'] .about"))
  card = cards.first_where(it => it.starts_with("{name} ")) else panic("it isn't on that side")
  card.replace("{name} ", "")
}

// The total of the worths on these assets' cards.
pub fn worth_on_cards(tab: BrowserTab, side: Str, names: [Text]) -> Int {
  names.sum(name => {
    rest = card_text(tab, side, name).cut_text("worth ").1 else panic("no worth")
    rest.cut(' ').0.to_int() else panic("not a number")
  })
}

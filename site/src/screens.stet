// Which screen is showing.

pub table Screen | title: Str {
  desk           | "Trades"
  squad          | "Squad"
  season         | "Season"
  picks          | "Picks"
  history        | "History"
}

pub var current = Screen.desk

pub fn show(screen: Screen) {
  if screen != @current { Window.scroll_to("top") }
  @current = screen
}

// Whatever a mouse can find out or reach, a keyboard can too.
import test_tabs { BrowserTab, css, open_tab, role, wait }

with test_tabs

test "the keyboard can bring up a pick's chance of going first" {
  tab = open_tab("/")
  tab.click("Picks")
  tab.focus("Strength")
  tab.press("tab")
  wait(1s)
  expect tab.has_text(role(:tooltip), "Its chance of going first is")
}

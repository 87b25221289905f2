// Whatever a mouse can find out or reach, a keyboard can too.
import test_tabs { css, open_tab, role, wait }
import ./opening { open_game }
import ./rules/samples { twice_traded }
import ./screens { Screen }

with test_tabs

test "the keyboard can bring up a pick's chance of going first" {
  tab = open_tab("/")
  tab.click("Picks")
  tab.focus("Strength")
  tab.press("tab")
  wait(1s)
  expect tab.has_text(role(:tooltip), "Its chance of going first is")
}

test "Tab reaches every tooltip on every screen" {
  set_time_limit(2m)
  tab = open_game(twice_traded())
  tab.click(each(Screen.all).title)
  tips = tab.count(css("[data-tip]"))
  var reached = 0
  for _ in 0..tab.count(css(".bar .gold, main :is(button:enabled, input, [tabindex='0'])")) {
    tab.press("tab")
    reached += tab.count(css("[data-tip]:focus"))
  }

  expect reached == tips
}

test "going back through a rival's assets doesn't put the focus under the toolbar" {
  set_time_limit(2m)
  tab = open_tab("/")
  tab.resize(1280, 500)
  tab.focus(css("[aria-label='You get'] button:last-child"))
  for _ in 0..7 {
    tab.press("shift+tab")
    expect not tab.bounding_box(css(":focus")).overlaps(tab.bounding_box(css(".bar")))
  }
}

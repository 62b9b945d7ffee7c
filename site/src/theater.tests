import test_tabs
import ./looking { open_theater, settle, tone_at }

with test_tabs

test "the page opens on two striped fans" {
  tab = open_theater()
  expect tone_at(tab, 300.0, 400.0) == "striped" and tone_at(tab, 1700.0, 400.0) == "striped"
  expect tone_at(tab, 100.0, 1000.0) == "clear"
}

test "another pair can be chosen, even twice" {
  tab = open_theater()
  tab.click("The Fox")
  tab.click("The Fox")
  settle()
  expect tab.attribute("The Fox", "aria-pressed") == "true"
  expect tone_at(tab, 300.0, 400.0) == "striped"
}

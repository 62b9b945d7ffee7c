import test_tabs { css, open_tab }
import ./code { to_code }
import ./helpers/theater_page {
  find_a_face, open_theater, pin_by_hints, settle, solve, tone_on_face,
}
import ./helpers/tones { checkered }
import ./helpers/workshop_page { draw_line, link_code, open_empty_workshop, open_workshop }

with test_tabs

test "a friend finds the maker's drawing through a link, at the maker's angle" {
  set_time_limit(120s)
  tab = open_empty_workshop()
  tab.click("Mirror")
  tab.type("Brush", "30")
  draw_line(tab, "first", (50.0, 60.0), (50.0, 60.0))
  before = tab.texts(css("figcaption"))
  tab.click("New pivot and angles")
  expect tab.texts(css("figcaption")) != before

  friend = open_tab("/#{link_code(tab)}", browser: "friend")
  friend.set_frame_rate(2)
  pin_by_hints(friend)
  find_a_face(friend)
  expect friend.attribute("A friend's pair", "aria-pressed") == "true"
  expect [-35.0, 35.0].map(x => tone_on_face(friend, x, -25.0)) == ["dark", "striped"]
  expect tab.texts(css("figcaption"))[1] == "The fans, overlaid at {friend.texts(css("#angle"))[0]}"
}

test "the playbill lists the maker's pair once, however often it's tried" {
  set_time_limit(120s)
  tab = open_workshop()
  tab.click("Try it on the stage")
  tab.click("Make your own")
  tab.type("Stripe spacing", "10")
  tab.click("Try it on the stage")
  expect tab.count(css(".playbill button")) == 5
  expect tab.attribute("Your pair", "aria-pressed") == "true"
}

test "a second friend's pair takes the place of the first, and isn't solved with it" {
  set_time_limit(120s)
  tab = open_theater(address: "/#{to_code(checkered(8, 7))}")
  solve(tab)
  expect tab.is_visible("A friend's pair (solved)")
  tab.visit("/#{to_code(checkered(10, 8))}")
  settle()
  expect tab.texts(css(".playbill button"))
    == ["The Player", "The Fox", "The Demon", "The Fool", "A friend's pair"]
  expect tab.attribute("A friend's pair", "aria-pressed") == "true"
  expect tab.texts(css(".cue h2")) == ["Find the pivot"]
}

test "a broken link says so, and opens the first pair" {
  set_time_limit(120s)
  tab = open_theater(address: "/#1.8.55.AAAA")
  expect tab.has_text(css(".toast"), "That link has no fans in it.")
  expect tab.attribute("The Player", "aria-pressed") == "true"
}

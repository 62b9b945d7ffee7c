import test_tabs { role }
import ./helpers/theater_page { settle, tone_of }
import ./helpers/workshop_page { draw_line, open_empty_workshop }

with test_tabs

test "each preview shows its own drawing, the right way round" {
  set_time_limit(120s)
  tab = open_empty_workshop()
  tab.click("Mirror")
  tab.type("Brush", "30")
  draw_line(tab, "second", (50.0, 60.0), (50.0, 60.0))
  settle()
  (first, second) =
    (role(:img, "The first face in the fans"), role(:img, "The second face in the fans"))
  expect tone_of(tab, second, 200.0, 240.0) == "dark"
  expect tone_of(tab, second, 480.0, 240.0) == "striped"
  expect tone_of(tab, first, 200.0, 240.0) == "striped"
}

import test_tabs { css }
import ./assembling { Kit }
import ./looking { settle }
import ./making { open_workshop }
import ./masks { sample_design }
import ./outlines { outlines_of }

with test_tabs

test "the sheet downloads, and prints alone at its true size" {
  set_time_limit(120s)
  tab = open_workshop()
  tab.click("Print on film")
  settle()
  expect tab.count(css("dialog .alert")) == 0
  tab.click("Download SVG")
  (svg, outlines) = (tab.downloads()[0].text(), outlines_of(sample_design()))
  (front, some(back)) = svg.cut_text(`id="back"`) else panic("the sheet has a back fan")
  expect front.contains(`xmlns="http://www.w3.org/2000/svg"`)
  expect front.contains(outlines.front) and back.contains(outlines.back)

  pivot = sample_design().secret().pivot
  to_pivot = "translate({pivot.x} {pivot.y})"
  expect tab.attribute(css("#back .stripes"), "transform") == "{to_pivot} scale(0.1)"
  expect tab.attribute(css("#back .target"), "transform") == "{to_pivot} scale(0.01)"
  expect tab.attribute(css(".rim-mark", text: "1"), "transform") == "{to_pivot} rotate(-15)"
  expect tab.attribute(css(".rim-mark", text: "2"), "transform") == "{to_pivot} rotate(19)"

  tab.set_printing(true)
  box = tab.bounding_box(css("#sheet"))
  expect [box.width, box.height].map(pixels => (pixels * 25.4 / 96.0).round()) == [188.0, 256.0]
  expect not tab.is_visible("Download SVG") and not tab.is_visible(css("h1"))
}

test "the downloaded sheet shows both faces when it's laid by its own marks" {
  set_time_limit(120s)
  tab = open_workshop()
  tab.click("Print on film")
  settle()
  tab.click("Download SVG")
  Kit([tab.downloads()[0].text()]).expect_faces(sample_design())
}

test "the maker is warned again before printing" {
  set_time_limit(120s)
  tab = open_workshop()
  tab.type("Stripe spacing", "16")
  tab.click("Print on film")
  expect tab.has_text(css("dialog .alert"), "Some of the first face is too fine")
}

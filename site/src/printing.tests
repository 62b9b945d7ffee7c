import test_tabs { BrowserTab, css, in_row, role }
import ./code { to_code }
import ./face { Face }
import ./helpers/kit { Kit }
import ./helpers/print_dialog { download_small, draft_tag, print_warning, read_tag }
import ./helpers/theater_page { open_theater, settle, solve, tone_on_face }
import ./helpers/workshop_page { color_on_pad, draw_line, link, open_workshop }
import ./masks { Act, sample_design }
import ./outlines { outlines_of }

with test_tabs

fn small_kit(tab: BrowserTab) -> Kit { Kit([download_small(tab)], 1.0) }

test "the sheet downloads, and prints alone at its true size" {
  set_time_limit(120s)
  tab = open_workshop()
  tab.click("Print on film")
  (svg, outlines) = (download_small(tab), outlines_of(sample_design()))
  expect tab.count(css("dialog .alert")) == 0
  (front, some(back)) = svg.cut_text(`id="back"`) else panic("the sheet has a back fan")
  expect front.contains(`xmlns="http://www.w3.org/2000/svg"`)
  expect front.contains(outlines.front) and back.contains(outlines.back)

  pivot = sample_design().secret().pivot
  to_pivot = "translate({pivot.x} {pivot.y})"
  expect tab.attribute(css("#back .stripes"), "transform") == "{to_pivot} scale(0.1)"
  expect tab.attribute(css("#back .target"), "transform") == "{to_pivot} scale(0.01)"
  expect tab.attribute(css(".rim-mark", text: "1"), "transform") == "{to_pivot} rotate(-15)"
  expect tab.attribute(css(".rim-mark", text: "2"), "transform") == "{to_pivot} rotate(19)"

  tab.set_printing(true)
  box = tab.bounding_box(css("#sheet-both"))
  expect [box.width, box.height].map(pixels => (pixels * 25.4 / 96.0).round()) == [188.0, 256.0]
  expect not tab.is_visible("Download SVG") and not tab.is_visible(css("h1"))
}

test "the downloaded sheet shows both faces when it's laid by its own marks" {
  set_time_limit(120s)
  tab = open_workshop()
  tab.click("Print on film")
  small_kit(tab).expect_faces(sample_design())
}

test "large is two sheets, which download by name and show the same faces at the same angles" {
  set_time_limit(120s)
  tab = open_workshop()
  tab.click("Print on film")
  settle()
  expect tab.attribute("Small", "aria-pressed") == "true" and tab.count(css(".sheet svg")) == 1
  tab.click("Large")
  expect ["front", "back"].all(name => tab.is_visible(role(:img, "The {name} fan's sheet")))
  tab.click("Download SVGs")
  files = tab.downloads()
  expect files.map(file => file.name) == ["face-in-the-fans-front.svg", "face-in-the-fans-back.svg"]
  expect files[0].text().contains(outlines_of(sample_design()).front)

  kit = Kit(files.map(file => file.text()), 1.5)
  expect ["1", "2"].map(mark => kit.turn_to_mark(mark).round_to(3)) == [-15.0, 19.0]
  kit.expect_faces(sample_design())

  tab.set_printing(true)
  for box in tab.bounding_boxes(css(".sheet svg")) {
    expect [box.width, box.height].map(pixels => (pixels * 25.4 / 96.0).round()) == [188.0, 256.0]
  }
}

test "the dialog gives the face's width, the spacing and the pin error, as they're printed" {
  set_time_limit(120s)
  tab = open_workshop()
  for (spacing, small, large) in [
    ("8", "68 mm, 0.8 mm, 0.2 mm", "102 mm, 1.2 mm, 0.3 mm"),
    ("6", "68 mm, 0.6 mm, 0.15 mm", "102 mm, 0.9 mm, 0.22 mm"),
    ("10", "68 mm, 1 mm, 0.25 mm", "102 mm, 1.5 mm, 0.37 mm"),
  ] {
    tab.type("Stripe spacing", spacing)
    tab.click("Print on film")
    expect tab.texts(css("dialog dd")).join(", ") == small
    tab.click("Large")
    expect tab.texts(css("dialog dd")).join(", ") == large
    tab.click("Close")
  }
}

test "the tag stays the same until the drawing, the pivot or the size changes" {
  set_time_limit(120s)
  tab = open_workshop()
  var tags: List<Text> = [draft_tag(tab, "Small")]
  expect draft_tag(tab, "Small") == tags[0]
  draw_line(tab, "second", (85.0, 20.0), (85.0, 20.0))
  tags.push(draft_tag(tab, "Small"))
  tab.click("New pivot and angles")
  tags.push(draft_tag(tab, "Small"))
  tags.push(draft_tag(tab, "Large"))
  expect Set.of(tags).size == 4
}

test "the size is no part of the design" {
  set_time_limit(120s)
  tab = open_workshop()
  before = link(tab)
  tab.click("Print on film")
  tab.click("Large")
  tab.click("Close")
  expect tab.is_disabled("Undo") and tab.stored(:unsent, "design") is none
  expect link(tab) == before
  tab.click("Print on film")
  expect tab.attribute("Small", "aria-pressed") == "true"
}

test "a mask can be printed only while both its faces are found, and its sheet names them" {
  set_time_limit(120s)
  tab = open_theater()
  solve(tab)
  tab.click("Print this pair")
  kit = small_kit(tab)
  expect tab.texts(css(".sheet text", showing: "Face"))
    == ["Face 1: Comedy, 17° left", "Face 2: Tragedy, 14° right"]
  kit.expect_faces(Act.player.design(), names: ("Comedy", "Tragedy"))
  tab.click("Close")

  tab.click("The Fox")
  expect not tab.is_visible("Print this pair")
  tab.click("The Player (solved)")
  expect tab.is_visible("Print this pair")
  tab.click("Start over")
  expect not tab.is_visible("Print this pair")
}

// Tries them with the focus on a button, and again after a click on something that can't take it.
fn press_keys_in_dialog(tab: BrowserTab) {
  for target in ["Large", css("dialog h2"), css(".sheet:first-child")] {
    tab.click(target)
    for key in ["left", "left", "up", "shift+left", "right", "down", "ctrl+z"] { tab.press(key) }
  }

  tab.press("escape")
  expect tab.count(css("dialog")) == 0
  settle()
}

test "printing, and keys pressed in the dialog, leave the stage and the drawing as they were" {
  set_time_limit(120s)
  tab = open_workshop()
  draw_line(tab, "first", (85.0, 20.0), (85.0, 20.0))
  saved = tab.stored(:unsent, "design")
  tab.click("Print on film")
  press_keys_in_dialog(tab)

  tab.click("Find the faces")
  solve(tab)
  tab.click("Print this pair")
  press_keys_in_dialog(tab)
  expect tab.texts(css(".cue h2, #angle")) == ["Tragedy", "14° right"]
  expect tone_on_face(tab, 0.0, 58.0) == "dark"
  tab.click("Make your own")
  expect color_on_pad(tab, "first", 85.0, 20.0) == "ink" and tab.stored(:unsent, "design") == saved
}

test "a friend's pair prints, with its warning at both sizes" {
  set_time_limit(120s)
  first = Face.inked_where((x, y) => x < 60 or (120 <= x < 122 and 50 <= y < 120))
  gift = Design { first, second: Face.inked_where((_, y) => y < 85), seed: 7 }
  tab = open_theater(address: "/#{to_code(gift)}")
  solve(tab)
  tab.click("Print this pair")
  small_kit(tab).expect_faces(gift)
  for size in ["Large", "Small"] {
    tab.click(size)
    expect tab.texts(css("dialog .alert")) == [print_warning("first")]
    expect tab.is_enabled("Print")
  }
}

test "a link that's opened under the dialog doesn't have its answer given away" {
  set_time_limit(120s)
  tab = open_theater()
  solve(tab)
  tab.click("Print this pair")
  tab.visit("/#{to_code(sample_design())}")
  settle()
  expect tab.count(css("dialog")) == 0 and tab.is_visible("The Player (solved)")
  solve(tab)
  expect tab.count(css("dialog")) == 0
}

test "the stage prints the pair that's on it, though the drawing has changed since" {
  set_time_limit(120s)
  tab = open_workshop()
  tab.click("Try it on the stage")
  solve(tab)
  tab.click("Make your own")
  tab.click(in_row("The first face", "Invert"))
  tab.click("Print on film")
  sample = sample_design()
  small_kit(tab).expect_faces(Design { ..sample, first: sample.first.inverted() })
  new_tag = read_tag(tab)

  tab.click("Find the faces")
  tab.click("Print this pair")
  small_kit(tab).expect_faces(sample)
  expect read_tag(tab) != new_tag
}

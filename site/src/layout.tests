// How both rooms fit each size of screen. A finger on the stage moves a fan, so on a touch screen
// the page has to scroll elsewhere.
import test_tabs { BrowserTab, css, in_row, open_blank_tab }
import ./helpers/kept_detail { draw_whisker, expect_kept, open_sample }
import ./helpers/theater_page { open_theater, screen, settle }
import ./helpers/workshop_page { bold_note, notes, open_workshop, warning }

with test_tabs

fn open_touch_screen(width: Int, height: Int) -> BrowserTab {
  tab = open_blank_tab()
  tab.add_touch_screen()
  tab.resize(width, height)
  tab.visit("/")
  tab.set_frame_rate(2)
  settle()
  tab
}

fn top_of(tab: BrowserTab, target: Str) -> F64 { tab.bounding_box(target).y }

fn is_in_view(tab: BrowserTab, target: Str, height: Int) -> Bool {
  box = tab.bounding_box(target)
  0.0 <= box.y and box.y + box.height <= F64(height)
}

// The places are measured from the window's top left corner.
fn swipe(tab: BrowserTab, x: F64, from: F64, to: F64) {
  page = css("html")
  scrolled = -top_of(tab, page)
  tab.finger_down(page, x, from + scrolled)
  tab.finger_move(page, x, to + scrolled)
  tab.finger_up()
}

fn shows_the_game(tab: BrowserTab, height: Int) -> Bool {
  [css(".proscenium"), css(".cue"), css(".heat")].all(target => is_in_view(tab, target, height))
}

fn expect_inside_note(tab: BrowserTab, button: Str) {
  (note, box) = (tab.bounding_box(css(".easel:first-child .verdict")), tab.bounding_box(button))
  expect note.x <= box.x and box.x + box.width <= note.x + note.width
  expect note.y <= box.y and box.y + box.height <= note.y + note.height
  expect not tab.overflows_horizontally(button) and not tab.overflows_horizontally(css("html"))
}

test "on a phone held sideways, the stage is all in view, and swipes reach the hints and come back" {
  set_time_limit(120s)
  (width, height) = each((844, 340), (844, 390), (667, 320))
  tab = open_touch_screen(width, height)
  tab.scroll_by(css("h1"), 0.0, top_of(tab, css(".proscenium")) - 6.0)
  expect shows_the_game(tab, height) and not tab.overflows_horizontally(css("html"))

  before = top_of(tab, css(".proscenium"))
  tab.finger_down(screen(), 1500.0, 800.0)
  tab.finger_move(screen(), 900.0, 500.0)
  tab.finger_up()
  settle()
  expect top_of(tab, css(".proscenium")) == before
  expect top_of(tab, css(".frame-front .pin")) < top_of(tab, css(".frame-back .medallion"))

  for inside in [5.0, 45.0] {
    x = F64(width) - inside
    for _ in 0..2 { swipe(tab, x, 300.0, 20.0) }
    expect is_in_view(tab, "Mark the pivot", height) and is_in_view(tab, "Start over", height)
    for _ in 0..3 { swipe(tab, x, 20.0, 300.0) }
    expect top_of(tab, css("html")) == 0.0
  }
}

test "an upright phone has the cue under the stage, and a laptop has it beside" {
  set_time_limit(120s)
  (width, expected) = each((390, [12, 366, 357, 12]), (1280, [24, 936, 571, 984]))
  tab = open_touch_screen(width, 800)
  (stage, cue) = (tab.bounding_box(css(".proscenium")), tab.bounding_box(css(".cue")))
  expect [stage.x, stage.width, stage.height, cue.x].map(it => it.round().to_int_clamped())
    == expected
}

// The sizes lie on both sides of each width at which the layout changes.
test "any screen has a strip to swipe on, and a sideways one shows the whole game at once" {
  set_time_limit(120s)
  tab = open_touch_screen(1280, 800)
  for width in [360, 568, 639, 640, 667, 800, 927, 928, 1024, 1400, 2560] {
    for height in [320, 350, 400, 500, 666, 926, 1200] {
      tab.resize(width, height)
      boxes = tab.bounding_boxes(css(".proscenium, .cue, .heat"))
      stage = boxes[0]
      beside = max(stage.x, F64(width) - stage.x - stage.width)
      expect beside >= 40.0 or F64(height) - stage.height >= 80.0
      expect not tab.overflows_horizontally(css("html"))
      if width >= 667 and width > height {
        expect boxes.all(one => boxes.all(other => one.y + one.height - other.y <= F64(height)))
        expect tab.bounding_box(screen()).width.is_near(stage.width, 1.0)
      }
    }
  }
}

test "both rooms fit a phone" {
  set_time_limit(120s)
  tab = open_theater()
  tab.resize(360, 740)
  expect not tab.overflows_horizontally(css("html"))
  tab.click("Make your own")
  expect not tab.overflows_horizontally(css("html"))
}

test "the two faces' titles and buttons are laid out alike, however wide the window is" {
  set_time_limit(120s)
  tab = open_workshop()
  for width in [320, 360, 390, 420, 511, 512, 800, 1280] {
    tab.resize(width, 800)
    [first, second] = ["The first face", "The second face"].map(title => {
      top = tab.bounding_box(css("h2", text: title)).y
      buttons = ["Clear", "Invert", "Carve a mask"][..]
      buttons.map(button => (tab.bounding_box(in_row(title, button)).y - top).round())
    }) else panic("there are two faces")

    expect first == second
  }
}

test "all three buttons fit the note on a phone, and work by keyboard" {
  set_time_limit(120s)
  tab = open_sample()
  tab.resize(390, 1400)
  draw_whisker(tab)
  for button in ["Thicken", "Keep"] { expect_inside_note(tab, button) }
  tab.focus(css(".easel:first-child .keys"))
  for key in ["tab", "tab", "enter"] { tab.press(key) }
  expect_kept(tab)
  expect_inside_note(tab, "Show it again")
  expect tab.is_focused("Show it again")
  tab.press("space")
  expect notes(tab) == [warning(), bold_note] and tab.is_focused("Keep")
  for key in ["shift+tab", "enter"] { tab.press(key) }
  expect notes(tab) == [bold_note, bold_note]
}

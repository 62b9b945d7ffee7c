// Helpers with which page tests use the print dialog.
import test_tabs { BrowserTab, css }
import ./theater_page { settle }

pub fn print_warning(name: Str) -> Text {
  "Some of the {name} face is too fine for the stripes, and may be lost."
}

// Opens the dialog, sees that it warns alike at both sizes, and closes it.
pub fn print_warnings(tab: BrowserTab, button: Str = "Print on film") -> List<Text> {
  tab.click(button)
  warnings = tab.texts(css("dialog .alert"))
  tab.click("Large")
  expect tab.texts(css("dialog .alert")) == warnings
  tab.click("Close")
  warnings
}

// The dialog has to be open, at Small.
pub fn download_small(tab: BrowserTab) -> Text {
  settle()
  tab.click("Download SVG")
  tab.downloads().last()?.text() else panic("a sheet was downloaded")
}

// Reads the tag from both fans, and closes the dialog.
pub fn read_tag(tab: BrowserTab) -> Text {
  settle()
  [front, back] = tab.texts(css(".tag")) else panic("each fan has a tag")
  expect front == back
  tab.click("Close")
  front
}

pub fn draft_tag(tab: BrowserTab, size: Str) -> Text {
  tab.click("Print on film")
  tab.click(size)
  read_tag(tab)
}

// Reading and working a competition's screen.
import test_tabs { BrowserTab, css, role }

// Each of the card's lines, with a bar between its cells.
pub fn card_rows(tab: BrowserTab) -> List<Text> {
  cells = tab.texts(css("#card td:not(:first-child)"))
  (places, names) = (tab.texts(css("#card .place")), tab.texts(css("#card .name")))
  var rows = List<Text>()
  for i, row in cells.chunks(cells.size / names.size) {
    rows.push("{places[i]} {names[i]}|{row.join("|")}")
  }

  rows
}

// Who is called, and then who is up next. The panel has a club after the name.
pub fn call_order(tab: BrowserTab) -> List<Text> {
  if tab.count(css(".tries")) == 0 { return [] }
  [Text(tab.texts(css(".news h2"))[0].cut(' ').0)] + tab.texts(css(".queue .who"))
}

// The heading of a signed-in athlete's own panel, or "" if there's no panel.
pub fn own_message(tab: BrowserTab) -> Text { tab.texts(css(".own h2")).join("") }

// Opens the dialog in which the official passes or retires for an athlete.
pub fn open_athlete(tab: BrowserTab, name: Str) {
  tab.click(css(".toolbar .end"))
  tab.click(role(:menuitem, name))
}

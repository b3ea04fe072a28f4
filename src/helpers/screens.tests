// Reading a competition's screen.
import test_tabs { BrowserTab, css }

// Each of the card's lines, with a bar between its cells.
pub fn card_rows(tab: BrowserTab) -> List<Text> {
  cells = tab.texts(css("#card td:not(:first-child)"))
  (places, names) = (tab.texts(css("#card .place")), tab.texts(css("#card .name")))
  var rows = List<Text>()
  for i, row in cells.chunks(cells.size / names.size) {
    rows.push("{places[i]} {names[i]}|{row.join("|")}")
  }

  rows
}

// Who is called, and then who is up next. The panel has a club after the name.
pub fn call_order(tab: BrowserTab) -> List<Text> {
  if tab.count(css(".tries")) == 0 { return [] }
  [Text(tab.texts(css(".news h2"))[0].cut(' ').0)] + tab.texts(css(".queue .who"))
}

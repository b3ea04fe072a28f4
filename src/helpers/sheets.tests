// Reading a results sheet.
import csv
import server/scenarios { TestClient }
import ../sheet

// The file's rows, as a spreadsheet reads them.
pub fn read_back(file: Str) -> List<List<Text>> {
  text = file.strip_prefix("\u{feff}") else panic("a spreadsheet needs the mark for accents")
  csv.rows(text, ',') catch e { panic("it isn't CSV: {e}") }
}

// Each row, with commas between its cells.
pub fn sheet_for(client: TestClient, id: Str) -> List<Text> {
  read_back(client.send(Server.sheet.download(id))).map(cells => cells.join(","))
}

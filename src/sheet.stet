// The results sheet of a competition that's over, as a CSV file. It's made from the board, so it
// says what the screen does.
import calls
import csv
import server/backend { User }
import server/http
import server/members { Members }
import ../share/heights { metres }
import ./access
import ./board { Board }
import ./lines { Line }
import ./people
import ./state { State, database }

// A query that takes `db` can't look up an account.
export query download(user: User?, request: http.Request, id: Text) -> Text by anyone {
  accounts = database.members()
  database.read(request, db => as_csv(rows(db, accounts.value, user, id)))
}

// The headings, and then a row for each athlete.
pub fn rows(db: State, accounts: Members, user: User?, id: Text) -> List<List<Text>> {
  shown = board.get(user, db, id)
  if shown.stage is not :finished {
    fail calls.invalid("The competition isn't over, so there are no results to download.")
  }

  var found: List<List<Text>> = [headings(shown)]
  for line in shown.lines {
    account_id = access.athlete(db, id, line.id).account_id
    found.push(row(line, people.email_for(user, accounts, account_id)))
  }

  found
}

// Once it's over, the board's columns are just the heights that the bar stood at.
fn headings(shown: Board) -> List<Text> {
  var cells: List<Text> = ["Place", "Name", "Club", "Email", "Result"]
  cells.append(shown.columns.map(metres))
  cells.append(["Misses at best", "Misses up to it"])
  for i, height in shown.rounds { cells.push("Round {i + 1} at {metres(height)}") }
  cells
}

fn row(line: Line, email: Text) -> List<Text> {
  result = line.result.map(metres) else "NM"
  [number(line.place), as_words(line.name), as_words(line.club), email, result]
    + line.cells
    + [number(line.misses_at_best), number(line.misses_up_to_best)]
    + line.round_cells
}

const padding = ascii_set(" \t\r\n\u{0}")

// The writer marks a formula, but not one behind spaces or nulls, which a spreadsheet may drop.
fn as_words(typed: Str) -> Text {
  is_padded = typed.bytes.first() is some(' ' | 0)
  is_formula = typed.bytes.get(typed.bytes.skip(0, padding)) is some('=' | '+' | '-' | '@')
  if is_padded and is_formula { "'{typed}" } else { typed }
}

fn number(count: Int?) -> Text {
  if count is some(known) { "{known}" } else { "" }
}

// Without this mark at the start, Excel garbles accents.
const byte_order_mark = "\u{feff}"

fn as_csv(table: [List<Text>]) -> Text {
  var writer = csv.Writer.for_people(',', [:general, :words, :words])
  for cells in table { writer.write_row(cells) }
  "{byte_order_mark}{writer.take_text()}"
}

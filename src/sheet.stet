// The results sheet of a competition that's over, as a CSV file. It's made from the board, so it
// says what the screen does.
import calls
import csv
import server/backend { User }
import server/http
import server/members { Members }
import ../share/heights { metres }
import ./access
import ./board { Board }
import ./lines { Line }
import ./people
import ./state { State, database }

// Without this mark at the start, Excel garbles accents.
const byte_order_mark = "\u{feff}"

// A query that takes `db` can't look up an account.
export query download(user: User?, request: http.Request, id: Text) -> Text by anyone {
  accounts = database.members()
  text = database.read(request, db => as_csv(rows(db, accounts.value, user, id)))
  "{byte_order_mark}{text}"
}

// The headings, and then a row for each athlete.
pub fn rows(db: State, accounts: Members, user: User?, id: Text) -> List<List<Text>> {
  claim succeeds
    == (db.competitions.has(id) and db.card_of(id).bar is not none and db.card_of(id).is_over())
  claim if succeeds {
    board.get(user, db, id) returns shown
      and result.size == 1 + db.start_list(id).size
      and result.size == 1 + shown.lines.size
      and every i, line in shown.lines { tells(result[i + 1], line) }
  }

  claim if succeeds {
    every cells in result { cells.size == result[0].size and cells.size > 0 }
  }

  shown = board.get(user, db, id)
  if shown.stage is not :finished {
    fail calls.invalid("The competition isn't over, so there are no results to download.")
  }

  var found: List<List<Text>> = [headings(shown)]
  found.append(shown.lines.map(line => {
    row(line, people.email_for(user, accounts, db.athletes.get((id, line.id))?.account_id))
  }))

  found
}

// Whether the row has this line's place, result and marks.
spec fn tells(cells: [Text], line: Line) -> Bool {
  counts_at = 5 + line.cells.size
  cells.size == counts_at + 2 + line.round_cells.size
    and cells[0] == (if line.place is some(place) { "{place}" } else { "" })
    and (cells[1] == line.name or cells[1] == "'{line.name}")
    and cells[4] == (if line.result is some(height) { metres(height) } else { "NM" })
    and cells[5..counts_at] == line.cells
    and cells[counts_at + 2..] == line.round_cells
}

// Once it's over, the board's columns are just the heights that the bar stood at.
fn headings(shown: Board) -> List<Text> {
  claim result.size == 7 + shown.columns.size + shown.rounds.size

  var cells: List<Text> = ["Place", "Name", "Club", "Email", "Result"]
  cells.append(shown.columns.map(metres))
  cells.append(["Misses at best", "Misses up to it"])
  for i, height in shown.rounds { cells.push("Round {i + 1} at {metres(height)}") }
  cells
}

fn row(line: Line, email: Text) -> List<Text> {
  claim tells(result, line)

  height = line.result.map(metres) else "NM"
  [number(line.place), as_words(line.name), as_words(line.club), email, height]
    + line.cells
    + [number(line.misses_at_best), number(line.misses_up_to_best)]
    + line.round_cells
}

const padding = ascii_set(" \t\r\n\u{0}")

// The writer marks a formula, but not one behind spaces or nulls, which a spreadsheet may drop.
fn as_words(typed: Str) -> Text {
  is_padded = typed.bytes.first() is some(' ' | 0)
  is_formula = typed.bytes.get(typed.bytes.skip(0, padding)) is some('=' | '+' | '-' | '@')
  if is_padded and is_formula { "'{typed}" } else { typed }
}

fn number(count: Int?) -> Text {
  if count is some(known) { "{known}" } else { "" }
}

fn as_csv(table: [List<Text>]) -> Text {
  proved require every cells in table { cells.size > 0 }
  claim csv.is_formula_free(result)
  claim csv.is_written_table(result, table, ',', true)

  var writer = csv.Writer.for_people(',', [:general, :words, :words])
  for done, cells in table {
    invariant csv.is_written_table(writer.pending_text(), table[..done], ',', true)

    spec before = writer.pending_text()
    writer.write_row(cells)
    proof csv.written_table_grows(writer.pending_text(), before, table, done, writer)
  }

  writer.take_text()
}

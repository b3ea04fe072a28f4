// The card itself: a line for each athlete, and a column for each height.
import browser
import icons { Icon }
import extra/data_table
import ../../share/heights { Height, metres }
import ../../share/tries { tries_allowed }
import ../../share/words
import ../../src/board { Board }
import ../../src/lines { Line }
import ../../src/sheet
import ./phase { phase_of }

// About how wide a height's column is on a phone.
const column_pixels = 46

// Past the end of any card, which is where a jump-off's latest round is.
const far_right = 10_000_000

pub view CardTable(board: Board) {
  var query = data_table.Query { page_size: 100 }  // more than a start list holds
  live columns = columns_for(board)
  live table =
    data_table.table(board.lines, line => line.id, @columns, @query, on.query: @query = value)

  // On a narrow screen, the latest heights are the ones worth seeing first.
  task show_latest_heights {
    restart on (board.bar, phase_of(board))

    await next_draw()
    if phase_of(board) is :jump_off(_) { return Window.scroll("card", far_right, 0) }
    column = board.columns.find_where(height => height == board.bar) else return
    Window.scroll("card", (column - 1) * column_pixels, 0)
  }

  <section class="the-card">
    <header>
      <h2>"The card"</h2>
      if board.stage is :finished {
        <button class="download" on.click={await download_results(board.id)}>
          <Icon name={icons.download}/>"Download results"
        </button>
      }
    </header>
    <data_table.Table
      table={@table}
      id="card"
      label="The card"
      empty="Nobody has entered yet."
      cards={false}
      class="pin-first"
    >
      view header(index, column) {
        if round_of(column.field) is some(round) {
          <th scope="col" class={column.cell_class}>
            <small>"Round {round}"</small> " {column.label}"
          </th>
        } else {
          <data_table.Header table={@table} index={index} column={column}/>
        }
      }
      view cell(line, field) {
        match field {
          "place" => <Athlete line={line} board={board}/>
          "best" => <strong>{line.best.map(metres) else ""}</strong>
          "start_order" => <span class="muted">"{line.start_order}"</span>
          "misses_at_best" | "misses_up_to_best" => <Count line={line} field={field} board={board}/>
          else => if round_of(field) is some(round) {
            <Marks marks={line.round_cells.get(round - 1) else ""} counts={true}/>
          } else if board.columns.find_where(height => metres(height) == field) is some(column) {
            <Marks
              marks={line.cells.get(column) else ""}
              counts={board.columns[column] <= (line.best else 0)}
            />
          }
        }
      }
    </data_table.Table>
    <p class="legend">
      <span><Marks marks="O" counts={true}/>"cleared"</span>
      <span><Marks marks="X" counts={true}/>"missed"</span>
      <span>
        <Marks marks="X" counts={false}/>"missed above their best, so it doesn't affect their place"
      </span>
      <span><Marks marks="–" counts={true}/>"passed"</span>
      <span><Marks marks="r" counts={true}/>"retired"</span>
      <span><mark>"1"</mark>"separates equal heights"</span>
      if phase_of(board) is :jump_off(_) {
        <span>"In the jump-off, a try counts once its round is finished."</span>
      }
    </p>
  </section>
}

// This isn't a link, so that a refusal is shown on the screen and saves no file.
fn download_results(take id: Text) {
  text = await Server.sheet.download(id)
  Files.download(File([text], "results.csv", type: "text/csv"))
}

fn columns_for(board: Board) -> List<data_table.Column> {
  var columns: List<data_table.Column> = [
    data_table.column("place", "Athlete"),
    data_table.column("start_order", "Order", cell_class: "figure"),
  ]
  for height in board.columns {
    cell_class: HtmlName = if height == board.bar
        and board.stage is :live
        and phase_of(board) is :main {
      "height at-bar"
    } else {
      "height"
    }

    columns.push(
      data_table.column(metres(height), metres(height), cell_class: cell_class, has_data: false)
    )
  }

  columns.push(data_table.column("best", "Best", sortable: false, cell_class: "figure"))
  columns.push(
    data_table.column("misses_at_best", "Misses at best", sortable: false, cell_class: "figure")
  )
  columns.push(
    data_table.column("misses_up_to_best", "Misses up to it", sortable: false, cell_class: "figure")
  )
  for i, height in board.rounds {
    is_under_way = phase_of(board) == :jump_off(i + 1) and board.stage is :live
    cell_class: HtmlName = if is_under_way { "height round at-bar" } else { "height round" }
    columns.push(
      data_table.column("round {i + 1}", metres(height), cell_class: cell_class, has_data: false)
    )
  }

  columns
}

// Two rounds can be at one height, so their columns go by number.
fn round_of(field: Str) -> Int? { (try field.strip_prefix("round ")).to_int() }

view Athlete(line: Line, board: Board) {
  <div
    class="athlete"
    class.is-called={line.id == board.calls.first()?.turn.athlete_id}
    class.has-left={board.stage is :live and line.status is :out | :retired}
  >
    <Place line={line}/>
    <div>
      <bdi class="name">{line.name}</bdi>
      if board.viewer.athlete_id == line.id { <span class="badge">"You"</span> }
      <small>
        if line.best is some(best) { <span class="narrow-only best">{metres(best)}</span> }
        <span class="note">{note(line, board)}</span>
      </small>
    </div>
  </div>
}

pub view Place(line: Line) {
  if line.place is some(place) {
    <span class="place place-{place}">
      if line.shares_place { "={place}" } else { "{place}" }
    </span>
  } else {
    <span class="place" aria-label="No place">"–"</span>
  }
}

fn note(line: Line, board: Board) -> Text {
  state: Text = match (board.stage, line.status) {
    (:finished, _) if line.best is none => "No height"
    (:live, :out) => "Out"
    (:live, :retired) => "Retired"
    (:live, _) if line.tries_left < tries_allowed and not line.is_in_jump_off =>
      "{line.tries_left.with_noun("try", "tries")} left"
    else => ""
  }

  [state, words.isolated(line.club)].filter(part => not part.is_blank()).join(" · ")
}

// A count is marked when it's what separates the athlete from a neighbour.
view Count(line: Line, field: Str, board: Board) {
  live decides = board.tiebreaks.any(
    it => it.test?.name == field and (it.ahead_id == line.id or it.behind_id == line.id)
  )

  count = (if field == "misses_at_best" { line.misses_at_best } else { line.misses_up_to_best })
    else return

  if @decides { <mark>"{count}"</mark> } else { "{count}" }
}

pub view Marks(marks: Str, counts: Bool) {
  <span class="marks">
    for i, mark in marks.chars.list() key i {
      <span class.cleared={mark == 'O'} class.missed={mark == 'X' and counts}>"{mark}"</span>
    }
  </span>
}

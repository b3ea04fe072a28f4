// The card itself: a line for each athlete, and a column for each height.
import browser
import icons { Icon }
import extra/data_table
import ../../share/heights { Height, metres }
import ../../share/tries { tries_allowed }
import ../../share/words
import ../../src/board { Board }
import ../../src/lines { Line }
import ../../src/ranking { Test }
import ../../src/sheet
import ./phase { phase_of }

// About how wide a height's column is on a phone.
const column_pixels = 46

// Past the end of any card, which is where a jump-off's latest round is.
const far_right = 10_000_000

// A height's `index` is into a line's cells, and a round's `number` counts from 1.
type Column =
  | athlete
  | start_order
  | height(index: Int, height: Height)
  | best
  | misses_at_best
  | misses_up_to_best
  | round(number: Int, height: Height)

pub view CardTable(board: Board) {
  var query = data_table.Query { page_size: 100 }  // more than a start list holds
  live columns = columns_of(board)
  live by_field = Map.of(@columns, column => (field_of(column), column))
  live table_columns = @columns.map(column => for_table(column, board))
  live table =
    data_table.table(board.lines, line => line.id, @table_columns, @query, on.query: @query = value)

  // On a narrow screen, the latest heights are the ones worth seeing first.
  task show_latest_heights {
    restart on (board.bar, phase_of(board))

    await next_draw()
    if phase_of(board) is :jump_off(_) { return Window.scroll("card", far_right, 0) }
    column = board.columns.find_where(height => height == board.bar) else return
    Window.scroll("card", (column - 1) * column_pixels, 0)
  }

  <section class="the-card">
    <header>
      <h2>"The card"</h2>
      if board.stage is :finished {
        <button class="download" on.click={await download_results(board.id)}>
          <Icon name={icons.download}/>"Download results"
        </button>
      }
    </header>
    <data_table.Table
      table={@table}
      id="card"
      label="The card"
      empty="Nobody has entered yet."
      cards={false}
      class="pin-first"
    >
      view header(index, column) {
        if @by_field.get(column.field) is some(:round(number, _)) {
          <th scope="col" class={column.cell_class}>
            <small>"Round {number}"</small> " {column.label}"
          </th>
        } else {
          <data_table.Header table={@table} index={index} column={column}/>
        }
      }
      view cell(line, field) {
        match @by_field.get(field) {
          some(:athlete) => <Athlete line={line} board={board}/>
          some(:start_order) => <span class="muted">"{line.start_order}"</span>
          some(:height(index, height)) => <Marks
            marks={line.cells.get(index) else ""}
            counts={height <= (line.best else 0)}
          />
          some(:best) => <strong>{line.best.map(metres) else ""}</strong>
          some(:misses_at_best) => <Count
            count={line.misses_at_best}
            decides={separates(:misses_at_best, line, board)}
          />
          some(:misses_up_to_best) => <Count
            count={line.misses_up_to_best}
            decides={separates(:misses_up_to_best, line, board)}
          />
          some(:round(number, _)) => <Marks
            marks={line.round_cells.get(number - 1) else ""}
            counts={true}
          />
          none => {}
        }
      }
    </data_table.Table>
    <p class="legend">
      <span><Marks marks="O" counts={true}/>"cleared"</span>
      <span><Marks marks="X" counts={true}/>"missed"</span>
      <span>
        <Marks marks="X" counts={false}/>"missed above their best, so it doesn't affect their place"
      </span>
      <span><Marks marks="–" counts={true}/>"passed"</span>
      <span><Marks marks="r" counts={true}/>"retired"</span>
      <span><mark>"1"</mark>"separates equal heights"</span>
      if phase_of(board) is :jump_off(_) {
        <span>"In the jump-off, a try counts once its round is finished."</span>
      }
    </p>
  </section>
}

// This isn't a link, so that a refusal is shown on the screen and saves no file.
fn download_results(take id: Text) {
  text = await Server.sheet.download(id)
  Files.download(File([text], "results.csv", type: "text/csv"))
}

fn columns_of(board: Board) -> List<Column> {
  var columns: List<Column> = [:athlete, :start_order]
  for index, height in board.columns { columns.push(:height(index, height)) }
  columns.append([:best, :misses_at_best, :misses_up_to_best])
  for index, height in board.rounds { columns.push(:round(index + 1, height)) }
  columns
}

// The data table knows a column by this name, and sorts by the line's field that has it. Two rounds
// can be at one height, so theirs go by number.
table field_of(column: Column) -> Text {
  :athlete           => "place"
  :start_order       => "start_order"
  :height(_, height) => metres(height)
  :best              => "best"
  :misses_at_best    => "misses_at_best"
  :misses_up_to_best => "misses_up_to_best"
  :round(number, _)  => "round {number}"
}

fn for_table(column: Column, board: Board) -> data_table.Column {
  (field, is_at_bar) = (field_of(column), is_under_way(column, board))
  match column {
    :athlete => data_table.column(field, "Athlete")
    :start_order => data_table.column(field, "Order", cell_class: "figure")
    :height(_, height) =>
      for_marks(field, height, if is_at_bar { "height at-bar" } else { "height" })
    :best => for_figure(field, "Best")
    :misses_at_best => for_figure(field, "Misses at best")
    :misses_up_to_best => for_figure(field, "Misses up to it")
    :round(_, height) =>
      for_marks(field, height, if is_at_bar { "height round at-bar" } else { "height round" })
  }
}

fn for_marks(field: Str, height: Height, cell_class: HtmlName) -> data_table.Column {
  data_table.column(field, metres(height), cell_class: cell_class, has_data: false)
}

fn for_figure(field: Str, label: Str) -> data_table.Column {
  data_table.column(field, label, sortable: false, cell_class: "figure")
}

fn is_under_way(column: Column, board: Board) -> Bool {
  board.stage is :live and match (column, phase_of(board)) {
    (:height(_, height), :main) => height == board.bar
    (:round(number, _), :jump_off(round)) => number == round
    else => false
  }
}

view Athlete(line: Line, board: Board) {
  <div
    class="athlete"
    class.is-called={line.id == board.calls.first()?.turn.athlete_id}
    class.has-left={board.stage is :live and line.status is :out | :retired}
  >
    <Place line={line}/>
    <div>
      <bdi class="name">{line.name}</bdi>
      if board.viewer.athlete_id == line.id { <span class="badge">"You"</span> }
      <small>
        if line.best is some(best) { <span class="narrow-only best">{metres(best)}</span> }
        <span class="note">{note(line, board)}</span>
      </small>
    </div>
  </div>
}

pub view Place(line: Line) {
  if line.place is some(place) {
    <span class="place place-{place}">
      if line.shares_place { "={place}" } else { "{place}" }
    </span>
  } else {
    <span class="place" aria-label="No place">"–"</span>
  }
}

fn note(line: Line, board: Board) -> Text {
  state: Text = match (board.stage, line.status) {
    (:finished, _) if line.best is none => "No height"
    (:live, :out) => "Out"
    (:live, :retired) => "Retired"
    (:live, _) if line.tries_left < tries_allowed and not line.is_in_jump_off =>
      "{line.tries_left.with_noun("try", "tries")} left"
    else => ""
  }

  [state, words.isolated(line.club)].filter(part => not part.is_blank()).join(" · ")
}

// Whether this test is what separates the athlete from a neighbour.
fn separates(test: Test, line: Line, board: Board) -> Bool {
  board.tiebreaks.any(it => it.test == test and (it.ahead_id == line.id or it.behind_id == line.id))
}

view Count(count: Int?, decides: Bool) {
  known = count else return

  if decides { <mark>"{known}"</mark> } else { "{known}" }
}

pub view Marks(marks: Str, counts: Bool) {
  <span class="marks">
    for i, mark in marks.chars.list() key i {
      <span class.cleared={mark == 'O'} class.missed={mark == 'X' and counts}>"{mark}"</span>
    }
  </span>
}

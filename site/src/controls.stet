// The official's controls.
import calls
import icons { Icon }
import widgets/dialog
import widgets/menus
import widgets/shortcuts
import ../../share/heights { Height, metres }
import ../../src/board { Board, Call }
import ../../src/history { Told }
import ../../src/scoring { Mark }
import ./athlete_panel { PassOrRetire, may_pass_or_retire }
import ./history_views { remove_entry }
import ./marking
import ./phase { Phase, phase_of }

pub view Controls(board: Board) {
  <marking.WatchCalls board={board}/>
  if board.calls.first() is some(called) {
    <MarkButtons board={board} call={called}/>
  } else if board.lines.is_empty() {
    <div><a class="button" href="/competitions/{board.id}/setup">"Add athletes"</a></div>
  } else if board.stage is not :finished {
    <RaiseForm board={board} key={(board.bar, board.planned.first())}/>
  } else if board.may_start_jump_off {
    <button
      class="start-jump-off"
      on.click={
        await marking.save(
          :started_jump_off,
          () => await Server.scoring.start_jump_off(board.id, board.corrections),
        )
      }
    >
      "Start a jump-off"
    </button>
  }
}

table mark_key(mark: Mark) -> shortcuts.Keys {
  :cleared => "o"
  :missed  => "x"
  :passed  => "p"
}

pub fn mark_commands() -> List<shortcuts.Command<Mark>> {
  Mark.all.map(mark => shortcuts.Command {
    id: mark,
    label: marking.label(mark),
    keys: mark_key(mark),
  })
}

// A key presses the button, so that it gets the same guard against a second press.
pub fn press_mark(mark: Mark) { Window.click_match(".marks-to-enter .{mark.name}", 0) }

// They're only dimmed while they're busy, since a disabled button would lose a press without a
// word.
view MarkButtons(board: Board, call: Call) {
  <div class="marks-to-enter" class.has-no-pass={call.turn.round is not none}>
    for mark in Mark.all if mark is not :passed or call.turn.round is none {
      <button
        class={mark.name}
        aria-label={marking.label(mark)}
        aria-busy={if marking.is_busy { true }}
        on.click={marking.press(board, call.turn, mark, event)}
      >
        {marking.label(mark)}
        <span class="wide-only"><shortcuts.KeyCaps keys={mark_key(mark)}/></span>
      </button>
    }
  </div>
}

view RaiseForm(board: Board) {
  var typed = metres(suggested(board))

  <form
    class="raise"
    on.submit={
      height = heights.parse(@typed)
        else fail calls.invalid("Enter a height from 0.50 to 3.00, such as 1.85.")
      await marking.save(
        :raised_bar,
        () => await Server.scoring.raise(board.id, board.corrections, height),
      )
    }
  >
    <div class="input">
      <input
        aria-label="Height in metres"
        inputmode="decimal"
        data-never-store=""
        value={edit @typed}
      />
      "m"
    </div>
    <button>
      <Icon name={icons.chevrons_up}/>
      if board.bar is none { "Set the bar" } else { "Raise the bar" }
    </button>
  </form>
}

// Once the plan has run out, this goes up by 2 cm at a time.
fn suggested(board: Board) -> Height {
  bar = board.bar else 150
  board.planned.first() else Height.of(bar + 2) else bar
}

// `latest` is the entry that Undo would remove.
pub view Toolbar(board: Board, latest: Told?) {
  var athlete_id: Text? = none
  live in_menu = board.lines.filter(line => may_pass_or_retire(board, line))
  live opened = @in_menu.first_where(it => it.id == @athlete_id)

  // Otherwise a correction that brought them back would open their dialog again.
  task forget_athlete_who_has_left {
    run while @opened is none

    @athlete_id = none
  }

  <div class="row toolbar">
    if latest is some(told) and not told.is_locked {
      <button on.click={await remove_entry(board.id, told)}>
        <Icon name={icons.undo_2}/>"Undo"
      </button>
      <span class="muted latest">{told.text}</span>
    }
    if not @in_menu.is_empty() {
      <menus.Menu class="end">
        view label() {
          {menu_label(phase_of(board))}
          <Icon name={icons.chevron_down}/>
        }
        for line in @in_menu.sorted_by(it => it.start_order) {
          <menus.MenuItem on.click={@athlete_id = line.id}>{line.name}</menus.MenuItem>
        }
      </menus.Menu>
    }
    if board.stage is :live {
      <button class="ghost" on.click={await end(board.id, board.corrections, phase_of(board))}>
        "End competition"
      </button>
    }
  </div>
  if @opened is some(line) {
    <dialog.Dialog aria-label={line.name} on.close={@athlete_id = none}>
      <div class="stack">
        <h2>{line.name}</h2>
        <PassOrRetire board={board} line={line}/>
        <footer><button on.click={@athlete_id = none}>"Done"</button></footer>
      </div>
    </dialog.Dialog>
  }
}

table menu_label(phase: Phase) -> Str {
  :main        => "Pass ahead or retire"
  :jump_off(_) => "Retire an athlete"
}

table effect_of_ending(phase: Phase) -> Str {
  :main        => "The places stand as they are, and nobody takes another jump."
  :jump_off(_) => "Those who are left share first, and an unfinished round's tries count for nothing."
}

fn end(take id: Text, corrections: Int, phase: Phase) {
  detail = effect_of_ending(phase)
  if await dialog.confirm("End the competition now?", detail: detail, accept: "End it") {
    await Server.scoring.end(id, corrections)
  }
}

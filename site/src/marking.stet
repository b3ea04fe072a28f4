// Sees that a mark goes to the try that it was meant for. What it knows is kept here and not in a
// view, since after the browser's Back a screen starts over when its fresh results come.
import calls { Seen }
import router
import widgets/toasts
import ../../src/board { Board }
import ../../src/scoring { Mark, Turn }
import ./call_watch { Act, CallWatch }

type Outcome = sent | dropped | stopped

data Press { mark: Mark, at: MonotonicTime, outcome: Outcome }

// This is none until the official's screen has shown a board.
var watch: CallWatch? = none
var acts_being_saved = 0
var last_press: Press? = none

task start_over_on_another_screen {
  restart on router.shown_url()

  @watch = none
}

// Draw this wherever marks can be pressed.
pub view WatchCalls(board: Board) {
  task follow {
    restart on board, @acts_being_saved, @watch is none

    // A board that comes with the answer to a save has to wait until that act has been noted.
    if @acts_being_saved == 0 or @watch is none { see(board) }
  }
}

fn see(board: Board) {
  if edit @watch is some(known) { known.see(board) } else { @watch = CallWatch(board) }
}

// Put this round any save that can change the call, or it's taken to have been made elsewhere.
pub fn save(take act: Act, call: fn() fails calls.CallError) {
  @acts_being_saved += 1
  on_exit(() => @acts_being_saved -= 1)
  await call()
  if edit @watch is some(known) { known.note(act) }
}

pub table label(mark: Mark) -> Str {
  :cleared => "Cleared"
  :missed  => "Missed"
  :passed  => "Passed"
}

// Until a mark or a choice is saved, the screen still calls the try that was called before it.
pub live is_busy = record.running or not Server.scoring.bring_forward.pending.is_empty()

// Gives the mark to the try that's called, or else says why not.
pub fn press(board: Board, turn: Turn, mark: Mark, event: PointerEvent) {
  now = Clock.monotonic()
  if @last_press is some(first) and first.mark == mark and now - first.at <= 500ms {
    if @is_busy or first.outcome is :dropped { return }

    // The rest of a double click or tap is no second look.
    is_one_gesture = event.click_count > 1 or event.touch
    if first.outcome is :stopped and is_one_gesture { fail call_has_changed() }
  }

  if @is_busy {
    @last_press = Press { mark, at: now, outcome: :dropped }
    return tell_dropped(mark)
  }

  see(board)
  if @watch?.is_in_doubt == true {
    @last_press = Press { mark, at: now, outcome: :stopped }
    @watch = CallWatch(board)
    fail call_has_changed()
  }

  @last_press = Press { mark, at: now, outcome: :sent }
  record(board.id, turn, mark)
}

fn call_has_changed() -> calls.CallError {
  calls.invalid(
    "That wasn't saved, because this has changed since you opened it. Please check it and try again."
  )
}

// A refusal's notice would end at the next press, and the official may be watching the bar.
fn tell_dropped(mark: Mark) {
  saving = if record.running { "the last mark" } else { "your choice of who jumps" }
  toasts.show(
    "“{label(mark)}” wasn't saved, because {saving} was still being saved. Check the card.",
    kind: :error,
    duration: 0s,
  )
}

action record(id: Text, turn: Turn, mark: Mark) {
  skip if running

  act: Act = if mark is :missed { :missed(turn.athlete_id) } else { :left_height(turn.athlete_id) }

  // allow(unchecked-edit): `press` has asked the watch, which sees changes that deciding_on misses.
  await save(act, () => await Server.scoring.record(id, Seen.of(turn), mark)) catch error {
    // The server has stopped this mark, so the next needn't be.
    if error.kind is :invalid { @watch = none }
    fail error
  }
}

// Sees that a mark goes to the try that it was meant for. What it knows is kept here and not in a
// view, since after the browser's Back a screen starts over when its fresh results come.
import calls { Seen }
import router
import widgets/toasts
import ../../src/board { Board }
import ../../src/scoring { Mark, Turn }
import ./call_watch { Act, CallWatch }

// A press is `dropped` while something else is being saved, and `stopped` if the call has changed.
type Outcome = sent | dropped | stopped

data Press { mark: Mark, at: MonotonicTime, outcome: Outcome }

// The same mark again within this time is the second half of a double press.
const double_press_time = 500ms

// A watch takes the first board that it sees as one that the official has seen too.
type Watch = awaiting_board | running(CallWatch)

var watch = Watch.awaiting_board
var acts_being_saved = 0
var last_press: Press? = none

// Nothing that has happened so far will stop a mark.
fn start_watch_afresh() { @watch = :awaiting_board }

task start_afresh_on_another_screen {
  restart on router.shown_url()

  start_watch_afresh()
}

// Draw this wherever marks can be pressed.
pub view WatchCalls(board: Board) {
  task follow {
    restart on board, @acts_being_saved, @watch is :awaiting_board

    // A board that comes with the answer to a save has to wait until that act has been noted.
    if @acts_being_saved == 0 or @watch is :awaiting_board { see(board) }
  }
}

fn see(board: Board) {
  if edit @watch is :running(known) {
    known.see(board)
  } else {
    @watch = :running(CallWatch(board))
  }
}

// Put this round any save that can change the call, or it's taken to have been made elsewhere.
pub fn save(take act: Act, call: fn() fails calls.CallError) {
  @acts_being_saved += 1
  on_exit(() => @acts_being_saved -= 1)
  await call()
  if edit @watch is :running(known) { known.note(act) }
}

pub table label(mark: Mark) -> Str {
  :cleared => "Cleared"
  :missed  => "Missed"
  :passed  => "Passed"
}

// Until a mark or a choice is saved, the screen still calls the try that was called before it.
pub live is_busy = record.running or not Server.scoring.bring_forward.pending.is_empty()

// Gives the mark to the try that's called, or else says why not.
pub fn press(board: Board, turn: Turn, mark: Mark, event: PointerEvent) {
  now = Clock.monotonic()
  if @last_press is some(first) and first.mark == mark and now - first.at <= double_press_time {
    match second_half(first.outcome, @is_busy, event.click_count > 1 or event.touch) {
      :ignored => return
      :stopped_too => fail call_has_changed()
      :own_press => ()
    }
  }

  outcome: Outcome = if @is_busy { :dropped } else if take_stop(board) { :stopped } else { :sent }
  @last_press = Press { mark, at: now, outcome }
  match outcome {
    :sent => record(board.id, turn, mark)
    :dropped => tell_dropped(mark)
    :stopped => fail call_has_changed()
  }
}

type SecondHalf = ignored | stopped_too | own_press

// One gesture is a double click or tap, which gives the official no second look at the call.
table second_half(first: Outcome, is_saving: Bool, is_one_gesture: Bool) -> SecondHalf {
  _        | true | _    => :ignored
  :dropped | _    | _    => :ignored
  :stopped | _    | true => :stopped_too
  _        | _    | _    => :own_press
}

// Says whether this mark has to be stopped. That uses the stop up, so the next press goes through.
fn take_stop(board: Board) -> Bool {
  see(board)
  is_stopped = @watch is :running(known) and known.is_in_doubt
  if is_stopped { @watch = :running(CallWatch(board)) }
  is_stopped
}

fn call_has_changed() -> calls.CallError {
  calls.invalid(
    "That wasn't saved, because this has changed since you opened it. Please check it and try again."
  )
}

// A refusal's notice would end at the next press, and the official may be watching the bar.
fn tell_dropped(mark: Mark) {
  saving = if record.running { "the last mark" } else { "your choice of who jumps" }
  toasts.show(
    "“{label(mark)}” wasn't saved, because {saving} was still being saved. Check the card.",
    kind: :error,
    duration: 0s,
  )
}

action record(id: Text, turn: Turn, mark: Mark) {
  skip if running

  act: Act = if mark is :missed { :missed(turn.athlete_id) } else { :left_height(turn.athlete_id) }

  // allow(unchecked-edit): `press` has asked the watch, which sees changes that deciding_on misses.
  await save(act, () => await Server.scoring.record(id, Seen.of(turn), mark)) catch error {
    // The server has stopped this mark, so the next needn't be.
    if error.kind is :invalid { start_watch_afresh() }
    fail error
  }
}

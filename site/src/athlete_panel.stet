// What a signed-in athlete sees and decides. The official enters passes with the same controls.
import widgets/dialog
import ../../share/heights { Height, metres }
import ../../share/tries { tries_allowed }
import ../../share/words
import ../../src/board { Board }
import ../../src/lines { Line }
import ../../src/passes
import ../../src/start_list
import ./layout { Field }
import ./marking
import ./phase { phase_of }
import ./withdrawal { withdraw }

pub view AthletePanel(board: Board) {
  if board.lines.first_where(it => it.id == board.viewer.athlete_id) is some(line) {
    <div class="card stack own">
      <h2>{headline(board, line)}</h2>
      if board.calls.first_where(it => it.turn.athlete_id == line.id) is some(call)
          and call != board.calls.first() {
        <p>{call.forecast.headline} " {call.forecast.details.join(" ")}"</p>
      }
      if may_pass_or_retire(board, line) {
        <PassOrRetire board={board} line={line}/>
      }
    </div>
  } else if board.stage is :upcoming
      and board.viewer.takes_entries
      and not board.viewer.is_official {
    <div class="card stack own">
      <h2>"Want to jump?"</h2>
      if board.viewer.name is some(name) {
        <EntryForm id={board.id} name={name}/>
      } else {
        <p>
          "Entries are open. " <a href="/sign-in?competition={board.id}">"Sign in to enter"</a> "."
        </p>
      }
    </div>
  }
}

// A jump-off has no passes, and only those who are still to jump in its round may retire.
pub fn may_pass_or_retire(board: Board, line: Line) -> Bool {
  match phase_of(board) {
    :main => board.stage is not :finished and line.status is not :out | :retired
    :jump_off(_) => line.status is :due
  }
}

fn headline(board: Board, line: Line) -> Text {
  bar = metres(board.bar else return "You're {words.ordinal(line.start_order)} in the start order")
  if line.is_in_jump_off and phase_of(board) is :jump_off(round) {
    return jump_off_headline(board, line, bar, round)
  }

  if board.stage is :finished { return "You finished {standing(line)}" }
  match line.status {
    :out => "You're out, and are {standing(line)}"
    :retired => "You've retired, and are {standing(line)}"
    :cleared => "You've cleared {bar}"
    :passed => "You've passed {bar}, with {line.tries_left.with_noun("try", "tries")} saved"
    else => "{wait_for(board, line)}, at {bar}"
  }
}

fn jump_off_headline(board: Board, line: Line, bar: Str, round_number: Int) -> Text {
  if board.stage is :finished { return "You finished {standing(line)}, after the jump-off" }
  round: Text = "round {round_number} of the jump-off"
  match line.status {
    :out => "You're out of the jump-off, and are {standing(line)}"
    :retired => "You've retired from the jump-off, and are {standing(line)}"
    :cleared => "You've cleared {bar} in {round}"
    :missed => "You've missed {bar} in {round}"
    else => "{wait_for(board, line)}, at {bar} in {round}"
  }
}

fn wait_for(board: Board, line: Line) -> Text {
  match board.calls.find_where(it => it.turn.athlete_id == line.id) else 0 {
    0 => "You're up"
    1 => "You're next"
    ahead => "{ahead} jumpers before you"
  }
}

fn standing(line: Line) -> Text {
  (some(place), some(height)) = (line.place, line.result) else return "without a height"
  "{if line.shares_place { "equal " } else { "" }}{words.ordinal(place)} with {metres(height)}"
}

view EntryForm(id: Text, name: Text) {
  // allow(unchecked-edit): The name is only a suggestion, for a row that this adds.
  <form class="row" on.submit={_ = await Server.start_list.enter(id, form)}>
    <Field label="Name on the card" name="name" value={name} required/>
    <Field label="Club" name="club"/>
    <button class="primary">"Enter"</button>
  </form>
}

pub view PassOrRetire(board: Board, line: Line) {
  // A pass for a height that has since left the plan is listed too, so that it can be taken back.
  live ahead =
    Set.of(board.planned + line.passes.filter(it => it > (board.bar else 0))).into_list().sorted()
  live openings = @ahead.filter(it => not line.passes.has(it))
  live may_pass = phase_of(board) is :main

  if @may_pass and not @ahead.is_empty() {
    <div class="ahead">
      <p class="muted">
        "Choose any later heights to pass. That can be changed until the bar gets there."
      </p>
      <div class="row">
        for height in @ahead {
          <PassToggle board={board} line={line} height={height}/>
        }
      </div>
    </div>
  }
  <div class="row">
    if @may_pass and line.status is :due and board.bar is some(bar) {
      <button class="primary" on.click={await pass_now(board.id, board.corrections, line, bar)}>
        "Pass {metres(bar)} now"
      </button>
    }
    if line.best is none and line.tries_left == tries_allowed and @openings.size > 1 {
      <form class="row" on.submit={await come_in_at(board.id, board.corrections, line.id, form)}>
        <div>
          // It starts blank, since the first height changes whenever the bar moves.
          <select name="height" aria-label="Opening height" required>
            <option value="">"Choose…"</option>
            for height in @openings { <option value="{height}">{metres(height)}</option> }
          </select>
        </div>
        <button>"Come in at this height"</button>
      </form>
    }
    if board.stage is :upcoming {
      <button class="ghost end" on.click={await withdraw(board.id, line.id, line.name)}>
        "Withdraw"
      </button>
    } else {
      <button class="ghost end" on.click={await retire(board.id, board.corrections, line)}>
        "Retire"
      </button>
    }
  </div>
}

view PassToggle(board: Board, line: Line, height: Height) {
  live is_passed = line.passes.has(height)

  <button
    class="height"
    aria-label="Pass {metres(height)}"
    aria-pressed={@is_passed}
    on.click={
      if @is_passed {
        await Server.passes.take_back(board.id, line.id, height)
      } else {
        await Server.passes.pass(board.id, board.corrections, line.id, height)
      }
    }
  >
    {metres(height)}
  </button>
}

fn come_in_at(take id: Text, corrections: Int, take athlete_id: Text, height: Height) {
  await marking.save(
    :left_height(athlete_id),
    () => await Server.passes.come_in_at(id, corrections, athlete_id, height),
  )
}

// These take their own copies, so that the answer is about what was asked, even if the bar has
// moved or the card has been corrected.
fn pass_now(take id: Text, corrections: Int, take line: Line, height: Height) {
  saved = line.tries_left.with_noun("try", "tries")
  detail: Text = "{words.isolated(line.name)} can't jump at this height again, and keeps {saved} for a greater one."
  if await dialog.confirm("Pass {metres(height)}?", detail: detail, accept: "Pass this height") {
    await marking.save(
      :left_height(line.id),
      () => await Server.passes.pass(id, corrections, line.id, height),
    )
  }
}

fn retire(take id: Text, corrections: Int, take line: Line) {
  detail: Text =
    "{words.isolated(line.name)} takes no more jumps, and keeps any height that they've cleared."
  if await dialog.confirm(
    "Retire from the competition?",
    detail: detail,
    accept: "Yes, retire",
    is_destructive: true,
  ) {
    await marking.save(
      :left_height(line.id),
      () => await Server.passes.retire(id, corrections, line.id),
    )
  }
}

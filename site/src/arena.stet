// The panel at the top of a competition: the bar, who is called, and what their try could change.
import calls { Seen }
import ../../share/heights { Height, metres }
import ../../share/tries { tries_allowed }
import ../../share/words
import ../../src/board { Board, Call }
import ../../src/scoring
import ./card_table { Place }
import ./marking
import ./phase { Phase, phase_of }

// `children` are the official's controls.
pub view Arena(board: Board, children: view()) {
  live call = board.calls.first()

  <div
    class="arena"
    class.has-controls={board.viewer.is_official and board.stage is :live}
    class.has-queue={@call is not none}
  >
    <Uprights board={board}/>
    <div class="now">
      <div class="news" role="status">
        match (board.stage, @call) {
          (:upcoming, _) => <Opening board={board}/>
          (:finished, _) => <Podium board={board}/>
          (:live, some(called)) => <Called call={called}/>
          (:live, none) => <BetweenHeights board={board}/>
        }
      </div>
      children()
    </div>
    if board.calls.size > 1 {
      <Queue id={board.id} waiting={board.calls[1..]} may_bring_forward={board.viewer.is_official}/>
    }
  </div>
}

view Called(call: Call) {
  if call.turn.round is some(round) {
    <p class="eyebrow">"Jump-off · Round {round}"</p>
  } else {
    <p class="eyebrow">"Now jumping · {words.ordinal(call.turn.number)} try"</p>
  }
  <h2><bdi>{call.name}</bdi> " " <small>{call.club}</small></h2>
  <p class="tries">
    if call.turn.round is none {
      for i in 0..tries_allowed {
        <span class="pip" class.is-spent={i < tries_allowed - call.tries_left}></span>
      }
      <span>{tries_note(call)}</span>
    } else {
      <span class="pip"></span>
      <span>"One try at {metres(call.turn.height)}"</span>
    }
  </p>
  <p class="forecast">
    <strong>{call.forecast.headline}</strong> " {call.forecast.details.join(" ")}"
  </p>
}

fn tries_note(call: Call) -> Text {
  carried = tries_allowed - call.tries_left - (call.turn.number - 1)
  left: Text = if call.tries_left == 1 { "Last try" } else { "{call.tries_left} tries left" }
  if carried == 0 { left } else { "{left}, with {words.misses(carried)} carried from below" }
}

view Opening(board: Board) {
  <p class="eyebrow">"Not started"</p>
  <h2>"{board.lines.size.with_noun("athlete", "athletes")} entered"</h2>
  <p>"Planned heights: {board.planned.map(metres).join(", ")}"</p>
}

view BetweenHeights(board: Board) {
  live still_in = board.lines.count(line => line.status is :cleared | :passed)

  <p class="eyebrow">"Everyone has finished with {board.bar.map(metres) else ""}"</p>
  <h2>"{@still_in.with_noun("athlete is", "athletes are")} still in"</h2>
  if board.planned.first() is some(next) { <p>"The next planned height is {metres(next)}."</p> }
}

table result_heading(phase: Phase) -> Str {
  :main        => "Final result"
  :jump_off(_) => "Final result, after a jump-off"
}

view Podium(board: Board) {
  live medallists = board.lines.filter(line => line.place is some(1..=3))

  <p class="eyebrow">{result_heading(phase_of(board))}</p>
  if @medallists.is_empty() { <h2>"Nobody cleared a height"</h2> }
  <ol class="podium">
    for line in @medallists {
      <li class.is-winner={line.place == 1}>
        <Place line={line}/>
        <strong>{line.name}</strong>
        <span>{line.result.map(metres) else ""}</span>
      </li>
    }
  </ol>
}

view Queue(id: Text, waiting: [Call], may_bring_forward: Bool) {
  <div class="queue">
    <p class="eyebrow"><span>"Up next"</span><span>"If they clear"</span></p>
    <ol>
      for call in waiting key call.turn.athlete_id {
        <li>
          if may_bring_forward {
            <button
              class="plain"
              aria-label="Let {call.name} jump now"
              on.click={
                // allow(unchecked-edit): The queue keeps changing, and each button names its athlete.
                await marking.save(
                  :brought_forward(call.turn.athlete_id),
                  () => await Server.scoring.bring_forward(id, Seen.of(call.turn)),
                )
              }
            >
              <Waiting call={call}/>
            </button>
          } else {
            <div><Waiting call={call}/></div>
          }
        </li>
      }
    </ol>
    if may_bring_forward {
      <small>"Choose someone to let them jump out of turn."</small>
    }
  </div>
}

view Waiting(call: Call) {
  <span class="who">{call.name}</span>
  <small>
    if call.turn.round is some(round) {
      "round {round}"
    } else {
      "{words.ordinal(call.turn.number)} try"
    }
  </small>
  <strong>{call.forecast.place}</strong>
}

// The drawing isn't to scale. It spreads the card's heights over the top half of the uprights, with
// a faint line for each that the bar has left.
view Uprights(board: Board) {
  is_finished = board.stage is :finished
  shown = (if is_finished { board.lines.first()?.result } else { none })
    else board.bar
    else board.columns.first()
    else return
  spread = (board.columns + board.rounds).sorted()
  caption = match board.stage {
    :upcoming => "opening height"
    :finished if board.lines.first()?.result is not none => "winning height"
    else => "the bar"
  }

  <svg
    class="uprights"
    viewBox="0 0 200 180"
    role="img"
    aria-label="{metres(shown)} metres, {caption}"
  >
    <rect class="mat" x="8" y="156" width="184" height="20" rx="5"/>
    for height in board.columns if height < shown {
      <rect class="left-behind" x="26" y={level(height, spread)} width="148" height="1"/>
    }
    <path class="posts" d="M22 8V156M178 8V156"/>
    <path class="crossbar" d="M14 0H186" style.transform="translateY({level(shown, spread)}px)"/>
    <text class="height" x="100" y="122">{metres(shown)}</text>
    <text class="caption" x="100" y="143">{caption}</text>
  </svg>
}

fn level(height: Height, columns: [Height]) -> Int {
  (lowest, highest) = (columns.first() else height, columns.last() else height)
  if lowest == highest { 42 } else { 68 - 52 * (height - lowest) / (highest - lowest) }
}

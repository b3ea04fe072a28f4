// A competition, as spectators, athletes and its official see it.
import icons { Icon }
import locale
import widgets/shortcuts
import ../../src/board { Board, Stage }
import ../../src/history
import ../../src/scoring { Turn }
import ./arena { Arena }
import ./athlete_panel { AthletePanel }
import ./card_table { CardTable }
import ./controls { Controls, Toolbar }
import ./history_views { Latest }
import ./layout { Frame }
import ./tiebreaks { Tiebreaks }

view CompetitionScreen(id: Text) at "/competitions/{id}" in Frame {
  live board = await Server.board.get(id)
  live recent = await Server.history.get(id, 8)
  var listener = shortcuts.Listener()

  // The official may let someone take one try out of turn.
  var brought_forward: Turn? = none
  live call =
    @board.calls.first_where(it => is_same_try(it.turn, @brought_forward)) else @board.calls.first()

  <main
    class="flow competition"
    on.keydown={
      if not event.repeat and @listener.press(event, controls.mark_commands()) is some(mark) {
        controls.press_mark(mark)
      }
    }
  >
    <title>{@board.title}</title>
    <Heading board={@board}/>
    <AthletePanel board={@board}/>
    <Arena board={@board} call={@call} on.choose={@brought_forward = value}>
      if @board.viewer.is_official {
        <Controls board={@board} call={@call} on.recorded={@brought_forward = none}/>
      }
    </Arena>
    if @board.viewer.is_official {
      <Toolbar board={@board} latest={@recent.officials_latest}/>
    }
    <CardTable board={@board} called_id={@call?.turn.athlete_id}/>
    <div class="columns">
      <Tiebreaks board={@board}/>
      <Latest id={id} history={@recent}/>
    </div>
  </main>
}

// An athlete who has been brought forward stays there while the official corrects something else.
fn is_same_try(turn: Turn, chosen: Turn?) -> Bool {
  chosen is some(earlier) and turn == Turn { ..earlier, corrections: turn.corrections }
}

view Heading(board: Board) {
  <header>
    <hgroup>
      <h1>{board.title} " " <StageBadge stage={board.stage}/></h1>
      <p class="facts">
        <span><Icon name={icons.calendar}/>{locale.date(board.date)}</span>
        if not board.venue.is_blank() { <span><Icon name={icons.map_pin}/>{board.venue}</span> }
        <span><Icon name={icons.flag}/>"Official: {board.official}"</span>
      </p>
    </hgroup>
    if board.viewer.may_hand_over {
      <a class="button" href="/competitions/{board.id}/setup" aria-label="Set-up">
        <Icon name={icons.settings}/><span class="wide-only">"Set-up"</span>
      </a>
    }
  </header>
}

pub view StageBadge(stage: Stage) {
  match stage {
    :upcoming => <span class="badge">"Not started"</span>
    :live => <span class="badge primary">"Live"</span>
    :finished => <span class="badge success">"Final"</span>
  }
}

// A competition, as spectators, athletes and its official see it.
import icons { Icon }
import locale
import widgets/shortcuts
import ../../share/words
import ../../src/board { Board }
import ../../src/card { Stage }
import ../../src/history
import ./arena { Arena }
import ./athlete_panel { AthletePanel }
import ./card_table { CardTable }
import ./controls { Controls, Toolbar }
import ./history_views { Latest }
import ./layout { Frame }
import ./tiebreaks { Tiebreaks }

view CompetitionScreen(id: Text) at "/competitions/{id}" in Frame {
  live board = await Server.board.get(id)
  live recent = await Server.history.get(id, 8)
  var listener = shortcuts.Listener()

  <main
    class="flow competition"
    on.keydown={
      if not event.repeat and @listener.press(event, controls.mark_commands()) is some(mark) {
        controls.press_mark(mark)
      }
    }
  >
    <title>{@board.title}</title>
    <Heading board={@board}/>
    <AthletePanel board={@board}/>
    <Arena board={@board}>
      if @board.viewer.is_official {
        <Controls board={@board}/>
      }
    </Arena>
    if @board.viewer.is_official {
      <Toolbar board={@board} latest={@recent.officials_latest}/>
    }
    <CardTable board={@board}/>
    <div class="columns">
      <Tiebreaks board={@board}/>
      <Latest id={id} history={@recent}/>
    </div>
  </main>
}

view Heading(board: Board) {
  <header>
    <hgroup>
      <h1>{board.title} " " <StageBadge stage={board.stage}/></h1>
      <p class="facts">
        <span><Icon name={icons.calendar}/>{locale.date(board.date)}</span>
        if not board.venue.is_blank() { <span><Icon name={icons.map_pin}/>{board.venue}</span> }
        <span><Icon name={icons.flag}/>"Official: {words.isolated(board.official)}"</span>
      </p>
    </hgroup>
    if board.viewer.may_hand_over {
      <a class="button" href="/competitions/{board.id}/setup" aria-label="Set-up">
        <Icon name={icons.settings}/><span class="wide-only">"Set-up"</span>
      </a>
    }
  </header>
}

pub view StageBadge(stage: Stage) {
  match stage {
    :upcoming => <span class="badge">"Not started"</span>
    :live => <span class="badge primary">"Live"</span>
    :finished => <span class="badge success">"Final"</span>
  }
}

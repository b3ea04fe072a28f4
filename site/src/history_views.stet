// What has happened so far, which is also where the official removes a wrong entry.
import icons { Icon }
import locale
import widgets/dialog
import ../../src/history { History, Told }
import ../../src/scoring
import ./layout { Shell }
import ./marking

view HistoryScreen(id: Text) at "/competitions/{id}/history" in Shell {
  live history = await Server.history.get(id, none)

  <title>"History of {@history.title}"</title>
  <header>
    <hgroup>
      <h1>{@history.title}</h1><p>"Everything that has been entered, latest first"</p>
    </hgroup>
    <a class="button" href="/competitions/{id}">
      <Icon name={icons.arrow_left}/>"Back to the card"
    </a>
  </header>
  <Entries id={id} history={@history}/>
}

pub view Latest(id: Text, history: History) {
  <section>
    <h2>"Latest"</h2>
    <Entries id={id} history={history}/>
    if history.total > history.latest_first.size {
      <a href="/competitions/{id}/history">"See all {history.total} entries"</a>
    }
  </section>
}

view Entries(id: Text, history: History) {
  if history.total == 0 { <p class="empty">"Nothing has happened yet."</p> }
  <ol class="entries" tabindex="-1">
    for told in history.latest_first {
      <li class={told.kind.name}>
        <p>
          {told.text} if told.is_by_athlete { <small>" (entered by the athlete)"</small> }
        </p>
        <time>{locale.moment_time(told.at)}</time>
        if history.may_correct and not told.is_locked {
          <button
            class="ghost icon small"
            aria-label="Remove: {told.text}"
            on.click={await remove_entry(id, told)}
          >
            <Icon name={icons.x}/>
          </button>
        }
      </li>
    }
  </ol>
}

// It takes its own copy of the entry, since the list may move on while the question is open.
pub fn remove_entry(take id: Text, take told: Told) {
  if await dialog.confirm(
    "Remove this entry?",
    detail: "{told.text}.",
    accept: "Remove it",
    is_destructive: true,
  ) {
    await marking.save(:removed_entry, () => await Server.scoring.remove(id, told.id))
  }
}

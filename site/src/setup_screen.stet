// Where an official prepares a competition, hands it over or deletes it.
import icons { Icon }
import router
import widgets/dialog
import widgets/toasts
import ../../share/words
import ../../src/competitions { Setup }
import ../../src/people { Person }
import ./details_forms { DetailsEditor }
import ./layout { Shell }
import ./start_list_editor { StartListEditor }

view SetupScreen(id: Text) at "/competitions/{id}/setup" in Shell {
  live setup = await Server.competitions.setup(id)
  live everyone = await Server.people.list()

  <title>"Set up {@setup.details.title}"</title>
  <header>
    <hgroup><h1>{@setup.details.title}</h1><p>"Set-up"</p></hgroup>
    <a class="button primary" href="/competitions/{id}">
      "Go to the card"<Icon name={icons.arrow_right}/>
    </a>
  </header>
  if @setup.is_own {
    <div class="columns">
      <StartListEditor
        id={id}
        athletes={@setup.athletes}
        has_started={@setup.has_started}
        everyone={@everyone}
      />
      <section><h2>"Details"</h2><DetailsEditor id={id} details={@setup.details}/></section>
    </div>
  }
  <div class="columns">
    <Handover id={id} setup={@setup} everyone={@everyone}/>
    if @setup.is_own { <Deletion id={id} title={@setup.details.title}/> }
  </div>
}

view Handover(id: Text, setup: Setup, everyone: [Person]) {
  live successors = everyone.filter(
    it => it.role is not :member and not it.is_disabled and it.id != setup.official_id
  )

  action hand_over(official_id: Text) {
    skip if running

    await Server.competitions.hand_over(id, official_id)
    toasts.show("The competition has been handed over.", kind: :success)
    router.push("/competitions/{id}")
  }

  <section>
    <h2>"Hand over"</h2>
    <p class="muted">
      "One official scores a competition at a time. The next takes over the card as it stands."
    </p>
    if @successors.is_empty() {
      <p>"There's no other official yet. An admin can add one under People."</p>
    } else {
      <form class="row" on.submit={hand_over(form)}>
        <div>
          // It starts blank, since who comes first can change just before a press.
          <select name="official_id" aria-label="New official" required>
            <option value="">"Choose…"</option>
            for person in @successors {
              <option value={person.id}>"{words.isolated(person.name)} ({person.email})"</option>
            }
          </select>
        </div>
        <button>"Hand over"</button>
      </form>
    }
  </section>
}

view Deletion(id: Text, title: Str) {
  <section>
    <h2>"Delete"</h2>
    <p class="muted">"This removes the start list and every result, for everyone."</p>
    <div>
      <button
        class="danger"
        on.click={
          if await dialog.confirm(
            "Delete {title}?",
            detail: "Its results can't be brought back.",
            accept: "Delete it",
            is_destructive: true,
          ) {
            await Server.competitions.delete(id)
            router.push("/")
          }
        }
      >
        "Delete competition"
      </button>
    </div>
  </section>
}

// Creating a competition, and changing its details.
import editing { Draft }
import locale
import router
import time
import widgets/toasts
import ../../src/account
import ../../src/competitions { Details }
import ./layout { Field, Shell }

view NewCompetitionScreen() at "/new" in Shell {
  live is_official = await Server.account.is_official()
  var today = locale.local_date(Clock.now()) else time.date(Clock.now())
  var draft = Draft<Details>.blank().preset((edit new) => {
    new.date.set(@today)
    new.heights.set("1.40 1.45 1.50 1.55 1.60 1.63 1.66 1.69 1.72 1.75")
  })

  <title>"New competition"</title>
  <h1>"New competition"</h1>
  if not @is_official {
    <p class="alert">"Only an official can create a competition. An admin can make you one."</p>
    return
  }
  <form
    class="card form-card"
    edits={edit @draft}
    key={1}
    on.submit={
      id = await Server.competitions.create(form)
      router.push("/competitions/{id}/setup")
    }
  >
    <DetailsFields draft={edit @draft}/>
    <footer><button class="primary">"Create and add athletes"</button></footer>
  </form>
}

pub view DetailsEditor(id: Text, details: Details) {
  var draft = Draft.of(details)

  <form
    edits={edit @draft}
    key={id}
    on.submit={
      await Server.competitions.update(id, form)
      toasts.show("The details are saved.", kind: :success)
    }
  >
    <DetailsFields draft={edit @draft}/>
    <footer><button>"Save details"</button></footer>
  </form>
}

view DetailsFields(edit draft: Draft<Details>) {
  <Field
    label="Title"
    value={edit @draft.title}
    required
    placeholder="County final, under-17 women"
  />
  <Field label="Venue" value={edit @draft.venue}/>
  <Field label="Date" type="date" value={edit @draft.date} required/>
  <div>
    <label>
      "Planned heights"
      <textarea value={edit @draft.heights} required rows="2"></textarea>
      <small>
        "In metres, lowest first. You can still raise the bar to any other height on the day."
      </small>
    </label>
  </div>
  <label>
    <input type="checkbox" role="switch" checked={edit @draft.takes_entries}/>
    "Let members enter themselves"
  </label>
}

// The official's start list, to add to, correct and put in order.
import editing { Draft }
import icons { Icon }
import text_search
import extra/sortable { Sortable }
import widgets/combobox
import widgets/dialog
import ../../share/words
import ../../src/people { Person }
import ../../src/start_list { Entrant, EntrantRow }
import ./layout { Field }
import ./withdrawal { withdraw }

pub view StartListEditor(
  id: Text,
  athletes: List<EntrantRow>,
  has_started: Bool,
  everyone: List<Person>,
) {
  var editing_id: Text? = none

  // A row that has been dropped stays there while the move is being saved.
  live in_order = {
    var rows = copy athletes
    for call in Server.start_list.move.pending {
      rows = moved(rows, call.args.athlete_id, call.args.before)
    }

    rows
  }

  <section class="wide">
    <h2>"Start list"</h2>
    if has_started {
      <p class="muted">
        "The bar has been set, so the order is fixed. You can still correct an athlete's details."
      </p>
      <ul class="list">
        for athlete in athletes {
          <li>
            <Row id={id} athlete={athlete} may_remove={false} on.edit={@editing_id = athlete.id}/>
          </li>
        }
      </ul>
    } else {
      <p class="muted">
        if athletes.is_empty() {
          "Nobody has entered yet."
        } else {
          "Athletes are called in this order. Drag one to move them."
        }
      </p>
      <Sortable
        items={@in_order}
        id={athlete => athlete.id}
        name={athlete => athlete.entrant.name}
        label="Start list"
        on.move={Server.start_list.move(id, value.id, value.before)}
      >
        view row(athlete) {
          <Row id={id} athlete={athlete} may_remove={true} on.edit={@editing_id = athlete.id}/>
        }
      </Sortable>
      <NewAthleteForm id={id} everyone={everyone}/>
    }
    if athletes.first_where(it => it.id == @editing_id) is some(athlete) {
      <AthleteEditor id={id} athlete={athlete} everyone={everyone} on.close={@editing_id = none}/>
    }
  </section>
}

fn moved(rows: [EntrantRow], athlete_id: Str, before: Text?) -> List<EntrantRow> {
  athlete = rows.first_where(it => it.id == athlete_id) else return rows.list()
  var others = rows.filter(it => it.id != athlete_id)
  others.insert(others.find_where(it => it.id == before) else others.size, athlete)
  others
}

view Row(id: Text, athlete: EntrantRow, may_remove: Bool, on.edit) {
  live name = athlete.entrant.name

  <div class="entrant">
    <div><strong>{@name}</strong> <small>{athlete.entrant.club}</small></div>
    if athlete.entrant.account_id is not none { <span class="badge">"Has an account"</span> }
    <button class="ghost icon" aria-label="Edit {@name}" on.click={on.edit()}>
      <Icon name={icons.pencil}/>
    </button>
    if may_remove {
      <button
        class="ghost icon"
        aria-label="Remove {@name}"
        on.click={await withdraw(id, athlete.id, @name)}
      >
        <Icon name={icons.trash_2}/>
      </button>
    }
  </div>
}

view NewAthleteForm(id: Text, everyone: List<Person>) {
  var draft = Draft<Entrant>.blank()

  <form
    class="card"
    aria-label="New athlete"
    edits={edit @draft}
    key={id}
    on.submit={
      _ = await Server.start_list.add(id, form)
      form.reset()
      Window.focus("new-athlete")
    }
  >
    <EntrantFields draft={edit @draft} everyone={everyone} name_id="new-athlete"/>
    <footer><button><Icon name={icons.plus}/>"Add athlete"</button></footer>
  </form>
}

view AthleteEditor(id: Text, athlete: EntrantRow, everyone: List<Person>, on.close) {
  var draft = Draft.of(athlete.entrant)

  <dialog.Dialog aria-label="Edit athlete" on.close={on.close()}>
    <h2>"Edit athlete"</h2>
    <form
      edits={edit @draft}
      key={athlete.id}
      on.submit={
        await Server.start_list.update(id, athlete.id, form)
        on.close()
      }
    >
      <EntrantFields draft={edit @draft} everyone={everyone} name_id="edited-athlete"/>
      <footer>
        <button type="button" on.click={on.close()}>"Cancel"</button>
        <button class="primary">"Save"</button>
      </footer>
    </form>
  </dialog.Dialog>
}

view EntrantFields(edit draft: Draft<Entrant>, everyone: List<Person>, name_id: HtmlName) {
  var search = ""
  live accounts = everyone.map(it => combobox.Option {
    value: it.id,
    label: "{words.isolated(it.name)} ({it.email})",
  })

  <div class="pair">
    <Field label="Name" id={name_id} value={edit @draft.name} required autocomplete="off"/>
    <Field label="Club" value={edit @draft.club}/>
  </div>
  <div>
    <label>
      "Account"
      <combobox.SelectField
        value={edit @draft.account_id}
        options={@accounts.filter(it => text_search.contains(it.label, @search))}
        saved={@accounts.first_where(it => it.value == @draft.account_id.text())}
        on.search={@search = value}
        placeholder="Search by name or email"
        no_options="No account matches."
      />
      <small>"Optional. With an account, they can enter their own passes."</small>
    </label>
  </div>
}

// A start list that was saved before names needed a letter or a digit.
import test_tabs { css }
import server/rules
import server/saved_state
import server/scenarios { kill, start }
import ./helpers/meet { new_meet }
import ./helpers/sheets { sheet_for }
import ./main { test_settings }
import ./people { invited }
import ./scoring
import ./state { Athlete, database }

// No mutation takes the name any more, so a start with these two settings saves it first.
fn main_with_old_name() -> u8 {
  id = Env.get("STAR_COMPETITION") else return main.main()
  account_id = Env.get("STAR_ACCOUNT") else panic("they're set together")
  save_star(id.text(), account_id.text()) catch error { panic("it wasn't saved: {error}") }
  main.main()
}

fn save_star(id: Str, account_id: Str) {
  with saved_state.Store = database.open(state.store_options) {
    database.change(rules.no_caller(), (db, tx) => {
      saved_state.act_as(edit tx, account_id)
      db.athletes.insert((id, "star"), Athlete { name: "★", club: "", account_id, position: 3 })
    })

    database.close()
  }
}

test "a name that would now be refused stays, and its athlete's club can be changed"
    with scenarios, test_tabs {
  scenarios.run(main_with_old_name, settings: test_settings(), () => {
    (meet, (_, account_id)) = (new_meet(), invited("star"))
    kill()
    start(["STAR_COMPETITION={meet.id}", "STAR_ACCOUNT={account_id}"])
    meet.raise(150)
    tab = meet.officials_tab()
    expect tab.texts(css("#card .name")) == ["Ann", "Bo", "Cy", "★"]

    for target in ["Set-up", "Edit ★"] { tab.click(target) }
    tab.type("Club", "Harriers")
    for target in ["Save", "Edit ★"] { tab.click(target) }
    tab.type("Name", "☆")
    tab.click("Save")
    expect tab.has_text(css("dialog form"), "A name needs a letter or a digit.")

    meet.olga.send(Server.scoring.end(meet.id, 0))
    expect sheet_for(meet.olga, meet.id)[4] == ",★,Harriers,star@example.com,NM,,,"
  })
}

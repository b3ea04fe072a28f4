// Taking an athlete off the start list, which they can do from the card and the official from the
// set-up too.
import widgets/dialog
import ../../share/words
import ../../src/start_list

pub fn withdraw(take id: Text, take athlete_id: Text, take name: Text) {
  if await dialog.confirm(
    "Take {words.isolated(name)} off the start list?",
    accept: "Take off",
    is_destructive: true,
  ) {
    await Server.start_list.withdraw(id, athlete_id)
  }
}

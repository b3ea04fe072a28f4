// The competition that most scenes begin with.
import calls
import server/scenarios { TestClient }
import ./account { joined }
import ./board { Board }
import ./history { Told }
import ./competitions { Details, details }
import ../share/heights { Height }
import ./scoring { Mark, Turn }
import ./people { invited }
import ./start_list { Entrant }
import ./state

// Olga is the official. Ann and Bo have entered themselves, and she has added Cy, who has no
// account.
pub data Meet {
  id: Text,
  olga: TestClient,
  ann: TestClient,
  bo: TestClient,
  ann_id: Text,
  bo_id: Text,
  cy_id: Text,
}

pub fn new_meet() -> Meet {
  (olga, ann, bo) = (invited("olga", :official).0, joined("ann"), joined("bo"))
  id = olga.send(Server.competitions.create(details("County final")))
  ann_id = ann.send(Server.start_list.enter(id, "Ann", "Harriers"))
  bo_id = bo.send(Server.start_list.enter(id, "Bo", ""))
  cy_id = olga.send(Server.start_list.add(id, guest("Cy")))
  Meet { id, olga, ann, bo, ann_id, bo_id, cy_id }
}

// The same, with 1.50, 1.55 and 1.60 planned, and the bar just set at 1.50.
pub fn started_meet() -> Meet {
  meet = new_meet()
  meet.change_details(Details { ..details("County final"), heights: "1.50 1.55 1.60" })
  meet.raise(150)
  meet
}

pub fn guest(name: state.UserName) -> Entrant { Entrant { name, club: "", account_id: none } }

// What a call was refused with, or "" if it was accepted.
pub fn refusal<T: Owned>(client: TestClient, call: calls.ExportCall<T>) -> Text {
  _ = client.send(call) catch error { return error.message }
  ""
}

pub fn Meet.raise(self, height: Height) {
  @olga.send(Server.scoring.raise(@id, @board().corrections, height))
}

pub fn Meet.recording(
  self,
  athlete_id: Str,
  height: Height,
  number: Int,
  mark: Mark,
) -> calls.ExportCall<()> {
  Server.scoring.record(@id, calls.Seen.of(Turn { athlete_id, height, number }), mark)
}

// Records one athlete's tries at a height, from their first, as in "XXO".
pub fn Meet.jump(self, athlete_id: Str, height: Height, marks: Str) {
  for i, mark in marks.bytes {
    @olga.send(@recording(athlete_id, height, i + 1, if mark == 'O' { :cleared } else { :missed }))
  }
}

pub fn Meet.change_details(self, changed: Details) {
  saved = copy @olga.send(Server.competitions.setup(@id)).details
  _ = @olga.send(Server.competitions.update(@id, calls.Edit.of(saved, changed)))
}

// Removes the entry that the history tells in these words.
pub fn Meet.remove(self, told: Str) {
  entry = @history().first_where(it => it.text == told) else panic("no entry says {told}")
  @olga.send(Server.scoring.remove(@id, entry.id))
}

// Latest first.
pub fn Meet.history(self) -> List<Told> { @olga.send(Server.history.get(@id, none)).latest_first }

pub fn Meet.board(self) -> Board { @olga.send(Server.board.get(@id)) }

// The competition that most scenes begin with.
import calls { Seen }
import time
import server/scenarios { TestClient }
import ../account { joined }
import ../board { Board }
import ../history { Told }
import ../competitions { Details }
import ../../share/heights { Height }
import ../scoring { Mark, Turn }
import ../people { invited }
import ../start_list { Entrant }
import ../passes
import ../state

// Olga is the official. Ann and Bo have entered themselves, and she has added Cy, who has no
// account.
pub data Meet {
  id: Text,
  olga: TestClient,
  ann: TestClient,
  bo: TestClient,
  ann_id: Text,
  bo_id: Text,
  cy_id: Text,
}

pub fn new_meet() -> Meet {
  (olga, ann, bo) = (invited("olga", :official).0, joined("ann"), joined("bo"))
  id = olga.send(Server.competitions.create(details("County final")))
  ann_id = ann.send(Server.start_list.enter(id, "Ann", "Harriers"))
  bo_id = bo.send(Server.start_list.enter(id, "Bo", ""))
  cy_id = olga.send(Server.start_list.add(id, guest("Cy")))
  Meet { id, olga, ann, bo, ann_id, bo_id, cy_id }
}

// The same, with 1.50, 1.55 and 1.60 planned, and the bar just set at 1.50.
pub fn started_meet() -> Meet {
  meet = new_meet()
  meet.change_details(Details { ..details("County final"), heights: "1.50 1.55 1.60" })
  meet.raise(150)
  meet
}

pub fn details(title: state.Title, day: Int = 1) -> Details {
  date = time.Date.of(2027, 3, day) else panic("March has no such day")
  Details { title, venue: "Mill Lane", date, heights: "1.50 1.55 1.60 1.63", takes_entries: true }
}

pub fn guest(name: state.UserName) -> Entrant { Entrant { name, club: "", account_id: none } }

// What a call was refused with, or "" if it was accepted.
pub fn refusal<T: Owned>(client: TestClient, call: calls.ExportCall<T>) -> Text {
  _ = client.send(call) catch error { return error.message }
  ""
}

pub fn Meet.raise(self, height: Height) {
  @olga.send(Server.scoring.raise(@id, @board().corrections, height))
}

pub fn Meet.recording(
  self,
  athlete_id: Str,
  height: Height,
  number: Int,
  mark: Mark,
) -> calls.ExportCall<()> {
  Server.scoring.record(@id, calls.Seen.of(Turn { athlete_id, height, number }), mark)
}

// Records one athlete's tries at a height, from their first, as in "XXO".
pub fn Meet.jump(self, athlete_id: Str, height: Height, marks: Str) {
  for i, mark in marks.bytes {
    @olga.send(@recording(athlete_id, height, i + 1, if mark == 'O' { :cleared } else { :missed }))
  }
}

pub fn Meet.change_details(self, changed: Details) {
  saved = copy @olga.send(Server.competitions.setup(@id)).details
  _ = @olga.send(Server.competitions.update(@id, calls.Edit.of(saved, changed)))
}

// Removes the entry that the history tells in these words.
pub fn Meet.remove(self, told: Str) {
  entry = @history().first_where(it => it.text == told) else panic("no entry says {told}")
  @olga.send(Server.scoring.remove(@id, entry.id))
}

// Latest first.
pub fn Meet.history(self) -> List<Told> { @olga.send(Server.history.get(@id, none)).latest_first }

pub fn Meet.board(self) -> Board { @olga.send(Server.board.get(@id)) }

// All three clear 1.55. Cy does it first time but with misses carried, and Ann at her second try.
pub fn play_two_heights(meet: Meet) {
  meet.raise(150)
  meet.jump(meet.ann_id, 150, "O")
  meet.jump(meet.bo_id, 150, "XO")
  meet.jump(meet.cy_id, 150, "XX")
  meet.olga.send(Server.passes.pass(meet.id, 0, meet.cy_id, 150))
  meet.raise(155)
  meet.jump(meet.ann_id, 155, "XO")
  meet.jump(meet.bo_id, 155, "O")
  meet.jump(meet.cy_id, 155, "O")
}

// Ann, Bo and Cy share first with 1.50, and Di is 4th. Ann has a pass for 1.63, which the bar never
// reached.
pub fn tied_meet() -> Meet {
  meet = new_meet()
  _ = meet.olga.send(Server.start_list.add(meet.id, guest("Di")))
  meet.ann.send(Server.passes.pass(meet.id, 0, meet.ann_id, 163))
  meet.raise(150)
  mark(meet, "OOOX O")
  meet.raise(155)
  mark(meet, "X-XX XXX XXX")
  meet.raise(160)
  mark(meet, "X X X")
  meet
}

// The same, in a jump-off that has had these marks.
pub fn jump_off_meet(marks: Str) -> Meet {
  meet = tied_meet()
  meet.olga.send(starting(meet))
  mark(meet, marks)
  meet
}

pub fn starting(meet: Meet) -> calls.ExportCall<()> {
  Server.scoring.start_jump_off(meet.id, meet.board().corrections)
}

pub fn turn_of(meet: Meet, name: Str) -> Turn {
  meet.board().calls.first_where(it => it.name == name)?.turn else panic("{name} isn't called")
}

pub fn recording(meet: Meet, turn: Turn, mark: Mark) -> calls.ExportCall<()> {
  Server.scoring.record(meet.id, Seen.of(turn), mark)
}

// Gives each mark to whoever is called. Spaces are only for the reader.
pub fn mark(meet: Meet, marks: Str) {
  for letter in marks.replace(" ", "").bytes {
    turn = copy meet.board().calls[0].turn
    meet.olga.send(match letter {
      'O' => recording(meet, turn, :cleared)
      'X' => recording(meet, turn, :missed)
      '-' => recording(meet, turn, :passed)
      else => Server.passes.retire(meet.id, turn.corrections, turn.athlete_id)
    })
  }
}

// Each athlete's place and result.
pub fn results(meet: Meet) -> Text {
  meet.board().lines.map(it => "{it.place else 0} {it.name} {it.result else 0}").join(", ")
}

pub fn called(meet: Meet) -> Text {
  meet.board().calls.map(it => "{it.name} {it.turn.height}").join(", ")
}

// The competition that most scenes begin with, and what can be done to it.
import calls { Edit, ExportCall, Seen }
import test_tabs { BrowserTab }
import time
import server/scenarios { TestClient }
import ../../share/heights { Height }
import ../account { joined }
import ../board { Board }
import ../competitions { Details }
import ../history { Told }
import ../passes
import ../people { invited }
import ../scoring { Mark, Turn }
import ../start_list { Entrant }
import ../state { Title, UserName }

// Olga is the official. Ann and Bo have entered themselves, and she has added Cy, who has no
// account.
pub data Meet {
  id: Text,
  olga: TestClient,
  ann: TestClient,
  bo: TestClient,
  ann_id: Text,
  bo_id: Text,
  cy_id: Text,
}

pub fn new_meet() -> Meet {
  (olga, ann, bo) = (invited("olga", :official).0, joined("ann"), joined("bo"))
  id = olga.send(Server.competitions.create(details("County final")))
  ann_id = ann.send(Server.start_list.enter(id, "Ann", "Harriers"))
  bo_id = bo.send(Server.start_list.enter(id, "Bo", ""))
  cy_id = olga.send(Server.start_list.add(id, guest("Cy")))
  Meet { id, olga, ann, bo, ann_id, bo_id, cy_id }
}

// A new meet with 1.50, 1.55 and 1.60 planned, and the bar just set at 1.50.
pub fn started_meet() -> Meet {
  meet = new_meet()
  meet.change_details(Details { ..details("County final"), heights: "1.50 1.55 1.60" })
  meet.raise(150)
  meet
}

// Ann, Bo and Cy share first with 1.50, and Di is 4th. Ann has a pass for 1.63, which the bar never
// reached.
pub fn tied_meet() -> Meet {
  meet = new_meet()
  _ = meet.olga.send(Server.start_list.add(meet.id, guest("Di")))
  meet.ann.send(Server.passes.pass(meet.id, 0, meet.ann_id, 163))
  meet.raise(150)
  meet.mark("OOOX O")
  meet.raise(155)
  meet.mark("X-XX XXX XXX")
  meet.raise(160)
  meet.mark("X X X")
  meet
}

// A tied meet, in a jump-off that has had these marks.
pub fn jump_off_meet(marks: Str) -> Meet {
  meet = tied_meet()
  meet.olga.send(meet.starting_jump_off())
  meet.mark(marks)
  meet
}

pub fn details(title: Title, day: Int = 1) -> Details {
  date = time.Date.of(2027, 3, day) else panic("March has no such day")
  Details { title, venue: "Mill Lane", date, heights: "1.50 1.55 1.60 1.63", takes_entries: true }
}

pub fn guest(name: UserName) -> Entrant { Entrant { name, club: "", account_id: none } }

// What a call was refused with, or "" if it was accepted.
pub fn refusal<T: Owned>(client: TestClient, call: ExportCall<T>) -> Text {
  _ = client.send(call) catch error { return error.message }
  ""
}

pub fn address_of(id: Str) -> Text { "/competitions/{id}" }

pub fn Meet.address(self) -> Text { address_of(@id) }

pub fn Meet.officials_tab(self, device: Str = "") -> BrowserTab {
  @olga.open_tab(@address(), browser: device)
}

pub fn Meet.board(self) -> Board { @olga.send(Server.board.get(@id)) }

// Latest first.
pub fn Meet.history(self) -> List<Told> { @olga.send(Server.history.get(@id, none)).latest_first }

// Each athlete's place and result.
pub fn Meet.results(self) -> Text {
  @board().lines.map(it => "{it.place else 0} {it.name} {it.result else 0}").join(", ")
}

pub fn Meet.call_order(self) -> Text { @board().calls.map(it => it.name).join(" ") }

// The call order, with the height of each try.
pub fn Meet.turns(self) -> Text {
  @board().calls.map(it => "{it.name} {it.turn.height}").join(", ")
}

pub fn Meet.turn_of(self, name: Str) -> Turn {
  @board().calls.first_where(it => it.name == name)?.turn else panic("{name} isn't called")
}

// A try in the main competition, as a screen that has shown no correction would send it.
pub fn turn_at(athlete_id: Str, height: Height, number: Int) -> Turn {
  Turn { athlete_id, height, number }
}

// The methods whose names end in "ing" only make a call, so a test can send it late or as anyone.
pub fn Meet.recording(self, turn: Turn, mark: Mark) -> ExportCall<()> {
  Server.scoring.record(@id, Seen.of(turn), mark)
}

pub fn Meet.bringing_forward(self, name: Str) -> ExportCall<()> {
  Server.scoring.bring_forward(@id, Seen.of(@turn_of(name)))
}

pub fn Meet.starting_jump_off(self) -> ExportCall<()> {
  Server.scoring.start_jump_off(@id, @board().corrections)
}

// `told` is how the history tells the entry.
pub fn Meet.removing(self, told: Str) -> ExportCall<()> {
  entry = @history().first_where(it => it.text == told) else panic("no entry says {told}")
  Server.scoring.remove(@id, entry.id)
}

pub fn Meet.remove(self, told: Str) { @olga.send(@removing(told)) }

pub fn Meet.raise(self, height: Height) {
  @olga.send(Server.scoring.raise(@id, @board().corrections, height))
}

// Records one athlete's tries at a height, from their first, as in "XXO".
pub fn Meet.jump(self, athlete_id: Str, height: Height, marks: Str) {
  for i, letter in marks.bytes {
    mark: Mark = if letter == 'O' { :cleared } else { :missed }
    @olga.send(@recording(turn_at(athlete_id, height, i + 1), mark))
  }
}

// Gives each mark to whoever is called. Spaces are only for the reader.
pub fn Meet.mark(self, marks: Str) {
  for letter in marks.replace(" ", "").bytes {
    turn = copy @board().calls[0].turn
    @olga.send(match letter {
      'O' => @recording(turn, :cleared)
      'X' => @recording(turn, :missed)
      '-' => @recording(turn, :passed)
      else => Server.passes.retire(@id, turn.corrections, turn.athlete_id)
    })
  }
}

pub fn Meet.change_details(self, changed: Details) {
  saved = copy @olga.send(Server.competitions.setup(@id)).details
  _ = @olga.send(Server.competitions.update(@id, Edit.of(saved, changed)))
}

// All three clear 1.55. Cy does it first time but with misses carried, and Ann at her second try.
pub fn play_two_heights(meet: Meet) {
  meet.raise(150)
  meet.jump(meet.ann_id, 150, "O")
  meet.jump(meet.bo_id, 150, "XO")
  meet.jump(meet.cy_id, 150, "XX")
  meet.olga.send(Server.passes.pass(meet.id, 0, meet.cy_id, 150))
  meet.raise(155)
  meet.jump(meet.ann_id, 155, "XO")
  meet.jump(meet.bo_id, 155, "O")
  meet.jump(meet.cy_id, 155, "O")
}

// The results sheet, as the server sends it.
import calls { Edit }
import csv
import server/scenarios { anonymous }
import ./account { signed_in }
import ./competitions { Details }
import ./helpers/meet { Meet, details, guest, jump_off_meet, new_meet, tied_meet }
import ./helpers/sheets { read_back, sheet_for }
import ./main { play }
import ./people { invited }
import ./scoring
import ./start_list { Entrant }

const tied_headings = "Place,Name,Club,Email,Result,1.50,1.55,1.60,Misses at best,Misses up to it"

test "with no jump-off, those who share a place have the same number" with scenarios {
  play(() => {
    meet = tied_meet()
    before = (meet.board(), meet.history())
    expect sheet_for(meet.olga, meet.id) == [
      tied_headings,
      "1,Ann,Harriers,ann@example.com,1.50,O,XXX,,0,0",
      "1,Bo,,bo@example.com,1.50,O,–,XXX,0,0",
      "1,Cy,,,1.50,O,XXX,,0,0",
      "4,Di,,,1.50,XO,XXX,,1,1",
    ]
    expect (meet.board(), meet.history()) == before
  })
}

test "a jump-off's rounds are the last columns, and give the places and results" with scenarios {
  play(() => {
    meet = jump_off_meet("XXX OOX XO")
    expect sheet_for(meet.olga, meet.id) == [
      "{tied_headings},Round 1 at 1.55,Round 2 at 1.53,Round 3 at 1.55",
      "1,Bo,,bo@example.com,1.55,O,–,XXX,0,0,X,O,O",
      "2,Ann,Harriers,ann@example.com,1.53,O,XXX,,0,0,X,O,X",
      "3,Cy,,,1.50,O,XXX,,0,0,X,X,",
      "4,Di,,,1.50,XO,XXX,,1,1,,,",
    ]
  })
}

test "an ended jump-off has its unfinished round, which counts for nothing" with scenarios {
  play(() => {
    meet = jump_off_meet("OOX O")
    meet.olga.send(Server.scoring.end(meet.id, 0))
    expect sheet_for(meet.olga, meet.id) == [
      "{tied_headings},Round 1 at 1.55,Round 2 at 1.57",
      "1,Ann,Harriers,ann@example.com,1.55,O,XXX,,0,0,O,O",
      "1,Bo,,bo@example.com,1.55,O,–,XXX,0,0,O,",
      "3,Cy,,,1.50,O,XXX,,0,0,X,",
      "4,Di,,,1.50,XO,XXX,,1,1,,",
    ]
  })
}

test "only officials and admins get the addresses, and everyone gets the rest" with scenarios {
  play(() => {
    meet = tied_meet()
    full = sheet_for(meet.olga, meet.id)
    ((otto, otto_id), admin) = (invited("otto", :official), signed_in("admin"))
    expect sheet_for(otto, meet.id) == full and sheet_for(admin, meet.id) == full

    admin.send(Server.people.set_role(otto_id, :member))
    for outsider in [anonymous(), copy meet.ann, invited("ed").0, signed_in("otto")] {
      expect sheet_for(outsider, meet.id) == [
        tied_headings,
        "1,Ann,Harriers,,1.50,O,XXX,,0,0",
        "1,Bo,,,1.50,O,–,XXX,0,0",
        "1,Cy,,,1.50,O,XXX,,0,0",
        "4,Di,,,1.50,XO,XXX,,1,1",
      ]
    }
  })
}

// Another of Olga's competitions. Eve, Flo and Gus have no clubs or accounts, and only Eve has
// cleared a height.
fn thin_meet() -> Meet {
  blank = new_meet()
  planned = Details { ..details("Club night"), heights: "1.40 1.45 1.50" }
  meet = Meet { ..blank, id: blank.olga.send(Server.competitions.create(planned)) }
  for entrant in [guest("Eve"), guest("Flo"), guest("Gus")] {
    _ = meet.olga.send(Server.start_list.add(meet.id, entrant))
  }

  meet.raise(140)
  meet.mark("XXr OX X")
  meet.raise(143)
  meet.mark("Xr")
  meet
}

test "no height is NM, and only heights that the bar stood at are columns" with scenarios {
  play(() => {
    expect sheet_for(anonymous(), thin_meet().id) == [
      "Place,Name,Club,Email,Result,1.40,1.43,Misses at best,Misses up to it",
      "1,Eve,,,1.40,XO,Xr,1,1",
      ",Flo,,,NM,XXX,,,",
      ",Gus,,,NM,r,,,",
    ]
  })
}

test "a corrected name stays in its cell, and a club doesn't run as a formula" with scenarios {
  play(() => {
    meet = thin_meet()
    zoe = Entrant { name: `Zoë "Zo" Ng, Jr`, club: "=1+1", account_id: none }
    eve_id = copy meet.board().lines[0].id
    _ = meet.olga.send(Server.start_list.update(meet.id, eve_id, Edit.of(guest("Eve"), zoe)))
    found = read_back(anonymous().send(Server.sheet.download(meet.id)))
    expect found.map(cells => cells.size) == [9, 9, 9, 9]
    expect found[1][1] == `Zoë "Zo" Ng, Jr` and found[1][2] == "'=1+1"
    expect meet.board().lines[0].name == zoe.name and meet.board().lines[0].club == "=1+1"
  })
}

// The cells that a name and a club end up in, in a sheet of one athlete.
fn cells_for(name: Str, club: Str) -> (Text, Text) {
  line = Line {
    id: "a",
    name,
    club,
    start_order: 1,
    place: 1,
    shares_place: false,
    result: 150,
    best: 150,
    misses_at_best: 0,
    misses_up_to_best: 0,
    status: :waiting,
    tries_left: 3,
    passes: [],
    cells: ["O"],
    is_in_jump_off: false,
    round_cells: [],
  }

  [cells] = csv.rows(as_csv([row(line, "")]), ',') else panic("it isn't one row")
  expect cells[0] == "1" and cells[3..] == ["", "1.50", "O", "0", "0"]
  (copy cells[1], copy cells[2])
}

test "a formula, or what would be read as a number, gets an apostrophe in front" {
  typed = each("=A1", "+A1", "-A1", "@SUM(A1)", "+44 123", "-5", "007", "\tA1")
  marked: Text = "'{typed}"
  expect cells_for(typed, typed) == (marked, marked)
}

// The writer doubles an apostrophe that it finds before a formula.
test "a formula behind padding, or after another separator, is marked too" {
  (typed, marked) = each(
    ("  =A1", "''  =A1"),
    ("\u{0}=A1", "''\u{0}=A1"),
    (" \t =A1", "'' \t =A1"),
    ("Ann;=A1", "Ann;'=A1"),
  )
  expect cells_for(typed, typed) == (Text(marked), Text(marked))
}

test "other names and clubs are as they were typed" {
  typed = each("Anne-Marie", "'t Hart", "1. FC Köln", " Bo ", "Ng, Jr", "A = B", "a\r\nb", `"`, "")
  expect cells_for(typed, typed) == (Text(typed), Text(typed))
}

fn typed_from(picks: [u8]) -> Text {
  pieces = "=+-@\"',;\t\r\n \u{0}\u{feff}Aë7".chars.list()
  picks.map(pick => Text("{pieces[Int(pick) % pieces.size]}")).join("")
}

test "whatever is typed stays in its cell, and isn't a formula" (name: List<u8>, club: List<u8>) {
  found = cells_for(typed_from(name), typed_from(club))
  for (cell, typed) in [(copy found.0, typed_from(name)), (copy found.1, typed_from(club))] {
    expect cell.replace("'", "") == typed.replace("'", "")
    expect cell.replace("\u{0}", "").trim().bytes.first() is not some('=' | '+' | '-' | '@')
  }
}

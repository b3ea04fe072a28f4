// The results sheet, as the server sends it.
import calls { Edit }
import csv
import server/scenarios { TestClient, anonymous }
import ./account { signed_in }
import ./competitions { Details, details }
import ./main { play }
import ./meet { Meet, guest, new_meet }
import ./people { invited }
import ./scoring
import ./start_list { Entrant }
import ./tied_final { jump_off_meet, mark, tied_meet }

// The file's rows, as a spreadsheet reads them.
pub fn read_back(file: Str) -> List<List<Text>> {
  text = file.strip_prefix("\u{feff}") else panic("a spreadsheet needs the mark for accents")
  csv.rows(text, ',') catch e { panic("it isn't CSV: {e}") }
}

// Each row, with commas between its cells.
fn sheet_for(client: TestClient, id: Str) -> List<Text> {
  read_back(client.send(Server.sheet.download(id))).map(cells => cells.join(","))
}

const tied_headings = "Place,Name,Club,Email,Result,1.50,1.55,1.60,Misses at best,Misses up to it"

test "with no jump-off, those who share a place have the same number" with scenarios {
  play(() => {
    meet = tied_meet()
    before = (meet.board(), meet.history())
    expect sheet_for(meet.olga, meet.id) == [
      tied_headings,
      "1,Ann,Harriers,ann@example.com,1.50,O,XXX,,0,0",
      "1,Bo,,bo@example.com,1.50,O,–,XXX,0,0",
      "1,Cy,,,1.50,O,XXX,,0,0",
      "4,Di,,,1.50,XO,XXX,,1,1",
    ]
    expect (meet.board(), meet.history()) == before
  })
}

test "a jump-off's rounds are the last columns, and give the places and results" with scenarios {
  play(() => {
    meet = jump_off_meet("XXX OOX XO")
    expect sheet_for(meet.olga, meet.id) == [
      "{tied_headings},Round 1 at 1.55,Round 2 at 1.53,Round 3 at 1.55",
      "1,Bo,,bo@example.com,1.55,O,–,XXX,0,0,X,O,O",
      "2,Ann,Harriers,ann@example.com,1.53,O,XXX,,0,0,X,O,X",
      "3,Cy,,,1.50,O,XXX,,0,0,X,X,",
      "4,Di,,,1.50,XO,XXX,,1,1,,,",
    ]
  })
}

test "an ended jump-off has its unfinished round, which counts for nothing" with scenarios {
  play(() => {
    meet = jump_off_meet("OOX O")
    meet.olga.send(Server.scoring.end(meet.id, 0))
    expect sheet_for(meet.olga, meet.id) == [
      "{tied_headings},Round 1 at 1.55,Round 2 at 1.57",
      "1,Ann,Harriers,ann@example.com,1.55,O,XXX,,0,0,O,O",
      "1,Bo,,bo@example.com,1.55,O,–,XXX,0,0,O,",
      "3,Cy,,,1.50,O,XXX,,0,0,X,",
      "4,Di,,,1.50,XO,XXX,,1,1,,",
    ]
  })
}

test "only officials and admins get the addresses, and everyone gets the rest" with scenarios {
  play(() => {
    meet = tied_meet()
    full = sheet_for(meet.olga, meet.id)
    ((otto, otto_id), admin) = (invited("otto", :official), signed_in("admin"))
    expect sheet_for(otto, meet.id) == full and sheet_for(admin, meet.id) == full

    admin.send(Server.people.set_role(otto_id, :member))
    for outsider in [anonymous(), copy meet.ann, invited("ed").0, signed_in("otto")] {
      expect sheet_for(outsider, meet.id) == [
        tied_headings,
        "1,Ann,Harriers,,1.50,O,XXX,,0,0",
        "1,Bo,,,1.50,O,–,XXX,0,0",
        "1,Cy,,,1.50,O,XXX,,0,0",
        "4,Di,,,1.50,XO,XXX,,1,1",
      ]
    }
  })
}

// Another of Olga's competitions. Eve, Flo and Gus have no clubs or accounts, and only Eve has
// cleared a height.
fn thin_meet() -> Meet {
  blank = new_meet()
  planned = Details { ..details("Club night"), heights: "1.40 1.45 1.50" }
  meet = Meet { ..blank, id: blank.olga.send(Server.competitions.create(planned)) }
  for entrant in [guest("Eve"), guest("Flo"), guest("Gus")] {
    _ = meet.olga.send(Server.start_list.add(meet.id, entrant))
  }

  meet.raise(140)
  mark(meet, "XXr OX X")
  meet.raise(143)
  mark(meet, "Xr")
  meet
}

test "no height is NM, and only heights that the bar stood at are columns" with scenarios {
  play(() => {
    expect sheet_for(anonymous(), thin_meet().id) == [
      "Place,Name,Club,Email,Result,1.40,1.43,Misses at best,Misses up to it",
      "1,Eve,,,1.40,XO,Xr,1,1",
      ",Flo,,,NM,XXX,,,",
      ",Gus,,,NM,r,,,",
    ]
  })
}

test "a corrected name stays in its cell, and a club doesn't run as a formula" with scenarios {
  play(() => {
    meet = thin_meet()
    zoe = Entrant { name: `Zoë "Zo" Ng, Jr`, club: "=1+1", account_id: none }
    eve_id = copy meet.board().lines[0].id
    _ = meet.olga.send(Server.start_list.update(meet.id, eve_id, Edit.of(guest("Eve"), zoe)))
    found = read_back(anonymous().send(Server.sheet.download(meet.id)))
    expect found.map(cells => cells.size) == [9, 9, 9, 9]
    expect found[1][1] == `Zoë "Zo" Ng, Jr` and found[1][2] == "'=1+1"
    expect meet.board().lines[0].name == zoe.name and meet.board().lines[0].club == "=1+1"
  })
}

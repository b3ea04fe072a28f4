// No name or club can change the order of the words and numbers around it, on any screen.
// test/right_to_left.py measures what a browser then draws.
import calls { Edit }
import test_tabs { BrowserTab, css, role }
import unicode
import server/scenarios { wait }
import ../share/heights { Height }
import ../share/words
import ./account { signed_in }
import ./competitions
import ./helpers/meet { Meet, new_meet, refusal }
import ./main { play }
import ./passes
import ./people
import ./start_list { Entrant }
import ./state { UserName }

const names: List<UserName> = ["דנה כהן", "ليلى حداد", "נועה 2", "Di לוי", "٤٢", "مريم"]
const club = "מכבי"

// Whether text that can turn its neighbours round is outside the isolates of Unicode's UAX #9.
fn has_loose_name(text: Str) -> Bool {
  var depth = 0
  for char in text.chars {
    if char is '\u{2066}'..='\u{2068}' { depth += 1 }
    if char == '\u{2069}' { depth -= 1 }
    if depth <= 0 and unicode.script(char) is :hebrew | :arabic { return true }
  }

  depth != 0
}

// A name that's all of an element's text has nothing around it.
fn expect_in_order(tab: BrowserTab) {
  wait(2s)
  texts = tab.texts(css("body :not(:has(*)), p, .facts > span, .list > li > div:not(.entrant)"))
  expect texts.any(it => names.any(name => it.contains(name)))
  expect texts.filter(it => has_loose_name(it) and it != club and not names.any(name => name == it))
    == []
}

fn renamed_meet() -> Meet {
  meet = new_meet()
  for i, athlete in meet.olga.send(Server.competitions.setup(meet.id)).athletes {
    change = Edit.of(athlete.entrant, Entrant { ..athlete.entrant, name: names[i], club })
    _ = meet.olga.send(Server.start_list.update(meet.id, athlete.id, change))
  }

  for name in names[3..] {
    _ = meet.olga.send(Server.start_list.add(meet.id, Entrant { name, club, account_id: none }))
  }

  meet
}

test "every sentence of a competition keeps its order, from the first try to a jump-off's win"
    with scenarios, test_tabs {
  set_time_limit(2m)
  play(() => {
    meet = renamed_meet()
    tabs = [
      meet.officials_tab(),
      meet.bo.open_tab(meet.address()),
      meet.olga.open_tab("{meet.address()}/history"),
    ]

    first_screen = meet.bo.open_tab("/")
    for step in "150 O O O O O X O 155 O O O X O X X O O 160 XXXXXX XXXXXX XXXXX X start O O X O r O X".words() {
      match step {
        "start" => meet.olga.send(meet.starting_jump_off())
        else => if step.to_int() is some(height) {
          meet.raise(Height(height))
        } else {
          meet.mark(step)
        }
      }

      if step == "150" { continue }
      for tab in tabs { expect_in_order(tab) }
      expect not has_loose_name(first_screen.texts(css(".summary"))[0])
    }

    expect meet.board().stage is :finished
  })
}

test "every question and refusal about an athlete keeps its order" with scenarios, test_tabs {
  play(() => {
    (meet, target) = (renamed_meet(), each("Withdraw", "Pass 1.50 now", "Retire", "Undo"))
    if target != "Withdraw" {
      meet.raise(150)
      meet.jump(meet.bo_id, 150, "O")
      expect not has_loose_name(refusal(meet.bo, Server.passes.pass(meet.id, 0, meet.bo_id, 150)))
    }

    tab = (if target == "Undo" { meet.olga } else { meet.ann }).open_tab(meet.address())
    tab.click(target)
    expect_in_order(tab)
  })
}

test "the set-up and the list of people keep their order" with scenarios, test_tabs {
  play(() => {
    meet = renamed_meet()
    signed_in("admin").send(Server.people.invite(names[0], "42@example.com", :official))
    tab = meet.olga.open_tab("{meet.address()}/setup")
    tab.type(css("[role=combobox]"), "42")
    expect_in_order(tab)
    expect not tab.texts(css("select")).any(has_loose_name)
    tab.click("Remove {names[1]}")
    expect_in_order(tab)
    tab.visit("/people")
    expect_in_order(tab)
  })
}

test "a name that can't turn anything round is written as it is" {
  name = each("Ann", "Zoë O'Neil", "王芳", "Анна", "42")
  expect words.isolated(name) == name
}

// A club, an account's name or an old athlete's name may have any of these.
test "nothing in a name lets it out of its isolate" {
  escape = each("\u{2069}", "\u{2067}", "\u{2068}\u{2069}\u{2069}", "\n", "\u{2029}")
  shown = words.isolated("Ann{escape}{each("\u{202e}", "דנה")}")
  inside = shown.strip_prefix("\u{2068}")?.strip_suffix("\u{2069}")
  expect inside is some(name) and name.starts_with("Ann") and not name.contains(escape)
}

// The page works out for itself whom the official's own acts should call next. This is here to
// notice if its `calls_after` or the server's `Card.call_order` is changed without the other.
import test_tabs
import server/scenarios { wait }
import ./helpers/meet { Meet, guest, jump_off_meet, new_meet }
import ./main { play }
import ./start_list

// The bar is at 1.55, and Ann and Cy each carry a miss, which mustn't change the order.
fn uneven_meet() -> Meet {
  meet = new_meet()
  _ = meet.olga.send(Server.start_list.add(meet.id, guest("Di")))
  meet.raise(150)
  meet.mark("XXXO -O-")
  meet.raise(155)
  meet
}

test "the page foresees whom the server calls, so nothing stops an official who works alone"
    with scenarios, test_tabs {
  set_time_limit(2m)
  play(() => {
    meet = if each(false, true) { jump_off_meet("") } else { uneven_meet() }
    tab = meet.officials_tab()
    if each(none, some("Bo"), some("Cy")) is some(name) { tab.click("Let {name} jump now") }
    for key in each("x x x x x x x", "o x x x x x", "x o x x x o").words() {
      if meet.board().calls.is_empty() { break }
      before = meet.history().size
      tab.press(key)
      expect meet.history().size == before + 1
      wait(1s)
    }
  })
}

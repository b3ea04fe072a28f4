// Removing entries once a jump-off has started, and what ends a choice of who jumps now in one.
import calls { Seen }
import test_tabs { css }
import server/scenarios { stored_rows, wait }
import ./competitions
import ./helpers/meet {
  Meet, called, jump_off_meet, mark, refusal, results, starting, tied_meet, turn_of,
}
import ./main { play }
import ./passes
import ./scoring

const started = "The official started a jump-off for first place"

fn is_refused(meet: Meet, told: Str) -> Bool {
  entry = meet.history().first_where(it => it.text == told) else panic("no entry says {told}")
  refusal(meet.olga, Server.scoring.remove(meet.id, entry.id)).starts_with("Later entries depend")
}

fn choose(meet: Meet, name: Str) {
  meet.olga.send(Server.scoring.bring_forward(meet.id, Seen.of(turn_of(meet, name))))
}

test "a jump-off is undone from its latest round back, and leaves the shared result as it was"
    with scenarios, test_tabs {
  play(() => {
    meet = tied_meet()
    shared = meet.board()
    meet.olga.send(starting(meet))
    mark(meet, "XXX OOX")
    expect is_refused(meet, "Ann missed 1.55 in round 1 of the jump-off")
    expect is_refused(meet, "Di missed 1.50 on the 1st try") and is_refused(meet, started)

    tab = meet.olga.open_tab("/competitions/{meet.id}")
    expect tab.count(css(".entries button")) == 3
    for target in ["Undo", "Remove it"] { tab.click(target) }
    expect called(meet) == "Cy 153" and results(meet) == "1 Ann 150, 1 Bo 150, 1 Cy 150, 4 Di 150"
    for _ in 0..6 {
      for target in ["Undo", "Remove it"] { tab.click(target) }
    }

    expect meet.board().lines == shared.lines and meet.board().tiebreaks == shared.tiebreaks
    expect meet.board().stage is :finished and meet.board().may_start_jump_off
    expect not is_refused(meet, "Di missed 1.50 on the 1st try")
  })
}

test "an entry needn't be the last of its round to be removed" with scenarios {
  play(() => {
    meet = jump_off_meet("XXX OXX")
    meet.remove("Ann cleared 1.53 in round 2 of the jump-off")
    expect called(meet) == "Ann 153"
  })
}

test "the end has to be removed before the start, or an entry of an earlier round" with scenarios {
  play(() => {
    (marks, told, is_locked) = each(
      ("", started, true),
      ("OOX", "Cy missed 1.55 in round 1 of the jump-off", true),
      ("OO", "Bo cleared 1.55 in round 1 of the jump-off", false),
    )
    meet = jump_off_meet(marks)
    meet.olga.send(Server.scoring.end(meet.id, 0))
    expect is_refused(meet, told) == is_locked
  })
}

test "Undo isn't offered while an athlete's own retirement is in a later round"
    with scenarios, test_tabs {
  play(() => {
    meet = jump_off_meet("XXX")
    meet.bo.send(Server.passes.retire(meet.id, 0, meet.bo_id))
    tab = meet.olga.open_tab("/competitions/{meet.id}")
    expect not tab.is_visible("Undo") and tab.count(css(".entries button")) == 1
    for target in ["Remove: Bo retired in round 2 of the jump-off", "Remove it"] {
      tab.click(target)
    }

    wait(2s)
    expect tab.is_visible("Undo")
  })
}

test "a late copy of the start, a try or a retirement doesn't undo its removal" with scenarios {
  play(() => {
    meet = jump_off_meet("")
    late_copy = each(
      Server.scoring.record(meet.id, Seen.of(turn_of(meet, "Ann")), :missed),
      Server.passes.retire(meet.id, 0, meet.ann_id),
    )
    meet.olga.send(late_copy)
    meet.remove(meet.history()[0].text)
    expect refusal(meet.olga, late_copy).ends_with("Check the card.")
    meet.remove(started)
    expect refusal(meet.olga, Server.scoring.start_jump_off(meet.id, 1))
      .ends_with("Check the card.")
    expect meet.board().rounds.is_empty()
  })
}

test "a choice ends when its round is undone, and outlasts a correction within it" with scenarios {
  play(() => {
    meet = jump_off_meet("XXX X")
    choose(meet, "Cy")
    meet.remove("Ann missed 1.53 in round 2 of the jump-off")
    expect called(meet) == "Cy 153, Ann 153, Bo 153"
    meet.remove("{each("Bo", "Cy")} missed 1.55 in round 1 of the jump-off")
    mark(meet, "X")
    expect called(meet) == "Ann 153, Bo 153, Cy 153"
  })
}

test "a choice ends when the start is removed" with scenarios {
  play(() => {
    meet = jump_off_meet("")
    choose(meet, "Cy")
    meet.remove(started)
    meet.olga.send(starting(meet))
    expect called(meet) == "Ann 155, Bo 155, Cy 155"
  })
}

test "a rival's own retirement ends a choice only if it wins the jump-off, and for good"
    with scenarios {
  play(() => {
    meet = jump_off_meet("")
    choose(meet, "Cy")
    meet.ann.send(Server.passes.retire(meet.id, 0, meet.ann_id))
    expect called(meet) == "Cy 155, Bo 155"
    meet.bo.send(Server.passes.retire(meet.id, 0, meet.bo_id))
    expect results(meet) == "1 Cy 150, 2 Ann 150, 2 Bo 150, 4 Di 150"
    meet.remove("Bo retired in round 1 of the jump-off")
    expect called(meet) == "Bo 155, Cy 155"
  })
}

test "a competition can be deleted during its jump-off" with scenarios {
  play(() => {
    meet = jump_off_meet("XXX O")
    meet.olga.send(Server.competitions.delete(meet.id))
    expect stored_rows("entries").is_empty()
  })
}

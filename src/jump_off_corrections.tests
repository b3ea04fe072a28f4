// Removing entries once a jump-off has started, and what ends a choice of who jumps now in one.
import calls
import test_tabs { css }
import server/scenarios { stored_rows, wait }
import ./competitions
import ./helpers/meet { Meet, jump_off_meet, refusal, tied_meet }
import ./main { play }
import ./passes
import ./scoring

const started = "The official started a jump-off for first place"

fn is_refused(meet: Meet, told: Str) -> Bool {
  refusal(meet.olga, meet.removing(told)).starts_with("Later entries depend")
}

test "a jump-off is undone from its latest round back, and leaves the shared result as it was"
    with scenarios, test_tabs {
  play(() => {
    meet = tied_meet()
    shared = meet.board()
    meet.olga.send(meet.starting_jump_off())
    meet.mark("XXX OOX")
    expect is_refused(meet, "Ann missed 1.55 in round 1 of the jump-off")
    expect is_refused(meet, "Di missed 1.50 on the 1st try") and is_refused(meet, started)

    tab = meet.officials_tab()
    expect tab.count(css(".entries button")) == 3
    for target in ["Undo", "Remove it"] { tab.click(target) }
    expect meet.turns() == "Cy 153" and meet.results() == "1 Ann 150, 1 Bo 150, 1 Cy 150, 4 Di 150"
    for _ in 0..6 {
      for target in ["Undo", "Remove it"] { tab.click(target) }
    }

    expect meet.board().lines == shared.lines and meet.board().tiebreaks == shared.tiebreaks
    expect meet.board().stage is :finished and meet.board().may_start_jump_off
    expect not is_refused(meet, "Di missed 1.50 on the 1st try")
  })
}

test "an entry needn't be the last of its round to be removed" with scenarios {
  play(() => {
    meet = jump_off_meet("XXX OXX")
    meet.remove("Ann cleared 1.53 in round 2 of the jump-off")
    expect meet.turns() == "Ann 153"
  })
}

test "the end has to be removed before the start, or an entry of an earlier round" with scenarios {
  play(() => {
    (marks, told, is_locked) = each(
      ("", started, true),
      ("OOX", "Cy missed 1.55 in round 1 of the jump-off", true),
      ("OO", "Bo cleared 1.55 in round 1 of the jump-off", false),
    )
    meet = jump_off_meet(marks)
    meet.olga.send(Server.scoring.end(meet.id, 0))
    expect is_refused(meet, told) == is_locked
  })
}

test "Undo isn't offered while an athlete's own retirement is in a later round"
    with scenarios, test_tabs {
  play(() => {
    meet = jump_off_meet("XXX")
    meet.bo.send(Server.passes.retire(meet.id, 0, meet.bo_id))
    tab = meet.officials_tab()
    expect not tab.is_visible("Undo") and tab.count(css(".entries button")) == 1
    for target in ["Remove: Bo retired in round 2 of the jump-off", "Remove it"] {
      tab.click(target)
    }

    wait(2s)
    expect tab.is_visible("Undo")
  })
}

test "a late copy of the start, a try or a retirement doesn't undo its removal" with scenarios {
  play(() => {
    meet = jump_off_meet("")
    late_copy = each(
      meet.recording(meet.turn_of("Ann"), :missed),
      Server.passes.retire(meet.id, 0, meet.ann_id),
    )
    meet.olga.send(late_copy)
    meet.remove(meet.history()[0].text)
    expect refusal(meet.olga, late_copy).ends_with("Check the card.")
    meet.remove(started)
    expect refusal(meet.olga, Server.scoring.start_jump_off(meet.id, 1))
      .ends_with("Check the card.")
    expect meet.board().rounds.is_empty()
  })
}

test "a choice ends when its round is undone, and outlasts a correction within it" with scenarios {
  play(() => {
    meet = jump_off_meet("XXX X")
    meet.olga.send(meet.bringing_forward("Cy"))
    meet.remove("Ann missed 1.53 in round 2 of the jump-off")
    expect meet.turns() == "Cy 153, Ann 153, Bo 153"
    meet.remove("{each("Bo", "Cy")} missed 1.55 in round 1 of the jump-off")
    meet.mark("X")
    expect meet.turns() == "Ann 153, Bo 153, Cy 153"
  })
}

test "a choice ends when the start is removed" with scenarios {
  play(() => {
    meet = jump_off_meet("")
    meet.olga.send(meet.bringing_forward("Cy"))
    meet.remove(started)
    meet.olga.send(meet.starting_jump_off())
    expect meet.turns() == "Ann 155, Bo 155, Cy 155"
  })
}

test "a rival's own retirement ends a choice only if it wins the jump-off, and for good"
    with scenarios {
  play(() => {
    meet = jump_off_meet("")
    meet.olga.send(meet.bringing_forward("Cy"))
    meet.ann.send(Server.passes.retire(meet.id, 0, meet.ann_id))
    expect meet.turns() == "Cy 155, Bo 155"
    meet.bo.send(Server.passes.retire(meet.id, 0, meet.bo_id))
    expect meet.results() == "1 Cy 150, 2 Ann 150, 2 Bo 150, 4 Di 150"
    meet.remove("Bo retired in round 1 of the jump-off")
    expect meet.turns() == "Bo 155, Cy 155"
  })
}

test "a competition can be deleted during its jump-off" with scenarios {
  play(() => {
    meet = jump_off_meet("XXX O")
    meet.olga.send(Server.competitions.delete(meet.id))
    expect stored_rows("entries").is_empty()
  })
}

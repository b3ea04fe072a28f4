// Finals in which first place is shared, and their jump-offs, through the server.
import calls
import tasks
import server/scenarios { anonymous, kill, start }
import ../share/heights { Height }
import ./account { signed_in }
import ./card { Stage }
import ./competitions
import ./helpers/meet { Meet, jump_off_meet, new_meet, refusal, tied_meet, turn_at }
import ./main { play }
import ./passes
import ./people { invited }
import ./scoring { Turn }
import ./start_list

fn explanations(meet: Meet) -> List<Text> { meet.board().tiebreaks.map(it => it.sentence) }

fn forecast(meet: Meet) -> Text { meet.board().calls[0].forecast.headline }

fn listed_under() -> List<Stage> {
  anonymous().send(Server.competitions.list(none, none)).map(group => group.stage)
}

test "only the official starts a jump-off, which makes the competition live again" with scenarios {
  play(() => {
    meet = tied_meet()
    expect meet.results() == "1 Ann 150, 1 Bo 150, 1 Cy 150, 4 Di 150"
    for other in [copy meet.bo, invited("otto", :official).0, signed_in("admin")] {
      expect refusal(other, meet.starting_jump_off())
        == "Only this competition's official can do that."
    }

    expect anonymous().send(meet.starting_jump_off()) fails e and e.kind is :signed_out
    expect listed_under() == [:finished] and meet.board().may_start_jump_off

    meet.olga.send(meet.starting_jump_off())
    expect listed_under() == [:live] and not meet.board().may_start_jump_off
    expect meet.turns() == "Ann 155, Bo 155, Cy 155"
    expect refusal(meet.olga, meet.starting_jump_off()) == has_started
  })
}

const has_started = "That can't be done now that a jump-off has started."

test "a jump-off of three rounds gives one winner, and leaves the main card as it was"
    with scenarios {
  play(() => {
    meet = jump_off_meet("XXX OOX X")
    expect forecast(meet) == "A clearance would win the jump-off for Bo."
    meet.mark("O")
    board = meet.board()
    expect board.rounds == [155, 153, 155] and listed_under() == [:finished]
    expect meet.results() == "1 Bo 155, 2 Ann 153, 3 Cy 150, 4 Di 150"
    expect board.lines.all(it => it.best == 150)
    expect explanations(meet) == [
      "Bo is ahead of Ann on round 3 of the jump-off.",
      "Ann is ahead of Cy on round 2 of the jump-off.",
      "Cy is ahead of Di on misses at 1.50: 0 against 1.",
    ]
  })
}

test "those who miss in one round are level, and ahead of one who retires in it" with scenarios {
  play(() => {
    meet = jump_off_meet("OX")
    expect meet.results() == "1 Ann 150, 1 Bo 150, 1 Cy 150, 4 Di 150"
    expect forecast(meet) == "A clearance would keep Cy in the jump-off."
    expect refusal(meet.ann, Server.passes.retire(meet.id, 0, meet.ann_id))
      == "Ann has already jumped in this round."
    if each(true, false) {
      meet.mark("X")
      expect meet.results() == "1 Ann 155, 2 Bo 150, 2 Cy 150, 4 Di 150"
      expect explanations(meet)[1]
        == "Bo and Cy are level in the jump-off, so they share 2nd place."
    } else {
      meet.mark("r")
      expect meet.results() == "1 Ann 155, 2 Bo 150, 3 Cy 150, 4 Di 150"
      expect explanations(meet)[1] == "Bo is ahead of Cy on round 1 of the jump-off."
    }
  })
}

test "a jump-off has no raises or passes, but an athlete can jump out of turn" with scenarios {
  play(() => {
    meet = jump_off_meet("XXX XXX XXX")
    (id, anns_turn) = (copy meet.id, meet.turn_of("Ann"))
    expect meet.turns() == "Ann 149, Bo 149, Cy 149"
    for call in [
      Server.scoring.raise(id, 0, 163),
      meet.recording(anns_turn, :passed),
      Server.passes.pass(id, 0, meet.bo_id, 163),
      Server.passes.come_in_at(id, 0, meet.bo_id, 163),
    ] {
      expect refusal(meet.olga, call) == has_started
    }

    dis_turn = Turn { ..anns_turn, athlete_id: meet.board().lines[3].id }
    expect refusal(meet.olga, meet.recording(dis_turn, :cleared))
      == "Di isn't in this round of the jump-off."
    stands = "A jump-off has started, so that pass stands."
    expect refusal(meet.bo, Server.passes.take_back(id, meet.bo_id, 155)) == stands
    expect refusal(meet.ann, Server.passes.take_back(id, meet.ann_id, 163)) == stands

    meet.olga.send(meet.bringing_forward("Cy"))
    expect meet.turns() == "Cy 149, Ann 149, Bo 149"
    meet.mark("OXX")
    expect meet.results() == "1 Cy 150, 2 Ann 150, 2 Bo 150, 4 Di 150"
  })
}

test "when a jump-off is ended, an unfinished round's tries count for nothing" with scenarios {
  play(() => {
    meet = jump_off_meet("OOX O")
    meet.olga.send(Server.scoring.end(meet.id, 0))
    expect meet.results() == "1 Ann 155, 1 Bo 155, 3 Cy 150, 4 Di 150" and meet.turns() == ""
    meet.remove("The official ended the competition")
    expect meet.turns() == "Bo 157"
  })
}

test "a late copy of a try doesn't count in another round at the same height" with scenarios {
  play(() => {
    meet = jump_off_meet("")
    late_copy = meet.recording(meet.turn_of("Ann"), :missed)
    meet.mark("XXX OOX")
    expect refusal(meet.olga, late_copy).ends_with("Check the card.")

    // Nor does her first miss at 1.55 in the main competition.
    expect refusal(meet.olga, meet.recording(turn_at(meet.ann_id, 155, 1), :missed)) != ""
    kill()
    start([])
    expect meet.turns() == "Ann 155, Bo 155" and meet.turn_of("Ann").round == 3
  })
}

test "of a try from two devices and a retirement, all at once, just one is saved" with scenarios {
  play(() => {
    meet = jump_off_meet("")
    (turn, before) = (meet.turn_of("Ann"), meet.history().size)
    (first, second, third) = tasks.all(
      () => refusal(meet.olga, meet.recording(turn, :cleared)),
      () => refusal(meet.olga, meet.recording(turn, :missed)),
      () => refusal(meet.ann, Server.passes.retire(meet.id, 0, meet.ann_id)),
    )
    expect [first, second, third].count(it => it == "") == 1 and meet.history().size == before + 1
  })
}

// Ann and Bo are the only athletes, and have had these marks at the first of two heights.
fn pair_meet(first: Height, marks: Str, second: Height) -> Meet {
  meet = new_meet()
  meet.olga.send(Server.start_list.withdraw(meet.id, meet.cy_id))
  meet.raise(first)
  meet.mark(marks)
  meet.raise(second)
  meet
}

test "a leader who had retired counts as retiring in round 1" with scenarios {
  play(() => {
    meet = pair_meet(150, "OO", 155)
    meet.mark("Xr X X")
    meet.olga.send(meet.starting_jump_off())
    expect meet.results() == "1 Ann 150, 2 Bo 150" and meet.board().stage is :finished
    expect meet.board().lines.map(it => it.round_cells) == [[""], ["r"]]
    expect explanations(meet) == ["Ann is ahead of Bo on round 1 of the jump-off."]
  })
}

test "no jump-off is offered or started unless first is shared by someone who can jump"
    with scenarios {
  play(() => {
    (at_first, at_second, reason) = each(
      ("OO", "rr", "All the leaders have retired, so there's no jump-off."),
      ("OO", "Xr X", "The competition has ended."),
      ("OX O", "Xr X X", "First place isn't shared, so there's no jump-off."),
      ("--", "Xr X X", "First place isn't shared, so there's no jump-off."),
    )
    meet = pair_meet(150, at_first, 155)
    meet.mark(at_second)
    if meet.board().stage is :live { meet.olga.send(Server.scoring.end(meet.id, 0)) }
    expect not meet.board().may_start_jump_off
      and refusal(meet.olga, meet.starting_jump_off()) == reason
  })
}

test "a jump-off goes on at 3.00" with scenarios {
  play(() => {
    meet = pair_meet(297, "OO", 299)
    meet.mark("XX XX XX")
    meet.olga.send(meet.starting_jump_off())
    meet.mark("OO OO OX")
    expect meet.board().rounds == [299, 300, 300] and meet.results() == "1 Ann 300, 2 Bo 300"
  })
}

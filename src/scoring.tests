import calls
import random
import tasks
import server/scenarios { anonymous, kill, start, stored_rows }
import ./account { signed_in }
import ./helpers/meet { Meet, details, guest, new_meet, refusal, turn_at }
import ./main { play }
import ./people { invited }
import ./board
import ./start_list
import ./competitions
import ./history

test "only a competition's own official scores it" with scenarios {
  play(() => {
    meet = new_meet()
    meet.raise(150)
    for call in [
      meet.recording(turn_at(meet.ann_id, 150, 1), :cleared),
      Server.scoring.raise(meet.id, 0, 155),
      Server.scoring.end(meet.id, 0),
    ] {
      expect refusal(meet.ann, call) == "Only this competition's official can do that."
      expect refusal(signed_in("admin"), call) == "Only this competition's official can do that."
      expect anonymous().send(call) fails e and e.kind is :signed_out
    }
  })
}

test "an official who loses the role can't go on scoring" with scenarios {
  play(() => {
    (meet, admin) = (new_meet(), signed_in("admin"))
    olga_id = meet.olga.send(Server.competitions.setup(meet.id)).official_id
    admin.send(Server.people.set_role(olga_id, :member))
    expect refusal(meet.olga, Server.scoring.raise(meet.id, 0, 150))
      == "Only this competition's official can do that."
    (otto, otto_id) = invited("otto", :official)
    admin.send(Server.competitions.hand_over(meet.id, otto_id))
    otto.send(Server.scoring.raise(meet.id, 0, 150))
  })
}

test "a try that two devices record at once counts once" with scenarios {
  play(() => {
    (meet, tablet) = (new_meet(), signed_in("olga"))
    meet.raise(150)
    missed = meet.recording(turn_at(meet.ann_id, 150, 1), :missed)
    answers = tasks.map([copy meet.olga, tablet], device => refusal(device, missed))
    expect answers.sorted()
      == ["", "That try has just been recorded or corrected somewhere else. Check the card."]
    expect stored_rows("entries").size == 2
  })
}

test "a try that's sent again after the server is killed counts once" with scenarios {
  play(() => {
    meet = new_meet()
    meet.raise(150)
    same_call = meet.olga.with_header("idempotency-key", "k1")
    same_call.send(meet.recording(turn_at(meet.ann_id, 150, 1), :missed))
    kill()
    start([])
    same_call.send(meet.recording(turn_at(meet.ann_id, 150, 1), :missed))
    expect stored_rows("entries").size == 2
  })
}

test "the official is told why the card refuses something" with scenarios {
  play(() => {
    meet = new_meet()
    meet.raise(150)
    meet.jump(meet.ann_id, 150, "XXX")
    expect refusal(meet.olga, meet.recording(turn_at(meet.ann_id, 150, 4), :cleared))
      == "Ann is out, after three misses in a row."
    expect refusal(meet.olga, Server.scoring.raise(meet.id, 0, 150))
      == "The bar is already at 1.50, and can only go up."
    expect refusal(meet.olga, Server.scoring.raise(meet.id, 0, 155))
      == "The bar can't go up while someone is still to jump at 1.50."
    meet.olga.send(Server.scoring.end(meet.id, 0))
    expect refusal(meet.olga, meet.recording(turn_at(meet.bo_id, 150, 1), :cleared))
      == "The competition has ended."
  })
}

test "the start list is fixed once the bar is set" with scenarios {
  play(() => {
    meet = new_meet()
    meet.raise(150)
    fixed = "The competition has started, so the start list is fixed."
    expect refusal(meet.olga, Server.start_list.add(meet.id, guest("Di"))) == fixed
    expect refusal(meet.olga, Server.start_list.move(meet.id, meet.ann_id, none)) == fixed
    expect refusal(meet.ann, Server.start_list.withdraw(meet.id, meet.ann_id)) == fixed
  })
}

fn removing_at(meet: Meet, position: Int) -> calls.ExportCall<()> {
  oldest_first = meet.olga.send(Server.history.get(meet.id, none)).latest_first.reversed()
  Server.scoring.remove(meet.id, oldest_first[position].id)
}

test "the official removes an entry, unless later ones depend on it" with scenarios {
  play(() => {
    meet = new_meet()
    meet.raise(150)
    meet.jump(meet.ann_id, 150, "XO")
    meet.jump(meet.bo_id, 150, "O")
    meet.jump(meet.cy_id, 150, "O")
    meet.raise(155)
    expect refusal(meet.olga, removing_at(meet, each(0, 2)))
      .starts_with("Later entries depend on that one.")
    anns_miss = removing_at(meet, 1)
    expect refusal(meet.ann, anns_miss) == "Only this competition's official can do that."
    expect refusal(meet.olga, anns_miss) == ""
    expect refusal(meet.olga, anns_miss) == "That entry has already been removed."
  })
}

test "Passed is refused for an unplanned height that the bar has been taken back from"
    with scenarios {
  play(() => {
    meet = new_meet()
    meet.raise(157)
    meet.olga.send(removing_at(meet, 0))
    turn = Turn { athlete_id: meet.ann_id, height: 157, number: 1, corrections: 1 }
    expect refusal(meet.olga, meet.recording(turn, :passed))
      == "1.57 isn't one of the planned heights."
    expect refusal(meet.olga, meet.recording(turn_at(meet.ann_id, 157, 1), :passed))
      == "That try has just been recorded or corrected somewhere else. Check the card."
  })
}

// The tries come from the board, as the page's do, so this doesn't depend on how one is told apart.
test "a try that has been recorded is never taken again, whatever is done in between" (seed: u32)
    with scenarios {
  set_time_limit(2m)
  play(() => {
    meet = new_meet()
    var rng = random.new(seed), recorded = List<calls.ExportCall<()>>()
    for _ in 0..16 {
      shown = meet.olga.send(Server.board.get(meet.id))
      entry_count = stored_rows("entries").size
      if entry_count > 0 and rng.chance(0.25) {
        _ = refusal(meet.olga, removing_at(meet, rng.below(entry_count)))
      } else if rng.choice(shown.calls) is some(call) {
        mark = Mark.all[rng.below(3)]
        recording = meet.recording(call.turn, mark)
        expect refusal(meet.olga, recording) == ""
        recorded.push(recording)
      } else if shown.stage is not :finished {
        meet.raise(Height((shown.bar else 150) + 1))
      }

      for late_copy in recorded { expect refusal(meet.olga, late_copy) != "" }
      if rng.chance(0.1) { meet.change_details(details("County final")) }
    }
  })
}

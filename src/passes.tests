import tasks
import server/scenarios { anonymous, kill, move_clock, start, stored_rows }
import ./account { joined, signed_in }
import ./helpers/meet { new_meet, refusal, turn_at }
import ./main { play }
import ./people { invited }
import ./start_list

test "only the athlete or the official can pass, take back a pass or retire" with scenarios {
  play(() => {
    meet = new_meet()
    meet.raise(150)
    others = [copy meet.bo, joined("di"), invited("otto", :official).0, signed_in("admin")]
    allowed = if each(true, false) { copy meet.ann } else { copy meet.olga }
    for call in [
      Server.passes.pass(meet.id, 0, meet.ann_id, 155),
      Server.passes.take_back(meet.id, meet.ann_id, 155),
      Server.passes.come_in_at(meet.id, 0, meet.ann_id, 160),
      Server.passes.retire(meet.id, 0, meet.ann_id),
    ] {
      for other in others {
        expect refusal(other, call) == "Only the athlete or the official can do that."
      }

      expect anonymous().send(call) fails e and e.kind is :signed_out
      expect refusal(allowed, call) == ""
    }
  })
}

test "a pass for a height that the bar has left is refused, whoever enters it" with scenarios {
  play(() => {
    meet = new_meet()
    meet.raise(155)
    for client in [copy meet.ann, copy meet.olga] {
      expect refusal(client, Server.passes.pass(meet.id, 0, meet.ann_id, 150))
        == "Too late: the bar has left 1.50."
      expect refusal(client, Server.passes.come_in_at(meet.id, 0, meet.ann_id, 150))
        == "Too late: the bar has left 1.50."
    }
  })
}

test "a pass is for the bar's height or a planned one" with scenarios {
  play(() => {
    meet = new_meet()
    meet.raise(152)
    expect refusal(meet.ann, Server.passes.pass(meet.id, 0, meet.ann_id, 157))
      == "1.57 isn't one of the planned heights."
    expect refusal(meet.ann, Server.passes.come_in_at(meet.id, 0, meet.ann_id, 157))
      == "1.57 isn't one of the planned heights."
    expect refusal(meet.ann, Server.passes.pass(meet.id, 0, meet.ann_id, 152)) == ""
    expect refusal(meet.ann, Server.passes.pass(meet.id, 0, meet.ann_id, 152))
      == "Ann has already passed 1.52."
  })
}

test "a pass stands once the bar has reached its height" with scenarios {
  play(() => {
    meet = new_meet()
    meet.ann.send(Server.passes.come_in_at(meet.id, 0, meet.ann_id, 160))
    meet.raise(150)
    expect refusal(meet.ann, Server.passes.take_back(meet.id, meet.ann_id, 150))
      == "Too late: the bar has reached 1.50, so that pass stands."
    meet.ann.send(Server.passes.take_back(meet.id, meet.ann_id, 155))
    expect stored_rows("entries").size == 2
  })
}

test "if an athlete passes just as their try is recorded, only one of the two is taken"
    with scenarios {
  play(() => {
    meet = new_meet()
    meet.raise(150)
    (passed, recorded) = tasks.all(
      () => refusal(meet.ann, Server.passes.pass(meet.id, 0, meet.ann_id, 150)),
      () => refusal(meet.olga, meet.recording(turn_at(meet.ann_id, 150, 1), :cleared)),
    )
    expect (passed == "" and recorded == "Ann has already passed 1.50.")
      or (recorded == "" and passed == "Ann has already cleared 1.50.")
  })
}

test "an athlete who withdraws takes their own passes with them" with scenarios {
  play(() => {
    meet = new_meet()
    meet.olga.send(Server.passes.come_in_at(meet.id, 0, meet.ann_id, 160))
    meet.bo.send(Server.passes.pass(meet.id, 0, meet.bo_id, 150))
    meet.ann.send(Server.start_list.withdraw(meet.id, meet.ann_id))
    expect stored_rows("entries").size == 1
  })
}

test "entries stay in order if the server's clock is put back, even over a restart" with scenarios {
  play(() => {
    meet = new_meet()
    meet.raise(150)
    restarts = each(false, true)
    if restarts { kill() }
    move_clock(-1m)
    if restarts { start([]) }
    expect refusal(meet.ann, Server.passes.retire(meet.id, 0, meet.ann_id)) == ""
  })
}

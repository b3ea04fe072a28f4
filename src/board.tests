import server/scenarios { anonymous }
import ./account { signed_in }
import ./helpers/meet { Meet, new_meet }
import ./sample
import ./main { play }
import ./passes

fn board_of(meet: Meet) -> Board { anonymous().send(Server.board.get(meet.id)) }

test "a height that wasn't planned gets a column, and one that was skipped doesn't" with scenarios {
  play(() => {
    meet = new_meet()
    expect board_of(meet).columns == [150, 155, 160, 163]
    meet.raise(157)
    expect board_of(meet).columns == [157, 160, 163]
  })
}

test "an early pass isn't shown once the athlete has gone out below it" with scenarios {
  play(() => {
    meet = new_meet()
    meet.ann.send(Server.passes.pass(meet.id, 0, meet.ann_id, 155))
    meet.raise(150)
    expect board_of(meet).lines[0].cells == ["", "–", "", ""]
    meet.jump(meet.ann_id, 150, "XXX")
    expect board_of(meet).lines[0].cells == ["XXX", "", "", ""]
  })
}

test "the card shows two heights ahead, and further if someone has passed one" with scenarios {
  play(() => {
    official = signed_in("admin")
    id = official.send(Server.sample.load())
    shown = official.send(Server.board.get(id))
    expect shown.bar == 182 and shown.columns.last() == 188
    official.send(Server.passes.pass(id, 0, shown.lines[0].id, 192))
    expect official.send(Server.board.get(id)).columns.last() == 192
  })
}

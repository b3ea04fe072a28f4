import calls { Edit, Seen }
import server/access_test { Customer }
import server/scenarios { Reply, TestClient, anonymous }
import server/two_worlds
import ./account { joined, signed_in }
import ./competitions
import ./helpers/meet { Meet, details, guest, new_meet }
import ./state { Title, UserName }
import ./main { play }
import ./passes
import ./people { invited }
import ./scoring { Turn }
import ./start_list { Entrant }
import ./board
import ./sheet

// This fails if a user can see or change what's another's, or use what's only for staff. It finds
// each export by itself. What the app is meant to share is listed here.
test "each route keeps users apart" with scenarios {
  set_time_limit(5m)
  access_test.run(play, set_up_users, [
    :shared("/_calls/account/join"),
    :shared("/_calls/reset/*"),
    :shared("/_calls/board/get"),
    :shared("/_calls/competitions/list"),
    :shared("/_calls/history/get"),
    :shared("/_calls/sheet/download"),
    :shared("/_calls/start_list/enter"),
  ])
}

// The test above lets a `:shared` route send anything. This one plays a scene twice, changing only
// a secret, and fails if any route then sends an outsider something different. Copy it for each
// thing that your app hides, such as a private title or a bid.
test "only staff can tell what a member's email address is" with scenarios {
  set_time_limit(5m)
  two_worlds.run(play, worlds => {
    (admin, (bo, _)) = (signed_in("admin"), invited("bo"))
    pry(bo, "none", "nobody")
    _ = worlds.secretly_either(
      owner: admin,
      outsiders: [bo, anonymous()],
      () => admin.post_call(Server.people.invite("Ann", "ann@example.com", :member)),
      () => admin.post_call(Server.people.invite("Ann", "amy@example.com", :member)),
    )
  })
}

test "only the official can tell which account an athlete has" with scenarios {
  set_time_limit(5m)
  two_worlds.run(play, worlds => {
    ((olga, _), (bo, _)) = (invited("olga", :official), invited("bo"))
    (_, ann_id) = invited("ann")
    id = olga.send(Server.competitions.create(details("Open")))
    _ = worlds.secretly_either(
      owner: olga,
      outsiders: [bo, anonymous()],
      () => olga.post_call(Server.start_list.add(id, Entrant {
        ..guest("Ann"),
        account_id: ann_id,
      })),
      () => olga.post_call(Server.start_list.add(id, guest("Ann"))),
    )

    pry(bo, id, bo.send(Server.board.get(id)).lines[0].id)
  })
}

test "a rival can't tell whose account an athlete has, while the competition is on" with scenarios {
  set_time_limit(5m)
  two_worlds.run(play, worlds => {
    (meet, (_, di_id), (_, ed_id)) = (new_meet(), invited("di"), invited("ed"))
    meet.raise(150)
    meet.jump(meet.cy_id, 150, "XO")
    _ = worlds.secretly_either(
      owner: meet.olga,
      outsiders: [copy meet.bo, anonymous()],
      () => give_cy_account(meet, di_id),
      () => give_cy_account(meet, ed_id),
    )

    for athlete_id in [meet.cy_id, meet.bo_id] {
      _ = meet.bo.post_call(Server.passes.come_in_at(meet.id, 0, athlete_id, 160))
    }

    pry(meet.bo, meet.id, meet.cy_id)
  })
}

test "the results don't tell a rival whose account an athlete has" with scenarios {
  set_time_limit(5m)
  two_worlds.run(play, worlds => {
    (meet, (_, di_id), (_, ed_id)) = (new_meet(), invited("di"), invited("ed"))
    meet.raise(150)
    meet.olga.send(Server.scoring.end(meet.id, 0))
    _ = worlds.secretly_either(
      owner: meet.olga,
      outsiders: [copy meet.bo, anonymous()],
      () => give_cy_account(meet, di_id),
      () => give_cy_account(meet, ed_id),
    )

    for outsider in [copy meet.bo, anonymous()] {
      _ = outsider.send(Server.sheet.download(meet.id))
    }

    pry(meet.bo, meet.id, meet.cy_id)
  })
}

fn give_cy_account(meet: Meet, account_id: Str) -> Reply {
  change = Edit.of(guest("Cy"), Entrant { ..guest("Cy"), account_id })
  meet.olga.post_call(Server.start_list.update(meet.id, meet.cy_id, change))
}

// Sends the calls whose arguments two_worlds can't make up by itself.
fn pry(outsider: TestClient, id: Str, athlete_id: Str) {
  open = details("Open")
  _ = outsider.post_call(Server.competitions.create(open))
  _ = outsider.post_call(Server.competitions.update(id, Edit.of(open, open)))
  _ = outsider.post_call(Server.competitions.hand_over(id, "nobody"))
  _ = outsider.post_call(Server.passes.retire(id, 0, athlete_id))
}

// List what a lower role may use after `except`, so that a route that's added later is refused too.
const only_for_admins = """
  /_calls/people/* except /_calls/people/list /_calls/people/invite /_calls/people/withdraw
  /_calls/people/set_disabled
  """

const only_for_officials: List<Text> = [
  "/_calls/people/*",
  "/_calls/competitions/create",
  "/_calls/competitions/setup",
  "/_calls/competitions/update",
  "/_calls/competitions/hand_over",
  "/_calls/competitions/delete",
  "/_calls/sample/load",
  "/_calls/scoring/*",
  "/_calls/start_list/add",
  "/_calls/start_list/update",
  "/_calls/start_list/move",
]

// This is called for each of two users, on one server. If the test can't make an export work, it
// prints a line to add here, and a release waits for that.
fn set_up_users(name: Str) -> Customer {
  (user, signed_out, admin) = (joined(name), joined("old-{name}"), signed_in("admin"))
  expect signed_out.post("/_calls/sign_out", "").status() == 204
  ((clerk, _), (leaver, leaver_id)) =
    (invited("clerk-{name}", :official), invited("left-{name}", :official))
  _ = set_up_competition(name, official: clerk, athlete: user)
  (ended_id, retired_id) = set_up_competition(name, official: clerk, athlete: user)
  clerk.send(Server.scoring.raise(ended_id, 0, 150))
  user.send(Server.passes.come_in_at(ended_id, 0, retired_id, 155))
  user.send(Server.passes.retire(ended_id, 0, retired_id))
  clerk.send(Server.scoring.end(ended_id, 0))
  set_up_jump_off(name, official: clerk, athlete: user)
  (id, athlete_id) = set_up_competition(name, official: clerk, athlete: user)
  clerk.send(Server.scoring.raise(id, 0, 150))
  first_try = Seen.of(Turn { athlete_id, height: 150, number: 1 })
  clerk.send(Server.scoring.bring_forward(id, first_try))
  clerk.send(Server.scoring.record(id, first_try, :missed))
  user.send(Server.passes.pass(id, 0, athlete_id, 155))
  Customer {
    people: [user],
    staff: [copy admin, copy clerk],  // They may see every user's data.
    staff_only: only_for_officials,
    refused: [(signed_out, "/_calls/account/is_official"), (clerk, only_for_admins)],
    leavers: [(leaver, admin.new_call(Server.people.set_disabled(leaver_id, true)))],
  }
}

// This sends the calls whose arguments the test can't make up by itself.
fn set_up_competition(name: Str, official: TestClient, athlete: TestClient) -> (Text, Text) {
  open = details(Title("{name} open"))
  id = official.send(Server.competitions.create(open))
  _ = official.send(Server.competitions.update(id, Edit.of(open, open)))
  athlete_id = athlete.send(Server.start_list.enter(id, UserName(name), ""))
  rival_id = official.send(Server.start_list.add(id, guest("Rival")))
  _ = official.send(Server.start_list.update(id, rival_id, Edit.of(guest("Rival"), guest("Rival"))))
  official.send(Server.start_list.move(id, rival_id, athlete_id))
  (id, athlete_id)
}

fn set_up_jump_off(name: Str, official: TestClient, athlete: TestClient) {
  (id, athlete_id) = set_up_competition(name, official: official, athlete: athlete)
  official.send(Server.scoring.raise(id, 0, 150))
  for call in official.send(Server.board.get(id)).calls {
    official.send(Server.scoring.record(id, Seen.of(call.turn), :cleared))
  }

  official.send(Server.scoring.raise(id, 0, 155))
  athlete.send(Server.passes.retire(id, 0, athlete_id))
  while official.send(Server.board.get(id)).calls.first() is some(call) {
    official.send(Server.scoring.record(id, Seen.of(call.turn), :missed))
  }

  official.send(Server.scoring.start_jump_off(id, 0))
}

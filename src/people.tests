import test_tabs { open_tab }
import server/scenarios { TestClient, anonymous, checkpoint }
import ./account { mailed_code, signed_in }
import ./competitions
import ./helpers/meet { guest, new_meet, refusal }
import ./main { play }
import ./people
import ./reset
import ./roles { Role }
import ./start_list { Entrant }

// Returns someone whom the admin has invited, and their account's id.
pub fn invited(name: Str, role: Role = :member) -> (TestClient, Text) {
  (admin, since) = (signed_in("admin"), checkpoint())
  admin.send(Server.people.invite(name, "{name}@example.com", role))
  anonymous().send(Server.reset.set_password(mailed_code(name, since), "a-password"))
  (signed_in(name), id_of(admin, name))
}

fn id_of(staff: TestClient, name: Str) -> Text {
  everyone = staff.send(Server.people.list())
  copy (everyone.first_where(it => it.email == "{name}@example.com") else panic("not listed")).id
}

test "an admin invites someone as an official, demotes them, and disables them"
    with scenarios, test_tabs {
  play(() => {
    (office, since) = (signed_in("admin").open_tab("/people"), checkpoint())
    office.type("Their name", "ann")
    office.type("Their email", "ann@example.com")
    office.type("Their role", "official")
    office.click("Invite")
    anonymous().send(Server.reset.set_password(mailed_code("ann", since), "a-password"))

    ann = signed_in("ann")
    expect ann.send(Server.people.list()).size == 2
    office.click("Make ann@example.com member")
    expect ann.send(Server.people.list()) fails e and e.kind is :forbidden
    office.click("Disable ann@example.com")
    expect ann.send(Server.people.list()) fails e and e.kind is :signed_out
  })
}

test "officials can't give a role, or change their equals or an admin" with scenarios {
  play(() => {
    ((ann, _), _) = (invited("ann", :official), invited("bo", :official))
    inviting = Server.people.invite("cy", "cy@example.com", :official)
    expect ann.send(inviting) fails e and e.kind is :forbidden
    for person in ann.send(Server.people.list()) {
      expect ann.send(Server.people.set_disabled(person.id, true)) fails e and e.kind is :forbidden
    }
  })
}

test "an admin can disable another, even the first, but not themselves" with scenarios {
  play(() => {
    ((ann, ann_id), first) = (invited("ann", :admin), signed_in("admin"))
    ann.send(Server.people.set_disabled(id_of(ann, "admin"), true))
    expect first.send(Server.people.list()) fails e and e.kind is :signed_out
    expect ann.send(Server.people.set_disabled(ann_id, true)) fails e and e.kind is :forbidden
  })
}

test "an invitation isn't deleted while a competition relies on that account" with scenarios {
  play(() => {
    (meet, admin) = (new_meet(), signed_in("admin"))
    admin.send(Server.people.invite("di", "di@example.com", :official))
    di_id = id_of(admin, "di")
    if each(true, false) {
      _ = meet.olga.send(Server.start_list.add(meet.id, Entrant {
        ..guest("Di"),
        account_id: di_id,
      }))
    } else {
      meet.olga.send(Server.competitions.hand_over(meet.id, di_id))
    }

    expect refusal(admin, Server.people.withdraw(di_id))
      == "That account is an athlete's or the official's in County final. Change that first."
    admin.send(Server.competitions.hand_over(meet.id, id_of(admin, "admin")))
    admin.send(Server.competitions.delete(meet.id))
    expect refusal(admin, Server.people.withdraw(di_id)) == ""
  })
}

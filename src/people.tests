import test_tabs { open_tab }
import server/scenarios { TestClient, anonymous, checkpoint }
import ./account { mailed_code, signed_in }
import ./families
import ./main { play }
import ./people
import ./reset
import ./roles { Role }

// Returns someone whom the admin has invited, and their account's id.
pub fn invited(name: Str, role: Role = :officer) -> (TestClient, Text) {
  (admin, since) = (signed_in("admin"), checkpoint())
  admin.send(Server.people.invite(name, "{name}@example.com", role))
  anonymous().send(Server.reset.set_password(mailed_code(name, since), "a-password"))
  (signed_in(name), id_of(admin, name))
}

fn id_of(staff: TestClient, name: Str) -> Text {
  everyone = staff.send(Server.people.list())
  copy (everyone.first_where(it => it.email == "{name}@example.com") else panic("not listed")).id
}

test "an admin invites someone as a registrar, demotes them, and disables them"
    with scenarios, test_tabs {
  play(() => {
    (office, since) = (signed_in("admin").open_tab("/account"), checkpoint())
    office.click("People")
    office.type("Their name", "ann")
    office.type("Their email", "ann@example.com")
    office.type("Their role", "registrar")
    office.click("Invite")
    anonymous().send(Server.reset.set_password(mailed_code("ann", since), "a-password"))

    ann = signed_in("ann")
    expect ann.send(Server.people.list()).size == 2
    office.click("Make ann@example.com officer")
    expect ann.send(Server.people.list()) fails e and e.kind is :forbidden
    office.click("Disable ann@example.com")
    expect ann.send(Server.people.list()) fails e and e.kind is :signed_out
  })
}

test "a registrar can't give a role, or change their equals or an admin" with scenarios {
  play(() => {
    ((ann, _), _) = (invited("ann", :registrar), invited("bo", :registrar))
    inviting = Server.people.invite("cy", "cy@example.com", :registrar)
    expect ann.send(inviting) fails e and e.kind is :forbidden
    for person in ann.send(Server.people.list()) {
      expect ann.send(Server.people.set_disabled(person.id, true)) fails e and e.kind is :forbidden
    }
  })
}

test "an admin can disable another, even the first, but not themselves" with scenarios {
  play(() => {
    ((ann, ann_id), first) = (invited("ann", :admin), signed_in("admin"))
    ann.send(Server.people.set_disabled(id_of(ann, "admin"), true))
    expect first.send(Server.people.list()) fails e and e.kind is :signed_out
    expect ann.send(Server.people.set_disabled(ann_id, true)) fails e and e.kind is :forbidden
  })
}

// The history shows each author's current name, so a new one would alter who did what.
test "an invitation can't rename, demote or remove someone who has joined" with scenarios {
  play(() => {
    ((ann, _), (_, bo_id), admin) = (invited("ann", :registrar), invited("bo"), signed_in("admin"))
    everyone = admin.send(Server.people.list())
    for staff in [ann, copy admin] {
      for email in ["bo@example.com", "BO@example.com", "ann@example.com", "admin@example.com"] {
        expect staff.send(Server.people.invite("Other", email, :officer)) fails e
          and e.status == 409
      }

      expect staff.send(Server.people.withdraw(bo_id)) fails e and e.status == 409
    }

    expect admin.send(Server.people.list()) == everyone
  })
}

test "nobody is invited under the admin's name with a space in it" with scenarios {
  play(() => {
    inviting = Server.people.invite("Ad min", "ann@example.com", :officer)
    expect signed_in("admin").send(inviting) fails e
      and e.message.starts_with("Someone else has that name.")
  })
}

test "a registrar can't take over or withdraw the invitation of an equal or an admin"
    with scenarios {
  play(() => {
    ((ann, _), admin) = (invited("ann", :registrar), signed_in("admin"))
    admin.send(Server.people.invite("cy", "cy@example.com", each(Role.registrar, Role.admin)))
    everyone = admin.send(Server.people.list())
    expect ann.send(Server.people.invite("Other", "cy@example.com", :officer)) fails e
      and e.kind is :forbidden
    expect ann.send(Server.people.withdraw(id_of(ann, "cy"))) fails e and e.kind is :forbidden
    expect admin.send(Server.people.list()) == everyone
  })
}

test "a registrar invites an officer, and disables them" with scenarios {
  play(() => {
    ((ann, _), (bo, bo_id)) = (invited("ann", :registrar), invited("bo"))
    ann.send(Server.people.invite("cy", "cy@example.com", :officer))
    ann.send(Server.people.set_disabled(bo_id, true))
    expect ann.send(Server.people.list()).any(it => it.name == "cy" and it.is_invited)
    expect bo.send(Server.families.all()) fails e and e.kind is :signed_out
  })
}

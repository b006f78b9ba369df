import tasks
import test_tabs
import server/scenarios { TestClient, anonymous, checkpoint, kill, start, wait }
import ./account
import ./families
import ./main { play }
import ./reset
import ./roles { Role }
import ./sessions { id_of, invited, mailed_code, signed_in }

test "an admin invites someone as a registrar, demotes them, and disables them"
    with scenarios, test_tabs {
  play(() => {
    (office, since) = (signed_in("admin").open_tab("/account"), checkpoint())
    office.click("People")
    office.type("Their name", "ann")
    office.type("Their email", "ann@example.com")
    office.type("Their role", "registrar")
    office.click("Invite")
    anonymous().send(Server.reset.set_password(mailed_code("ann", since), "a-password"))

    ann = signed_in("ann")
    expect ann.send(Server.people.list()).size == 2
    office.click("Make ann@example.com officer")
    expect ann.send(Server.people.list()) fails e and e.kind is :forbidden
    office.click("Disable ann@example.com")
    expect ann.send(Server.people.list()) fails e and e.kind is :signed_out
  })
}

test "a registrar can't give a role, or change their equals or an admin" with scenarios {
  play(() => {
    (ann, _) = (invited("ann", :registrar), invited("bo", :registrar))
    inviting = Server.people.invite("cy", "cy@example.com", :registrar)
    expect ann.send(inviting) fails e and e.kind is :forbidden
    for person in ann.send(Server.people.list()) {
      expect ann.send(Server.people.set_disabled(person.id, true)) fails e and e.kind is :forbidden
    }
  })
}

test "an admin can disable another, even the first, but not themselves" with scenarios {
  play(() => {
    (ann, first) = (invited("ann", :admin), signed_in("admin"))
    ann_id = id_of(ann, "ann")
    ann.send(Server.people.set_disabled(id_of(ann, "admin"), true))
    expect first.send(Server.people.list()) fails e and e.kind is :signed_out
    expect ann.send(Server.people.set_disabled(ann_id, true)) fails e and e.kind is :forbidden
  })
}

// The history shows each author's current name, so a new one would alter who did what.
test "an invitation can't rename, demote or remove someone who has joined" with scenarios {
  play(() => {
    (ann, _, admin) = (invited("ann", :registrar), invited("bo"), signed_in("admin"))
    everyone = admin.send(Server.people.list())
    for staff in [ann, copy admin] {
      for email in ["bo@example.com", "BO@example.com", "ann@example.com", "admin@example.com"] {
        expect staff.send(Server.people.invite("Other", email, :officer)) fails e
          and e.status == 409
      }

      expect staff.send(Server.people.withdraw(id_of(ann, "bo"))) fails e and e.status == 409
    }

    expect admin.send(Server.people.list()) == everyone
  })
}

test "nobody is invited under the admin's name with a space in it" with scenarios {
  play(() => {
    inviting = Server.people.invite("Ad min", "ann@example.com", :officer)
    expect signed_in("admin").send(inviting) fails e
      and e.message.starts_with("Someone else has that name.")
  })
}

test "a registrar can't take over or withdraw the invitation of an equal or an admin"
    with scenarios {
  play(() => {
    (ann, admin) = (invited("ann", :registrar), signed_in("admin"))
    admin.send(Server.people.invite("cy", "cy@example.com", each(Role.registrar, Role.admin)))
    everyone = admin.send(Server.people.list())
    expect ann.send(Server.people.invite("Other", "cy@example.com", :officer)) fails e
      and e.kind is :forbidden
    expect ann.send(Server.people.withdraw(id_of(ann, "cy"))) fails e and e.kind is :forbidden
    expect admin.send(Server.people.list()) == everyone
  })
}

test "a registrar invites an officer, and disables them" with scenarios {
  play(() => {
    (ann, bo) = (invited("ann", :registrar), invited("bo"))
    ann.send(Server.people.invite("cy", "cy@example.com", :officer))
    ann.send(Server.people.set_disabled(id_of(ann, "bo"), true))
    expect ann.send(Server.people.list()).any(it => it.name == "cy" and it.is_invited)
    expect bo.send(Server.families.all()) fails e and e.kind is :signed_out
  })
}

test "deleting an invitation ends its link, and frees its name and its address"
    with scenarios, test_tabs {
  play(() => {
    rita = invited("rita", :registrar)
    (code, tab) = (send_invitation(rita, "Ann"), rita.open_tab("/people"))
    tab.click("Delete ann@example.com")
    expect not tab.screen().contains("Ann") and not joins_by(code)

    for (name, mailbox) in [("Ann", "other"), ("Amy", "ann")] {
      since = checkpoint()
      rita.send(Server.people.invite(name, "{mailbox}@example.com", :officer))
      expect joins_by(mailed_code(mailbox, since))
      expect signed_in(mailbox).send(Server.account.me()).name == name
    }
  })
}

// ## Invitations whose sender is disabled or demoted

// Returns the code in the link.
fn send_invitation(staff: TestClient, name: Str, role: Role = :officer) -> Text {
  since = checkpoint()
  staff.send(Server.people.invite(name, "{name.lower_ascii()}@example.com", role))
  mailed_code(name, since)
}

fn joins_by(code: Str) -> Bool {
  reply = anonymous().post_call(Server.reset.set_password(code, "a-password"))
  expect reply.status() == 200 or reply.contains("This link has been used or has expired.")
  reply.status() == 200
}

fn names_in_people(staff: TestClient) -> List<Text> {
  staff.send(Server.people.list()).map(it => it.name).sorted()
}

test "disabling the registrar ends her unused invitations, and no other" with scenarios, test_tabs {
  play(() => {
    (rita, admin) = (invited("rita", :registrar), signed_in("admin"))
    (ann, bea, cy) =
      (send_invitation(rita, "ann"), send_invitation(rita, "bea"), send_invitation(admin, "cy"))
    expect joins_by(bea)
    wait(1h)  // so that Ann is due another link if she asks
    tab = admin.open_tab("/people")
    tab.click("Disable rita@example.com")
    expect not joins_by(ann)
    expect not tab.screen().contains("ann@example.com")

    since = checkpoint()
    anonymous().send(Server.reset.send_link("ann@example.com"))
    wait(1m)
    expect since.outgoing_calls("MAIL ann@example.com").is_empty()
    expect signed_in("bea").send(Server.account.me()).name == "bea" and joins_by(cy)

    tab.click("Enable rita@example.com")
    expect not joins_by(ann) and names_in_people(admin) == ["Admin", "bea", "cy", "rita"]
    expect joins_by(send_invitation(admin, "ann"))
  })
}

test "a demotion ends the sender's invitations, whatever role they give, and a promotion doesn't"
    with scenarios {
  play(() => {
    (was, now, given, stays) = each(
      (Role.registrar, Role.officer, Role.officer, false),
      (Role.admin, Role.registrar, Role.officer, false),
      (Role.admin, Role.registrar, Role.admin, false),
      (Role.registrar, Role.registrar, Role.officer, true),
      (Role.registrar, Role.admin, Role.officer, true),
    )
    (rita, admin) = (invited("rita", was), signed_in("admin"))
    rita_id = id_of(admin, "rita")
    code = send_invitation(rita, "ann", role: given)
    admin.send(Server.people.set_role(rita_id, now))
    expect names_in_people(admin).has("ann") == stays and joins_by(code) == stays
  })
}

test "disabling a sender ends an invitation even after a restart, a new link or disabling the invitee"
    with scenarios {
  play(() => {
    (rita, admin) = (invited("rita", :registrar), signed_in("admin"))
    rita_id = id_of(admin, "rita")
    _ = (send_invitation(rita, "ann"), send_invitation(rita, "bea"))
    rita.send(Server.people.set_disabled(id_of(rita, "bea"), true))
    wait(1h)
    since = checkpoint()
    anonymous().send(Server.reset.send_link("ann@example.com"))
    code = mailed_code("ann", since)
    kill()
    start([])
    admin.send(Server.people.set_disabled(rita_id, true))
    expect not joins_by(code) and names_in_people(admin) == ["Admin", "rita"]
  })
}

test "an invitation that's sent or used as its sender loses her rights is never left open"
    with scenarios {
  play(() => {
    (rita, admin) = (invited("rita", :registrar), signed_in("admin"))
    rita_id = id_of(admin, "rita")
    (code, is_demoted) = (send_invitation(rita, "ann"), each(false, true))
    simulate(only: [], () => {
      won = tasks
        .map_index(3, i => match i {
          0 if is_demoted => admin.post_call(Server.people.set_role(rita_id, :officer))
          0 => admin.post_call(Server.people.set_disabled(rita_id, true))
          1 => anonymous().post_call(Server.reset.set_password(code, "a-password"))
          else => rita.post_call(Server.people.invite("bea", "bea@example.com", :officer))
        })
        .map(reply => reply.status() == 200)

      expect won[0] and not admin.send(Server.people.list()).any(it => it.is_invited)
      expect names_in_people(admin).has("ann") == won[1]
    })
  })
}

// Which of two senders, or which of two invitees.
type Either = Int where 0 <= it <= 1

type AccountStep =
  | invite(Either, Either, Role)
  | join(Either)
  | set_role(Either, Role)
  | set_disabled(Either, Bool)
  | promote_invitee(Either)

data Sender { id: Text, name: Text, role: Role, is_disabled: Bool = false }

// `sender` is who last sent the link, for as long as that should work.
data Invitee { name: Text, code: Text = "none", sender: Int? = none, has_joined: Bool = false }

fn take_step(step: AccountStep, edit senders: List<Sender>, edit invitees: List<Invitee>) {
  admin = signed_in("admin")
  var loses_rights: Int? = none
  match step {
    :invite(from, to, role) => {
      if senders[from].is_disabled { return }
      staff = signed_in(senders[from].name)
      invitees[to].code = send_invitation(
        staff,
        invitees[to].name,
        role: role,
      ) catch calls.CallError(e) {
        expect e.status is 403 | 409
        return
      }

      invitees[to].sender = from
    }
    :join(who) => {
      edit invitee = invitees[who]
      expect joins_by(invitee.code) == (invitee.sender is not none)
      if invitee.sender.take() is not none { invitee.has_joined = true }
    }
    :set_role(who, role) => {
      admin.send(Server.people.set_role(senders[who].id, role))
      if Int(role) < Int(senders[who].role) { loses_rights = who }
      senders[who].role = role
    }
    :set_disabled(who, is_disabled) => {
      admin.send(Server.people.set_disabled(senders[who].id, is_disabled))
      if is_disabled { loses_rights = who }
      senders[who].is_disabled = is_disabled
    }
    :promote_invitee(who) => if invitees[who].sender is not none {
      admin.send(Server.people.set_role(id_of(admin, invitees[who].name), :admin))
    }
  }

  for edit invitee in invitees {
    if invitee.sender == loses_rights { invitee.sender = none }
  }

  expect names_in_people(admin).filter(name => invitees.any(it => it.name == name))
    == invitees.filter(it => it.has_joined or it.sender is not none).map(it => it.name)
}

test "an invitation works just while its last sender hasn't been disabled or demoted" (
  steps: [AccountStep; 6],
) with scenarios {
  set_time_limit(2m)
  play(() => {
    var senders = List<Sender>()
    for (name, role) in [("rita", Role.registrar), ("ravi", Role.admin)] {
      senders.push(Sender { id: id_of(invited(name, role), name), name, role })
    }

    var invitees: List<Invitee> = [Invitee { name: "ann" }, Invitee { name: "bea" }]
    for who in 0..2 {
      take_step(:invite(who, who, :officer), edit senders, edit invitees)
    }

    for step in steps { take_step(step, edit senders, edit invitees) }
    for who in 0..2 { take_step(:join(who), edit senders, edit invitees) }
  })
}

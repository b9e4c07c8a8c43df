import test_tabs { open_tab }
import server/scenarios { TestClient, anonymous, checkpoint }
import ./account { mailed_code, signed_in }
import ./main { play }
import ./people
import ./reset
import ./roles { Role }

// Returns someone whom the admin has invited, signed in. Their address is made from their name, or
// from `login` if the name can't be the start of one.
pub fn invited(name: Str, role: Role = :customer, login: Str? = none) -> TestClient {
  (mailbox, since) = ((login else name).lower_ascii(), checkpoint())
  signed_in("admin").send(Server.people.invite(name, "{mailbox}@example.com", role))
  anonymous().send(Server.reset.set_password(mailed_code(mailbox, since), "a-password"))
  signed_in(mailbox)
}

pub fn engineer(name: Str = "Eve") -> TestClient { invited(name, :engineer) }

pub fn id_of(name: Str) -> Text {
  everyone = signed_in("admin").send(Server.people.list())
  copy (everyone.first_where(it => it.email == "{name.lower_ascii()}@example.com")
    else panic("not listed")).id
}

test "an admin invites an engineer, demotes them, and disables them" with scenarios, test_tabs {
  play(() => {
    (office, since) = (signed_in("admin").open_tab("/account"), checkpoint())
    office.click("People")
    office.type("Their name, or their team's", "ann")
    office.type("Their email", "ann@example.com")
    office.type("Their role", "engineer")
    office.click("Invite")
    anonymous().send(Server.reset.set_password(mailed_code("ann", since), "a-password"))

    ann = signed_in("ann")
    expect ann.send(Server.people.list()).size == 2
    office.click("Change ann@example.com")
    office.click("Make customer")
    expect ann.send(Server.people.list()) fails e and e.kind is :forbidden
    office.click("Change ann@example.com")
    office.click("Disable")
    expect ann.send(Server.people.list()) fails e and e.kind is :signed_out
  })
}

test "staff can't give a role, or change their equals or an admin" with scenarios {
  play(() => {
    (ann, _) = (invited("ann", :engineer), invited("bo", :engineer))
    inviting = Server.people.invite("cy", "cy@example.com", :engineer)
    expect ann.send(inviting) fails e and e.kind is :forbidden
    for person in ann.send(Server.people.list()) {
      expect ann.send(Server.people.set_disabled(person.id, true)) fails e and e.kind is :forbidden
    }
  })
}

test "an admin can disable another, even the first, but not themselves" with scenarios {
  play(() => {
    (ann, first) = (invited("ann", :admin), signed_in("admin"))
    (ann_id, first_id) = (id_of("ann"), id_of("admin"))
    ann.send(Server.people.set_disabled(first_id, true))
    expect first.send(Server.people.list()) fails e and e.kind is :signed_out
    expect ann.send(Server.people.set_disabled(ann_id, true)) fails e and e.kind is :forbidden
  })
}

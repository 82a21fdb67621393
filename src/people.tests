import test_tabs
import server/scenarios { TestClient, anonymous, checkpoint }
import ./account { mailed_code, signed_in }
import ./main { play }
import ./people
import ./reset
import ./roles { Role }

// Returns someone whom the editor has invited, and their account's id.
pub fn invited(name: Str, role: Role = :writer) -> (TestClient, Text) {
  (editor, since) = (signed_in("editor"), checkpoint())
  editor.send(Server.people.invite(name, "{name}@example.com", role))
  anonymous().send(Server.reset.set_password(mailed_code(name, since), "a-password"))
  (signed_in(name), id_of(editor, name))
}

pub fn volunteer(name: Str) -> TestClient { invited(name, :volunteer).0 }

fn id_of(staff: TestClient, name: Str) -> Text {
  everyone = staff.send(Server.people.list())
  copy (everyone.first_where(it => it.email == "{name}@example.com") else panic("not listed")).id
}

test "the editor invites a volunteer, makes them a writer, and disables them"
    with scenarios, test_tabs {
  play(() => {
    (office, since) = (signed_in("editor").open_tab("/account"), checkpoint())
    office.click("People")
    office.type("Their name", "ann")
    office.type("Their email", "ann@example.com")
    office.type("Their role", "volunteer")
    office.click("Invite")
    anonymous().send(Server.reset.set_password(mailed_code("ann", since), "a-password"))

    ann = signed_in("ann")
    expect ann.send(Server.account.me()).role is :volunteer
    office.click("Make ann@example.com writer")
    expect ann.send(Server.account.me()).may.is_empty()
    office.click("Disable ann@example.com")
    expect ann.send(Server.account.me()) fails e and e.kind is :signed_out
  })
}

test "a volunteer can't invite anyone, give a role or disable an account" with scenarios {
  play(() => {
    ((ann, ann_id), (_, bo_id)) = (invited("ann", :volunteer), invited("bo"))
    inviting = Server.people.invite("cy", "cy@example.com", :writer)
    expect ann.send(inviting) fails e and e.kind is :forbidden
    expect ann.send(Server.people.set_role(ann_id, :editor)) fails e and e.kind is :forbidden
    expect ann.send(Server.people.set_disabled(bo_id, true)) fails e and e.kind is :forbidden
  })
}

test "an editor can disable another, even the first, but not themselves" with scenarios {
  play(() => {
    ((ann, ann_id), first) = (invited("ann", :editor), signed_in("editor"))
    ann.send(Server.people.set_disabled(id_of(ann, "editor"), true))
    expect first.send(Server.people.list()) fails e and e.kind is :signed_out
    expect ann.send(Server.people.set_disabled(ann_id, true)) fails e and e.kind is :forbidden
  })
}

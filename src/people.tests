import test_tabs
import server/scenarios { TestClient, anonymous, checkpoint }
import ./account { mailed_code, signed_in }
import ./main { play }
import ./people
import ./reset
import ./roles { Role }

// Returns someone whom the owner has invited, and their account's id.
pub fn invited(name: Str, role: Role = :helper) -> (TestClient, Text) {
  (owner, since) = (signed_in("owner"), checkpoint())
  owner.send(Server.people.invite(name, "{name.lower_ascii()}@example.com", role))
  anonymous().send(Server.reset.set_password(mailed_code(name, since), "a-password"))
  (signed_in(name), id_of(owner, name))
}

fn id_of(owner: TestClient, name: Str) -> Text {
  everyone = owner.send(Server.people.list())
  copy (everyone.first_where(it => it.name == name) else panic("not listed")).id
}

test "the owner invites a teacher, makes them a helper, and disables them"
    with scenarios, test_tabs {
  play(() => {
    (tab, since) = (signed_in("owner").open_tab("/people"), checkpoint())
    tab.type("Their name", "Ann")
    tab.type("Their email", "ann@example.com")
    tab.type("Their role", "teacher")
    tab.click("Invite")
    anonymous().send(Server.reset.set_password(mailed_code("ann", since), "a-password"))

    ann = signed_in("ann")
    expect ann.send(Server.account.me()).role is :teacher
    tab.click("Make Ann a helper")
    expect ann.send(Server.account.me()).role is :helper
    tab.click("Disable Ann")
    expect ann.send(Server.account.me()) fails e and e.kind is :signed_out
  })
}

test "withdrawing an invitation ends its link, and frees its name and address"
    with scenarios, test_tabs {
  play(() => {
    (owner, since) = (signed_in("owner"), checkpoint())
    owner.send(Server.people.invite("Ann", "ann@example.com", :helper))
    (code, tab) = (mailed_code("Ann", since), owner.open_tab("/people"))
    tab.click("Withdraw Ann's invitation")
    expect not tab.screen().contains("Ann")
    expect owner.send(Server.people.list()).map(it => it.name) == ["Owner"]
    expect anonymous().send(Server.reset.set_password(code, "a-password")) fails e
      and e.kind is :invalid
    expect invited("Ann").0.send(Server.account.me()).name == "Ann"
  })
}

test "nobody but the owner can list, invite or change people" with scenarios {
  play(() => {
    (ann, id) = invited("Ann", each(Role.helper, Role.teacher))
    expect ann.send(Server.people.list()) fails e and e.kind is :forbidden
    expect ann.send(Server.people.invite("Bo", "bo@example.com", :helper)) fails e
      and e.kind is :forbidden
    expect ann.send(Server.people.set_role(id, :owner)) fails e and e.kind is :forbidden
  })
}

test "the owner can't make a second owner, or lock herself out" with scenarios {
  play(() => {
    (owner, (_, ann_id)) = (signed_in("owner"), invited("Ann"))
    expect owner.send(Server.people.set_role(ann_id, :owner)) fails e
      and e.message == "A garden has one owner. Choose helper or teacher."
    expect owner.send(Server.people.invite("Bo", "bo@example.com", :owner)) fails e
      and e.kind is :invalid
    expect owner.send(Server.people.set_disabled(id_of(owner, "Owner"), true)) fails e
      and e.kind is :forbidden
  })
}

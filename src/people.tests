import test_tabs
import server/scenarios { anonymous, checkpoint }
import ./helpers/accounts { id_of, invited, mailed_code, signed_in }
import ./main { play }
import ./people
import ./reset

with scenarios

test "a coordinator invites someone, promotes them, demotes them, and disables them"
    with test_tabs {
  play(() => {
    (tab, since) = (signed_in("cora").open_tab("/people"), checkpoint())
    tab.click("Invite someone")
    tab.type("Their name", "ann")
    tab.type("Their email", "ann@example.com")
    tab.click("Invite")
    anonymous().send(Server.reset.set_password(mailed_code("ann", since), "a-password"))

    ann = signed_in("ann")
    tab.click("Manage ann@example.com")
    tab.click("Make coordinator")
    tab.click("Promote")
    expect ann.send(Server.people.list()).size == 2
    tab.click("Manage ann@example.com")
    tab.click("Make neighbor")
    expect ann.send(Server.people.list()) fails e and e.kind is :forbidden
    tab.click("Manage ann@example.com")
    tab.click("Disable account")
    expect ann.send(Server.people.list()) fails e and e.kind is :signed_out
  })
}

test "a neighbor can't invite, give a role or disable anyone" {
  play(() => {
    ((ann, ann_id), (_, bo_id)) = (invited("ann"), invited("bo"))
    expect ann.send(Server.people.invite("cy", "cy@example.com")) fails e and e.kind is :forbidden
    expect ann.send(Server.people.set_role(ann_id, :coordinator)) fails e and e.kind is :forbidden
    expect ann.send(Server.people.set_disabled(bo_id, true)) fails e and e.kind is :forbidden
  })
}

test "a coordinator can disable another, even the first, but not themselves" {
  play(() => {
    ((ann, ann_id), cora) = (invited("ann", :coordinator), signed_in("cora"))
    ann.send(Server.people.set_disabled(id_of(ann, "cora"), true))
    expect cora.send(Server.people.list()) fails e and e.kind is :signed_out
    expect ann.send(Server.people.set_disabled(ann_id, true)) fails e and e.kind is :forbidden
  })
}

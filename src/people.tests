import test_tabs { css, open_tab }
import server/scenarios { TestClient, anonymous, checkpoint, wait }
import ./account { mailed_code, signed_in }
import ./main { play }
import ./people
import ./reset
import ./roles { Role }

// Returns someone whom the first scientist has invited, and their account's id.
pub fn invited(name: Str, role: Role = :ranger) -> (TestClient, Text) {
  (admin, since) = (signed_in("admin"), checkpoint())
  admin.send(Server.people.invite(name, "{name}@example.com", role))
  anonymous().send(Server.reset.set_password(mailed_code(name, since), "a-password"))
  (signed_in(name), id_of(admin, name))
}

fn id_of(staff: TestClient, name: Str) -> Text {
  everyone = staff.send(Server.people.list())
  copy (everyone.first_where(it => it.email == "{name}@example.com") else panic("not listed")).id
}

test "the scientist invites another, demotes them, and disables them" with scenarios, test_tabs {
  play(() => {
    (office, since) = (signed_in("admin").open_tab("/"), checkpoint())
    office.click("People")
    office.type("Their name", "ann")
    office.type("Their email", "ann@example.com")
    office.type("Their role", "scientist")
    office.click("Invite")
    anonymous().send(Server.reset.set_password(mailed_code("ann", since), "a-password"))

    ann = signed_in("ann")
    expect ann.send(Server.people.list()).size == 2
    office.click("Change ann@example.com")
    office.click("Make a ranger")
    expect ann.send(Server.people.list()) fails e and e.kind is :forbidden
    office.click("Change ann@example.com")
    office.click("Disable")
    expect ann.send(Server.people.list()) fails e and e.kind is :signed_out
  })
}

test "the first scientist gives themselves a name" with scenarios, test_tabs {
  play(() => {
    tab = signed_in("admin").open_tab("/people")
    tab.click("Change admin@example.com")
    expect not tab.is_visible("Disable")
    tab.click("Rename")
    tab.type("Name", "Dr. Okafor")
    tab.click("Save")
    expect tab.has_text(css(".shell > header"), "Dr. Okafor")
  })
}

test "a ranger can't invite, rename, promote or disable anyone" with scenarios {
  play(() => {
    ((ann, ann_id), (_, bo_id)) = (invited("ann"), invited("bo"))
    inviting = Server.people.invite("cy", "cy@example.com", :ranger)
    expect ann.send(inviting) fails e and e.kind is :forbidden
    expect ann.send(Server.people.set_role(ann_id, :scientist)) fails e and e.kind is :forbidden
    expect ann.send(Server.people.rename(ann_id, Edit.of("ann", "bo"))) fails e
      and e.kind is :forbidden
    expect ann.send(Server.people.set_disabled(bo_id, true)) fails e and e.kind is :forbidden
  })
}

test "a scientist can disable another, even the first, but not themselves" with scenarios {
  play(() => {
    ((ann, ann_id), first) = (invited("ann", :scientist), signed_in("admin"))
    ann.send(Server.people.set_disabled(id_of(ann, "admin"), true))
    expect first.send(Server.people.list()) fails e and e.kind is :signed_out
    expect ann.send(Server.people.set_disabled(ann_id, true)) fails e and e.kind is :forbidden
  })
}

// ## Invitations whose sender has gone

// Returns the code in their link.
fn send_invitation(sender: TestClient, name: Str, role: Role = :ranger) -> Text {
  since = checkpoint()
  sender.send(Server.people.invite(name, "{name}@example.com", role))
  mailed_code(name, since)
}

// Returns whether the link worked.
fn accept(code: Str) -> Bool {
  anonymous().post_call(Server.reset.set_password(code, "a-password")).status() < 300
}

test "a scientist's invitations are withdrawn as they're disabled or demoted"
    with scenarios, test_tabs {
  play(() => {
    (removing, restoring) = each(("Disable", "Enable"), ("Make a ranger", "Make a scientist"))
    (first, cy) = (signed_in("admin"), invited("cy", :scientist).0)
    (di, gus) = (send_invitation(cy, "di", role: :scientist), send_invitation(cy, "gus"))
    expect accept(send_invitation(cy, "ed"))
    _ = send_invitation(cy, "flo")
    flo = send_invitation(first, "flo")

    tab = first.open_tab("/people")
    tab.click("Change cy@example.com")
    tab.click(removing)
    expect tab.texts(css(".people small")).join(" ").replace("@example.com", "")
      == "admin cy ed flo"
    expect tab.is_visible("2 invitations were withdrawn.")

    wait(1m)
    tab.click("Change cy@example.com")
    tab.click(restoring)
    expect not tab.screen().contains("withdrawn")
    expect not accept(di) and not accept(gus) and accept(flo)
    expect signed_in("ed").send(Server.account.me()).name == "ed"
    expect accept(send_invitation(first, "di"))
  })
}

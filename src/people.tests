import tasks
import test_tabs { css, open_tab }
import server/scenarios { TestClient, anonymous, checkpoint, kill, start, wait }
import ./account { mailed_code, signed_in }
import ./fieldwork { first_wins }
import ./main { play }
import ./people
import ./reset
import ./roles { Role }

// Returns someone whom the first scientist has invited, and their account's id.
pub fn invited(name: Str, role: Role = :ranger) -> (TestClient, Text) {
  (admin, since) = (signed_in("admin"), checkpoint())
  admin.send(Server.people.invite(name, "{name}@example.com", role))
  anonymous().send(Server.reset.set_password(mailed_code(name, since), "a-password"))
  (signed_in(name), id_of(admin, name))
}

fn person_called(staff: TestClient, name: Str) -> Person {
  everyone = staff.send(Server.people.list())
  copy (everyone.first_where(it => it.email == "{name}@example.com") else panic("not listed"))
}

fn id_of(staff: TestClient, name: Str) -> Text { copy person_called(staff, name).id }

// What a screen that's up to date shows of someone's account.
pub fn shown(staff: TestClient, name: Str) -> Seen<Status> {
  Seen.of(person_called(staff, name).status)
}

// These two act from a screen that's up to date, and return how many invitations were withdrawn.
fn give_role(staff: TestClient, name: Str, role: Role) -> Int {
  staff.send(Server.people.set_role(id_of(staff, name), shown(staff, name), role))
}

fn shut_out(staff: TestClient, name: Str, is_disabled: Bool) -> Int {
  staff.send(Server.people.set_disabled(id_of(staff, name), shown(staff, name), is_disabled))
}

test "the scientist invites another, demotes them, and disables them" with scenarios, test_tabs {
  play(() => {
    (office, since) = (signed_in("admin").open_tab("/"), checkpoint())
    office.click("People")
    office.type("Their name", "ann")
    office.type("Their email", "ann@example.com")
    office.type("Their role", "scientist")
    office.click("Invite")
    anonymous().send(Server.reset.set_password(mailed_code("ann", since), "a-password"))

    ann = signed_in("ann")
    expect ann.send(Server.people.list()).size == 2
    office.reload()  // Ann has accepted since she was shown.
    office.click("Change ann@example.com")
    office.click("Make a ranger")
    expect ann.send(Server.people.list()) fails e and e.kind is :forbidden
    office.click("Change ann@example.com")
    office.click("Disable")
    expect ann.send(Server.people.list()) fails e and e.kind is :signed_out
  })
}

test "the first scientist gives themselves a name" with scenarios, test_tabs {
  play(() => {
    tab = signed_in("admin").open_tab("/people")
    tab.click("Change admin@example.com")
    expect not tab.is_visible("Disable")
    tab.click("Rename")
    tab.type("Name", "Dr. Okafor")
    tab.click("Save")
    expect tab.has_text(css(".shell > header"), "Dr. Okafor")
  })
}

test "a ranger can't invite, rename, promote or disable anyone" with scenarios {
  play(() => {
    ((ann, ann_id), (_, bo_id)) = (invited("ann"), invited("bo"))
    seen = shown(signed_in("admin"), "bo")  // Ann's account is just the same.
    inviting = Server.people.invite("cy", "cy@example.com", :ranger)
    expect ann.send(inviting) fails e and e.kind is :forbidden
    expect ann.send(Server.people.set_role(ann_id, seen, :scientist)) fails e
      and e.kind is :forbidden
    expect ann.send(Server.people.rename(ann_id, Edit.of("ann", "bo"))) fails e
      and e.kind is :forbidden
    expect ann.send(Server.people.set_disabled(bo_id, seen, true)) fails e and e.kind is :forbidden
  })
}

test "a scientist can disable another, even the first, but not themselves" with scenarios {
  play(() => {
    ((ann, ann_id), first) = (invited("ann", :scientist), signed_in("admin"))
    _ = shut_out(ann, "admin", true)
    expect first.send(Server.people.list()) fails e and e.kind is :signed_out
    expect ann.send(Server.people.set_disabled(ann_id, shown(ann, "ann"), true)) fails e
      and e.kind is :forbidden
  })
}

// ## Invitations whose sender has gone

// Returns the code in their link.
fn send_invitation(sender: TestClient, name: Str, role: Role = :ranger) -> Text {
  since = checkpoint()
  sender.send(Server.people.invite(name, "{name}@example.com", role))
  mailed_code(name, since)
}

// Returns whether the link worked.
fn accept(code: Str) -> Bool {
  anonymous().post_call(Server.reset.set_password(code, "a-password")).status() < 300
}

test "a scientist's invitations are withdrawn as they're disabled or demoted"
    with scenarios, test_tabs {
  play(() => {
    (removing, restoring) = each(("Disable", "Enable"), ("Make a ranger", "Make a scientist"))
    (first, cy) = (signed_in("admin"), invited("cy", :scientist).0)
    (di, gus) = (send_invitation(cy, "di", role: :scientist), send_invitation(cy, "gus"))
    expect accept(send_invitation(cy, "ed"))
    _ = send_invitation(cy, "flo")
    flo = send_invitation(first, "flo")

    tab = first.open_tab("/people")
    tab.click("Change cy@example.com")
    tab.click(removing)
    expect tab.texts(css(".people small")).join(" ").replace("@example.com", "")
      == "admin cy ed flo"
    expect tab.is_visible("2 invitations were withdrawn.")

    wait(1m)
    tab.click("Change cy@example.com")
    tab.click(restoring)
    expect not tab.screen().contains("withdrawn")
    expect not accept(di) and not accept(gus) and accept(flo)
    expect signed_in("ed").send(Server.account.me()).name == "ed"
    expect accept(send_invitation(first, "di"))
  })
}

test "an invitation goes with its sender even if it's disabled or has expired" with scenarios {
  play(() => {
    (first, (cy, cy_id)) = (signed_in("admin"), invited("cy", role: :scientist))
    for name in ["di", "ed"] { _ = send_invitation(cy, name) }
    _ = shut_out(first, "di", true)
    first.send(Server.people.withdraw(id_of(first, "ed"), shown(first, "ed")))
    wait(each(0s, 200h))
    expect first.send(Server.people.set_disabled(cy_id, shown(first, "cy"), true)) == 1
    expect first.send(Server.people.list()).size == 2
  })
}

test "an invitation that's sent or accepted as its sender is removed never slips through"
    with scenarios {
  play(() => {
    (first, (cy, cy_id)) = (signed_in("admin"), invited("cy", role: :scientist))
    code = send_invitation(cy, "di")
    removing = each(
      Server.people.set_disabled(cy_id, shown(first, "cy"), true),
      Server.people.set_role(cy_id, shown(first, "cy"), :ranger),
    )
    inviting = Server.people.invite("ed", "ed@example.com", :scientist)
    statuses = simulate(only: [], () => tasks.map_index(3, i => match i {
      0 => first.post_call(removing).status()
      1 => cy.post_call(inviting).status()
      else => anonymous().post_call(Server.reset.set_password(code, "a-password")).status()
    }))

    expect statuses[0] == 200 and statuses.all(status => status < 500)
    everyone = first.send(Server.people.list())
    expect not everyone.any(person => person.status.is_invited)
    expect everyone.any(person => person.name == "di") == (statuses[2] < 300)
  })
}

test "a scientist is disabled and their invitations withdrawn in one change, even in a crash"
    with scenarios {
  play(() => {
    (first, (cy, cy_id)) = (signed_in("admin"), invited("cy", role: :scientist))
    _ = send_invitation(cy, "di")
    disabling = Server.people.set_disabled(cy_id, shown(first, "cy"), true)
    same_call = first.with_header("idempotency-key", "the-disabling")
    _ = simulate(() => same_call.post_call(disabling))
    everyone = first.send(Server.people.list())
    expect everyone.size == (if everyone[1].status.is_disabled { 2 } else { 3 })
    expect same_call.send(disabling) == 1
  })
}

// There are few people, so that events often meet.
type Sender = cy | sam
type Guest = di | ed | flo

type Event =
  | invite(Sender, Guest, Role)
  | accept(Guest)
  | set_role(Sender, Role)
  | set_disabled(Sender, Bool)
  | crash

type Events = List<Event> where it.size <= 8

data Link { sender: Sender, code: Text }

// What has to be true of the park's people, kept as plain lists.
type Roster {
  demoted: Set<Sender> = Set(),
  disabled: Set<Sender> = Set(),
  links: Map<Guest, Link> = Map(),
  ended_codes: List<Text> = [],
  accepted: Set<Guest> = Set(),
}

fn Roster.may_invite(self, sender: Sender) -> Bool {
  not @demoted.has(sender) and not @disabled.has(sender)
}

// Plays an event on the server, and follows it in the lists.
fn Roster.play(edit self, event: Event, first: TestClient) {
  match event {
    :invite(sender, guest, role) => {
      if not @may_invite(sender) or @accepted.has(guest) { return }
      @links[guest] = Link {
        sender,
        code: send_invitation(signed_in(sender.name), guest.name, role: role),
      }
    }
    :accept(guest) => {
      link = @links.swap_remove(guest) else return
      expect accept(link.code)
      @accepted.add(guest)
    }
    :set_role(sender, role) => {
      _ = give_role(first, sender.name, role)
      if role is :ranger { @demoted.add(sender) } else { @demoted.swap_remove(sender) }
    }
    :set_disabled(sender, is_disabled) => {
      _ = shut_out(first, sender.name, is_disabled)
      if is_disabled { @disabled.add(sender) } else { @disabled.swap_remove(sender) }
    }
    :crash => {
      kill()
      start([])
    }
  }

  for guest, link in copy @links {
    if not @may_invite(link.sender) {
      @ended_codes.push(link.code)
      _ = @links.swap_remove(guest)
    }
  }
}

test "a link works just if its sender has been a scientist ever since" (events: Events)
    with scenarios {
  set_time_limit(2m)
  play(() => {
    first = signed_in("admin")
    for sender in Sender.all { _ = invited(sender.name, role: :scientist) }
    opening: List<Event> = [:invite(:cy, :di, :scientist), :invite(:sam, :ed, :ranger)]
    leaving = each(Event.set_disabled(:cy, true), Event.set_role(:cy, :ranger))
    closing: List<Event> = [leaving, :set_role(:cy, :scientist), :set_disabled(:cy, false)]
    var roster = Roster {}
    for event in opening + events + closing { roster.play(event, first) }

    for code in roster.ended_codes { expect not accept(code) }
    listed = first.send(Server.people.list()).map(person => person.name)
    for guest in Guest.all {
      expect listed.has(guest.name) == (roster.links.has(guest) or roster.accepted.has(guest))
    }

    for _, link in roster.links { expect accept(link.code) }
  })
}

// ## Screens that are behind

test "a disabled ranger isn't enabled once they've become a disabled scientist"
    with scenarios, test_tabs {
  play(() => {
    (first, cy, _) = (signed_in("admin"), invited("cy", role: :scientist).0, invited("bo"))
    _ = shut_out(first, "bo", true)
    tab = first.open_tab("/people")
    _ = shut_out(cy, "bo", false)
    _ = give_role(cy, "bo", :scientist)
    _ = shut_out(cy, "bo", true)
    wait(each(0s, 20s))  // The page hears of the change only if it has the time.
    tab.click("Change bo@example.com")
    tab.click("Enable")
    expect person_called(first, "bo").status.is_disabled

    tab.reload()
    tab.click("Change bo@example.com")
    tab.click("Enable")
    expect not person_called(first, "bo").status.is_disabled
  })
}

// What another scientist does about Bo, who is an invited ranger.
table Meanwhile       | changes_account: Bool {
  nothing             | false
  rename              | false
  send_again          | false
  give_the_same_role  | false
  promote             | true
  invite_as_scientist | true
  disable             | true
  have_them_accept    | true
  promote_and_demote  | true
  disable_and_enable  | true
  invite_as_both      | true
}

fn Meanwhile.happen(self, cy: TestClient, code: Str) {
  match self {
    :nothing => {}
    :rename => _ = cy.send(Server.people.rename(id_of(cy, "bo"), Edit.of("bo", "Bo B.")))
    :send_again => _ = send_invitation(cy, "bo")
    :give_the_same_role => _ = give_role(cy, "bo", :ranger)
    :promote => _ = give_role(cy, "bo", :scientist)
    :invite_as_scientist => _ = send_invitation(cy, "bo", role: :scientist)
    :disable => _ = shut_out(cy, "bo", true)
    :have_them_accept => expect accept(code)
    :promote_and_demote => for role in [Role.scientist, :ranger] { _ = give_role(cy, "bo", role) }
    :disable_and_enable => for is_disabled in [true, false] { _ = shut_out(cy, "bo", is_disabled) }
    :invite_as_both => for role in [Role.scientist, :ranger] {
      _ = send_invitation(cy, "bo", role: role)
    }
  }
}

test "an account is changed just if it hasn't changed since it was shown"
    with scenarios, test_tabs {
  set_time_limit(2m)
  play(() => {
    (first, cy) = (signed_in("admin"), invited("cy", role: :scientist).0)
    code = send_invitation(first, "bo")
    tab = first.open_tab("/people")
    tab.click("Change bo@example.com")
    tab.set_network(:offline)
    meanwhile = each(Meanwhile.all)
    meanwhile.happen(cy, code)

    before = first.send(Server.people.list())
    tab.click(each("Make a scientist", "Disable", "Withdraw the invitation"))
    tab.set_network(:ok)
    wait(20s)
    expect (first.send(Server.people.list()) == before) == meanwhile.changes_account
  })
}

test "of two scientists who change one account at once, just one succeeds" with scenarios {
  play(() => {
    (first, cy, (_, id)) = (signed_in("admin"), invited("cy", role: :scientist).0, invited("bo"))
    seen = shown(first, "bo")
    (promoting, disabling) =
      (Server.people.set_role(id, seen, :scientist), Server.people.set_disabled(id, seen, true))
    is_promoted = first_wins(() => first.post_call(promoting), () => cy.post_call(disabling))
    status = person_called(first, "bo").status
    expect (status.role is :scientist) == is_promoted and status.is_disabled != is_promoted
  })
}

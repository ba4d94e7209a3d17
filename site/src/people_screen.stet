// The scientist's list of accounts. For anyone else the query is refused, and they get the error
// page.
import avatar { Avatar }
import calls { Seen }
import editing { Draft }
import icons { Icon }
import widgets/dialog { Dialog }
import widgets/menus { Menu, MenuItem }
import widgets/toasts
import ../../src/people { Person, Status }
import ../../src/roles { Role }
import ./layout { Field, Shell }

view PeopleScreen() at "/people" in Shell {
  live everyone = await Server.people.list()

  <title>"People"</title>
  <h1>"People"</h1>
  <div class="columns">
    <div class="wide stack">
      <ul class="list people">
        for person in @everyone { <PersonRow person={person}/> }
      </ul>
    </div>
    <div class="stack"><InvitationForm/></div>
  </div>
}

view InvitationForm() {
  <form
    class="card"
    on.submit={
      await Server.people.invite(form)
      form.reset()
      toasts.show("The invitation is on its way.", kind: :success)
    }
  >
    <h2>"Invite someone"</h2>
    <Field label="Their name" name="name" required autocomplete="off"/>
    <Field label="Their email" name="email" type="email" required autocomplete="off"/>
    <label>
      "Their role"
      <select name="role">
        for role in Role.all key role { <option value={role}>{role.name}</option> }
      </select>
    </label>
    <p class="muted">"A scientist can demote or disable any other, including you."</p>
    <button class="primary">"Invite"</button>
  </form>
}

view PersonRow(person: Person) {
  live decision = calls.deciding_on(person.status)
  var is_renaming = false

  <li tabindex="-1">
    <Avatar name={person.name}/>
    <div>{person.name}<small>{person.email}</small></div>
    if person.status.is_disabled { <span class="badge danger">"disabled"</span> }
    if person.status.is_invited { <span class="badge warning">"invited"</span> }
    <span class="badge" class.primary={person.status.role is :scientist}>
      {person.status.role.name}
    </span>
    <Menu class="icon ghost" aria-label="Change {person.email}">
      view label() { <Icon name={icons.ellipsis}/> }
      <MenuItem on.click={@is_renaming = true}>"Rename"</MenuItem>
      if person.may_change { <AccountChanges person={person} seen={@decision.seen}/> }
    </Menu>
    if @is_renaming {
      <RenameDialog person={person} on.close={@is_renaming = false}/>
    }
  </li>
}

view AccountChanges(person: Person, seen: Seen<Status>) {
  for role in Role.all if role != person.status.role {
    <MenuItem on.click={tell_withdrawn(await Server.people.set_role(person.id, seen, role))}>
      "Make a {role.name}"
    </MenuItem>
  }
  <MenuItem
    on.click={tell_withdrawn(
      await Server.people.set_disabled(person.id, seen, not person.status.is_disabled)
    )}
  >
    if person.status.is_disabled { "Enable" } else { "Disable" }
  </MenuItem>
  if person.status.is_invited {
    <MenuItem on.click={await Server.people.withdraw(person.id, seen)}>
      "Withdraw the invitation"
    </MenuItem>
  }
}

fn tell_withdrawn(count: Int) {
  if count > 0 {
    toasts.show("{count.with_noun("invitation was", "invitations were")} withdrawn.")
  }
}

view RenameDialog(person: Person, on.close) {
  var draft = Draft.of(person.name)

  <Dialog aria-label="Rename" on.close={on.close()}>
    <form
      edits={edit @draft}
      key={person.id}
      on.submit={
        await Server.people.rename(person.id, form)
        on.close()
      }
    >
      <h2>"Rename {person.email}"</h2>
      <Field
        label="Name"
        hint="This is shown on their reports."
        value={edit @draft}
        required
        autofocus
      />
      <footer>
        <button type="button" on.click={on.close()}>"Cancel"</button>
        <button class="primary">"Save"</button>
      </footer>
    </form>
  </Dialog>
}

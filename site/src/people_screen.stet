// The office's list of accounts. For anyone else the query is refused, and they get the error page.
import avatar { Avatar }
import icons { Icon }
import widgets/menus
import ../../src/account
import ../../src/people { Person }
import ../../src/roles { Role }
import ./field { Field }
import ./layout { Shell }

view PeopleScreen() at "/people" in Shell {
  live everyone = await Server.people.list()
  live is_admin = await Server.account.is_admin()

  <title>"People"</title>
  <h1>"People"</h1>
  <div class="columns">
    <section class="wide">
      <h2>"Accounts"</h2>
      <ul class="list">
        for person in @everyone { <PersonRow person={person} is_admin={@is_admin}/> }
      </ul>
    </section>
    <section>
      <h2>"Invite someone"</h2>
      <InvitationForm is_admin={@is_admin}/>
    </section>
  </div>
}

view InvitationForm(is_admin: Bool) {
  <form
    on.submit={
      await Server.people.invite(form)
      form.reset()
    }
  >
    <Field label="Their name" name="name" required autocomplete="off"/>
    <Field label="Their email" name="email" type="email" required autocomplete="off"/>
    <label>
      "Their role"
      <select name="role">
        for role in Role.all.filter(it => is_admin or it is :field_staff) key role {
          <option value={role}>{role_title(role)}</option>
        }
      </select>
    </label>
    if is_admin {
      <p class="muted">
        "Only a biologist can dismiss a sighting or schedule a job. An admin can demote or disable any other admin, including you."
      </p>
    }
    <button class="primary">"Invite"</button>
  </form>
}

table role_title(role: Role) -> Str {
  :field_staff => "Field staff"
  :biologist   => "Biologist"
  :admin       => "Admin"
}

view PersonRow(person: Person, is_admin: Bool) {
  <li tabindex="-1">
    <Avatar name={person.name}/>
    <div>{person.name} <small>{person.email}</small></div>
    if person.is_invited { <span class="badge warning">"Invited"</span> }
    if person.is_disabled { <span class="badge danger">"Disabled"</span> }
    <span class="badge">{role_title(person.role)}</span>
    if person.may_change { <PersonMenu person={person} is_admin={is_admin}/> }
  </li>
}

view PersonMenu(person: Person, is_admin: Bool) {
  <menus.Menu class="ghost icon" aria-label="Change {person.email}">
    view label() { <Icon name={icons.ellipsis}/> }
    for role in Role.all.filter(it => is_admin and it != person.role) key role {
      <menus.MenuItem on.click={await Server.people.set_role(person.id, role)}>
        "Make {role_title(role).lower_ascii()}"
      </menus.MenuItem>
    }
    <menus.MenuItem on.click={await Server.people.set_disabled(person.id, not person.is_disabled)}>
      if person.is_disabled { "Enable" } else { "Disable" }
    </menus.MenuItem>
    if person.is_invited {
      <menus.MenuItem on.click={await Server.people.withdraw(person.id)}>
        "Withdraw the invitation"
      </menus.MenuItem>
    }
  </menus.Menu>
}

// The teachers' list of accounts. For a parent the query is refused, and they get the error page.
import icons { Icon }
import messages
import widgets/dialog
import widgets/menus
import ../../src/account
import ../../src/people { Person }
import ../../src/roles { Role }
import ./form_parts { Field }
import ./layout { Shell }

table Say                                    | text: Literal? {
  title                                      | `Accounts and invitations`
  accounts                                   | `Accounts`
  parent                                     | `Parent`
  teacher                                    | `Teacher`
  head_teacher                               | `Head teacher`
  invited                                    | `Invited`
  disabled                                   | `Disabled`
  change(email: Text)                        | `Change {email}`
  enable                                     | `Enable`
  disable                                    | `Disable`
  withdraw                                   | `Withdraw the invitation`
  invite_someone                             | `Invite someone`
  their_name                                 | `Their name`
  their_email                                | `Their email`
  their_role                                 | `Their role`
  role_hint                                  | `A teacher sees every family's requests. A head teacher can also demote or disable any other.`
  invite                                     | `Invite`
  give_role_question(name: Text, role: Text) | `Change the role of {name} to “{role}”?`
  give_role                                  | `Change the role`
}

Say is translated

table role_name(role: Role) -> Text {
  :parent       => say(:parent)
  :teacher      => say(:teacher)
  :head_teacher => say(:head_teacher)
}

view PeopleScreen() at "/people" in Shell {
  live everyone = await Server.people.list()
  live gives_roles = await Server.account.is_head_teacher()

  <title>{say(:title)}</title>
  <header><h1>{say(:title)}</h1></header>
  <div class="columns">
    <section class="wide">
      <h2>{say(:accounts)}</h2>
      <ul class="list">
        for person in @everyone { <PersonRow person={person} gives_roles={@gives_roles}/> }
      </ul>
    </section>
    <section><h2>{say(:invite_someone)}</h2><InvitationForm gives_roles={@gives_roles}/></section>
  </div>
}

view InvitationForm(gives_roles: Bool) {
  <form
    class="card"
    on.submit={
      await Server.people.invite(form)
      form.reset()
    }
  >
    <Field label={say(:their_name)} name="name" required autocomplete="off"/>
    <Field label={say(:their_email)} name="email" type="email" required autocomplete="off"/>
    <label>
      {say(:their_role)}
      <select name="role">
        for role in Role.all.filter(it => gives_roles or it is :parent) key role {
          <option value={role}>{role_name(role)}</option>
        }
      </select>
    </label>
    if gives_roles { <p class="muted">{say(:role_hint)}</p> }
    <button class="primary">{say(:invite)}</button>
  </form>
}

view PersonRow(person: Person, gives_roles: Bool) {
  <li tabindex="-1">
    <div class="uncut">
      <strong>{person.name}</strong><small>"{role_name(person.role)} · {person.email}"</small>
      if person.is_invited or person.is_disabled {
        <div class="row" style.gap="0.5rem">
          if person.is_invited { <span class="badge">{say(:invited)}</span> }
          if person.is_disabled { <span class="badge warning">{say(:disabled)}</span> }
        </div>
      }
    </div>
    if person.may_change { <PersonMenu person={person} gives_roles={gives_roles}/> }
  </li>
}

view PersonMenu(person: Person, gives_roles: Bool) {
  fn give(role: Role) {
    if role == person.role { return }
    question = say(:give_role_question(person.name, role_name(role)))
    if await dialog.confirm(question, say(:role_hint), accept: say(:give_role)) {
      await Server.people.set_role(person.id, role)
    }
  }

  <menus.Menu class="ghost icon" aria-label={say(:change(person.email))}>
    view label() { <Icon name={icons.ellipsis}/> }
    for role in Role.all if gives_roles {
      <menus.RadioItem checked={role == person.role} on.click={await give(role)}>
        {role_name(role)}
      </menus.RadioItem>
    }
    <menus.MenuItem on.click={await Server.people.set_disabled(person.id, not person.is_disabled)}>
      {say(if person.is_disabled { :enable } else { :disable })}
    </menus.MenuItem>
    if person.is_invited {
      <menus.MenuItem on.click={await Server.people.withdraw(person.id)}>
        {say(:withdraw)}
      </menus.MenuItem>
    }
  </menus.Menu>
}

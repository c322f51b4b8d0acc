// The inspectors' list of accounts. For a keeper the query is refused, and they get the error page.
import avatar { Avatar }
import editing { Draft }
import icons { Icon }
import messages { translate }
import widgets/menus { Menu, MenuItem }
import widgets/toasts
import ../../src/account
import ../../src/people { Person }
import ../../src/roles { Role }
import ./form_dialog { FormButtons, FormDialog }
import ./layout { Field, NameField }
import ./shell { Shell }

table Say             | text: Literal? {
  change(email: Text) | `Change {email}`
  make(role: Text)    | `Make {role}`
}

Say is translated

fn role_name(role: Role) -> Text {
  match role {
    :keeper => translate("keeper")
    :inspector => translate("inspector")
    :admin => translate("admin")
  }
}

view PeopleScreen() at "/people" in Shell {
  live everyone = await Server.people.list()
  live is_admin = await Server.account.is_admin()

  <title>{translate("People")}</title>
  <h1>{translate("People")}</h1>
  <div class="columns">
    <ul class="list wide">
      for person in @everyone { <PersonRow person={person} is_admin={@is_admin}/> }
    </ul>
    <div><InvitationForm is_admin={@is_admin}/></div>
  </div>
}

view InvitationForm(is_admin: Bool) {
  <form
    class="card"
    on.submit={
      await Server.people.invite(form)
      form.reset()
      toasts.show(translate("The invitation is on its way."), kind: :success)
    }
  >
    <h2>{translate("Invite someone")}</h2>
    <Field label={translate("Their name")} name="name" required autocomplete="off"/>
    <Field label={translate("Their email")} name="email" type="email" required autocomplete="off"/>
    <label>
      {translate("Their role")}
      <select name="role">
        for role in Role.all.filter(it => is_admin or it is :keeper) key role {
          <option value={role}>{role_name(role)}</option>
        }
      </select>
    </label>
    if is_admin {
      <p class="muted">
        {translate("An admin can demote or disable any other admin, including you.")}
      </p>
    }
    <button class="primary">{translate("Invite")}</button>
  </form>
}

view PersonRow(person: Person, is_admin: Bool) {
  <li tabindex="-1">
    <Avatar name={person.name}/>
    <div>{person.name}<small>{person.email}</small></div>
    if person.is_invited { <span class="badge warning">{translate("invited")}</span> }
    if person.is_disabled { <span class="badge danger">{translate("disabled")}</span> }
    <span class="badge">{role_name(person.role)}</span>
    if person.may_change { <PersonMenu person={person} is_admin={is_admin}/> }
  </li>
}

view PersonMenu(person: Person, is_admin: Bool) {
  var is_renaming = false

  <Menu class="ghost icon" aria-label={say(:change(person.email))}>
    view label() { <Icon name={icons.ellipsis}/> }
    <MenuItem on.click={@is_renaming = true}>{translate("Change name")}</MenuItem>
    for role in Role.all.filter(it => is_admin and it != person.role) key role {
      <MenuItem on.click={await Server.people.set_role(person.id, role)}>
        {say(:make(role_name(role)))}
      </MenuItem>
    }
    <MenuItem on.click={await Server.people.set_disabled(person.id, not person.is_disabled)}>
      {if person.is_disabled { translate("Enable") } else { translate("Disable") }}
    </MenuItem>
    if person.is_invited {
      <MenuItem on.click={await Server.people.withdraw(person.id)}>
        {translate("Withdraw the invitation")}
      </MenuItem>
    }
  </Menu>
  if @is_renaming {
    <NameDialog person={person} on.close={@is_renaming = false}/>
  }
}

view NameDialog(person: Person, on.close) {
  var draft = Draft.of(person.name)

  <FormDialog title={translate("Change name")} on.close={on.close()}>
    <form
      edits={edit @draft}
      key={person.id}
      data-never-store=""
      on.submit={
        await Server.people.rename(person.id, form)
        toasts.show(translate("The name has been changed."), kind: :success)
        on.close()
      }
    >
      <p><bdi>{person.email}</bdi></p>
      <NameField value={edit @draft} autocomplete="off"/>
      <p class="muted">
        {translate("What's already in the book keeps the name it was written with.")}
      </p>
      <FormButtons label={translate("Save")} on.cancel={on.close()}/>
    </form>
  </FormDialog>
}

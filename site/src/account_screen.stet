// A user's own account.
import editing { Draft }
import messages { translate }
import widgets/toasts
import ../../src/account
import ./layout { Field, NameField }
import ./shell { Shell }

view AccountScreen() at "/account" in Shell {
  live name = await Server.account.my_bare_name()

  <title>{translate("Your account")}</title>
  <h1>{translate("Your account")}</h1>
  <NameForm name={@name}/>
  <PasswordForm/>
}

view NameForm(name: Text) {
  var draft = Draft.of(name)

  <form
    class="card short-form"
    edits={edit @draft}
    key={1}
    data-never-store=""
    on.submit={
      await Server.account.change_name(form)
      toasts.show(translate("The name has been changed."), kind: :success)
    }
  >
    <NameField value={edit @draft} autocomplete="name"/>
    <p class="muted">
      {translate("What's already in the book keeps the name it was written with.")}
    </p>
    <button class="primary">{translate("Change name")}</button>
  </form>
}

view PasswordForm() {
  var is_changed = false

  <form
    class="card short-form"
    on.submit={
      @is_changed = false
      await Server.account.change_password(form)
      form.reset()
      @is_changed = true
    }
  >
    <Field
      label={translate("Current password")}
      name="old_password"
      type="password"
      required
      autocomplete="current-password"
    />
    <Field
      label={translate("New password")}
      name="new_password"
      type="password"
      required
      autocomplete="new-password"
    />
    <button class="primary">{translate("Change password")}</button>
    <p role="status">
      if @is_changed { {translate("Your password has been changed.")} }
    </p>
  </form>
}

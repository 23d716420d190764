// A user's own account.
import editing { Draft }
import messages
import widgets/toasts
import ../../src/account { UserName }
import ./form_parts { Field }
import ./layout { Shell }

table Say          | text: Literal? {
  title            | `Your account`
  sign_out         | `Sign out`
  your_name        | `Your name`
  change_name      | `Change name`
  name_changed     | `Your name has been changed.`
  old_password     | `Current password`
  new_password     | `New password`
  change_password  | `Change password`
  password_changed | `Your password has been changed.`
}

Say is translated

view AccountScreen() at "/account" in Shell {
  live name = await Server.account.my_name()

  <title>{say(:title)}</title>
  <header>
    <h1>{say(:title)}</h1>
    <button on.click={Server.sign_out("/")}>{say(:sign_out)}</button>
  </header>
  <NameForm name={@name}/>
  <PasswordForm/>
}

view NameForm(name: UserName) {
  var draft = Draft.of(name)

  <form
    class="card"
    edits={edit @draft}
    key={1}
    on.submit={
      await Server.account.change_name(form)
      toasts.show(say(:name_changed), kind: :success)
    }
  >
    <Field label={say(:your_name)} value={edit @draft} required autocomplete="name"/>
    <button>{say(:change_name)}</button>
  </form>
}

view PasswordForm() {
  <form
    class="card"
    on.submit={
      await Server.account.change_password(form)
      form.reset()
      toasts.show(say(:password_changed), kind: :success)
    }
  >
    <Field
      label={say(:old_password)}
      name="old_password"
      type="password"
      required
      autocomplete="current-password"
    />
    <Field
      label={say(:new_password)}
      name="new_password"
      type="password"
      required
      autocomplete="new-password"
    />
    <button>{say(:change_password)}</button>
  </form>
}

// Adding a family, editing one, and choosing one.
import calls
import editing { Draft }
import locale
import messages
import widgets/dialog
import ../../src/families { Family, FamilyDetails }
import ./form_parts { CancelButton, Field, FormDialog }

table Say                     | text: Literal? {
  new_family                  | `A new family`
  edit_family                 | `Edit the family`
  surnames                    | `Surnames`
  contact                     | `How to reach them (optional)`
  contact_example             | `A phone, a neighbor or where they live`
  add                         | `Add the family`
  save                        | `Save`
  remove                      | `Remove the family`
  remove_question(name: Text) | `Remove the {name} family?`
  yes_remove                  | `Remove`
  choose                      | `Choose a family`
}

Say is translated

pub view NewFamilyDialog(on.close) {
  var draft = Draft<FamilyDetails>.blank()

  <FormDialog title={say(:new_family)} on.close={on.close()}>
    <form
      edits={edit @draft}
      key={1}
      on.submit={
        _ = await Server.families.add(form)
        on.close()
      }
    >
      <FamilyFields draft={edit @draft}/>
      <footer>
        <CancelButton on.click={on.close()}/>
        <button class="primary">{say(:add)}</button>
      </footer>
    </form>
  </FormDialog>
}

pub view FamilyEditor(family: Family, on.close) {
  live decision = calls.deciding_on(family)
  var draft = Draft.of(family.details)

  fn remove() {
    question = say(:remove_question(family.details.name))
    if await dialog.confirm(question, accept: say(:yes_remove), is_destructive: true) {
      await Server.families.remove(@decision.seen)
    }
  }

  <FormDialog title={say(:edit_family)} on.close={on.close()}>
    <form
      edits={edit @draft}
      key={family.id}
      on.submit={
        await Server.families.change(family.id, form)
        on.close()
      }
    >
      <FamilyFields draft={edit @draft}/>
      <footer>
        <button type="button" class="ghost danger apart" on.click={await remove()}>
          {say(:remove)}
        </button>
        <CancelButton on.click={on.close()}/>
        <button class="primary">{say(:save)}</button>
      </footer>
    </form>
  </FormDialog>
}

view FamilyFields(edit draft: Draft<FamilyDetails>) {
  <Field label={say(:surnames)} value={edit @draft.name} required autofocus/>
  <Field label={say(:contact)} value={edit @draft.contact} placeholder={say(:contact_example)}/>
}

// A form's field `family_id`. It starts blank, so that no family is chosen by an oversight.
pub view FamilySelect(choices: List<Family>, ...select) {
  <select name="family_id" required ...>
    <option value="">{say(:choose)}</option>
    for family in by_name(choices) { <option value={family.id}>{family.details.name}</option> }
  </select>
}

pub fn by_name(take listed: List<Family>) -> List<Family> {
  locale.sort_by(edit listed, family => family.details.name)
  listed
}

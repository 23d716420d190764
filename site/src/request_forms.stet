// Making a request, and correcting what was asked.
import editing { Draft }
import icons { Icon }
import messages
import router
import ../../share/details { Details, Kind }
import ../../src/account
import ../../src/families
import ../../src/requests { Request }
import ./family_forms { FamilySelect }
import ./form_parts { CancelButton, Field, FormDialog }
import ./request_labels { kind_name }

table Say               | text: Literal? {
  new_request           | `New request`
  correct_request       | `Correct the request`
  family                | `Family`
  add_family_first      | `Add a family first`
  child                 | `Child's full name`
  kind                  | `What's needed`
  reason                | `What it's for (optional)`
  reason_example        | `Such as the new school, or when it's needed by`
  in_family(name: Text) | `For the {name} family.`
  same_papers           | `It starts with the same list of papers. Those that aren't in the folder will have no dates.`
  teacher_lists         | `The teacher will list its papers.`
  send                  | `Make the request`
  save                  | `Save`
}

Say is translated

// A parent asks for their own family. A teacher has none, and chooses one.
pub view NewRequestButton(own_family: Text? = none) {
  var is_open = false

  <button class="primary" on.click={@is_open = true}>
    <Icon name={icons.plus}/>{say(:new_request)}
  </button>
  if @is_open {
    <FormDialog title={say(:new_request)} on.close={@is_open = false}>
      <NewRequestForm own_family={own_family} on.close={@is_open = false}/>
    </FormDialog>
  }
}

view NewRequestForm(own_family: Text?, on.close) {
  var draft = Draft<Details>.blank()

  <form
    edits={edit @draft}
    key={1}
    on.submit={
      id = await Server.requests.ask(form)
      router.push("/requests/{id}")
    }
  >
    if own_family is some(id) {
      <input type="hidden" name="family_id" value={id}/>
    } else {
      <FamilyField/>
    }
    <DetailsFields draft={edit @draft}/>
    <footer>
      <CancelButton on.click={on.close()}/>
      <button class="primary">{say(:send)}</button>
    </footer>
  </form>
}

view FamilyField() {
  live choices = Server.families.list()

  <div><label>{say(:family)} <FamilySelect choices={@choices else []}/></label></div>
  if @choices?.size == 0 { <a href="/families">{say(:add_family_first)}</a> }
}

// The form for a new request in the first one's family, filled in like that one.
pub view AnotherRequestDialog(first: Request, on.close) {
  live is_teacher = Server.account.is_teacher()
  var draft = Draft<Details>.blank().preset((edit details) => details.set(first.details))

  <FormDialog title={say(:new_request)} on.close={on.close()}>
    <form
      edits={edit @draft}
      key={first.id}
      on.submit={
        id = await Server.requests.ask_another(first.id, form)
        router.push("/requests/{id}")
      }
    >
      <p>{say(:in_family(first.family))}</p>
      <DetailsFields draft={edit @draft}/>
      if @is_teacher is some(is_teacher) and not first.papers.is_empty() {
        <small class="muted">
          {say(if is_teacher { :same_papers } else { :teacher_lists })}
        </small>
      }
      <footer>
        <CancelButton on.click={on.close()}/>
        <button class="primary">{say(:send)}</button>
      </footer>
    </form>
  </FormDialog>
}

pub view DetailsEditor(request: Request, on.close) {
  var draft = Draft.of(request.details)

  <FormDialog title={say(:correct_request)} on.close={on.close()}>
    <form
      edits={edit @draft}
      key={request.id}
      on.submit={
        await Server.requests.correct(request.id, form)
        on.close()
      }
    >
      <DetailsFields draft={edit @draft}/>
      <footer>
        <CancelButton on.click={on.close()}/>
        <button class="primary">{say(:save)}</button>
      </footer>
    </form>
  </FormDialog>
}

view DetailsFields(edit draft: Draft<Details>) {
  <Field label={say(:child)} value={edit @draft.child} required/>
  <fieldset>
    <legend>{say(:kind)}</legend>
    for kind in Kind.all {
      <label>
        <input type="radio" value={kind.name} checked={edit @draft.kind}/>
        {kind_name(kind)}
      </label>
    }
  </fieldset>
  <div>
    <label>
      {say(:reason)}
      <textarea value={edit @draft.reason} placeholder={say(:reason_example)}></textarea>
    </label>
  </div>
}

// The teacher's list of families, and the accounts that are waiting to be put in one.
import icons { Icon }
import messages
import widgets/dialog
import ../../src/families { Family }
import ../../src/people { Person }
import ./family_forms { FamilyEditor, FamilySelect, NewFamilyDialog }
import ./layout { Shell }

table Say                                     | text: Literal? {
  title                                       | `Families`
  lead                                        | `A family needs no account. Parents who have one can ask, and follow their requests.`
  accounts                                    | `Accounts and invitations`
  add_family                                  | `Add a family`
  no_families                                 | `Add the school's families here, and then enter their requests.`
  waiting                                     | `Waiting to be put in a family`
  waiting_hint                                | `Make sure that the address is really theirs. They'll see all of that family's requests.`
  family_of(email: Text)                      | `Family of {email}`
  would_join(family: Text)                    | `They'll be in the {family} family.`
  let_in                                      | `Let in`
  no_account                                  | `Nobody has an account.`
  change                                      | `Edit`
  folder                                      | `Folder and requests`
  take_out                                    | `Take out`
  take_out_question(name: Text, family: Text) | `Take {name} out of the {family} family?`
  take_out_detail                             | `They'll no longer see its requests.`
}

Say is translated

view FamiliesScreen() at "/families" in Shell {
  live listed = await Server.families.list()
  live everyone = await Server.people.list()
  live waiting = newcomers(@everyone, @listed)
  var is_adding = false

  <title>{say(:title)}</title>
  <header>
    <hgroup><h1>{say(:title)}</h1><p>{say(:lead)}</p></hgroup>
    <a class="button" href="/people">{say(:accounts)}</a>
    <button class="primary" on.click={@is_adding = true}>
      <Icon name={icons.plus}/>{say(:add_family)}
    </button>
  </header>
  if @is_adding { <NewFamilyDialog on.close={@is_adding = false}/> }
  if not @waiting.is_empty() {
    <div class="card stack" id="waiting">
      <hgroup><h2>{say(:waiting)}</h2><p>{say(:waiting_hint)}</p></hgroup>
      <ul class="list">
        for person in @waiting { <NewcomerRow person={person} choices={@listed}/> }
      </ul>
    </div>
  }
  if @listed.is_empty() { <p class="empty">{say(:no_families)}</p> }
  <div class="cards">
    for family in family_forms.by_name(@listed) {
      <FamilyCard family={family} parents={@everyone.filter(it => family.parent_ids.has(it.id))}/>
    }
  </div>
}

// The parents who have an account, and aren't in a family.
pub fn newcomers(everyone: [Person], listed: [Family]) -> List<Person> {
  everyone.filter(person => {
    person.role is :parent
      and not person.is_disabled
      and not listed.any(family => family.parent_ids.has(person.id))
  })
}

view NewcomerRow(person: Person, choices: List<Family>) {
  var chosen_id = ""

  <li class="wraps">
    <div class="uncut"><strong>{person.name}</strong><small>{person.email}</small></div>
    <form class="row" on.submit={await Server.families.add_parent(person.id, form)}>
      <div>
        <FamilySelect
          choices={choices}
          value={edit @chosen_id}
          aria-label={say(:family_of(person.email))}
        />
      </div>
      <button>{say(:let_in)}</button>
    </form>
    // The select cuts a long name short.
    if choices.first_where(it => it.id == @chosen_id) is some(chosen) {
      <div class="uncut own-line"><p>{say(:would_join(chosen.details.name))}</p></div>
    }
  </li>
}

view FamilyCard(family: Family, parents: List<Person>) {
  var is_editing = false

  fn take_out(parent: Person) {
    question = say(:take_out_question(parent.name, family.details.name))
    if await dialog.confirm(question, say(:take_out_detail), accept: say(:take_out)) {
      await Server.families.remove_parent(parent.id, family.id)
    }
  }

  <article class="card stack">
    <div class="row">
      <hgroup class="uncut"><h2>{family.details.name}</h2><p>{family.details.contact}</p></hgroup>
      <button class="small end" on.click={@is_editing = true}>{say(:change)}</button>
    </div>
    if parents.is_empty() {
      <p class="muted">{say(:no_account)}</p>
    } else {
      <ul class="list">
        for parent in parents {
          <li>
            <div class="uncut">{parent.name}<small>{parent.email}</small></div>
            <button class="ghost small" on.click={await take_out(parent)}>{say(:take_out)}</button>
          </li>
        }
      </ul>
    }
    <div>
      <a class="button" href="/families/{family.id}">
        <Icon name={icons.folder_open}/>{say(:folder)}
      </a>
    </div>
    if @is_editing {
      <FamilyEditor family={family} on.close={@is_editing = false}/>
    }
  </article>
}

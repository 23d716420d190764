// The form in which the teacher lists a request's papers. It shows which trip they'd get as they're
// typed.
import calls
import drafts
import editing { Draft }
import icons { Icon }
import messages
import ../../share/details { Kind }
import ../../share/naming { name_key }
import ../../share/outlook { Schedule }
import ../../share/papers { Folder, Listing, OwnPaper, Paper, Source, look_up }
import ../../src/requests { Request }
import ./folder_forms
import ./form_parts { CancelButton, Field, new_row_id }
import ./paper_list { PaperLabel }
import ./verdict { Verdict }

table Say               | text: Literal? {
  hint                  | `Leave “Ready on” blank until you know it, and “Expires on” blank if the paper never expires. A paper is still good on the day that it expires.`
  numbered(number: Int) | `Paper {number}`
  paper                 | `Paper`
  ready_on              | `Ready on`
  expires_on            | `Expires on`
  remove(number: Int)   | `Remove paper {number}`
  add                   | `Add a paper`
  another               | `Another paper`
  in_folder             | `From the family's folder`
  add_filed(name: Text) | `{name}, from the folder`
  gone                  | `This paper is no longer in the family's folder.`
  if_saved              | `If you save this list`
  save                  | `Save the papers`
  child_id              | `Copy of the child's ID`
  parent_id             | `Copy of a parent's ID`
  vacancy_letter        | `Letter of vacancy`
  report_card           | `Report card`
  birth_certificate     | `Birth certificate`
  photo                 | `Photo`
  receipt               | `Fee receipt`
}

Say is translated

// These only save typing. The teacher knows what the office really asks for.
table usual_papers(kind: Kind) -> List<Say> {
  :transfer               => [:child_id, :vacancy_letter, :report_card, :birth_certificate]
  :study_certificate      => [:child_id, :photo, :receipt]
  :enrollment_certificate => [:child_id, :parent_id]
  :other                  => [:child_id, :parent_id, :birth_certificate]
}

// The device keeps the list under this name and its screen's path, until it's saved or canceled.
pub const draft_name = "papers"

pub view PaperListEditor(request: Request, folder: Folder, schedule: Schedule, on.close) {
  live decision = calls.deciding_on(request.details)
  var draft = Draft.of(request.papers.map(paper => paper.listing()))
  live filed_keys = folder.map((_, paper) => name_key(paper.name))
  live typed_keys = @draft.map(listing => name_key(listing.source.own.name.text()))
  live suggestions = usual_papers(request.details.kind)
    .map(paper => say(paper))
    .filter(name => not @filed_keys.has(name_key(name)) and not @typed_keys.has(name_key(name)))
  live unlisted = folder_forms.by_name(folder)
    .filter(((id, _)) => not @draft.any(listing => listing.value()?.folder_id() == id))

  fn add(name: Str) {
    // Only a whole value can choose a case, so the name is then typed over, and may be blank.
    add_listing(:own(OwnPaper { name: "…" }))
    editing.enter(edit @draft[@draft.size - 1].source.own.name, name)
  }

  fn add_listing(source: Source) { @draft.add().set(Listing { id: new_row_id(), source }) }

  <form
    class="card"
    edits={edit @draft}
    key={request.id}
    on.submit={
      await Server.requests.list_papers(request.id, @decision.seen, form)
      on.close()
    }
  >
    <p class="muted">{say(:hint)}</p>
    for i, _listing in @draft {
      <ListingFields
        listing={edit @draft[i]}
        folder={folder}
        number={i + 1}
        on.remove={_ = @draft.remove(i)}
      />
    }
    if not @unlisted.is_empty() {
      <div class="row" role="group" aria-label={say(:in_folder)}>
        <small class="muted">{say(:in_folder)}</small>
        for (id, paper) in @unlisted key id {
          <button
            type="button"
            class="small"
            aria-label={say(:add_filed(paper.name))}
            on.click={add_listing(:folder(id))}
          >
            <Icon name={icons.folder_open}/>{paper.name}
          </button>
        }
      </div>
    }
    <div class="row" role="group" aria-label={say(:add)}>
      for name in @suggestions {
        <button type="button" class="small" on.click={add(name)}>
          <Icon name={icons.plus}/>{name}
        </button>
      }
      <button type="button" class="small" on.click={add("")}>
        <Icon name={icons.plus}/>{say(:another)}
      </button>
    </div>
    if @draft.value() is some(typed)
        and look_up(typed, folder) is some(listed)
        and not listed.is_empty() {
      <Preview request={request} listed={listed} schedule={schedule}/>
    }
    <drafts.Autosave name={draft_name}/>
    <footer>
      <CancelButton
        on.click={
          form.reset()
          on.close()
        }
      />
      <button class="primary">{say(:save)}</button>
    </footer>
  </form>
}

view ListingFields(edit listing: Draft<Listing>, folder: Folder, number: Int, on.remove) {
  <div class="paper-fields" role="group" aria-label={say(:numbered(number))}>
    if @listing.source.own.is_on() {
      <Field label={say(:paper)} value={edit @listing.source.own.name} required/>
      <Field label={say(:ready_on)} type="date" value={edit @listing.source.own.ready_on}/>
      <Field label={say(:expires_on)} type="date" value={edit @listing.source.own.expires_on}/>
    } else if @listing.value()?.look_up(folder) is some(paper) {
      <div class="filed"><PaperLabel paper={paper}/></div>
    } else {
      <p class="filed warning">{say(:gone)}</p>
    }
    <button
      type="button"
      class="ghost icon"
      aria-label={say(:remove(number))}
      on.click={on.remove()}
    >
      <Icon name={icons.trash_2}/>
    </button>
  </div>
}

view Preview(request: Request, listed: List<Paper>, schedule: Schedule) {
  live expected = outlook.if_saved(request.papers, listed, request.late_days, schedule)

  <div class="stack" id="preview" role="status">
    <h3>{say(:if_saved)}</h3>
    <Verdict outlook={@expected} listed={listed} schedule={schedule}/>
  </div>
}

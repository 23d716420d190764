// Putting a paper in a family's folder, and changing one with a look at what that would do.
import editing { Draft }
import icons { Icon }
import locale
import messages
import ../../share/effect { Effect }
import ../../share/outlook { Schedule }
import ../../share/papers { Folder, FolderPaper, Paper, Version }
import ../../src/folders
import ../../src/requests { Request }
import ./effect_list { EffectList }
import ./form_parts { CancelButton, Field, FormDialog, new_row_id }

table Say               | text: Literal? {
  new_paper             | `A new paper for the folder`
  renew(name: Text)     | `Renew: {name}`
  correct(name: Text)   | `Correct: {name}`
  save                  | `Save the paper`
  name                  | `Paper`
  hint                  | `Leave “Ready on” blank until you know it, and “Expires on” blank if it never expires.`
  numbered(number: Int) | `Version {number}`
  ready_on              | `Ready on`
  expires_on            | `Expires on`
  remove(number: Int)   | `Remove version {number}`
  another               | `Another version`
  add                   | `Add the paper`
}

Say is translated

pub view NewFolderPaperDialog(family_id: Text, on.close) {
  var draft = Draft<FolderPaper>.blank().preset((edit new) => new.versions.add().id.set(0))

  <FormDialog title={say(:new_paper)} on.close={on.close()}>
    <form
      edits={edit @draft}
      key={1}
      on.submit={
        _ = await Server.folders.add(family_id, form)
        on.close()
      }
    >
      <FolderPaperFields draft={edit @draft}/>
      <footer>
        <CancelButton on.click={on.close()}/>
        <button class="primary">{say(:add)}</button>
      </footer>
    </form>
  </FormDialog>
}

// A renewal begins with a blank version after the others. `requests` are those that list the paper.
pub view FolderPaperEditor(
  family_id: Text,
  id: Text,
  paper: FolderPaper,
  is_renewal: Bool,
  requests: List<Request>,
  schedule: Schedule,
  on.close,
) {
  var new_id = new_row_id()
  var draft =
    Draft.of(paper).preset((edit new) => if is_renewal { new.versions.add().id.set(@new_id) })

  <FormDialog
    title={say(if is_renewal { :renew(paper.name) } else { :correct(paper.name) })}
    on.close={on.close()}
  >
    <form
      edits={edit @draft}
      key={id}
      on.submit={
        await Server.folders.change(family_id, id, form)
        on.close()
      }
    >
      <FolderPaperFields draft={edit @draft}/>
      <div id="effects" role="status">
        if @draft.value() is some(typed) and not typed.versions.any(it => it.is_backward()) {
          <EffectList effects={requests.filter_map(it => effect_on(it, id, typed, schedule))}/>
        }
      </div>
      <footer>
        <CancelButton on.click={on.close()}/>
        <button class="primary">{say(:save)}</button>
      </footer>
    </form>
  </FormDialog>
}

fn effect_on(request: Request, id: Str, typed: FolderPaper, schedule: Schedule) -> Effect? {
  if not request.outlook.is_open() { return none }
  listed = request.papers.map(paper => {
    if paper.folder_id == id {
      Paper { ..paper, name: typed.name, versions: typed.versions }
    } else {
      copy paper
    }
  })

  (was, now) =
    (request.outlook, outlook.if_saved(request.papers, listed, request.late_days, schedule))
  if not outlook.is_news(was, now) { return none }
  Effect(request.id, request.details, was, now)
}

view FolderPaperFields(edit draft: Draft<FolderPaper>) {
  <Field label={say(:name)} value={edit @draft.name} required/>
  <small class="muted">{say(:hint)}</small>
  for i, _version in @draft.versions {
    <VersionFields
      version={edit @draft.versions[i]}
      number={i + 1}
      is_only={@draft.versions.size == 1}
      on.remove={_ = @draft.versions.remove(i)}
    />
  }
  <div>
    <button type="button" class="small" on.click={@draft.versions.add().id.set(new_row_id())}>
      <Icon name={icons.plus}/>{say(:another)}
    </button>
  </div>
}

view VersionFields(edit version: Draft<Version>, number: Int, is_only: Bool, on.remove) {
  <div class="version-fields" role="group" aria-label={say(:numbered(number))}>
    <strong>{say(:numbered(number))}</strong>
    if not is_only {
      <button
        type="button"
        class="ghost icon small"
        aria-label={say(:remove(number))}
        on.click={on.remove()}
      >
        <Icon name={icons.trash_2}/>
      </button>
    }
    <Field label={say(:ready_on)} type="date" value={edit @version.ready_on}/>
    <Field label={say(:expires_on)} type="date" value={edit @version.expires_on}/>
  </div>
}

// Gives each paper with its id.
pub fn by_name(folder: Folder) -> List<(Text, FolderPaper)> {
  var listed = folder.map((id, paper) => (copy id, copy paper))
  locale.sort_by(edit listed, ((_, paper)) => paper.name)
  listed
}

// Putting a paper in a family's folder.
import editing { Draft }
import icons { Icon }
import locale
import messages
import ../../share/papers { Folder, FolderPaper, Version }
import ../../src/folders
import ./form_parts { CancelButton, Field, FormDialog }

table Say               | text: Literal? {
  new_paper             | `A new paper for the folder`
  name                  | `Paper`
  hint                  | `Leave “Ready on” blank until you know it, and “Expires on” blank if it never expires.`
  numbered(number: Int) | `Version {number}`
  ready_on              | `Ready on`
  expires_on            | `Expires on`
  remove(number: Int)   | `Remove version {number}`
  another               | `Another version`
  add                   | `Add the paper`
}

Say is translated

pub view NewPaperDialog(family_id: Text, on.close) {
  var draft = Draft<FolderPaper>.blank().preset((edit new) => new.versions.add().id.set(0))

  <FormDialog title={say(:new_paper)} on.close={on.close()}>
    <form
      edits={edit @draft}
      key={1}
      on.submit={
        _ = await Server.folders.add(family_id, form)
        on.close()
      }
    >
      <PaperFields draft={edit @draft}/>
      <footer>
        <CancelButton on.click={on.close()}/>
        <button class="primary">{say(:add)}</button>
      </footer>
    </form>
  </FormDialog>
}

view PaperFields(edit draft: Draft<FolderPaper>) {
  <Field label={say(:name)} value={edit @draft.name} required/>
  <small class="muted">{say(:hint)}</small>
  for i, _version in @draft.versions {
    <VersionFields
      version={edit @draft.versions[i]}
      number={i + 1}
      is_only={@draft.versions.size == 1}
      on.remove={_ = @draft.versions.remove(i)}
    />
  }
  <div>
    <button
      type="button"
      class="small"
      on.click={@draft.versions.add().id.set(Random.below(1 << 50))}
    >
      <Icon name={icons.plus}/>{say(:another)}
    </button>
  </div>
}

view VersionFields(edit version: Draft<Version>, number: Int, is_only: Bool, on.remove) {
  <div class="version-fields" role="group" aria-label={say(:numbered(number))}>
    <strong>{say(:numbered(number))}</strong>
    if not is_only {
      <button
        type="button"
        class="ghost icon small"
        aria-label={say(:remove(number))}
        on.click={on.remove()}
      >
        <Icon name={icons.trash_2}/>
      </button>
    }
    <Field label={say(:ready_on)} type="date" value={edit @version.ready_on}/>
    <Field label={say(:expires_on)} type="date" value={edit @version.expires_on}/>
  </div>
}

// Gives each paper with its id.
pub fn by_name(folder: Folder) -> List<(Text, FolderPaper)> {
  var listed = folder.map((id, paper) => (copy id, copy paper))
  locale.sort_by(edit listed, ((_, paper)) => paper.name)
  listed
}

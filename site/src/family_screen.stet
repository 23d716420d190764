// One family's folder and requests, as its parents and the teacher see them.
import calls
import icons { Icon }
import messages
import widgets/dialog
import ../../share/outlook { Schedule }
import ../../share/papers { FolderPaper }
import ../../src/folders { FamilyFile }
import ../../src/requests { Request }
import ./folder_forms { NewFolderPaperDialog, FolderPaperEditor }
import ./layout { Shell }
import ./paper_list { Dates }
import ./request_labels { RequestLabel }
import ./verdict { StatusBadge, headline, status_of }

table Say                     | text: Literal? {
  title(name: Text)           | `The {name} family`
  lead                        | `A paper in the folder can support any of the family's requests.`
  folder                      | `Folder`
  add                         | `Add a paper`
  no_papers                   | `There are no papers in this folder yet.`
  listed_on(count: Int)       | `{count, plural, =0 {No request lists it.} one {# request lists it.} other {# requests list it.}}`
  renew                       | `Renew`
  renew_named(name: Text)     | `Renew {name}`
  correct                     | `Correct`
  correct_named(name: Text)   | `Correct {name}`
  remove                      | `Remove`
  remove_named(name: Text)    | `Remove {name}`
  remove_question(name: Text) | `Remove {name} from the folder?`
  remove_detail               | `All of its versions go too.`
  yes_remove                  | `Remove it`
  requests                    | `Requests`
  no_requests                 | `This family has no requests.`
}

Say is translated

view FamilyScreen(id: Text) at "/families/{id}" in Shell {
  live file = await Server.folders.of(id)
  live schedule = await Server.requests.schedule()
  var is_adding = false

  <title>{say(:title(@file.name))}</title>
  <header>
    <hgroup><h1>{say(:title(@file.name))}</h1><p>{say(:lead)}</p></hgroup>
    if @file.may_change {
      <button class="primary screen-only" on.click={@is_adding = true}>
        <Icon name={icons.plus}/>{say(:add)}
      </button>
    }
  </header>
  if @is_adding {
    <NewFolderPaperDialog family_id={id} on.close={@is_adding = false}/>
  }
  <div class="columns">
    <section id="folder">
      <h2>{say(:folder)}</h2>
      if @file.folder.size == 0 { <p class="empty">{say(:no_papers)}</p> }
      for (paper_id, paper) in folder_forms.by_name(@file.folder) key paper_id {
        <PaperCard family_id={id} file={@file} id={paper_id} paper={paper} schedule={@schedule}/>
      }
    </section>
    <section id="requests">
      <h2>{say(:requests)}</h2>
      if @file.requests.is_empty() { <p class="empty">{say(:no_requests)}</p> }
      <ul class="list">
        for request in @file.requests.reversed() { <RequestRow request={request}/> }
      </ul>
    </section>
  </div>
}

type Editing = renewing | correcting

view PaperCard(
  family_id: Text,
  file: FamilyFile,
  id: Text,
  paper: FolderPaper,
  schedule: Schedule,
) {
  live decision = calls.deciding_on(paper)
  live listed_on = file.requests.filter(request => request.papers.any(it => it.folder_id == id))
  var editing: Editing? = none

  fn remove() {
    (question, detail) = (say(:remove_question(paper.name)), say(:remove_detail))
    if await dialog.confirm(question, detail, accept: say(:yes_remove), is_destructive: true) {
      await Server.folders.remove(family_id, id, @decision.seen)
    }
  }

  <article class="card stack">
    <div class="paper-label">
      <h3>{paper.name}</h3>
      for version in paper.versions { <Dates version={version}/> }
    </div>
    <p>{say(:listed_on(@listed_on.size))}</p>
    if file.may_change {
      <div class="row screen-only">
        <button
          class="small"
          aria-label={say(:renew_named(paper.name))}
          on.click={@editing = :renewing}
        >
          <Icon name={icons.refresh_cw}/>{say(:renew)}
        </button>
        <button
          class="small"
          aria-label={say(:correct_named(paper.name))}
          on.click={@editing = :correcting}
        >
          {say(:correct)}
        </button>
        if @listed_on.is_empty() {
          <button
            class="ghost small"
            aria-label={say(:remove_named(paper.name))}
            on.click={await remove()}
          >
            {say(:remove)}
          </button>
        }
      </div>
    }
    if @editing is not none {
      <FolderPaperEditor
        family_id={family_id}
        id={id}
        paper={paper}
        is_renewal={@editing == :renewing}
        requests={@listed_on}
        schedule={schedule}
        on.close={@editing = none}
      />
    }
  </article>
}

view RequestRow(request: Request) {
  <li>
    <div>
      <RequestLabel id={request.id} details={request.details}/>
      <p>{headline(request.outlook)}</p>
    </div>
    <StatusBadge status={status_of(request.outlook)}/>
  </li>
}

// One request, as its family and the teacher see it.
import calls
import drafts
import messages
import time { Date }
import ../../share/outlook { Schedule }
import ../../share/papers { Folder }
import ../../src/folders
import ../../src/history
import ../../src/requests { Request }
import ./history_section { HistorySection }
import ./layout { Shell }
import ./paper_chart { PaperChart }
import ./paper_list { PaperList }
import ./paper_list_editor { PaperListEditor }
import ./request_actions { RequestActions }
import ./request_labels { kind_name }
import ./verdict { Verdict }

table Say                                      | text: Literal? {
  summary(kind: Text, family: Text, day: Date) | `{kind} · {family} family · asked on {day, date, long}`
  papers                                       | `Papers`
  folder                                       | `The family's folder`
  list_papers                                  | `List the papers`
  change_papers                                | `Change the papers`
  no_papers                                    | `No papers are listed.`
}

Say is translated

view RequestScreen(id: Text) at "/requests/{id}" in Shell {
  live request = await Server.requests.one(id)
  live schedule = await Server.requests.schedule()
  live folder = await Server.folders.for_request(id)
  live entries = await Server.history.of(id)
  live details = @request.details

  <title>{@details.child}</title>
  <header>
    <hgroup>
      <h1>{@details.child}</h1>
      <p>{say(:summary(kind_name(@details.kind), @request.family, @request.asked_on))}</p>
    </hgroup>
    <RequestActions request={@request} today={@schedule.today}/>
  </header>
  if not @details.reason.is_blank() {
    <blockquote class="as-typed">{@details.reason}</blockquote>
  }
  <Verdict outlook={@request.outlook} listed={@request.papers} schedule={@schedule}/>
  <Papers key={id} request={@request} folder={@folder} schedule={@schedule}/>
  <HistorySection request_id={id} entries={@entries}/>
}

view Papers(request: Request, folder: Folder, schedule: Schedule) {
  live decision = calls.deciding_on(request)
  live is_unlisted = request.papers.is_empty()
  var is_editing = request.actions.has(:list_papers) and drafts.exists(paper_list_editor.draft_name)

  <section>
    <header>
      <h2>{say(:papers)}</h2>
      <a class="screen-only" href="/families/{request.family_id}">{say(:folder)}</a>
      if request.actions.has(:list_papers) and not @is_editing {
        <button class="screen-only" class.primary={@is_unlisted} on.click={@is_editing = true}>
          {say(if @is_unlisted { :list_papers } else { :change_papers })}
        </button>
      }
    </header>
    if @is_editing {
      <PaperListEditor
        request={request}
        folder={folder}
        schedule={schedule}
        on.close={@is_editing = false}
      />
    } else if @is_unlisted {
      <p class="empty">{say(:no_papers)}</p>
    } else if not request.outlook.is_open() {
      <PaperList request={request}/>
    } else {
      <PaperChart
        listed={request.papers}
        schedule={schedule}
        chosen={request.outlook.trip()}
        may_move={request.actions.has(:list_papers)}
        on.move={_ = await Server.folders.take_in(@decision.seen, value)}
      />
    }
  </section>
}

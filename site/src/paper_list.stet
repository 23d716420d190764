// A request's papers, with their dates.
import messages
import time { Date }
import ../../share/papers { Paper, Version }
import ../../src/requests { Request }

table Say                          | text: Literal? {
  between(first: Date, last: Date) | `Valid from {first, date, medium} to {last, date, medium}`
  from(first: Date)                | `Valid from {first, date, medium}, and doesn't expire`
  in_folder                        | `Folder`
  undated                          | `No ready date yet`
  undated_until(last: Date)        | `No ready date yet, and expires on {last, date, medium}`
}

Say is translated

table validity(ready_on: Date?, expires_on: Date?) -> Say {
  some(first) | some(last) => :between(first, last)
  some(first) | none       => :from(first)
  none        | some(last) => :undated_until(last)
  none        | none       => :undated
}

pub view PaperList(request: Request) {
  <ul class="list">
    for paper in request.papers { <li><PaperLabel paper={paper}/></li> }
  </ul>
}

pub view PaperLabel(paper: Paper) {
  <div class="paper-label">
    <PaperName paper={paper}/>
    for version in paper.versions { <Dates version={version}/> }
  </div>
}

pub view PaperName(paper: Paper) {
  <div>
    <strong>{paper.name}</strong>
    if paper.folder_id is not none { " " <span class="badge">{say(:in_folder)}</span> }
  </div>
}

pub view Dates(version: Version) {
  <small class="muted">{say(validity(version.ready_on, version.expires_on))}</small>
}

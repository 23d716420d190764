// A request's history, with the messages that have been written on it.
import locale
import messages
import time { Date }
import ../../src/history { Entry }
import ../../src/paperwork { Event }

table Say                    | text: Literal? {
  title                      | `History and messages`
  asked                      | `The request was made.`
  corrected                  | `The request was corrected.`
  papers_changed             | `The list of papers was updated.`
  folder_changed(name: Text) | `A paper was updated in the family's folder: {name}.`
  withdrawn                  | `The request was withdrawn.`
  reopened                   | `The request was reopened.`
  teacher(name: Text)        | `Teacher: {name}`
  parent(name: Text)         | `Parent: {name}`
  write                      | `Write a message`
  who_reads                  | `The teacher and this family can read it.`
  send                       | `Send`
  given_trip(day: Date)      | `The trips changed, and this request was given the one on {day, date, long}.`
  given_none                 | `The trips changed, and none of them works for this request.`
  delivered(day: Date)       | `It was handed in at the district office on {day, date, long}.`
  left_behind(day: Date)     | `It wasn't handed in on the trip of {day, date, long}.`
  sent_back(day: Date)       | `The office sent it back after the trip of {day, date, long}, so it was reopened.`
}

Say is translated

table describe(event: Event) -> Text {
  :asked                => say(:asked)
  :corrected            => say(:corrected)
  :papers_changed       => say(:papers_changed)
  :folder_changed(name) => say(:folder_changed(name))
  :rechecked(some(day)) => say(:given_trip(day))
  :rechecked(none)      => say(:given_none)
  :delivered(day)       => say(:delivered(day))
  :left_behind(day)     => say(:left_behind(day))
  :withdrawn            => say(:withdrawn)
  :reopened             => say(:reopened)
  :sent_back(day)       => say(:sent_back(day))
  :message(text)        => text
}

pub view HistorySection(request_id: Text, entries: List<Entry>) {
  <section>
    <h2>{say(:title)}</h2>
    <ol class="history">
      for i, entry in entries key i { <EntryRow entry={entry}/> }
    </ol>
    <form
      class="screen-only"
      on.submit={
        await Server.history.write(request_id, form)
        form.reset()
      }
    >
      <div><label>{say(:write)} <textarea name="text" required></textarea></label></div>
      <div class="row">
        <button>{say(:send)}</button><small class="muted">{say(:who_reads)}</small>
      </div>
    </form>
  </section>
}

// People choose their own names, so everyone's role is given, and it comes first.
view EntryRow(entry: Entry) {
  live author =
    say(if entry.is_by_teacher { :teacher(entry.author) } else { :parent(entry.author) })

  <li class.message={entry.event is :message(_)}>
    <p class="as-typed">{describe(entry.event)}</p>
    <small class="muted">"{locale.date(entry.day)} · {@author}"</small>
  </li>
}

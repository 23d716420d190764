// Puts a request's outlook into words.
import icons { Icon }
import locale
import messages
import time { Date }
import ../../share/outlook { Outlook, Schedule }
import ../../share/papers { Paper }
import ../../share/planner { Holdup, Window }

table Say                          | text: Literal? {
  to_list                          | `Papers not listed`
  to_renew                         | `Needs renewing`
  to_date                          | `Waiting for a paper`
  to_plan                          | `Needs a trip`
  ready                            | `Has a trip`
  delivered                        | `Delivered`
  withdrawn                        | `Withdrawn`
  not_listed                       | `The teacher has yet to list the papers`
  goes_on(day: Date)               | `Goes on {day, date, full}`
  renew(names: Text)               | `Renew: {names}`
  waiting_for(names: Text)         | `Waiting for: {names}`
  needs_trip                       | `Waiting for a trip to be planned`
  delivered_on(day: Date)          | `Delivered on {day, date, full}`
  was_withdrawn                    | `This request was withdrawn`
  all_valid                        | `Every paper will be ready and unexpired that day.`
  expires(name: Text, day: Date)   | `{name}: expires on {day, date, long}.`
  expired(name: Text, day: Date)   | `{name}: expired on {day, date, long}.`
  undated(name: Text)              | `{name}: nobody knows yet when it will be ready.`
  first_chance(day: Date)          | `The first trip that it could then take is on {day, date, long}.`
  no_trip(day: Date)               | `No trip is planned on or after {day, date, long}.`
  no_ready_trip                    | `Each coming trip falls on a day when one of its papers is still awaited.`
  windows(days: Text)              | `A trip {days} would work with the papers as they are.`
  between(first: Date, last: Date) | `between {first, date, long} and {last, date, long}`
  on(day: Date)                    | `on {day, date, long}`
  from(day: Date)                  | `on or after {day, date, long}`
  one_day(day: Date)               | `Only a trip on {day, date, long} would work with the papers as they are.`
  to_confirm                       | `To be confirmed`
  was_to_go(day: Date)             | `Was to go on {day, date, full}`
  not_confirmed                    | `The teacher has yet to confirm that it was handed in.`
}

Say is translated

// The most pressing comes first.
pub table Status | tone: Literal {
  to_renew       | "danger"
  to_list        | "warning"
  to_plan        | "warning"
  to_date        | "warning"
  to_confirm     | "primary"
  ready          | "success"
  delivered      | "settled"
  withdrawn      | "settled"
}

pub table status_of(outlook: Outlook) -> Status {
  :unlisted       => :to_list
  :proposed(_)    => :ready
  :held(holdup)   => holdup_status(holdup)
  :unconfirmed(_) => :to_confirm
  :delivered(_)   => :delivered
  :withdrawn      => :withdrawn
}

fn holdup_status(holdup: Holdup) -> Status {
  if not holdup.to_renew.is_empty() { return :to_renew }
  if holdup.undated.is_empty() { :to_plan } else { :to_date }
}

pub table Status.label(self) -> Text {
  :to_renew   => say(:to_renew)
  :to_list    => say(:to_list)
  :to_plan    => say(:to_plan)
  :to_date    => say(:to_date)
  :to_confirm => say(:to_confirm)
  :ready      => say(:ready)
  :delivered  => say(:delivered)
  :withdrawn  => say(:withdrawn)
}

pub fn headline(outlook: Outlook) -> Text {
  match outlook {
    :unlisted => say(:not_listed)
    :proposed(day) => say(:goes_on(day))
    :held(holdup) => match holdup_status(holdup) {
      :to_renew => say(:renew(names_of(holdup.to_renew)))
      :to_date => say(:waiting_for(names_of(holdup.undated)))
      else => say(:needs_trip)
    }
    :unconfirmed(day) => say(:was_to_go(day))
    :delivered(day) => say(:delivered_on(day))
    :withdrawn => say(:was_withdrawn)
  }
}

// The headline, and any papers that are awaited besides those to renew.
pub fn summary(outlook: Outlook) -> Text {
  if outlook is :held(holdup) and not holdup.to_renew.is_empty() and not holdup.undated.is_empty() {
    return "{headline(outlook)} · {say(:waiting_for(names_of(holdup.undated)))}"
  }

  headline(outlook)
}

fn names_of(listed: [Paper]) -> Text { locale.list(listed.map(paper => Text(paper.name))) }

fn reasons(holdup: Holdup, listed: [Paper], schedule: Schedule) -> List<Text> {
  var sentences = List<Text>()
  for paper in holdup.to_renew {
    last = paper.versions.filter_map(it => it.expires_on).max() else continue
    sentences.push(
      say(
        if last < schedule.today { :expired(paper.name, last) } else { :expires(paper.name, last) }
      )
    )
  }

  for paper in holdup.undated { sentences.push(say(:undated(paper.name))) }
  sentences.push(say(match holdup.trip {
    some(day) => :first_chance(day)
    none if schedule.trips.any(day => holdup.ready_on <= day) => :no_ready_trip
    none => :no_trip(holdup.ready_on)
  }))

  match schedule.windows(listed) {
    [] => {}
    [only] if only.last == only.first => sentences.push(say(:one_day(only.first)))
    windows =>
      sentences.push(say(:windows(locale.list(windows.map(days => days_of(days)), :disjunction))))
  }

  sentences
}

fn days_of(window: Window) -> Text {
  last = window.last else return say(:from(window.first))
  say(if last == window.first { :on(last) } else { :between(window.first, last) })
}

pub view StatusBadge(status: Status) { <span class="badge {status.tone}">{status.label()}</span> }

// The trip that a request gets, or all that's in its way.
pub view Verdict(outlook: Outlook, listed: List<Paper>, schedule: Schedule) {
  live status = status_of(outlook)

  <div class="verdict is-{@status.tone}">
    <Icon
      name={match @status {
        :to_renew => icons.refresh_cw
        :to_list | :to_date => icons.hourglass
        :to_plan => icons.calendar_clock
        :ready | :to_confirm => icons.bus
        :delivered => icons.stamp
        :withdrawn => icons.undo_2
      }}
    />
    <div>
      <strong>{headline(outlook)}</strong>
      if outlook is :proposed(_) { <p>{say(:all_valid)}</p> }
      if outlook is :unconfirmed(_) { <p>{say(:not_confirmed)}</p> }
      if outlook is :held(holdup) {
        for i, sentence in reasons(holdup, listed, schedule) key i { <p>{sentence}</p> }
      }
    </div>
  </div>
}

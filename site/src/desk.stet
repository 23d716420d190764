// The teacher's first screen: what needs doing, and what goes on each trip.
import icons { Icon }
import locale
import messages
import time { Date }
import ../../src/families
import ../../src/history { Unanswered, Withdrawal }
import ../../src/home { Desk }
import ../../src/people
import ../../src/requests { Request }
import ../../src/trips { Load }
import ./families_screen { newcomers }
import ./leaf { Leaf }
import ./request_forms { NewRequestButton }
import ./request_labels { RequestLabel, RequestLink, kind_name }
import ./verdict { StatusBadge, headline, status_of }

table Say                         | text: Literal? {
  title                           | `The teacher's desk`
  to_record(day: Date)            | `How did the trip of {day, date, long} go?`
  record                          | `Record it`
  waiting(count: Int)             | `{count, plural, one {# parent is} other {# parents are}} waiting to be put in a family.`
  see_waiting                     | `See who`
  without_trip                    | `Not on a trip yet`
  all_placed                      | `Every open request has a trip.`
  first_steps                     | `There are no open requests. Add the school's families and plan a trip, and then enter what they need.`
  unanswered                      | `Messages to answer`
  withdrawals                     | `Withdrawn by a parent`
  withdrawals_lead                | `Take these off any list that you've printed. Each stays here for 30 days, or until you write a message on it.`
  coming                          | `Coming trips`
  no_trips                        | `No trip is planned yet.`
  plan                            | `Plan a trip`
  summary(when: Text, count: Int) | `{count, plural, =0 {No requests} one {# request} other {# requests}} · {when}`
}

Say is translated

pub view TeacherDesk(desk: Desk) {
  live coming = desk.planned.filter(load => load.trip.day >= desk.today)

  <header>
    <hgroup><h1>{say(:title)}</h1><p>{locale.date(desk.today, :full)}</p></hgroup>
    <NewRequestButton/>
  </header>
  <Reminders desk={desk}/>
  <div class="columns">
    <div class="stack">
      if not desk.withdrawals.is_empty() { <Withdrawals withdrawals={desk.withdrawals}/> }
      <Unplaced open={desk.open}/>
      if not desk.unanswered.is_empty() { <Messages unanswered={desk.unanswered}/> }
    </div>
    <section id="coming">
      <header><h2>{say(:coming)}</h2><a href="/trips">{say(:plan)}</a></header>
      if @coming.is_empty() { <p class="empty">{say(:no_trips)}</p> }
      for load in @coming key load.trip.id { <TripCard load={load} today={desk.today}/> }
    </section>
  </div>
}

view Reminders(desk: Desk) {
  live everyone = Server.people.list()
  live listed = Server.families.list()
  live waiting = if @everyone is some(accounts) and @listed is some(known) {
    newcomers(accounts, known).size
  } else {
    0
  }

  for load in desk.planned.filter(it => it.trip.day < desk.today) key load.trip.id {
    <div class="alert warning">
      <Icon name={icons.stamp}/>
      <p>"{say(:to_record(load.trip.day))} "<a href="/trips/{load.trip.id}">{say(:record)}</a></p>
    </div>
  }
  if @waiting > 0 {
    <div class="alert primary">
      <Icon name={icons.door_open}/>
      <p>"{say(:waiting(@waiting))} "<a href="/families">{say(:see_waiting)}</a></p>
    </div>
  }
}

view Unplaced(open: List<Request>) {
  live unplaced =
    open.filter(it => it.outlook.trip() is none).sorted_by(it => Int(status_of(it.outlook)))

  <section id="unplaced">
    <h2>{say(:without_trip)}</h2>
    if @unplaced.is_empty() {
      <p class="empty">
        {say(if open.is_empty() { :first_steps } else { :all_placed })}
      </p>
    }
    <ul class="list">
      for request in @unplaced {
        <li>
          <div>
            <RequestLabel id={request.id} details={request.details}/>
            if request.outlook is :held(_) { <p>{headline(request.outlook)}</p> }
          </div>
          <StatusBadge status={status_of(request.outlook)}/>
        </li>
      }
    </ul>
  </section>
}

view Messages(unanswered: List<Unanswered>) {
  <section id="unanswered">
    <h2>{say(:unanswered)}</h2>
    <ul class="list">
      for i, message in unanswered key i {
        <li>
          <div>
            <strong><RequestLink id={message.request_id} child={message.child}/></strong>
            <p class="as-typed">{message.text}</p>
            <small>"{locale.date(message.day)} · {message.author}"</small>
          </div>
        </li>
      }
    </ul>
  </section>
}

view Withdrawals(withdrawals: List<Withdrawal>) {
  <section id="withdrawals">
    <hgroup><h2>{say(:withdrawals)}</h2><p>{say(:withdrawals_lead)}</p></hgroup>
    <ul class="list">
      for withdrawal in withdrawals {
        <li>
          <div>
            <strong><RequestLink id={withdrawal.request_id} child={withdrawal.child}/></strong>
            <p>{kind_name(withdrawal.kind)}</p>
            <small>"{locale.date(withdrawal.day)} · {withdrawal.author}"</small>
          </div>
        </li>
      }
    </ul>
  </section>
}

view TripCard(load: Load, today: Date) {
  live day = load.trip.day

  <article class="card stack">
    <div class="trip-title">
      <Leaf day={@day}/>
      <hgroup>
        <h3><a href="/trips/{load.trip.id}">{locale.date(@day, :full)}</a></h3>
        <p>{say(:summary(locale.relative_date(@day, today), load.requests.size))}</p>
      </hgroup>
    </div>
    if not load.requests.is_empty() {
      <ul class="list">
        for request in load.requests {
          <li>
            <div>
              <RequestLink id={request.id} child={request.details.child}/>
              <small>{kind_name(request.details.kind)}</small>
            </div>
          </li>
        }
      </ul>
    }
  </article>
}

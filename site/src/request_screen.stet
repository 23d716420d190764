// One request, as its family and the teacher see it.
import messages
import time { Date }
import ../../src/requests
import ./layout { Shell }
import ./request_actions { RequestActions }
import ./request_forms { kind_name }
import ./verdict { Verdict }

table Say                                      | text: Literal? {
  summary(kind: Text, family: Text, day: Date) | `{kind} · {family} family · asked on {day, date, long}`
}

Say is translated

view RequestScreen(id: Text) at "/requests/{id}" in Shell {
  live request = await Server.requests.one(id)
  live schedule = await Server.requests.schedule()
  live details = @request.details

  <title>{@details.child}</title>
  <header>
    <hgroup>
      <h1>{@details.child}</h1>
      <p>{say(:summary(kind_name(@details.kind), @request.family, @request.asked_on))}</p>
    </hgroup>
    <RequestActions request={@request}/>
  </header>
  if not @details.reason.is_blank() {
    <blockquote class="as-typed">{@details.reason}</blockquote>
  }
  <Verdict outlook={@request.outlook} listed={@request.papers} today={@schedule.today}/>
}
